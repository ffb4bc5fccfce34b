# Stokes's law, with a factor for the wall of the tube.
title: Falling-ball viscometer
formula: η = 0.545 * w * d^2 * Δρ * t / L

d: 1 to 3 mm, ball diameter
Δρ: 1.2 to 7 g/cm³, ball density less the liquid's
t: 10 to 120 s, fall time
L: 0.05 to 0.2 m, fall distance
w: 0.7 to 1, wall factor
η: mPa·s, viscosity
