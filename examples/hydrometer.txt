title: Hydrometer correction
formula: C = R + 0.36 * (T - 20) - B + m

R: 0 to 60 g/L, reading
T: 10 to 35 °C, temperature
B: 0 to 8 g/L, blank
m: 0.5 to 1.5 g/L, meniscus
C: 0 to 60 g/L, corrected reading

tolerance: 1
