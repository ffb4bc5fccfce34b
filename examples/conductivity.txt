title: Conductivity at 25 °C
formula: k25 = k / (1 + 0.02 * (T - 25))
k: 50 to 2000 µS/cm, reading
T: 0 to 40 °C, temperature
k25: µS/cm, corrected
