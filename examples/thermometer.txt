title: Thermometer correction
formula: T = 1.012 * R - 0.8
R: -10 to 110 °C, reading
T: °C, true temperature
card: 70 x 180 mm
