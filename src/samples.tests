// Descriptions that several modules' tests share.

pub const rotor = """
  formula: RCF = 1.118e-5 * r * N^2
  r: 4 to 20 cm, rotor radius
  N: 500 to 15000 rpm
  RCF: × g, centrifugal force
  """

pub const three_terms = """
  formula: y = a - 2 * b + sqrt(c) + 5
  a: -10 to 10
  b: 0 to 4
  c: 0 to 100
  """

pub const five_factors = """
  formula: y = 3 * a * b^2 / (c * sqrt(d) * e)
  a: 1 to 10
  b: 2 to 3
  c: 0.1 to 0.5
  d: 10 to 1000
  e: 5 to 8
  """

pub const fahrenheit = """
  formula: F = 1.8 * C + 32
  C: -20 to 100
  """

pub const plain_sum = """
  formula: y = a + b
  a: 0 to 10
  b: 0 to 10
  """

pub const centrifuge = """
  title: Centrifugal force
  formula: RCF = 1.118e-5 * r * N^2
  r: 5 to 20 cm, rotor radius
  N: 1000 to 15000 rpm, speed
  RCF: × g, relative force
  example: r = 10, N = 3000
  card: A6
  """

pub const thermometer = """
  title: Thermometer correction
  formula: T = 1.012 * R - 0.8
  R: -10 to 110 °C, reading
  T: °C, true temperature
  card: 70 x 180 mm
  """

pub const resistors = """
  formula: 1/R = 1/a + 1/b
  a: 4 to 220 Ω
  b: 4 to 220 Ω
  R: Ω
  """

pub const hydrometer = """
  title: Hydrometer correction
  formula: C = R + 0.36 * (T - 20) - B + m
  R: 0 to 60 g/L, reading
  T: 10 to 35 °C, temperature
  B: 0 to 8 g/L, blank
  m: 0.5 to 1.5 g/L, meniscus
  C: 0 to 60 g/L, corrected reading
  """

pub const gas_volume = """
  title: Gas volume at 0 °C and 1 atm
  formula: V0 = V * P / 101.325 * 273.15 / (t + 273.15)
  V: 10 to 50 mL, burette
  P: 90 to 105 kPa, pressure
  t: 0 to 40 °C, temperature
  V0: mL
  example: V = 25, P = 98, t = 22
  tolerance: 2.5%
  """

pub const aeration = """
  formula: K20 = K * 1.024^(20 - T)
  K: 1 to 10 1/h
  T: 5 to 35 °C
  K20: 1/h
  example: K = 4, T = 12
  tolerance: 4%
  """

pub const brix = """
  formula: C = 0.01 * T + R + 0.002 * T^2
  R: 0 to 30 °Bx
  T: 0 to 35 °C
  C: °Bx
  example: R = 12, T = 30
  tolerance: 0.4
  """

pub const buffer = """
  formula: pH = pKa + log(A / HA)
  pKa: 3 to 10
  A: 0.01 to 1 M
  HA: 0.01 to 1 M
  example: pKa = 4.76, A = 0.2, HA = 0.05
  tolerance: 0.16
  """

pub const plain_buffer = """
  formula: pH = pKa + log(A / HA)
  pKa: 3 to 10
  A: 0.01 to 1 M
  HA: 0.01 to 1 M
  """

pub const vapor_pressure = """
  title: Vapor pressure of water
  formula: P = 10^(8.07131 - 1730.63 / (233.426 + T))
  T: 1 to 100 °C
  P: mmHg
  example: T = 60
  tolerance: 5%
  """
