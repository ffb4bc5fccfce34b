// Descriptions that several modules' tests share.
import ./arrangement { Demand }
import ./axis { Axis, Range }
import ./expression { parse_equation }
import ./parts { Part }
import ./description
import ./formula { Formula }
import ./ladder { Ladder }

pub const rotor = """
  formula: RCF = 1.118e-5 * r * N^2
  r: 4 to 20 cm, rotor radius
  N: 500 to 15000 rpm
  RCF: × g, centrifugal force
  """

pub const three_terms = """
  formula: y = a - 2 * b + sqrt(c) + 5
  a: -10 to 10
  b: 0 to 4
  c: 0 to 100
  """

pub const five_factors = """
  formula: y = 3 * a * b^2 / (c * sqrt(d) * e)
  a: 1 to 10
  b: 2 to 3
  c: 0.1 to 0.5
  d: 10 to 1000
  e: 5 to 8
  """

pub const fahrenheit = """
  formula: F = 1.8 * C + 32
  C: -20 to 100
  """

pub const plain_sum = """
  formula: y = a + b
  a: 0 to 10
  b: 0 to 10
  """

pub const centrifuge = """
  title: Centrifugal force
  formula: RCF = 1.118e-5 * r * N^2
  r: 5 to 20 cm, rotor radius
  N: 1000 to 15000 rpm, speed
  RCF: × g, relative force
  example: r = 10, N = 3000
  card: A6
  """

pub const thermometer = """
  title: Thermometer correction
  formula: T = 1.012 * R - 0.8
  R: -10 to 110 °C, reading
  T: °C, true temperature
  card: 70 x 180 mm
  """

pub const resistors = """
  formula: 1/R = 1/a + 1/b
  a: 4 to 220 Ω
  b: 4 to 220 Ω
  R: Ω
  """

pub const hydrometer = """
  title: Hydrometer correction
  formula: C = R + 0.36 * (T - 20) - B + m
  R: 0 to 60 g/L, reading
  T: 10 to 35 °C, temperature
  B: 0 to 8 g/L, blank
  m: 0.5 to 1.5 g/L, meniscus
  C: 0 to 60 g/L, corrected reading
  """

pub fn formula_of(text: Str) -> Formula { description.parse(text).formula }

// The axis of a term in T.
pub fn part_axis(text: Str, low: F64, high: F64) -> Axis {
  range = Range { low, high }
  part = Part.new("T", parse_equation("y = {text}").right, range, is_factor: false)
  Axis { curve: :part(Frozen.of(part)), range }
}

// What a sum of evenly divided scales asks for.
pub fn even_demand(shares: [F64], height: F64) -> Demand {
  input_ladders = shares.map(share => even_ladder(share, height))
  Demand {
    input_shares: shares,
    answer_share: 1.0,
    height,
    input_ladders,
    answer_ladder: even_ladder(1.0, height),
    constant: 0.0,
  }
}

fn even_ladder(share: F64, height: F64) -> Ladder {
  Ladder.new(Axis { curve: :power(1.0, 1.0), range: Range { low: 0.0, high: share } }, 1.0, height)
}
