// A quantity's values, and how they're spread along its scale.
//
// Each value has a *level*, and distance along a scale is proportional to level. The curves are
// chosen so that the answer's level is a constant plus the sum of the other quantities' levels,
// which is the one thing that parallel scales can compute.

import ./numbers
import ./parts { Part }

// Both are fractions of a scale's length.
const float_noise = 1e-9
const max_growth = 0.02

// As a fraction of the end's own value. Where a scale is crowded, a little more length would add
// values that are far harder to read, and a card's errors are for the worst end.
const max_end_change = 0.05

pub data Range { low: F64, high: F64 }

pub fn Range.between(a: F64, b: F64) -> Range { Range { low: min(a, b), high: max(a, b) } }
pub fn Range.has(self, value: F64) -> Bool { @low <= value <= @high }
pub fn Range.width(self) -> F64 { @high - @low }
pub fn Range.magnitude(self) -> F64 { max(@low.abs(), @high.abs()) }
pub fn Range.at(self, fraction: F64) -> F64 { @low * (1.0 - fraction) + @high * fraction }

// A value to try inside the range. The very middle would tell too little, since a curve that bends
// both ways can be straight there, and it's often a round number.
pub fn Range.off_center(self) -> F64 { @at(0.382) }

pub fn Range.including(self, value: F64) -> Range {
  Range { low: min(@low, value), high: max(@high, value) }
}

// A plain power is logarithmic as a factor of a product, and a power as a term of a sum. The answer
// is always one of those.
pub type Curve = logarithm(power: F64) | power(coefficient: F64, power: F64) | part(Frozen<Part>)

pub fn Curve.level(self, value: F64) -> F64 {
  match self {
    :logarithm(power) => power * value.abs().ln()
    :power(coefficient, power) => coefficient * value.pow(power)
    :part(part) => part.level(value)
  }
}

pub fn Curve.is_linear(self) -> Bool { self is :power(_, power) and power == 1.0 }

// The curve only rises, or only falls, over the range.
pub data Axis { curve: Curve, range: Range }

pub fn Axis.levels(self) -> Range {
  Range.between(@curve.level(@range.low), @curve.level(@range.high))
}

pub fn Axis.rises(self) -> Bool { @curve.level(@range.low) < @curve.level(@range.high) }

// Whether the value is in the range, but for floating-point noise. Near a pole, values that are far
// apart have almost the same level, so both have to be near.
pub fn Axis.nearly_has(self, value: F64) -> Bool {
  @range.nearly_has(value) and @levels().nearly_has(@curve.level(value))
}

fn Range.nearly_has(self, value: F64) -> Bool {
  noise = 2.0 * float_noise * @width()
  @low - noise <= value <= @high + noise
}

// The value in the range whose level is nearest. Bisection serves every curve and sign alike.
pub fn Axis.value_at(self, level: F64) -> F64 {
  var below = @bottom(), above = @top()
  if level <= @curve.level(below) { return below }
  if level >= @curve.level(above) { return above }

  loop {
    middle = below + (above - below) / 2.0
    if middle == below or middle == above { return middle }
    if @curve.level(middle) < level { below = middle } else { above = middle }
  }
}

// The values with the lowest and the highest level.
fn Axis.bottom(self) -> F64 {
  if @rises() { @range.low } else { @range.high }
}

fn Axis.top(self) -> F64 {
  if @rises() { @range.high } else { @range.low }
}

// The value that's this far from the lowest level to the highest.
pub fn Axis.value_along(self, fraction: F64) -> F64 { @value_at(@levels().at(fraction)) }

// Moves each end out to the roundest number nearby, so that a computed range has ends worth
// labeling.
pub fn Axis.with_round_ends(self) -> Axis {
  low = @round_end(@range.low, @range.high, :down)
  high = @round_end(@range.high, @range.low, :up)
  Axis { curve: @curve, range: Range { low, high } }
}

fn Axis.round_end(self, end: F64, other_end: F64, outward: numbers.Direction) -> F64 {
  length = @curve.level(end) - @curve.level(other_end)
  var place = numbers.decade(@range.magnitude()) + 1
  loop {
    for direction in [numbers.Direction.nearest, outward] {
      rounded = numbers.round(end, place, direction)
      growth = (@curve.level(rounded) - @curve.level(end)) / length
      is_near = (rounded - end).abs() <= max_end_change * end.abs()
      is_noise = rounded == 0.0 and growth <= float_noise
      if -float_noise <= growth <= max_growth and (is_near or is_noise) { return rounded }
    }

    place -= 1
  }
}

test "ends are rounded outward, but not for floating-point noise" {
  linear = Axis { curve: :power(1.0, 1.0), range: Range { low: 0.3 - 0.1 - 0.2, high: 9.87 } }
  expect linear.with_round_ends().range == Range { low: 0.0, high: 10.0 }

  wide = Axis { curve: :logarithm(1.0), range: Range { low: 0.04472, high: 3174.0 } }
  expect wide.with_round_ends().range == Range { low: 0.044, high: 3200.0 }
}

test "a level leads back to its value" {
  falling = Axis { curve: :logarithm(-2.0), range: Range { low: 1.0, high: 100.0 } }
  expect falling.value_along(0.5).is_near(10.0, 1e-9)
  expect falling.value_along(0.0) == 100.0 and falling.value_along(1.0) == 1.0

  cubic = Axis { curve: :power(2.0, 3.0), range: Range { low: -3.0, high: 2.0 } }
  expect cubic.value_at(-16.0).is_near(-2.0, 1e-9)
  expect cubic.value_at(1000.0) == 2.0
}
