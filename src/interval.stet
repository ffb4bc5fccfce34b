// Arithmetic on bounds. Each result holds every value that the operation can give, in spite of
// rounding, overflow and underflow. Rounding never moves a bound past zero, so signs are kept.

pub data Interval { low: F64, high: F64 }

pub const zero = Interval { low: 0.0, high: 0.0 }
pub const one = Interval { low: 1.0, high: 1.0 }

// As a fraction of a result. It covers the operation's rounding, and that of a written decimal.
const rounding = 2.0 * F64.epsilon()
const tiny = F64.smallest_normal()

pub fn exactly(value: F64) -> Interval { Interval { low: value, high: value } }

pub fn Interval.width(self) -> F64 { @high - @low }
pub fn Interval.magnitude(self) -> F64 { max(@low.abs(), @high.abs()) }
pub fn Interval.is_zero(self) -> Bool { @low == 0.0 and @high == 0.0 }
pub fn Interval.negated(self) -> Interval { Interval { low: -@high, high: -@low } }

// The distance from zero to the nearest value.
pub fn Interval.least_magnitude(self) -> F64 { max(max(@low, -@high), 0.0) }

// Both have to be bounds on the same value.
pub fn Interval.narrowed_by(self, other: Interval) -> Interval {
  overlap = Interval { low: max(@low, other.low), high: min(@high, other.high) }
  if overlap.low <= overlap.high { overlap } else { self }
}

pub fn Interval.plus(self, other: Interval) -> Interval {
  if @is_zero() { return other }
  if other.is_zero() { return self }
  around(@low + other.low, @high + other.high)
}

pub fn Interval.times(self, other: Interval) -> Interval {
  if @is_zero() or other.is_zero() { return zero }

  (a, b) = (product(@low, other.low), product(@low, other.high))
  (c, d) = (product(@high, other.low), product(@high, other.high))
  around(min(min(a, b), min(c, d)), max(max(a, b), max(c, d)))
}

// An infinite bound stands for a finite value, so zero times it is zero.
fn product(a: F64, b: F64) -> F64 {
  if a == 0.0 or b == 0.0 { 0.0 } else { kept_from_zero(a * b) }
}

// Only a whole power has a value below zero, so any other leaves those values out.
pub fn Interval.pow(self, power: F64) -> Interval {
  if power == 0.0 { return one }

  above = @without_negatives().pow_from_zero_up(power)
  if @low >= 0.0 or power != power.round() { return above }

  mirrored = @negated().without_negatives().pow_from_zero_up(power)
  below = if power % 2.0 == 0.0 { mirrored } else { mirrored.negated() }
  if @high <= 0.0 { return below }
  Interval { low: min(below.low, above.low), high: max(below.high, above.high) }
}

fn Interval.pow_from_zero_up(self, power: F64) -> Interval {
  (a, b) = (raised(@low, power), raised(@high, power))
  around(min(a, b), max(a, b))
}

fn raised(base: F64, power: F64) -> F64 {
  if base == 0.0 and power > 0.0 { 0.0 } else { kept_from_zero(base.abs().pow(power)) }
}

pub fn Interval.without_negatives(self) -> Interval {
  Interval { low: max(@low, 0.0), high: max(@high, 0.0) }
}

pub fn Interval.ln(self) -> Interval {
  positive = @without_negatives()
  around(positive.low.ln(), positive.high.ln())
}

pub fn Interval.exp(self) -> Interval {
  around(kept_from_zero(@low.exp()), kept_from_zero(@high.exp()))
}

// A result that has underflowed still has its sign.
fn kept_from_zero(result: F64) -> F64 {
  if result.abs() < tiny { tiny.copysign(result) } else { result }
}

fn around(low: F64, high: F64) -> Interval { Interval { low: lowered(low), high: -lowered(-high) } }

fn lowered(bound: F64) -> F64 {
  if bound.is_nan() { return -F64.infinity() }
  if 0.0 <= bound <= tiny { return 0.0 }

  finite = min(bound, F64.max_value())
  finite - rounding * finite.abs()
}
