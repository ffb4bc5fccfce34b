// Floating-point numbers that carry a bound on their rounding error.
//
// 0.3 - 0.1 - 0.2 comes out as -3e-17, and a root or a reciprocal would make much of that. So a
// result that's no larger than its own error is taken as zero. A number that's only tiny, such as
// 1e-9 * 1e-9, has an error that's far tinier, and keeps its value.

pub data Inexact { value: F64, error: F64 }

// As a fraction of a result. It's twice the most that one operation loses, to leave a margin.
const rounding = F64.epsilon()

// Every whole number below this is exact in binary.
const max_exact = 9e15

// A number that was written in decimal.
pub fn written(value: F64) -> Inexact {
  is_exact = value.abs() < max_exact and value == value.trunc()
  if is_exact { Inexact { value, error: 0.0 } } else { rounded(value, 0.0) }
}

// An operation's result, given how far the errors of its operands can move it.
fn rounded(value: F64, inherited: F64) -> Inexact {
  Inexact { value, error: inherited + rounding * value.abs() }
}

// Only a sum or a logarithm can come to zero from numbers that aren't zero.
pub fn Inexact.or_zero(self) -> Inexact {
  is_lost = @value.abs() <= @error and @error.is_finite()
  if is_lost { Inexact { ..self, value: 0.0 } } else { self }
}

pub fn Inexact.negated(self) -> Inexact { Inexact { ..self, value: -@value } }

pub fn Inexact.plus(self, other: Inexact) -> Inexact {
  rounded(@value + other.value, @error + other.error)
}

pub fn Inexact.times(self, other: Inexact) -> Inexact {
  rounded(@value * other.value, @error * other.value.abs() + other.error * @value.abs())
}

pub fn Inexact.inverted(self) -> Inexact { @raised_to(1.0 / @value, written(-1.0)) }

// What a root makes of a negative number.
pub type NegativeUnderRoot = has_no_value | counts_as_zero

pub fn Inexact.sqrt(self, negative: NegativeUnderRoot) -> Inexact {
  @raised_to(@under_root(negative).sqrt(), Inexact { value: 0.5, error: 0.0 })
}

pub fn Inexact.pow(self, power: Inexact, negative: NegativeUnderRoot) -> Inexact {
  base = if power.value == power.value.round() { @value } else { @under_root(negative) }
  @raised_to(base.pow(power.value), power)
}

fn Inexact.under_root(self, negative: NegativeUnderRoot) -> F64 {
  match negative {
    :has_no_value => @value
    :counts_as_zero => max(@value, 0.0)
  }
}

// Gives a power its error. A power of what was taken as zero is exact.
fn Inexact.raised_to(self, result: F64, power: Inexact) -> Inexact {
  if @value == 0.0 or result == 0.0 { return Inexact { value: result, error: 0.0 } }

  var fraction = power.value.abs() * (@error / @value.abs())
  if power.error > 0.0 { fraction += power.error * @value.abs().ln().abs() }
  rounded(result, fraction * result.abs())
}

pub fn Inexact.exp(self) -> Inexact {
  result = @value.exp()
  rounded(result, @error * result)
}

pub fn Inexact.ln(self) -> Inexact { rounded(@value.ln(), @error / @value.abs()).or_zero() }

pub fn Inexact.log(self) -> Inexact {
  rounded(@value.log10(), @error / @value.abs() / F64(10.0).ln()).or_zero()
}
