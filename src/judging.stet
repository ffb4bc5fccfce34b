// What's lost when a value is judged in proportion between two ticks, though the scale is uneven.
import ./axis { Curve, Range }
import ./ticks { Tick }

// The most that the level is off, anywhere on a scale with these ticks.
pub fn worst_error(curve: Curve, graduation: [Tick]) -> F64 {
  var worst = 0.0
  for index in 1..graduation.size {
    gap = Range { low: graduation[index - 1].value, high: graduation[index].value }
    worst = max(worst, deepest_bow(curve, gap))
  }

  worst
}

// A curve is furthest from its chord where it's parallel to it. An odd power can be so on each side
// of zero.
fn deepest_bow(curve: Curve, gap: Range) -> F64 {
  if curve.is_linear() { return 0.0 }

  start = curve.level(gap.low)
  rise = curve.level(gap.high) - start
  parallel = match curve {
    :logarithm(power) => (power * gap.width() / rise).abs()
    :power(coefficient, power) => {
      // The slope itself can be too large for floating point.
      log_slope = rise.abs().ln() - gap.width().ln()
      ((log_slope - coefficient.abs().ln() - power.abs().ln()) / (power - 1.0)).exp()
    }
  }

  var deepest = 0.0
  for value in [parallel, -parallel] {
    if not gap.has(value) { continue }
    chord = start + rise * ((value - gap.low) / gap.width())
    deepest = max(deepest, (curve.level(value) - chord).abs())
  }

  deepest
}
