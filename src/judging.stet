// What's lost when a value is judged in proportion between two ticks, though the scale is uneven.
import ./axis { Curve, Range }
import ./ticks { Tick }

pub const no_error = Range { low: 0.0, high: 0.0 }

// How far too low and too high the level is set, anywhere on a scale with these ticks.
pub fn errors(curve: Curve, graduation: [Tick]) -> Range {
  var found = no_error
  for index in 1..graduation.size {
    gap = Range { low: graduation[index - 1].value, high: graduation[index].value }
    bow = bows(curve, gap)
    found = found.including(bow.low).including(bow.high)
  }

  found
}

// A curve is furthest from its chord where it's parallel to it. An odd power can be so on each side
// of zero.
fn bows(curve: Curve, gap: Range) -> Range {
  if curve.is_linear() { return no_error }

  start = curve.level(gap.low)
  rise = curve.level(gap.high) - start
  parallel = match curve {
    :logarithm(power) => (power * gap.width() / rise).abs()
    :power(coefficient, power) => {
      // The slope itself can be too large for floating point.
      log_slope = rise.abs().ln() - gap.width().ln()
      ((log_slope - coefficient.abs().ln() - power.abs().ln()) / (power - 1.0)).exp()
    }
  }

  var found = no_error
  for value in [parallel, -parallel] {
    if not gap.has(value) { continue }
    chord = start + rise * ((value - gap.low) / gap.width())
    found = found.including(chord - curve.level(value))
  }

  found
}
