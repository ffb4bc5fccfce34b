// What's lost when a value is judged in proportion between two ticks, though the scale is uneven.
import ./axis { Axis, Curve, Range }

pub const no_error = Range { low: 0.0, high: 0.0 }

// The levels between two neighboring ticks, and how far too low and too high one is set there.
pub data Gap { levels: Range, errors: Range }

pub fn gaps(curve: Curve, tick_values: [F64]) -> List<Gap> {
  List.filled_by(tick_values.size - 1, index => {
    values = Range { low: tick_values[index], high: tick_values[index + 1] }
    Gap { levels: Axis { curve, range: values }.levels(), errors: bows(curve, values) }
  })
}

// How far too low and too high the level is set, anywhere on a scale with ticks at these rising
// values.
pub fn errors(curve: Curve, tick_values: [F64]) -> Range {
  var found = no_error
  for gap in gaps(curve, tick_values) {
    found = found.including(gap.errors.low).including(gap.errors.high)
  }

  found
}

// The most that the level is off when it's set on one scale and read on another that's back to back
// with it, whose levels are higher by `constant`.
pub fn worst_across(input: [Gap], answer: [Gap], constant: F64) -> F64 {
  var worst = 0.0
  for set in input {
    (low, high) = (set.levels.low + constant, set.levels.high + constant)
    for facing in answer {
      if facing.levels.high < low or high < facing.levels.low { continue }
      worst =
        max(worst, max(set.errors.high - facing.errors.low, facing.errors.high - set.errors.low))
    }
  }

  worst
}

fn bows(curve: Curve, gap: Range) -> Range {
  if curve.is_linear() { return no_error }

  start = curve.level(gap.low)
  rise = curve.level(gap.high) - start
  var found = no_error
  for value in deepest_places(curve, gap, rise) {
    if not gap.has(value) { continue }
    chord = start + rise * ((value - gap.low) / gap.width())
    found = found.including(chord - curve.level(value))
  }

  found
}

// A curve is furthest from its chord where it's parallel to it. An odd power can be so on each side
// of zero, and a part any number of times, so all of its knots are tried.
fn deepest_places(curve: Curve, gap: Range, rise: F64) -> List<F64> {
  parallel = match curve {
    :part(part) => return part.knots_in(gap)
    :logarithm(power) => (power * gap.width() / rise).abs()
    :power(coefficient, power) => {
      // The slope itself can be too large for floating point.
      log_slope = rise.abs().ln() - gap.width().ln()
      ((log_slope - coefficient.abs().ln() - power.abs().ln()) / (power - 1.0)).exp()
    }
  }

  [parallel, -parallel]
}
