// A part of a formula that's more than a plain power, as a curve for its quantity's scale.
import ./axis { Range }
import ./enclosure { enclose }
import ./expression { Expression }
import ./flaws { Flaw }
import ./numbers
import ./problem { Problem, beyond_arithmetic, refuse, too_little_variation }

// As fractions of a scale's length: the most between two knots, and how far the curve may stray
// from a straight line there.
const max_knot_gap = 1.0 / 512.0
const max_stray = 1e-5

data Knot { value: F64, level: F64 }

// Only `new` makes one, so it has a value all through its range, and only rises or only falls.
pub type Part {
  expression: Expression,
  is_factor: Bool,
  knots: List<F64> = [],  // Rising values, between which the curve is all but straight.
}

pub fn Part.new(name: Str, expression: Expression, range: Range, is_factor: Bool) -> Part {
  // No part gets a curve unless the search for flaws in it, over its whole range, found none.
  claim if succeeds { flaws.check(expression, range, is_factor) returned _ }

  flaws.check(expression, range, is_factor) catch Flaw(flaw) { fail refusal(name, flaw) }
  var part = Part { expression, is_factor }
  part.knots = part.trace(name, range).map(knot => knot.value)
  part
}

fn refusal(name: Str, flaw: Flaw) -> Problem {
  place = place_of(name, flaw.at)
  trouble = match flaw.kind {
    :no_value => "has no value"
    :reaches_zero => "is a factor, and reaches zero"
    :turns_back => "turns back"
    :no_variation => return too_little_variation(name)
    :unsettled => return refuse(
      "the part with {name} can't be settled either way {place}, so write it more simply or narrow its range"
    )
  }

  refuse("the part with {name} {trouble} {place}, so {name} needs another range")
}

fn place_of(name: Str, value: F64) -> Text {
  "at {name} ≈ {numbers.show(numbers.round_to_digits(value, 3, :nearest))}"
}

pub fn Part.level(self, value: F64) -> F64 {
  result = @expression.evaluate_charted(_ => value)
  if @is_factor { result.abs().ln() } else { result }
}

pub fn Part.knots_in(self, range: Range) -> [F64] {
  from = @knots[@knots.partition_point(knot => knot < range.low)..]
  from[..from.partition_point(knot => knot <= range.high)]
}

fn Part.knot(self, value: F64) -> Knot { Knot { value, level: @level(value) } }

// Since the curve never turns back, no step in it can hide between two knots whose levels are
// close.
fn Part.trace(self, name: Str, range: Range) -> List<Knot> {
  var knots: List<Knot> = [@knot(range.low)], ahead: List<Knot> = [@knot(range.high)]
  length = (ahead[0].level - knots[0].level).abs()
  if not length.is_finite() or not range.width().is_finite() { fail beyond_arithmetic(name) }

  while ahead.pop() is some(next) {
    last = knots[knots.size - 1]
    probe = @knot(Range { low: last.value, high: next.value }.off_center())
    is_needed = last.value < probe.value < next.value
      and (@strays(name, last, probe, next, length)
        or (next.level - last.level).abs() > max_knot_gap * length)
    if is_needed { ahead.append([next, probe]) } else { knots.push(next) }
  }

  knots
}

// Whether the probe is off the line between its neighbors by more than rounding explains. If
// rounding alone would show on the scale, the part is refused.
fn Part.strays(self, name: Str, last: Knot, probe: Knot, next: Knot, length: F64) -> Bool {
  along = (probe.value - last.value) / (next.value - last.value)
  stray = (last.level + along * (next.level - last.level) - probe.level).abs()
  if stray <= max_stray * length { return false }

  found = enclose(@expression, Range { low: probe.value, high: probe.value })
  value = found.value()
  rounding = value.rounding / if @is_factor { value.bounds.least_magnitude() } else { 1.0 }

  // At the foot of a root, the quantity's own last digits matter as much as any rounding does.
  is_steep = value.rounding <= 1e-14 * probe.value.abs() * found.slope().bounds.least_magnitude()
  if not (stray.is_finite() and (rounding <= max_stray * length or is_steep)) {
    fail refuse("the part with {name} loses too many digits {place_of(name, probe.value)}")
  }

  stray > rounding
}
