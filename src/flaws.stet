// Finds where a part of a formula can't have a scale: where it has no value, turns back, or, as a
// factor, reaches zero.
import ./axis { Range }
import ./enclosure { Estimate, enclose }
import ./expression { Expression }
import ./interval { Interval }
import ./survey { Sign, Stretch, change_in, survey }

pub type Kind = no_value | reaches_zero | turns_back | no_variation | unsettled

pub data Flaw { kind: Kind, at: F64 }

// Rounding can only stand in for zero if it's less than this part of the usual size.
const negligible = 1e-6

// Fails with a flaw, unless the part has a value all through the range and only rises or falls.
pub fn check(part: Expression, range: Range, is_factor: Bool) {
  corners = check_values(part, range)
  if is_factor { check_nonzero(part, range, :reaches_zero) }
  check_direction(part, range, corners)
}

// Works from the inside out, since bounds need an expression that has values. Returns the
// *corners*, where what's under a root is zero. Anywhere else, a part is smooth.
fn check_values(expression: Expression, range: Range) -> List<Range> {
  var corners = expression.operands().flat_map(operand => check_values(operand, range))
  match expression {
    :inverted(divisor) => check_nonzero(divisor, range, :no_value)
    :square_root(inner) => corners.append(check_not_negative(inner, range))
    :call(:ln | :log, inner) => {
      check_nonzero(inner, range, :no_value)
      _ = check_not_negative(inner, range)
    }
    :power(base, exponent) => corners.append(check_power(base, exponent, range))
    :number(_, _) | :name(_) | :group(_) | :negated(_) => {}
    :call(:exp, _) | :sum(_) | :product(_) => {}
  }

  corners
}

fn check_power(base: Expression, exponent: Expression, range: Range) -> List<Range> {
  if exponent.names().is_empty() {
    power = exponent.evaluate_constant()
    if power < 0.0 { check_nonzero(base, range, :no_value) }
    return if power == power.round() { [] } else { check_not_negative(base, range) }
  }

  // A negative number has whole powers, so a round value mightn't show what's wrong.
  zeros = zeros_of(base, range, negative => negative.off_center())
  for zero in zeros {
    if enclose(exponent, zero).value().bounds.low <= 0.0 {
      fail Flaw { kind: :no_value, at: place_in(zero, range) }
    }
  }

  zeros
}

// Returns the stretches where it's zero.
fn check_not_negative(expression: Expression, range: Range) -> List<Range> {
  zeros_of(expression, range, negative => place_in(negative, range))
}

// The same, given the value to name in a stretch where it's negative.
fn zeros_of(expression: Expression, range: Range, place: fn(Range) -> F64) -> List<Range> {
  stretches = signs_of(expression, range)
  if stretches.first_where(stretch => stretch.sign is :negative) is some(negative) {
    fail Flaw { kind: :no_value, at: place(negative.range) }
  }

  check_settled(stretches, range)
  stretches.filter(stretch => stretch.sign is :zero).map(stretch => stretch.range)
}

// This looks inside what can underflow, so as not to take that for zero.
fn check_nonzero(expression: Expression, range: Range, kind: Kind) {
  match expression {
    :inverted(_) | :call(:exp, _) => {}
    :group(inner) | :negated(inner) | :square_root(inner) | :power(inner, _) => {
      check_nonzero(inner, range, kind)
    }
    :product(factors) => for factor in factors { check_nonzero(factor, range, kind) }
    :number(_, _) | :name(_) | :call(:ln | :log, _) | :sum(_) => {
      stretches = signs_of(expression, range)
      check_one_sign(stretches, range, kind)
      if stretches.first_where(stretch => stretch.sign is :zero) is some(zero) {
        fail Flaw { kind, at: place_in(zero.range, range) }
      }

      check_settled(stretches, range)
    }
  }
}

fn signs_of(expression: Expression, range: Range) -> List<Stretch> {
  size = samples(expression, range).map(value => value.magnitude()).max() else panic("three")
  survey(range, stretch => {
    value = enclose(expression, stretch).value()
    if value.bounds.least_magnitude() == 0.0 {
      return if is_lost_in_rounding(value, stretch, size) { Sign.zero } else { Sign.unknown }
    }

    // Bounds take numbers as they are in binary, where 0.3 - (T - 100) isn't zero at 100.3.
    zeros = [stretch.low, stretch.high].count(end => expression.evaluate_charted(_ => end) == 0.0)
    if zeros == 0 {
      return if value.bounds.low > 0.0 { :positive } else { :negative }
    }

    is_closest = zeros == 2 or survey.cut(stretch) is none
    if is_closest and value.bounds.magnitude() < negligible * size { :zero } else { :unknown }
  })
}

fn check_direction(part: Expression, range: Range, corners: [Range]) {
  variation = variation_of(part, range)

  // What's smooth can't be level for a whole stretch, unless it's level everywhere. But past a
  // corner it can, as sqrt(T^2) + T is, and that looks just like a slope that's lost in rounding.
  is_smooth = corners.all(corner => corner.has(range.low) or corner.has(range.high))
  sharp_corners = corners
    .filter(corner => corner.width() <= negligible * range.width())
    .map(corner => with_neighbors(corner))

  stretches = survey(range, stretch => {
    slope = enclose(part, stretch).slope()
    sign = direction(slope.bounds)
    if sign is not :unknown { return sign }
    if sharp_corners.any(corner => corner.has(stretch.low) and corner.has(stretch.high)) {
      return direction_at_corner(part, stretch)
    }

    usual_slope = variation / min(stretch.magnitude(), range.width())
    if is_smooth and is_lost_in_rounding(slope, stretch, usual_slope) { :zero } else { :unknown }
  })

  check_one_sign(stretches, range, :turns_back)
  if variation == 0.0 and not stretches.any(stretch => stretch.sign is :positive | :negative) {
    fail Flaw { kind: :no_variation, at: range.low }
  }

  check_settled(stretches, range)
}

// Beside a corner, a root changes too much from one floating-point number to the next to be
// bounded.
fn with_neighbors(corner: Range) -> Range {
  reach = 16.0 * F64.epsilon() * corner.magnitude()
  Range { low: corner.low - reach, high: corner.high + reach }
}

// A part may level off, so a slope's bounds may touch zero.
fn direction(slope: Interval) -> Sign {
  if slope.low >= 0.0 and slope.high > 0.0 { return :positive }
  if slope.high <= 0.0 and slope.low < 0.0 { :negative } else { :unknown }
}

// A corner is too short to hide a turn, unless the part sets off from it infinitely steeply.
fn direction_at_corner(part: Expression, corner: Range) -> Sign {
  for end in [corner.low, corner.high] {
    slope = enclose(part, Range { low: end, high: end }).slope().bounds
    if slope.least_magnitude() > 0.0 and not slope.width().is_finite() { return direction(slope) }
  }

  :zero
}

// Whether bounds that include zero are as close as they can get, and are nothing beside `usual`.
fn is_lost_in_rounding(estimate: Estimate, stretch: Range, usual: F64) -> Bool {
  size = estimate.bounds.magnitude()
  is_closest = size <= 4.0 * estimate.rounding or survey.cut(stretch) is none
  size == 0.0 or (is_closest and size < negligible * usual)
}

// The middle one is off center, so that it differs from the ends of a symmetrical part.
fn samples(expression: Expression, range: Range) -> List<Interval> {
  [range.low, range.off_center(), range.high].map(
    value => enclose(expression, Range { low: value, high: value }).value().bounds
  )
}

// The most that two samples are sure to differ by.
fn variation_of(part: Expression, range: Range) -> F64 {
  values = samples(part, range)
  values.flat_map(a => values.map(b => max(a.low - b.high, 0.0))).max() else panic("nine pairs")
}

fn check_one_sign(stretches: [Stretch], range: Range, kind: Kind) {
  change = change_in(stretches) else return

  // A survey that gave up may not have narrowed it down to three digits.
  is_found = change.width() <= 1e-4 * change.magnitude()
    or not stretches.any(stretch => stretch.sign is :unknown)
    or change.magnitude() <= 1e-100
  fail Flaw { kind: if is_found { kind } else { :unsettled }, at: place_in(change, range) }
}

fn check_settled(stretches: [Stretch], range: Range) {
  if stretches.first_where(stretch => stretch.sign is :unknown) is some(unknown) {
    fail Flaw { kind: :unsettled, at: place_in(unknown.range, range) }
  }
}

// The value that best stands for a stretch of the range.
fn place_in(stretch: Range, range: Range) -> F64 {
  [0.0, range.low, range.high].first_where(value => stretch.has(value)) else stretch.at(0.5)
}
