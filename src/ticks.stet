// Chooses the ticks on a scale, and which of them are labeled.
//
// Round numbers called *posts* are placed first, and get the labels. The gap between two posts is
// then divided evenly, so that a reader can count the ticks that have no label.
import ./axis { Axis, Range }
import ./numbers

pub type Rank = minor | medium | major

pub data Tick { value: F64, rank: Rank, is_labeled: Bool = false }

// The smallest distances between neighbors, in millimeters.
pub const label_gap = 3.2
const post_gap = 5.5
const tick_gap = 0.8

// A stretch that's longer than this has room for a label, so it's never left without a tick.
const widest_gap = 7.0

// A curve that's nearly a step would otherwise get labels down where floating point gives out.
const smallest_label = 1e-100

// As a fraction of a scale's length.
const max_even_bow = 0.1

// A scale of some length.
data Rule { axis: Axis, mm_per_level: F64 }

// The ticks run from the lowest value to the highest, and both ends are labeled. An end's label may
// have to be moved outward, to clear the next.
pub fn graduate(axis: Axis, length: F64) -> List<Tick> {
  rule = Rule { axis, mm_per_level: length / axis.levels().width() }
  first_posts = if takes_even_steps(axis) { rule.enclosing_posts() } else { rule.one_digit_posts() }

  var posts: List<F64> = [first_posts[0]]
  for next in first_posts[1..] { rule.add_posts(edit posts, next) }

  var inner = List<Tick>()
  for index in 1..posts.size {
    inner.append(rule.ticks_between(posts[index - 1], posts[index]))
    inner.push(Tick { value: posts[index], rank: :major })
  }

  inner.retain(tick => axis.range.has(tick.value) and rule.room_at(tick.value) >= tick_gap)

  // A post that's close to an end's label does without its own, if a reader can count to it.
  var ticks: List<Tick> = [Tick { value: axis.range.low, rank: :major, is_labeled: true }]
  for index, tick in inner {
    is_labeled = tick.rank is :major
      and (rule.room_at(tick.value) >= label_gap or not is_in_even_run(inner, index))
    ticks.push(Tick { ..tick, is_labeled })
  }

  ticks.push(Tick { value: axis.range.high, rank: :major, is_labeled: true })
  ticks
}

// A part such as T + 273.15 in a product is nearly straight, and is easiest to read in even steps.
fn takes_even_steps(axis: Axis) -> Bool {
  if axis.curve is not :part(_) { return axis.curve.is_linear() }

  (start, end) = (axis.curve.level(axis.range.low), axis.curve.level(axis.range.high))
  [0.25, 0.5, 0.75].all(along => {
    ((axis.curve.level(axis.range.at(along)) - start) / (end - start)).is_near(along, max_even_bow)
  })
}

// Whether there's the same step on each side of this tick, or twice over if it's the first or last.
fn is_in_even_run(ticks: [Tick], index: Size) -> Bool {
  if ticks.size < 3 { return false }

  middle = index.clamp(1, ticks.size - 2)
  step = ticks[middle].value - ticks[middle - 1].value
  (ticks[middle + 1].value - ticks[middle].value).is_near(step, 0.01 * step)
}

// The distance to the nearer end.
fn Rule.room_at(self, value: F64) -> F64 {
  min(@distance(value, @axis.range.low), @distance(value, @axis.range.high))
}

fn Rule.distance(self, a: F64, b: F64) -> F64 {
  (@axis.curve.level(a) - @axis.curve.level(b)).abs() * @mm_per_level
}

// Whether those of these rising values that are on the scale are far enough apart.
fn Rule.has_room(self, values: [F64], gap: F64) -> Bool {
  var last: F64? = none
  for value in values {
    if not @axis.range.has(value) { continue }
    level = @axis.curve.level(value)
    if last is some(before) and (before - level).abs() * @mm_per_level < gap { return false }
    last = level
  }

  true
}

// The multiples of a power of ten that's wider than the range, from below it to above it.
fn Rule.enclosing_posts(self) -> List<F64> {
  range = @axis.range
  place = numbers.decade(range.width()) + 1
  var posts: List<F64> = [
    numbers.round(range.low, place, :down),
    numbers.round(range.low, place, :up),
    numbers.round(range.high, place, :up),
  ]
  posts.dedup()
  posts
}

// On an uneven scale, numbers such as 20 and 0.5 are placed wherever they fit, the roundest first.
// The nearest ones beyond each end are posts too, so that the ticks run to the ends.
fn Rule.one_digit_posts(self) -> List<F64> {
  range = @axis.range
  largest = numbers.decade(range.magnitude())
  smallest = if range.has(0.0) {
    largest - 12
  } else {
    numbers.decade(min(range.low.abs(), range.high.abs()))
  }

  var posts: List<F64> = if range.has(0.0) { [0.0] } else { [] }
  var levels = posts.map(post => @axis.curve.level(post))
  for digit in [1, 5, 2, 3, 7, 4, 6, 8, 9] {
    for exponent in reverse smallest..largest + 1 {
      for value in [F64.from_decimal(digit, exponent), F64.from_decimal(-digit, exponent)] {
        if not range.has(value) { continue }
        level = @axis.curve.level(value)
        if levels.all(other => (other - level).abs() * @mm_per_level >= label_gap) {
          posts.push(value)
          levels.push(level)
        }
      }
    }
  }

  posts.push_unique(numbers.round(range.low, numbers.decade(range.low), :down))
  posts.push_unique(numbers.round(range.high, numbers.decade(range.high), :up))
  posts.sorted_by(post => post)
}

// Adds the posts that fit between the last one and `next`, and then `next`.
fn Rule.add_posts(self, edit posts: List<F64>, next: F64) {
  last = posts[posts.size - 1]
  if last < @axis.range.high and next > @axis.range.low {
    if @finest_division(last, next, max_parts: 10, gap: post_gap) is some(division) {
      for value in division.values()[1..] { @add_posts(edit posts, value) }
      return
    }

    if @has_bare_stretch(last, next) and @round_middle(last, next) is some(middle) {
      @add_posts(edit posts, middle)
      @add_posts(edit posts, next)
      return
    }
  }

  posts.push(next)
}

// On a steep curve, even steps are too close together at one end of a gap to be drawn, or else too
// far apart at the other.
fn Rule.has_bare_stretch(self, low: F64, high: F64) -> Bool {
  shown = @shown_part(low, high)
  if @distance(shown.low, shown.high) <= widest_gap { return false }

  var last = shown.low
  for tick in @ticks_between(low, high) {
    if not shown.has(tick.value) { continue }
    if @distance(last, tick.value) > widest_gap { return true }
    last = tick.value
  }

  @distance(last, shown.high) > widest_gap
}

// The roundest number near the middle of a gap that leaves room for the labels at its ends.
fn Rule.round_middle(self, low: F64, high: F64) -> F64? {
  shown = @shown_part(low, high)
  middle = Axis { ..@axis, range: shown }.value_along(0.5)
  if middle.abs() < smallest_label { return none }

  for digits in 0..=15 {
    for direction in [numbers.Direction.nearest, :down, :up] {
      value = numbers.round(middle, numbers.decade(middle) + 1 - digits, direction)
      room = min(@distance(shown.low, value), @distance(value, shown.high))
      if shown.has(value) and room >= label_gap { return value }
    }
  }

  none
}

fn Rule.shown_part(self, low: F64, high: F64) -> Range {
  Range { low: max(low, @axis.range.low), high: min(high, @axis.range.high) }
}

fn Rule.ticks_between(self, low: F64, high: F64) -> List<Tick> {
  division = @finest_division(low, high, max_parts: 25, gap: tick_gap) else return []
  values = division.values()
  every_nth = if division.step is 5 | 50 | 500 { 2 } else { 5 }

  var ticks = List<Tick>()
  for index in 1..values.size - 1 {
    is_medium = (division.first / division.step + index) % every_nth == 0
    ticks.push(Tick { value: values[index], rank: if is_medium { :medium } else { :minor } })
  }

  ticks
}

// Even steps from first × 10^exponent to last × 10^exponent. Whole numbers keep them exact.
data Division { first: Int, last: Int, step: Int, exponent: Int }

fn Division.values(self) -> List<F64> {
  List.filled_by(
    (@last - @first) / @step + 1,
    index => F64.from_decimal(@first + index * @step, @exponent),
  )
}

fn Rule.finest_division(self, low: F64, high: F64, max_parts: Int, gap: F64) -> Division? {
  exponent = numbers.decade(high - low) - 2
  first = try in_units(low, exponent)
  last = try in_units(high, exponent)
  for step in [5, 10, 20, 50, 100, 200, 500] {
    if first % step != 0 or last % step != 0 or not (2 <= (last - first) / step <= max_parts) {
      continue
    }

    division = Division { first, last, step, exponent }
    if @has_room(division.values(), gap) { return division }
  }

  none
}

// The value as a whole number of 10^exponent, if it is one and floating point can count it.
fn in_units(value: F64, exponent: Int) -> Int? {
  if value == 0.0 { return 0 }
  (digits, own_exponent) = numbers.decimal_digits(value)
  if own_exponent < exponent or numbers.decade(value) - exponent > 15 { return none }
  digits * Int(10).pow(own_exponent - exponent)
}
