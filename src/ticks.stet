// Chooses the ticks on a scale, and which of them are labeled.
//
// Round numbers called *posts* are placed first, and get the labels. The gap between two posts is
// then divided evenly, so that a reader can count the ticks that have no label. An end can fall
// anywhere in a gap, so the ticks beside it are then mended to be even too.
import ./axis { Axis, Range }
import ./judging
import ./numbers

pub type Rank = minor | medium | major

pub data Tick { value: F64, rank: Rank, is_labeled: Bool = false }

// The smallest distances between neighbors, in millimeters.
pub const label_gap = 3.2
const post_gap = 5.5
const tick_gap = 0.8

// A stretch that's longer than this has room for a label, so it's never left without a tick.
const widest_gap = 7.0

// A curve that's nearly a step would otherwise get labels down where floating point gives out.
const smallest_label = 1e-100

// As a fraction of a scale's length.
const max_even_bow = 0.1

// Rounder ticks beside an end are worth this many times the loss from judging between them.
const max_extra_loss = 1.1

// An axis at the size at which its scale is printed, so that distances along it are in millimeters.
data SizedAxis { axis: Axis, mm_per_level: F64 }

// The ticks run from the lowest value to the highest, in equal steps from each label to the next.
// Both ends are labeled. An end's label may have to be moved outward, to clear the next.
pub fn graduate(axis: Axis, length: F64) -> List<Tick> {
  sized = SizedAxis { axis, mm_per_level: length / axis.levels().width() }
  first_posts = if takes_even_steps(axis) {
    sized.enclosing_posts()
  } else {
    sized.one_digit_posts()
  }

  var inner = sized.divide(first_posts)
  inner.retain(tick => axis.range.has(tick.value) and sized.room_at(tick.value) >= tick_gap)

  // A post that's close to an end's label does without its own, if a reader can count to it.
  var ticks: List<Tick> = [labeled(axis.range.low)]
  for index, tick in inner {
    is_labeled = tick.is_labeled
      and (sized.room_at(tick.value) >= label_gap or not is_in_even_run(inner, index))
    ticks.push(Tick { ..tick, is_labeled })
  }

  ticks.push(labeled(axis.range.high))
  sized.with_even_end(sized.with_even_start(ticks))
}

fn labeled(value: F64) -> Tick { Tick { value, rank: :major, is_labeled: true } }

// The ticks after the first of these rising posts, up to the last, with any more posts that fit.
fn SizedAxis.divide(self, first_posts: [F64]) -> List<Tick> {
  var posts: List<F64> = [first_posts[0]]
  for next in first_posts[1..] { @add_posts(edit posts, next) }

  var ticks = List<Tick>()
  for index in 1..posts.size {
    ticks.append(@ticks_between(posts[index - 1], posts[index]))
    ticks.push(labeled(posts[index]))
  }

  ticks
}

// If the step from the end isn't that of the ticks after it, the first of them gets a label. Where
// that has no room, the ticks are changed. They may be given from either end.
fn SizedAxis.with_even_start(self, take ticks: List<Tick>) -> List<Tick> {
  if ticks[1].is_labeled or has_even_steps(ticks[..3]) { return ticks }

  ticks[1] = labeled(ticks[1].value)
  next = next_label(ticks, 1)
  if next == ticks.size - 1 or @has_label_room(ticks[1], ticks[next]) { return ticks }

  // The roundest choice is first.
  plain = @redivided(ticks, 0, next)
  choices = [plain, @with_start_halved(plain), @with_label_moved_on(ticks, next)]
  losses = choices.map(choice => {
    judging.errors(@axis.curve, choice.map(tick => tick.value).sorted_by(value => value))
      .magnitude()
  })

  least = losses.min() else panic("three choices")
  choices[losses.find_where(loss => loss <= max_extra_loss * least) else panic("one is least")]
}

// The high end is mended just as the low one is, by reading the ticks backward.
fn SizedAxis.with_even_end(self, ticks: [Tick]) -> List<Tick> {
  @with_even_start(ticks.reversed()).reversed()
}

fn next_label(ticks: [Tick], index: Size) -> Size {
  index
    + 1
    + (ticks[index + 1..].find_where(tick => tick.is_labeled) else panic("ends have labels"))
}

fn SizedAxis.has_label_room(self, a: Tick, b: Tick) -> Bool {
  @distance(a.value, b.value) >= label_gap
}

// Replaces what's between two labeled ticks with even steps, if any fit.
fn SizedAxis.redivided(self, ticks: [Tick], from: Size, to: Size) -> List<Tick> {
  stretch = Range.between(ticks[from].value, ticks[to].value)
  var between = @divide([stretch.low, stretch.high])
  between.truncate(between.size - 1)
  if ticks[from].value > ticks[to].value { between.reverse() }
  ticks[..=from] + between + ticks[to..]
}

// One tick halfway between two labels can be counted, even if it isn't round.
fn SizedAxis.with_start_halved(self, take ticks: List<Tick>) -> List<Tick> {
  gap = Range.between(ticks[0].value, ticks[1].value)
  middle = numbers.round(gap.at(0.5), numbers.decade(gap.magnitude()) - 14, :nearest)
  if ticks[1].is_labeled and @has_room([gap.low, middle, gap.high], tick_gap) {
    ticks.insert(1, Tick { value: middle, rank: :minor })
  }

  ticks
}

// Makes way for the first tick's label, by moving the crowded one to the nearest tick with room. If
// there's none before the label after it, it's left out.
fn SizedAxis.with_label_moved_on(self, take ticks: List<Tick>, crowded: Size) -> List<Tick> {
  after = next_label(ticks, crowded)
  var to = crowded + 1
  while to < after
      and not (@has_label_room(ticks[1], ticks[to]) and @has_label_room(ticks[to], ticks[after])) {
    to += 1
  }

  ticks[to] = labeled(ticks[to].value)
  @redivided(ticks, 1, to)
}

// A part such as T + 273.15 in a product is nearly straight, and is easiest to read in even steps.
fn takes_even_steps(axis: Axis) -> Bool {
  if axis.curve is not :part(_) { return axis.curve.is_linear() }

  (start, end) = (axis.curve.level(axis.range.low), axis.curve.level(axis.range.high))
  [0.25, 0.5, 0.75].all(along => {
    ((axis.curve.level(axis.range.at(along)) - start) / (end - start)).is_near(along, max_even_bow)
  })
}

// Whether there's the same step on each side of this tick, or twice over if it's the first or last.
fn is_in_even_run(ticks: [Tick], index: Size) -> Bool {
  if ticks.size < 3 { return false }

  middle = index.clamp(1, ticks.size - 2)
  has_even_steps(ticks[middle - 1..=middle + 1])
}

// Whether the second of three ticks is halfway, but for floating point.
fn has_even_steps(ticks: [Tick]) -> Bool {
  (first, middle, last) = (ticks[0].value, ticks[1].value, ticks[2].value)
  (last - middle).is_near(middle - first, 4.0 * F64.epsilon() * max(first.abs(), last.abs()))
}

// The distance to the nearer end.
fn SizedAxis.room_at(self, value: F64) -> F64 {
  min(@distance(value, @axis.range.low), @distance(value, @axis.range.high))
}

fn SizedAxis.distance(self, a: F64, b: F64) -> F64 {
  (@axis.curve.level(a) - @axis.curve.level(b)).abs() * @mm_per_level
}

// Whether those of these rising values that are on the scale are far enough apart.
fn SizedAxis.has_room(self, values: [F64], gap: F64) -> Bool {
  var last: F64? = none
  for value in values {
    if not @axis.range.has(value) { continue }
    level = @axis.curve.level(value)
    if last is some(before) and (before - level).abs() * @mm_per_level < gap { return false }
    last = level
  }

  true
}

// The multiples of a power of ten that's wider than the range, from below it to above it.
fn SizedAxis.enclosing_posts(self) -> List<F64> {
  range = @axis.range
  place = numbers.decade(range.width()) + 1
  var posts: List<F64> = [
    numbers.round(range.low, place, :down),
    numbers.round(range.low, place, :up),
    numbers.round(range.high, place, :up),
  ]
  posts.dedup()
  posts
}

// On an uneven scale, numbers such as 20 and 0.5 are placed wherever they fit, the roundest first.
// The nearest ones beyond each end are posts too, so that the ticks run to the ends.
fn SizedAxis.one_digit_posts(self) -> List<F64> {
  range = @axis.range
  largest = numbers.decade(range.magnitude())
  smallest = if range.has(0.0) {
    largest - 12
  } else {
    numbers.decade(min(range.low.abs(), range.high.abs()))
  }

  var posts: List<F64> = if range.has(0.0) { [0.0] } else { [] }
  var levels = posts.map(post => @axis.curve.level(post))
  for digit in [1, 5, 2, 3, 7, 4, 6, 8, 9] {
    for exponent in reverse smallest..largest + 1 {
      for value in [F64.from_decimal(digit, exponent), F64.from_decimal(-digit, exponent)] {
        if not range.has(value) { continue }
        level = @axis.curve.level(value)
        if levels.all(other => (other - level).abs() * @mm_per_level >= label_gap) {
          posts.push(value)
          levels.push(level)
        }
      }
    }
  }

  posts.push_unique(numbers.round_to_digits(range.low, 1, :down))
  posts.push_unique(numbers.round_to_digits(range.high, 1, :up))
  posts.sorted_by(post => post)
}

// Adds the posts that fit between the last one and `next`, and then `next`.
fn SizedAxis.add_posts(self, edit posts: List<F64>, next: F64) {
  last = posts[posts.size - 1]
  if last < @axis.range.high and next > @axis.range.low {
    if @finest_division(last, next, max_parts: 10, gap: post_gap) is some(division) {
      for value in division.values()[1..] { @add_posts(edit posts, value) }
      return
    }

    if @has_bare_stretch(last, next) and @round_middle(last, next) is some(middle) {
      @add_posts(edit posts, middle)
      @add_posts(edit posts, next)
      return
    }
  }

  posts.push(next)
}

// On a steep curve, even steps are too close together at one end of a gap to be drawn, or else too
// far apart at the other.
fn SizedAxis.has_bare_stretch(self, low: F64, high: F64) -> Bool {
  shown = @shown_part(low, high)
  if @distance(shown.low, shown.high) <= widest_gap { return false }

  var last = shown.low
  for tick in @ticks_between(low, high) {
    if not shown.has(tick.value) { continue }
    if @distance(last, tick.value) > widest_gap { return true }
    last = tick.value
  }

  @distance(last, shown.high) > widest_gap
}

// The roundest number near the middle of a gap that leaves room for the labels at its ends.
fn SizedAxis.round_middle(self, low: F64, high: F64) -> F64? {
  shown = @shown_part(low, high)
  middle = Axis { ..@axis, range: shown }.value_along(0.5)
  if middle.abs() < smallest_label { return none }

  for digits in 0..=15 {
    for direction in [numbers.Direction.nearest, :down, :up] {
      value = numbers.round_to_digits(middle, digits, direction)
      room = min(@distance(shown.low, value), @distance(value, shown.high))
      if shown.has(value) and room >= label_gap { return value }
    }
  }

  none
}

fn SizedAxis.shown_part(self, low: F64, high: F64) -> Range {
  Range { low: max(low, @axis.range.low), high: min(high, @axis.range.high) }
}

fn SizedAxis.ticks_between(self, low: F64, high: F64) -> List<Tick> {
  division = @finest_division(low, high, max_parts: 25, gap: tick_gap) else return []
  values = division.values()
  every_nth = if division.step is 5 | 50 | 500 { 2 } else { 5 }

  var ticks = List<Tick>()
  for index in 1..values.size - 1 {
    is_medium = (division.first / division.step + index) % every_nth == 0
    ticks.push(Tick { value: values[index], rank: if is_medium { :medium } else { :minor } })
  }

  ticks
}

// Even steps from first × 10^exponent to last × 10^exponent. Whole numbers keep them exact.
data Division { first: Int, last: Int, step: Int, exponent: Int }

fn Division.values(self) -> List<F64> {
  List.filled_by(
    (@last - @first) / @step + 1,
    index => F64.from_decimal(@first + index * @step, @exponent),
  )
}

fn SizedAxis.finest_division(self, low: F64, high: F64, max_parts: Int, gap: F64) -> Division? {
  exponent = numbers.decade(high - low) - 2
  first = try in_units(low, exponent)
  last = try in_units(high, exponent)
  for step in [5, 10, 20, 50, 100, 200, 500] {
    if first % step != 0 or last % step != 0 or not (2 <= (last - first) / step <= max_parts) {
      continue
    }

    division = Division { first, last, step, exponent }
    if @has_room(division.values(), gap) { return division }
  }

  none
}

// The value as a whole number of 10^exponent, if it is one and floating point can count it.
fn in_units(value: F64, exponent: Int) -> Int? {
  if value == 0.0 { return 0 }
  (digits, own_exponent) = numbers.decimal_digits(value)
  if own_exponent < exponent or numbers.decade(value) - exponent > 15 { return none }
  digits * Int(10).pow(own_exponent - exponent)
}
