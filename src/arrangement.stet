// Where a chart's lines stand, and the reading error that follows from that.
//
// Lines are numbered in the order of use. Step k lays the ruler from line 2k to line 2k + 1, and
// crosses line 2k + 2, which stands between them. So line 0 and the odd lines are inputs, the last
// line is the answer, and the other even lines are turning lines. Back-to-back scales have no
// steps, and share line 0.
//
// Any such positions make a correct chart. Where the ruler crosses is a weighted mean of the two
// heights that it joins, so each line has an *influence*: how far the answer moves when the ruler
// moves 1 mm on that line. A line's magnification has to be the answer's divided by its influence,
// and the longest line then sets the size of them all.
import ./ladder { Ladder }

// How far a hand is typically off, across the ruler's edge, each time it sets the ruler on a line
// or takes a crossing from it.
pub const hand_error_mm = 0.2

// A lone input needs no ruler, so its scale is back to back with the answer's, on one line.
pub type ChartKind = back_to_back | separate_lines

pub fn kind_for(input_count: Int) -> ChartKind {
  if input_count == 1 { :back_to_back } else { :separate_lines }
}

// What the lines have to show. A share is a part of the levels that all the inputs span together.
pub data Demand {
  input_shares: List<F64>,
  answer_share: F64,  // What's needed to show the answer's scale, with the inputs centered.
  height: F64,
  input_ladders: List<Ladder>,
  answer_ladder: Ladder,
  constant: F64,  // The formula's, which is a level and not a share.
}

pub fn Demand.kind(self) -> ChartKind { kind_for(@input_shares.size) }

// How far a reading is typically off, as a share.
pub type ReadingError = F64 where it >= 0.0

// Only `new` makes one, so its error is always that of its own order and positions.
pub type Arrangement {
  pub readonly order: List<Size>,  // The inputs, in the order of use.
  pub readonly xs: List<F64>,  // For each line, in millimeters.
  pub readonly mm_per_share: List<F64>,  // For each line.
  pub readonly hand_error: F64,  // The standard deviation that a shaky hand causes, at worst.
  pub readonly error: ReadingError,  // That, and misjudging the scales where their ticks are worst.
}
  claim @xs.size == 2 * @order.size - 1 and @mm_per_share.size == @xs.size

pub fn line_count(inputs: Int) -> Int { 2 * inputs - 1 }

// The line of the input that's used in this place of the order.
pub fn input_line(place: Int) -> Int { max(2 * place - 1, 0) }

pub fn Arrangement.new(demand: Demand, take order: List<Size>, take xs: List<F64>) -> Arrangement {
  require xs.size == line_count(order.size)

  influences = influences_of(xs)
  var longest = demand.answer_share
  for place, input in order {
    longest = max(longest, demand.input_shares[input] / influences[input_line(place)])
  }

  answer_mm = demand.height / longest
  mm_per_share = influences.map(influence => answer_mm / influence)
  lengths = List.filled_by(order.size, place => {
    demand.input_shares[order[place]] * mm_per_share[input_line(place)]
  })

  losses = judging_losses(demand, order, mm_per_share)
  (hand_variance, lost_together) = match demand.kind() {
    // The hand slips once to set and once to read, at one place, which needn't be the worst on both
    // scales.
    :back_to_back => (2.0, demand.loss_across(mm_per_share[0]))
    :separate_lines => (hand_errors_squared(xs, influences, lengths), losses.same_way)
  }

  // What's lost between ticks counts at least as independent errors do.
  hand_error = hand_error_mm * hand_variance.sqrt() / answer_mm
  squares = hand_error.powi(2) + max(losses.squares, lost_together.powi(2))
  Arrangement { order, xs, mm_per_share, hand_error, error: squares.sqrt() }
}

// What's lost between ticks, by a setting that's at the worst place on every scale.
data Losses {
  squares: F64,   // The sum of each scale's loss, squared.
  same_way: F64,  // The sum of those that err the same way.
}

fn judging_losses(demand: Demand, order: [Size], mm_per_share: [F64]) -> Losses {
  // Where a value would be set too high, the answer is read too low.
  reading = demand.answer_ladder.judging_errors(mm_per_share[mm_per_share.size - 1])
  var squares = reading.magnitude().powi(2), too_low = reading.high, too_high = -reading.low
  for place, input in order {
    errors = demand.input_ladders[input].judging_errors(mm_per_share[input_line(place)])
    squares += errors.magnitude().powi(2)
    too_low -= errors.low
    too_high += errors.high
  }

  Losses { squares, same_way: max(too_low, too_high) }
}

fn Demand.loss_across(self, mm_per_share: F64) -> F64 {
  @input_ladders[0].error_across(@answer_ladder, @constant, mm_per_share)
}

fn influences_of(xs: [F64]) -> List<F64> {
  var influences = List.filled(xs.size, 1.0)
  for step in reverse 0..xs.size / 2 {
    along = crossing_fraction(xs, step)
    influences[2 * step] = (1.0 - along) * influences[2 * step + 2]
    influences[2 * step + 1] = along * influences[2 * step + 2]
  }

  influences
}

// How far from a step's first line to its second the crossed line stands.
fn crossing_fraction(xs: [F64], step: Int) -> F64 {
  (xs[2 * step + 2] - xs[2 * step]) / (xs[2 * step + 1] - xs[2 * step])
}

// The variance of the answer's height at the worst setting, in units of one hand error's. The input
// scales have these `lengths`, and their middles are level.
fn hand_errors_squared(xs: [F64], influences: [F64], lengths: [F64]) -> F64 {
  // A setting is as steep upside down, so one end of the first scale will do.
  worst_steps(xs, influences, lengths, 0, lengths[0] / 2.0)
}

// The most variance that this step and the later ones add, when the ruler starts at this height. A
// step has three independent errors, and each is stretched by the slant at which the ruler meets
// the lines. The total is convex in each setting, so it's largest at an end of each scale. Both
// ends are tried, since the one that's steeper now may leave the later steps flatter.
fn worst_steps(xs: [F64], influences: [F64], lengths: [F64], step: Size, start: F64) -> F64 {
  run = xs[2 * step + 1] - xs[2 * step]
  along = crossing_fraction(xs, step)
  when_level = influences[2 * step..2 * step + 3].sum(each => each * each)

  var worst = 0.0
  for end in [-0.5, 0.5] {
    rise = end * lengths[step + 1] - start
    var variance = (1.0 + (rise / run).powi(2)) * when_level
    if step + 2 < lengths.size {
      variance += worst_steps(xs, influences, lengths, step + 1, start + along * rise)
    }

    worst = max(worst, variance)
  }

  worst
}
