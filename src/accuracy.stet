// The reading error and the tolerance that a card states, and the sample lines that check them.
import ./axis { Axis, Curve }
import ./chart { Chart, Scale }
import ./description { Margin }
import ./formula { Formula }
import ./judging
import ./numbers
import ./problem { refuse }
import ./ruler

// The three margins are for the worst part of the answer's scale. The tolerance is the one that the
// card states, which is the attainable one unless the engineer gave another.
pub data Accuracy {
  expected: Margin,
  attainable: Margin,
  tolerance: Margin,
  has_sparse_ticks: Bool,  // Whether judging between ticks adds much to the expected error.
  good_spots: List<Spot>,  // From the lowest value, and empty unless the scale is very uneven.
}

// The expected error at one labeled value of the answer.
pub data Spot { value: F64, error: Margin }

// A tolerance allows for this many times the error of a shaky hand.
const errors_tolerated = 3.0

// Rounding the printed heights moves a crossing by up to 0.01 mm. The rest is for floating point,
// on a quantity that barely varies.
const max_misplacement_mm = 0.05

// Labels whose distances differ by less than this part of their scale are equally near, but for
// floating point.
const tie_fraction = 1e-9

// The inputs' fractions are uneven, so that samples fall between ticks as well as at the ends.
const sample_fractions = [0.0, 0.23, 0.5, 0.81, 1.0]

// `wanted` is the engineer's own tolerance, if there is one.
pub fn assess(formula: Formula, chart: Chart, wanted: Margin?) -> Accuracy {
  // The engineer's tolerance is never swapped for a looser one.
  claim if succeeds and wanted is some(margin) { identical(result.tolerance, margin) }

  // The expected error is the chart's, and all three margins can be compared.
  claim if succeeds { states_error_of(formula, chart, result) }
  claim if succeeds { result.attainable.is_percent == result.tolerance.is_percent }

  answer = formula.answer
  is_percent = wanted?.is_percent else suits_percent(answer.axis.curve)
  if is_percent and answer.axis.range.has(0.0) {
    fail refuse("{answer.name} can be zero, so its tolerance can't be a percentage")
  }

  slip = errors_tolerated * chart.hand_error + chart.scales.sum(scale => interpolation_error(scale))
  if slip >= answer.axis.levels().width() {
    fail refuse("the range of {answer.name} is too narrow to read beside the other ranges")
  }

  if not largest_change(answer.axis, slip, is_percent).is_finite() {
    fail refuse("{answer.name} gets too near zero for its tolerance to be a percentage")
  }

  attainable = margin_for(answer.axis, slip, is_percent)
  expected = margin_for(answer.axis, chart.error, is_percent)
  has_sparse_ticks = chart.error > 1.25 * chart.hand_error
  good_spots = good_spots_on(answer.axis, chart.answer_scale().labels(), chart.error, expected)
  Accuracy { expected, attainable, tolerance: wanted else attainable, has_sparse_ticks, good_spots }
}

pub spec fn states_error_of(formula: Formula, chart: Chart, stated: Accuracy) -> Bool {
  identical(
    stated.expected,
    margin_for(formula.answer.axis, chart.error, stated.tolerance.is_percent),
  )
    and identical(
      stated.good_spots,
      good_spots_on(
        formula.answer.axis,
        chart.answer_scale().labels(),
        chart.error,
        stated.expected,
      ),
    )
}

// The scale's better end and its middle label, if the middle has at most half of the `worst` error.
fn good_spots_on(axis: Axis, labels: [F64], slip: F64, worst: Margin) -> List<Spot> {
  claim every spot in result { spot.error.is_percent == worst.is_percent }

  middle = spot_at(axis, middle_label(axis, labels), slip, worst.is_percent)
  if 2.0 * middle.error.amount > worst.amount { return [] }

  [low, high] = [axis.range.low, axis.range.high].map(
    end => spot_at(axis, end, slip, worst.is_percent)
  ) else panic("two ends")
  better_end = if low.error.amount <= high.error.amount { low } else { high }
  if better_end.value == middle.value { return [middle] }
  if better_end.value < middle.value { [better_end, middle] } else { [middle, better_end] }
}

// The labels rise, so a tie goes to the lower value.
fn middle_label(axis: Axis, labels: [F64]) -> F64 {
  levels = axis.levels()
  distances = labels.map(value => (axis.curve.level(value) - levels.at(0.5)).abs() / levels.width())
  least = distances.min() else panic("the ends are labeled")
  labels[
    distances.find_where(distance => distance <= least + tie_fraction) else panic("one is least")
  ]
}

fn spot_at(axis: Axis, value: F64, slip: F64, is_percent: Bool) -> Spot {
  level = axis.curve.level(value)
  down = change(value, axis.value_at(level - slip), is_percent)
  up = change(value, axis.value_at(level + slip), is_percent)
  Spot { value, error: rounded_up(max(down, up), is_percent) }
}

// Whether a percentage varies less along the scale than an amount does.
fn suits_percent(curve: Curve) -> Bool {
  match curve {
    :logarithm(_) => true
    :power(_, power) => power < 0.0
    :part(_) => panic("the answer is a plain power")
  }
}

// If the answer is itself in percent, "±2 %" could be either kind of margin.
pub fn show(margin: Margin, unit: Str) -> Text {
  is_in_percent = ["%", "percent", "per cent"].any(word => unit.lower_ascii().contains(word))
  measure = if margin.is_percent {
    if is_in_percent { "% of the reading" } else { "%" }
  } else {
    if unit == "%" { "percentage points" } else { unit }
  }

  "±" + numbers.with_unit(margin.amount, measure)
}

// The most that the level is off when a value is placed between two ticks in proportion.
fn interpolation_error(scale: Scale) -> F64 {
  judging.errors(scale.quantity.axis.curve, scale.ticks.map(tick => tick.value)).magnitude()
}

fn margin_for(axis: Axis, slip: F64, is_percent: Bool) -> Margin {
  rounded_up(largest_change(axis, slip, is_percent), is_percent)
}

// A margin has two digits.
fn rounded_up(amount: F64, is_percent: Bool) -> Margin {
  Margin { amount: numbers.round_to_digits(amount, 2, :up), is_percent }
}

// The most that the answer changes when its level slips by this much. An answer's curve bends only
// one way, so that's at one of its ends.
fn largest_change(axis: Axis, slip: F64, is_percent: Bool) -> F64 {
  levels = axis.levels()
  var worst = 0.0
  for level in [levels.low, levels.high - slip] {
    worst = max(worst, change(axis.value_at(level), axis.value_at(level + slip), is_percent))
  }

  worst
}

// A percentage is of the smaller answer.
fn change(a: F64, b: F64, is_percent: Bool) -> F64 {
  amount = (a - b).abs()
  if is_percent { 100.0 * amount / min(a.abs(), b.abs()) } else { amount }
}

// A grid over all the inputs, and lines aimed along the answer's scale in case that's a small part
// of the grid. Those whose answer isn't on the scale are left out.
pub fn samples(formula: Formula) -> List<List<F64>> {
  var grid: List<List<F64>> = [[]]
  for input in formula.inputs {
    choices = sample_fractions.map(fraction => input.axis.value_along(fraction))
    grid = grid.flat_map(values => choices.map(choice => values + [choice]))
  }

  aimed = sample_fractions.map(fraction => {
    formula.inputs.map(input => input.axis.value_along(formula.input_fraction(fraction)))
  })

  (grid + aimed).filter(values => formula.answer_for(values) is not none)
}

// Whether the ruler, laid through these values, finds the computed answer within the tolerance.
pub fn hits(formula: Formula, chart: Chart, tolerance: Margin, values: [F64]) -> Bool {
  computed = formula.answer_for(values) else return false
  miss = (ruler.follow(chart, formula.by_name(values)).answer - computed).abs()
  miss
    <= if tolerance.is_percent {
      tolerance.amount / 100.0 * computed.abs()
    } else {
      tolerance.amount
    }
}

// Whether a ruler that's set exactly crosses where the computed answer belongs. The tolerance is
// mostly for a shaky hand, so it would let a scale be well out of place.
pub fn is_in_place(formula: Formula, chart: Chart, values: [F64]) -> Bool {
  computed = formula.answer_for(values) else return false
  crossing = ruler.follow_exactly(chart, formula.by_name(values)).last_crossing()
  (crossing.y - ruler.exact_height(chart.answer_scale(), computed)).abs() <= max_misplacement_mm
}
