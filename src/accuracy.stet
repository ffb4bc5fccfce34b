// The reading error and the tolerance that a card states, and the sample lines that check them.
import ./axis { Axis, Curve }
import ./chart { Chart, Scale }
import ./description { Margin }
import ./formula { Formula }
import ./judging
import ./numbers
import ./problem { refuse }
import ./ruler

// The margins are for the worst part of the answer's scale. The tolerance is the one that the card
// states, which is the attainable one unless the engineer gave another.
pub data Accuracy {
  expected: Margin,
  attainable: Margin,
  tolerance: Margin,
  has_sparse_ticks: Bool,  // Whether judging between ticks adds much to the expected error.
}

// A tolerance allows for this many times the error of a shaky hand.
const errors_tolerated = 3.0

// Rounding the printed heights moves a crossing by up to 0.01 mm. The rest is for floating point,
// on a quantity that barely varies.
const max_misplacement_mm = 0.05

// The inputs' fractions are uneven, so that samples fall between ticks as well as at the ends.
const sample_fractions = [0.0, 0.23, 0.5, 0.81, 1.0]

// `wanted` is the engineer's own tolerance, if there is one.
pub fn assess(formula: Formula, chart: Chart, wanted: Margin?) -> Accuracy {
  // The engineer's tolerance is never swapped for a looser one.
  claim if succeeds and wanted is some(margin) { identical(result.tolerance, margin) }

  // The expected error is the chart's, and all three margins can be compared.
  claim if succeeds { states_error_of(formula, chart, result) }
  claim if succeeds { result.attainable.is_percent == result.tolerance.is_percent }

  answer = formula.answer
  is_percent = wanted?.is_percent else suits_percent(answer.axis.curve)
  if is_percent and answer.axis.range.has(0.0) {
    fail refuse("{answer.name} can be zero, so its tolerance can't be a percentage")
  }

  slip = errors_tolerated * chart.hand_error + chart.scales.sum(scale => interpolation_error(scale))
  if slip >= answer.axis.levels().width() {
    fail refuse("the range of {answer.name} is too narrow to read beside the other ranges")
  }

  if not largest_change(answer.axis, slip, is_percent).is_finite() {
    fail refuse("{answer.name} gets too near zero for its tolerance to be a percentage")
  }

  attainable = margin_for(answer.axis, slip, is_percent)
  expected = margin_for(answer.axis, chart.error, is_percent)
  has_sparse_ticks = chart.error > 1.25 * chart.hand_error
  Accuracy { expected, attainable, tolerance: wanted else attainable, has_sparse_ticks }
}

pub spec fn states_error_of(formula: Formula, chart: Chart, stated: Accuracy) -> Bool {
  identical(
    stated.expected,
    margin_for(formula.answer.axis, chart.error, stated.tolerance.is_percent),
  )
}

// Whether a percentage varies less along the scale than an amount does.
fn suits_percent(curve: Curve) -> Bool {
  match curve {
    :logarithm(_) => true
    :power(_, power) => power < 0.0
  }
}

// If the answer is itself in percent, "±2 %" could be either kind of margin.
pub fn show(margin: Margin, unit: Str) -> Text {
  is_in_percent = ["%", "percent", "per cent"].any(word => unit.lower_ascii().contains(word))
  measure = if margin.is_percent {
    if is_in_percent { "% of the reading" } else { "%" }
  } else {
    if unit == "%" { "percentage points" } else { unit }
  }

  "±" + numbers.with_unit(margin.amount, measure)
}

// The most that the level is off when a value is placed between two ticks in proportion.
fn interpolation_error(scale: Scale) -> F64 {
  judging.errors(scale.quantity.axis.curve, scale.marks.map(mark => mark.tick)).magnitude()
}

// It's rounded up to two digits.
fn margin_for(axis: Axis, slip: F64, is_percent: Bool) -> Margin {
  change = largest_change(axis, slip, is_percent)
  Margin { amount: numbers.round(change, numbers.decade(change) - 1, :up), is_percent }
}

// The most that the answer changes when its level slips by this much. An answer's curve bends only
// one way, so that's at one of its ends.
fn largest_change(axis: Axis, slip: F64, is_percent: Bool) -> F64 {
  levels = axis.levels()
  var worst = 0.0
  for level in [levels.low, levels.high - slip] {
    (a, b) = (axis.value_at(level), axis.value_at(level + slip))
    change = (a - b).abs()
    worst = max(worst, if is_percent { 100.0 * change / min(a.abs(), b.abs()) } else { change })
  }

  worst
}

// A grid over all the inputs, and lines aimed along the answer's scale in case that's a small part
// of the grid. Those whose answer isn't on the scale are left out.
pub fn samples(formula: Formula) -> List<List<F64>> {
  var grid: List<List<F64>> = [[]]
  for input in formula.inputs {
    choices = sample_fractions.map(fraction => input.axis.value_along(fraction))
    grid = grid.flat_map(values => choices.map(choice => values + [choice]))
  }

  aimed = sample_fractions.map(fraction => {
    formula.inputs.map(input => input.axis.value_along(formula.input_fraction(fraction)))
  })

  (grid + aimed).filter(values => formula.answer_for(values) is not none)
}

// Whether the ruler, laid through these values, finds the computed answer within the tolerance.
pub fn hits(formula: Formula, chart: Chart, tolerance: Margin, values: [F64]) -> Bool {
  computed = formula.answer_for(values) else return false
  miss = (ruler.follow(chart, formula.by_name(values)).answer - computed).abs()
  miss
    <= if tolerance.is_percent {
      tolerance.amount / 100.0 * computed.abs()
    } else {
      tolerance.amount
    }
}

// Whether a ruler that's set exactly crosses where the computed answer belongs. The tolerance is
// mostly for a shaky hand, so it would let a scale be well out of place.
pub fn is_in_place(formula: Formula, chart: Chart, values: [F64]) -> Bool {
  computed = formula.answer_for(values) else return false
  crossing = ruler.follow_exactly(chart, formula.by_name(values)).last_crossing()
  (crossing.y - ruler.exact_height(chart.answer_scale(), computed)).abs() <= max_misplacement_mm
}
