// What the card says below its chart.
import ./accuracy { Accuracy }
import ./arrangement { hand_error_mm }
import ./chart { Chart }
import ./formula { Formula, Quantity }
import ./numbers
import ./paragraph { Paragraph, Word, words }
import ./ruler { Step, Stop }

pub fn instructions(chart: Chart) -> List<Paragraph> {
  steps = ruler.steps(chart.scales.size - 1)
  List.filled_by(steps.size, index => Paragraph {
    words: describe_step(chart, steps[index]),
    number: index + 1,
  })
}

// To the reader, a "mark" here is a pencil dot on a turning line, and not one of the description's.
fn describe_step(chart: Chart, step: Step) -> List<Word> {
  :lay(from, to_scale, crossing) = step
    else return words("Find")
      + mention(chart, 0)
      + words("on the left of the line and read")
      + mention(chart, 1)
      + words("opposite it.")

  start = match from {
    :scale(index) => words("Lay a ruler from") + mention(chart, index)
    :turning_line(_) => words("Lay it from that mark")
  }

  finish = match crossing {
    :scale(index) => words("and read") + mention(chart, index) + words("where it crosses.")
    :turning_line(index) => words("and mark turning line\u{a0}{index + 1}.")
  }

  start + words("to") + mention(chart, to_scale) + finish
}

fn mention(chart: Chart, scale: Size) -> List<Word> {
  quantity = chart.scales[scale].quantity
  name = words(quantity.name, :strong)
  if quantity.description.is_empty() { name } else { name + words("({quantity.description})") }
}

// The values are listed in the order of use.
pub fn example(formula: Formula, chart: Chart, values: [F64]) -> Paragraph {
  by_name = formula.by_name(values)
  known = chart.scales[..values.size].map(scale => {
    value = by_name.get(scale.quantity.name) else panic("every input has a value")
    statement(scale.quantity, "=", value)
  })

  computed = formula.answer_for(values) else panic("the example's answer is on its scale")
  answer = statement(formula.answer, "≈", to_readable_digits(formula, chart, computed))
  Paragraph {
    words: words("Example", :strong) + words("(dashed): {known.join(", ")} gives {answer}."),
  }
}

fn statement(quantity: Quantity, sign: Str, value: F64) -> Text {
  "{quantity.name}\u{a0}{sign}\u{a0}{numbers.with_unit(value, quantity.unit)}"
}

// Drops the digits that are finer than a shaky hand's error at this answer.
fn to_readable_digits(formula: Formula, chart: Chart, answer: F64) -> F64 {
  axis = formula.answer.axis
  level = axis.curve.level(answer)
  error =
    (axis.value_at(level + chart.hand_error) - axis.value_at(level - chart.hand_error)).abs() / 2.0
  numbers.round(answer, min(numbers.decade(error), numbers.decade(answer) - 1), :nearest)
}

// The tolerance has a row to itself, so that its digits can't change the height left for the chart.
pub fn errors(formula: Formula, stated: Accuracy) -> List<Paragraph> {
  unit = formula.answer.unit
  is_even = if stated.expected.is_percent {
    formula.is_product
  } else {
    formula.answer.axis.curve.is_linear()
  }

  place = if stated.has_sparse_ticks {
    " where the scales are hardest to read"
  } else if is_even {
    ""
  } else {
    " at the scale's worst end"
  }

  var expected = "{accuracy.show(stated.expected, unit)}{place}, for a hand that's off by {hand_error_mm}\u{a0}mm."
  spots = stated.good_spots.map(spot => {
    "{accuracy.show(spot.error, unit)} at {statement(formula.answer, "=", spot.value)}"
  })

  if not spots.is_empty() { expected += " It is {spots.join(" and ")}." }

  var paragraphs: List<Paragraph> = [
    Paragraph { words: words("Expected reading error", :strong) + words(expected) },
    Paragraph {
      words: words("Tolerance", :strong) + words("{accuracy.show(stated.tolerance, unit)}."),
    },
  ]
  if formula.can_miss_scale() {
    warning = "If the ruler misses the {formula.answer.name} scale, this card has no answer."
    paragraphs.push(Paragraph { words: words(warning) })
  }

  paragraphs
}

// No card for this formula has less: a row for each step, one for the example, and two for errors.
pub fn least_text(formula: Formula) -> List<Paragraph> {
  List.filled(ruler.steps(formula.inputs.size).size + 3, Paragraph { words: words(".") })
}
