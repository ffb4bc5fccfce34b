// The errors and the tolerance on a printed card are those that the model of a reader finds.
import random
import ./axis { Range }
import ./invented { Invented, Variable, invent, picture_of, rounding_mm, true_height }
import ./misreading {
  length_at, length_mm, misjudged_together_mm, places, printed_length_mm, settings_to_try,
  typical_miss_mm, worst_misjudgment_mm, worst_shake_mm,
}
import ./printed_cards { expect_reliable }
import ./reader { Sheet, Values }
import ./samples

// At no setting does a shaky hand do worse than the card says. Nor does the card overstate it,
// given that it allows for the worst place on each scale.
pub fn expect_error_as_printed(described: Invented, sheet: Sheet) {
  printed = printed_length_mm(described, sheet, "Expected reading error")
  expect typical_miss_mm(described, sheet) < 1.25 * printed.high

  shake = worst_shake_mm(described, sheet)
  misjudged = sheet.scales.map(scale => worst_misjudgment_mm(described, sheet, scale))
  together = [-1.0, 1.0]
      .flat_map(way => {
        places(sheet).map(place => misjudged_together_mm(described, place, way))
      })
      .max()
    else panic("a scale has a gap")

  squares = max(misjudged.sum(each => each * each), together.powi(2))
  slip = (shake.powi(2) + squares).sqrt()
  expect_within(printed, slip)
  expect_good_spots(described, sheet, slip)
  expect_within(printed_length_mm(described, sheet, "Tolerance"), 3.0 * shake + misjudged.sum())
}

// What's measured has the rounding of the printed heights in it, and only samples each gap.
fn expect_within(printed: Range, measured: F64) {
  expect 0.97 * printed.low <= measured <= printed.high + 2.0 * rounding_mm
}

// The card gives the error at its scale's better end and its middle label, for this same slip,
// unless that's more than half of the main figure at the middle.
fn expect_good_spots(described: Invented, sheet: Sheet, slip_mm: F64) {
  scale = sheet.answer()
  main = sheet.margin("Expected reading error")
  halfway = (scale.top + scale.bottom) / 2.0
  nearest = scale.labels.sorted_by(value => (true_height(described, scale, value) - halfway).abs())
  distances = nearest.map(value => (true_height(described, scale, value) - halfway).abs())
  middle = if distances[1] - distances[0] < 1e-6 { min(nearest[0], nearest[1]) } else { nearest[0] }

  spots = sheet.spots()
  if spots.is_empty() {
    half = reader.Margin { ..main, amount: main.amount / 2.0 }
    expect 0.97 * length_at(described, sheet, half.unrounded(), middle) <= slip_mm
    return
  }

  (low, high) = scale.ends()
  better_end =
    [low, high].max_by(end => length_at(described, sheet, main, end)) else panic("two ends")
  var wanted = [middle, better_end].sorted_by(value => value)
  wanted.dedup()
  expect spots.map(spot => spot.0) == wanted

  for (value, figure) in spots {
    expect figure.is_percent == main.is_percent and figure.amount <= main.amount / 2.0
    expect_within(
      Range {
        low: length_at(described, sheet, figure.unrounded(), value),
        high: length_at(described, sheet, figure, value),
      },
      slip_mm,
    )

    for start in settings_to_try(described, sheet) {
      expect_true_of(figure, sheet, described.values_giving(value, start) else continue, value)
    }
  }
}

// What the figure means to someone who reads one setting, however the card works it out.
pub fn expect_error_at_each_setting(described: Invented, sheet: Sheet) {
  for values in settings_to_try(described, sheet) {
    answer = described.answer(values) else continue
    expect_true_of(sheet.margin("Expected reading error"), sheet, values, answer)
  }
}

// The printed ticks are rounded, and reading in proportion stretches a slip in part of each gap.
fn expect_true_of(figure: reader.Margin, sheet: Sheet, values: Values, answer: F64) {
  expect sheet.typical_miss(values, answer) <= 1.02 * figure.around(answer)
}

// The errors are for the worst end of the answer's scale, so that end can't be much harder to read
// than the answers that can occur.
pub fn expect_error_of_possible_answers(described: Invented, sheet: Sheet) {
  if described.answer_range is not none { return }

  answers = described.corners().filter_map(values => described.answer(values)).sorted_by(y => y)
  printed = sheet.margin("Expected reading error")
  smaller = reader.Margin { ..printed, amount: printed.amount / 1.2 }
  expect length_mm(described, sheet, smaller, (answers[0], answers[answers.size - 1]))
    < length_mm(described, sheet, printed, sheet.answer().ends())
}

// Reads one setting many times with a shaky hand.
fn expect_true_of_setting(text: Str, setting: [(Text, F64)], answer: F64) {
  sheet = Sheet.new(picture_of(text))
  heights = sheet.judge(Map.of_pairs(setting))
  var rng = random.new(4)
  misses = List.filled_by(10_000, _ => {
    crossed = sheet.cross_with_slips(heights, () => 0.2 * rng.normal())
    (sheet.answer().value_at(crossed[crossed.size - 1]) - answer).abs()
  })

  typical = (misses.sum(miss => miss * miss) / 10_000.0).sqrt()
  expect typical <= sheet.margin("Expected reading error").around(answer)

  // About 27 in 10,000 are beyond three standard deviations.
  tolerance = sheet.margin("Tolerance").around(answer)
  expect misses.count(miss => miss > tolerance) <= 45
}

test "a steep ruler reads no worse than the card says" {
  expect_true_of_setting("{samples.plain_sum}\ncard: 70 x 180 mm", [("a", 0.0), ("b", 10.0)], 10.0)
}

test "a ruler that takes several steps reads no worse than the card says" {
  expect_true_of_setting(samples.hydrometer, [("R", 0.0), ("T", 35.0), ("B", 0.0), ("m", 1.5)], 6.9)
}

test "a ruler that's set between far-apart ticks on both scales reads no worse than the card says" {
  text = "formula: y = 1/a + 1/b\na: 4 to 220\nb: 4 to 220"
  expect_true_of_setting(text, [("a", 70.0), ("b", 70.0)], 2.0 / 70.0)
}

test "the error holds where the answer is misjudged the same way as the inputs" {
  described = each(invent(418), Invented {
    answer_power: -1.0,
    variables: [
      Variable { name: "a", coefficient: 0.111, power: 0.3, low: 0.0, high: 150.0 },
      Variable { name: "b", coefficient: 0.165, power: 0.5, low: 1.0, high: 50.0 },
    ],
    constant: 0.210196,
    paper: "200 x 100",
  })

  expect_error_at_each_setting(described, Sheet.new(described.picture()))
}

test "the error holds where back-to-back scales are misjudged the same way" {
  a = Variable { name: "a", coefficient: 1.0, power: 2.0, low: 0.5, high: 5e11 }
  described = Invented { is_product: true, answer_power: -1.0, variables: [a], paper: "A6" }
  expect_error_at_each_setting(described, Sheet.new(described.picture()))
}

test "a crowded end of the answer's scale isn't rounded far beyond the answers that can occur" {
  power = each(1.0, 2.0, 3.0, 0.5, -1.0, -2.0)
  (low, high) = each((1.0, 3.0), (7.0, 70.0), (4.0, 220.0), (0.23, 13.0), (31.0, 1700.0))
  described = Invented {
    answer_power: power,
    variables: ["a", "b"].map(name => Variable { name, coefficient: 1.0, power, low, high }),
    tolerance: reader.Margin { amount: 1e9, is_percent: each(false, true) },
  }

  expect_error_of_possible_answers(described, Sheet.new(described.picture()))
}

test "the errors hold on a tall card, whose ruler is steep at every step" {
  variables = [("a", 10.0), ("b", each(10.0, 3.0)), ("c", 7.0), ("d", 1.0), ("e", 12.0)].map(
    ((name, high)) => Variable { name, coefficient: 1.0, power: 1.0, low: 0.0, high }
  )
  expect_reliable(Invented { variables: variables[..each(1..=5)], paper: "140 x 500" })
}

test "the errors hold where several scales are misjudged at once, the same way or not" {
  set_time_limit(120s)
  (power, low, high) =
    each((0.5, 0.0, 100.0), (2.0, 0.0, 10.0), (-1.0, 4.0, 220.0), (3.0, -1.0, 9.0))
  variables = [("a", 1.0), ("b", each(1.0, -1.0)), ("c", 2.5), ("d", 1.0)].map(
    ((name, coefficient)) => Variable { name, coefficient, power, low, high }
  )
  expect_reliable(Invented { variables: variables[..each(2, 4)] })
}

test "the errors hold where the answer's scale is misjudged along with the others" {
  (is_product, answer_power) =
    each((true, 1.0), (true, -1.0), (false, -1.0), (false, -0.1), (false, 2.0))
  variables = [("a", 1e6), ("b", 50.0)].map(((name, high)) => Variable {
    name,
    coefficient: 1.0,
    power: 0.3,
    low: 0.5,
    high,
  })

  constant = if is_product { 0.0 } else { 20.0 }
  expect_reliable(Invented {
    is_product,
    answer_power,
    variables: variables[..each(1, 2)],
    constant,
    paper: "A6",
  })
}

test "an uneven scale of any kind says where it's good" {
  (power, is_product, is_percent) = each(
    (-1.0, false, true),
    (-2.0, false, false),
    (2.0, false, false),
    (3.0, false, true),
    (1.0, false, true),
    (1.0, true, false),
  )
  var described = Invented {
    is_product,
    answer_power: power,
    variables: ["a", "b"][..each(1, 2)].map(name => Variable {
      name,
      coefficient: 1.0,
      power,
      low: 4.0,
      high: 90.0,
    }),
    constant: if is_product { 0.0 } else { 1e-5 },
  }

  described.ask_for_best_tolerance(is_percent)
  expect_reliable(described)
  expect Sheet.new(described.picture()).spots().size == 2
}
