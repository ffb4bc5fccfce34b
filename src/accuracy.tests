import ./axis { Range }
import ./helpers { chart_of, formula_of }
import ./problem { Problem }
import ./samples as described { fahrenheit, five_factors, rotor, three_terms }

fn stated(text: Str, wanted: Margin? = none) -> Text {
  formula = formula_of(text)
  accuracy = assess(formula, chart_of(text), wanted) catch Problem(problem) {
    return problem.message.replace("\u{a0}", " ")
  }

  "{show(accuracy.expected, "")} {show(accuracy.tolerance, "")}".replace("\u{a0}", " ")
}

test "a sum's error is an amount, and a product's is a percentage" {
  // Two hand errors of 0.2 mm make 0.283 mm. The scale has 216 degrees in 120 mm.
  expect stated(fahrenheit) == "±0.51 ±1.6"

  // RCF spans 8.4 in natural logarithms, and three errors on the steepest ruler make about 0.37 mm.
  expect stated(rotor) == "±2.7 % ±8.8 %"
}

test "the engineer's tolerance is the one that's stated" {
  expect stated(fahrenheit, Margin { amount: 5.0, is_percent: false }) == "±0.51 ±5"
  expect stated(fahrenheit, Margin { amount: 5.0, is_percent: true })
    == "F can be zero, so its tolerance can't be a percentage"
}

test "an answer's range that's narrower than the tolerance is refused" {
  expect stated(rotor.replace("RCF: ", "RCF: 1000 to 1001 ")).contains("too narrow to read")
}

test "back-to-back scales that are crowded at opposite ends don't have their losses added" {
  text =
    each("y^2 = 100 - a^2\na: 0 to 10", "1/y = 0.2 - 1/a\na: {each("6 to 100", "5.5 to 1000")}")
  chart = chart_of("formula: {text}")
  squares = chart.hand_error.powi(2) + chart.scales.sum(scale => interpolation_error(scale).powi(2))
  expect chart.error.is_near(squares.sqrt(), 0.005 * chart.error)
}

test "every sample line hits" {
  text = each(fahrenheit, rotor, three_terms, five_factors)
  formula = formula_of(text)
  chart = chart_of(text)
  tolerance = assess(formula, chart, none).tolerance
  expect samples(formula).size >= Int(5).pow(formula.inputs.size)
  expect samples(formula).all(values => hits(formula, chart, tolerance, values))
}

test "the samples notice a scale that's out of place by a little more than the tolerance" {
  formula = formula_of(three_terms)
  var chart = chart_of(three_terms)
  tolerance = assess(formula, chart, none).tolerance
  edit scale = chart.scales[each(0..4)]
  shift = 1.1 * tolerance.amount * scale.mm_per_level
  for edit tick in scale.ticks { tick.y += shift }

  expect not samples(formula).all(values => hits(formula, chart, tolerance, values))
}

test "a percentage and an amount can't be taken for each other, whatever the answer's unit" {
  unit = each("", "g/L", "‰", "%", "% RH", "%vol", "wt%", "(%)", "percent", "Per cent")
  [relative, amount] = [true, false].map(is_percent => {
    show(Margin { amount: 2.0, is_percent }, unit).replace("\u{a0}", " ")
  }) else panic("two margins")

  // A bare percentage is only plain where the scale isn't in percent itself.
  expect relative == if ["", "g/L", "‰"].has(unit) { "±2 %" } else { "±2 % of the reading" }
  expect not relative.starts_with(amount) or unit == ""
  expect amount == if unit == "%" { "±2 percentage points" } else { "±2 {unit}".trim() }
}

fn spots(curve: Curve, labels: [F64], slip: F64, worst: Margin) -> List<(F64, F64)> {
  axis = Axis { curve, range: Range { low: labels[0], high: labels[labels.size - 1] } }
  good_spots_on(axis, labels, slip, worst).map(spot => (spot.value, spot.error.amount))
}

fn percent(amount: F64) -> Margin { Margin { amount, is_percent: true } }

test "a good spot's error is the larger change, up or down, and the lower value is first" {
  // 1/4 - 0.01 is 1/4.167, and 1/4 + 0.01 is 1/3.846.
  expect spots(:power(each(1.0, -1.0), -1.0), [2.0, 3.0, 4.0, 10.0, 100.0], 0.01, percent(100.0))
    == [(2.0, 2.1), (4.0, 4.2)]

  // 7² - 1 is 6.928², and 7² + 1 is 7.071².
  expect spots(:power(1.0, 2.0), [0.0, 5.0, 7.0, 10.0], 1.0, Margin {
    amount: 1.0,
    is_percent: false,
  }) == [(7.0, 0.072), (10.0, 0.051)]

  expect spots(:power(1.0, 1.0), [-10.0, -5.0, -1.0], 0.1, percent(10.0))
    == [(-10.0, 1.1), (-5.0, 2.1)]
}

test "there are good spots only if the middle's printed error is at most half of the worst" {
  labels = [2.0, 4.0, 100.0]
  expect spots(:power(1.0, -1.0), labels, 0.01, percent(8.4)).size == 2

  // The middle's is 4.17 before it's rounded.
  expect spots(:power(1.0, -1.0), labels, 0.01, percent(8.39)) == []
}

test "a middle label that's the better end is given once" {
  expect spots(:power(1.0, -1.0), [2.0, 100.0], 0.01, percent(100.0)) == [(2.0, 2.1)]
}

test "of two labels that are equally near the middle, the lower value is taken" {
  size = each(1.0, 0.1, 0.7, 1e-5, 3e8)
  (curve, ends, near) = each(
    (Curve.logarithm(each(1.0, -2.0)), (1.0, 6.0), (2.0, 3.0)),
    (Curve.power(each(1.0, -0.3), 1.0), (1.0, 10.0), (5.0, 6.0)),
  )
  labels = [ends.0, near.0, near.1, ends.1].map(label => label * size)
  expect middle_label(Axis { curve, range: Range { low: labels[0], high: labels[3] } }, labels)
    == labels[1]
}
