import ./description { Margin }
import ./helpers { chart_of, formula_of }
import ./samples { fahrenheit, five_factors, rotor }

fn plain(text: Paragraph) -> Text {
  text.words.map(word => word.text).join(" ").replace("\u{a0}", " ")
}

fn errors_of(text: Str) -> Text {
  errors(formula_of(text), accuracy.assess(formula_of(text), chart_of(text), none))
    .map(plain)
    .join(" ")
}

test "one or two inputs take one instruction" {
  expect instructions(chart_of(rotor)).map(plain)
    == ["Lay a ruler from N to r (rotor radius) and read RCF (centrifugal force) where it crosses."]
  expect instructions(chart_of(fahrenheit)).map(plain)
    == ["Find C on the left of the line and read F opposite it."]
}

test "the instructions name the scales in the chart's order" {
  chart = chart_of(five_factors)
  names = chart.scales.map(scale => scale.quantity.name)
  expect instructions(chart).map(plain) == [
    "Lay a ruler from {names[0]} to {names[1]} and mark turning line 1.",
    "Lay it from that mark to {names[2]} and mark turning line 2.",
    "Lay it from that mark to {names[3]} and mark turning line 3.",
    "Lay it from that mark to {names[4]} and read y where it crosses.",
  ]
}

test "the example's answer has the digits that can be read" {
  expect plain(example(formula_of(rotor), chart_of(rotor), [10.0, 3000.0]))
    == "Example (dashed): N = 3000 rpm, r = 10 cm gives RCF ≈ 1010 × g."
  expect plain(example(formula_of(fahrenheit), chart_of(fahrenheit), [37.0]))
    == "Example (dashed): C = 37 gives F ≈ 98.6."
}

test "an example whose terms cancel gives zero" {
  text = "formula: y = a - b - c\na: 0 to 1\nb: 0 to 1\nc: 0 to 1"
  expect plain(example(formula_of(text), chart_of(text), [0.3, 0.1, 0.2])).ends_with("y ≈ 0.")
  expect plain(example(formula_of(text), chart_of(text), [0.300001, 0.1, 0.2])).ends_with("10⁻⁶.")
  expect plain(example(formula_of(text), chart_of(text), [3e-20, 1e-20, 2e-20])).ends_with("y ≈ 0.")
  expect plain(example(formula_of(text), chart_of(text), [4e-20, 1e-20, 2e-20])).ends_with("10⁻²⁰.")
}

test "the errors say where they vary, and where the ruler can miss" {
  expect errors_of(rotor)
    == "Expected reading error ±2.7 %, for a hand that's off by 0.2 mm. Tolerance ±8.8 %."

  expect errors_of("formula: y = a + 1 / b^2\na: 0 to 9\nb: 0.3 to 10")
    .contains(" where the scales are hardest to read, for a hand")

  lens = errors_of("formula: 1/v = 1/f - 1/u\nf: 5 to 20\nu: 10 to 100\nv: 5 to 50 cm")
  expect lens.contains(" % at the scale's worst end")
  expect lens.ends_with("If the ruler misses the v scale, this card has no answer.")
}

test "a good spot's error is worded as the main one is, and a lone one has no 'and'" {
  text = "formula: H = R + 0.1 * T\nR: 10 to 90 %\nT: 0 to 40\nH: %"
  (is_percent, measure) = each((true, "% of the reading"), (false, "percentage points"))
  good_spots: List<accuracy.Spot> = [
    accuracy.Spot { value: 50.0, error: Margin { amount: 0.4, is_percent } },
  ]
  stated = Accuracy { ..accuracy.assess(formula_of(text), chart_of(text), none), good_spots }
  expect plain(errors(formula_of(text), stated)[0])
    .ends_with(" mm. It is ±0.4 {measure} at H = 50 %.")
}

test "an answer in percent has errors that say which kind of percentage they are" {
  moisture = "formula: H = 100 * m / M\nm: 1 to 9 g\nM: 10 to 40 g\nH: %"
  expect errors_of(moisture).count(" % of the reading") == 2

  humidity = "formula: H = R + 0.1 * T\nR: 10 to 90 %\nT: 0 to 40\nH: %"
  expect errors_of(humidity).count(" percentage points") == 2
}
