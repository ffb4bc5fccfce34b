// Whole cards, put through the checks of the other printed_ files. All of them use a card as a
// person would, from the SVG text alone, and work out its answers with arithmetic of their own.
import random
import ./description
import ./invented { Bend, Invented, Variable, crowded, invent, picture_of }
import ./printed_errors {
  expect_error_as_printed, expect_error_at_each_setting, expect_error_of_possible_answers,
}
import ./printed_example { expect_example_as_worded }
import ./printed_marks { expect_marks_as_described }
import ./printed_scales {
  expect_countable, expect_lines_in_place, expect_scales_as_described, expect_ticks_in_place,
  expect_within_tolerance,
}
import ./printed_text { expect_legible }
import ./problem
import ./reader { Example, Sheet, content, sections }
import ./samples

// Making a card is the slow part, so each is put through every check at once.
pub fn expect_reliable(described: Invented) {
  picture = described.picture()
  sheet = Sheet.new(picture)
  expect_scales_as_described(described, sheet)
  expect_within_tolerance(described, sheet)
  expect_ticks_in_place(described, sheet)
  expect_lines_in_place(described, sheet)
  expect_example_as_worded(described, sheet, Example.new(picture))
  expect_error_as_printed(described, sheet)
  expect_error_at_each_setting(described, sheet)
  expect_error_of_possible_answers(described, sheet)
  expect_marks_as_described(described, sheet, picture)
  expect_legible(picture)
  expect_countable(picture)
}

test "a reader can rely on the card of any description" {
  set_time_limit(120s)
  expect_reliable(invent(each(0..invented.seeds)))
}

test "a reader can rely on the card of any parts" {
  set_time_limit(120s)
  expect_reliable(invented.invent_bent(each(0..invented.bent_seeds)))
}

test "a reader can rely on a small card whose scales are crowded in the middle or bend both ways" {
  set_time_limit(120s)
  bend = each(Bend.crowded_middle, :steep_middle, :two_steps)
  variables = [("a", 1.0), ("b", each(1.0, -0.2))].map(((name, coefficient)) => {
    Variable { name, coefficient, power: 1.0, low: -10.0, high: 40.0, bend }
  })

  expect_reliable(Invented {
    is_product: each(false, true),
    variables: variables[..each(1, 2)],
    paper: each("A6", "90 x 140"),
  })
}

test "a reader can rely on a card with a crowded scale" {
  expect_reliable(Invented { ..crowded, paper: each("A4", "A5", "A6") })
}

test "a handbook's correction has its formula as written, and a reader gets its example's answer" {
  (text, heading, answer) = each(
    (samples.gas_volume, "V0 = V × P / 101.325 × 273.15 / (t + 273.15)", 22.377),
    (samples.aeration, "K20 = K × 1.024^(20 − T)", 4.8357),
    (samples.brix, "C = 0.01 × T + R + 0.002 × T²", 14.1),
    (samples.buffer, "pH = pKa + log(A / HA)", 5.3621),
    (samples.vapor_pressure, "P = 10^(8.07131 − 1730.63 / (233.426 + T))", 149.04),
  )
  picture = picture_of(text)
  expect sections(picture, `<text class="formula"`, "</text>").map(content) == [heading]

  described = description.parse(text)
  values = described.example else panic("each has an example")
  expect described.formula.answer_for(values) is some(found)
    and found.is_near(answer, 5e-5 * answer)

  sheet = Sheet.new(picture)
  expect sheet.obey(described.formula.by_name(values)).is_near(answer, 0.001 * answer)
  expect sheet.margin("Tolerance").amount == described.tolerance?.amount
  expect_legible(picture)
  expect_countable(picture)
}

test "an extreme formula gets a legible card or a reason, and its sample lines never miss" {
  set_time_limit(120s)
  var made = 0
  for seed in 0..600 {
    picture = picture_of(invented.extreme(seed)) catch problem.Problem(refusal) {
      expect not refusal.message.contains("sample line")
      continue
    }

    expect_legible(picture)
    expect_countable(picture)
    made += 1
  }

  expect made >= 100
}

test "a tangled part gets a legible card, or a reason that doesn't blame its numbers" {
  set_time_limit(120s)
  var rng = random.new(2), made = 0
  for _ in 0..200 {
    right = invented.tangle(edit rng, 3) + [" + a", " * a", " + 0.1 * T + a"][rng.below(3)]
    range = ["0 to 1", "1 to 100", "-5 to 4", "1e-9 to 30", "4 to 4.001"][rng.below(5)]
    picture = picture_of(
      "formula: y = {right}\nT: {range}\na: 1 to 3"
    ) catch problem.Problem(refusal) {
      expect not refusal.message.contains("less extreme numbers")
      continue
    }

    expect_legible(picture)
    expect_countable(picture)
    made += 1
  }

  expect made >= 100
}

test "a range that reaches the limits of floating point gets a legible card or a reason" {
  set_time_limit(120s)
  left = each("y", "-y", "y^3", "1/y", "y^-30", "y^25")
  right = each("a", "(a^3)^0.5", "(a^2)^1e-5", "(a^-3)^25", "(a^2)^0.5 + 1")
  known = each("0 to 1e12", "1e-300 to 20", "2 to 1e12")
  answer = each("", "5e-324 to 1", "1e-90 to 1e-5", "2 to 1e99")
  tolerance = each("", "tolerance: 1e99%", "tolerance: 1e99")
  text = "formula: {left} = {right}\na: {known}\ny: {answer}\n{tolerance}\ncard: A6"
  expect_legible(picture_of(text) catch problem.Problem(_) { return })
}
