// The scales on a printed card are those that were described, and a ruler across them gives the
// answer.
import random
import ./invented { Invented, picture_of, rounding_mm, true_height, true_settings }
import ./reader { Sheet, attribute }
import ./samples

// Each quantity has one scale, which the instructions name once. A known one's spans just its
// range.
pub fn expect_scales_as_described(described: Invented, sheet: Sheet) {
  known = described.variables.map(v => v.name).sorted()
  expect sheet.scales.map(scale => scale.name).sorted() == known + ["y"]
  expect sheet.settings.map(scale => scale.name).sorted() == known and sheet.answer().name == "y"
  for scale in sheet.settings {
    expect described.variables.any(v => v.name == scale.name and (v.low, v.high) == scale.ends())
  }

  if described.answer_range is some((low, high)) {
    expect low <= sheet.answer().ends().0 and sheet.answer().ends().1 <= high
  }
}

// A reader who obeys the card gets the answer, within the tolerance that it states.
pub fn expect_within_tolerance(described: Invented, sheet: Sheet) {
  tolerance = sheet.margin("Tolerance")
  if described.tolerance is some(wanted) { expect tolerance == wanted }

  var rng = random.new(1)
  for _ in 0..40 {
    values = described.draw_values(edit rng)
    answer = described.answer(values) else panic("drawn values have an answer")
    expect sheet.obey(values).is_near(answer, tolerance.around(answer))
  }
}

pub fn expect_ticks_in_place(described: Invented, sheet: Sheet) {
  for scale in sheet.scales {
    for (value, y) in scale.ticks {
      expect y.is_near(true_height(described, scale, value), rounding_mm) and scale.reaches(y)
    }
  }
}

// A steady ruler has no use for the tolerance. It meets every turning line, and crosses the
// answer's scale just where the answer belongs. If there's no answer, it misses, as the card has to
// warn.
pub fn expect_lines_in_place(described: Invented, sheet: Sheet) {
  var rng = random.new(2)
  drawn = List.filled_by(40, _ => described.draw_values(edit rng))
  for values in drawn + described.corners() {
    heights = sheet.cross(true_settings(described, sheet, values))
    y = heights[heights.size - 1]
    for step in 0..heights.size - 1 { expect sheet.crossings[step].reaches(heights[step]) }

    scale = sheet.answer()
    if described.answer(values) is some(answer) {
      expect y.is_near(true_height(described, scale, answer), rounding_mm)
      expect scale.reaches(y, rounding_mm)
    } else {
      expect not scale.reaches(y, -rounding_mm)
      expect sheet.footer.contains("If the ruler misses the y scale, this card has no answer.")
    }
  }
}

// A person finds a tick's value by counting between two labels, and that has to be its true one.
pub fn expect_countable(picture: Str) {
  for group in reader.scale_groups(picture) {
    values = reader.tick_elements(group).map(tick => attribute(tick, "value"))
    counted = reader.counted_values(group)
    for index in 1..values.size {
      expect counted[index].is_near(values[index], 1e-3 * (values[index] - values[index - 1]))
    }
  }
}

test "the ticks beside a scale's end count as what they are" {
  (text, setting, answer) = each<(Text, List<(Text, F64)>, F64)>(
    (
      "formula: y = a * (1 - exp(-t / 50))\na: 500 to 800\nt: 15 to 400",
      [("a", 700.0), ("t", 200.0)],
      687.18,
    ),
    ("formula: V = a^3 - b^3\na: 5 to 40\nb: 5 to 6", [("a", 10.0), ("b", 5.0)], 875.0),
  )
  picture = picture_of(text)
  expect_countable(picture)

  // The tolerances are no wider than they have to be for someone who knows every tick.
  sheet = Sheet.new(picture)
  tolerance = sheet.margin("Tolerance")
  expect tolerance.amount == if tolerance.is_percent { 2.3 } else { 590.0 }
  expect sheet.obey(Map.of_pairs(setting)).is_near(answer, tolerance.around(answer))
}

test "a part's scale is labeled in round values of its own quantity" {
  scale = Sheet.new(picture_of(samples.gas_volume)).scales.first_where(each => each.name == "t")
    else panic("t has a scale")
  expect [0.0, 10.0, 20.0, 30.0].all(value => scale.labels.has(value))
}

test "a sum with a logarithm in it has an even scale for its answer" {
  scale = Sheet.new(picture_of(samples.buffer)).answer()
  (low, high) = scale.ends()
  for (value, y) in scale.ticks {
    expect y.is_near(
      scale.bottom + (scale.top - scale.bottom) * (value - low) / (high - low),
      rounding_mm,
    )
  }
}
