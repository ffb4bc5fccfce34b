// The worked example on a printed card is drawn as it's worded.
import ./invented { Invented, crowded, rounding_mm, true_height, true_settings }
import ./reader { Example, Sheet }

// The dashed lines follow the instructions through the values in the example's sentence, and end at
// its answer.
pub fn expect_example_as_worded(described: Invented, sheet: Sheet, example: Example) {
  expect example.values.keys() == sheet.settings.map(scale => scale.name)
  if described.example is some(values) { expect example.values == values }

  // The answer is rounded to its last digit, which is no coarser than the reading error.
  answer = described.answer(example.values) else panic("the example has no answer")
  expect example.answer.is_near(answer, 0.501 * example.last_place())
  expect example.answer.is_near(answer, sheet.margin("Expected reading error").around(answer))

  settings = true_settings(described, sheet, example.values)
  crossings = sheet.cross(settings)
  expect example.lines.size == crossings.size and example.dots.size == 3 * crossings.size

  var from = reader.Point { x: sheet.settings[0].x, y: settings[0] }
  for step, (start, end) in example.lines {
    next = min(step + 1, settings.size - 1)
    to = reader.Point { x: sheet.settings[next].x, y: settings[next] }
    crossing = reader.Point { x: sheet.crossings[step].x, y: crossings[step] }
    for index, point in [from, to, crossing] { expect_at(example.dots[3 * step + index], point) }

    // Back-to-back scales have a short level line.
    overhang = if settings.size == 1 { 3.0 } else { 0.0 }
    expect_at(start, reader.Point { ..from, x: from.x - overhang })
    expect_at(end, reader.Point { ..to, x: to.x + overhang })
    expect min(start.x, end.x) < crossing.x < max(start.x, end.x)
    from = crossing
  }

  expect_at(example.dots[example.dots.size - 1], reader.Point {
    x: sheet.answer().x,
    y: true_height(described, sheet.answer(), answer),
  })
}

// The example's points are worked out from rounded heights, and are then rounded themselves.
fn expect_at(drawn: reader.Point, wanted: reader.Point) {
  expect drawn.x.is_near(wanted.x, 1e-9) and drawn.y.is_near(wanted.y, 1.5 * rounding_mm)
}

test "an example that's far from any tick still ends at its answer" {
  described = Invented { ..crowded, example: Map.of_pairs([("k", 5.0), ("T", 2.5)]) }
  picture = described.picture()
  expect_example_as_worded(described, Sheet.new(picture), Example.new(picture))
}
