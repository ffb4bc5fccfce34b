import ./description { parse }
import ./problem { Problem }
import ./samples { fahrenheit, five_factors, rotor }

fn refusal(text: Str) -> Text {
  _ = make(parse(text)) catch Problem(problem) { return problem.message.replace("\u{a0}", " ") }
  "accepted"
}

test "the chart takes the height that the text leaves" {
  card = make(parse("{each(rotor, five_factors)}\ntitle: {"Long title ".repeat(each(0, 12))}"))
  lowest = card.chart.scales.flat_map(scale => scale.marks.map(mark => mark.y)).max() else 0.0
  footer_top = card.paper.height - margin - height_of(card.footer)
  expect (footer_top - card.chart_top - lowest).is_near(below_chart + 1.0, 1.01)
}

test "the engineer's example is the one that's drawn" {
  card = make(parse("{rotor}\nexample: r = 10, N = 3000"))
  expect card.example.answer.is_near(1006.2, 5.0)
  expect card.footer.any(row => row.text().contains("N\u{a0}=\u{a0}3000"))
}

test "a tolerance that can't be held is refused, and the one that's offered instead is accepted" {
  offered = make(parse(fahrenheit)).accuracy.tolerance.amount
  expect refusal("{fahrenheit}\ntolerance: {offered - 0.1}")
    == "a card of this size holds only ±{offered}, so use a larger card or narrower ranges"
  expect refusal("{fahrenheit}\ntolerance: {offered}") == "accepted"
  expect refusal("{fahrenheit}\ntolerance: {offered - 0.1}\ncard: A4") == "accepted"
}

test "a card that's too small is refused" {
  expect refusal("{rotor}\ncard: 10 x 200") == "the card is too narrow for a chart"
  expect refusal("{rotor}\ncard: 45 x 200").ends_with("use a wider card")
  expect refusal("{rotor}\ncard: 100 x 60").ends_with("use a taller card")
}

test "a curve that's nearly a step gets an honest tolerance" {
  card = make(parse("formula: y = a^{each(0.1, 0.01, 1e-9)} + b\na: 0 to 10\nb: 0 to 1"))
  expect card.accuracy.tolerance.amount > 4.0 * card.accuracy.expected.amount
}

test "a pole is off the scale, even if the scale ends very near it" {
  card = make(parse("formula: 1/y = a^3\na: 0 to 1\ny: 0 to 1e40"))
  expect card.footer.any(row => row.text().starts_with("If the ruler misses"))
}
