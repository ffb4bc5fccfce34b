import ./description { parse }
import ./helpers { refusal_of }
import ./samples {
  centrifuge, fahrenheit, five_factors, plain_sum, resistors, rotor, thermometer, three_terms,
}

fn card_refusal(text: Str) -> Text { refusal_of(() => make(parse(text))) }

test "the chart takes the height that the text leaves" {
  card = make(parse("{each(rotor, five_factors)}\ntitle: {"Long title ".repeat(each(0, 12))}"))
  lowest = card.chart.scales.flat_map(scale => scale.ticks.map(tick => tick.y)).max() else 0.0
  footer_top = card.paper.height - margin - height_of(card.footer)
  expect (footer_top - card.chart_top - lowest).is_near(below_chart + 1.0, 1.01)
}

test "the engineer's example is the one that's drawn" {
  card = make(parse("{rotor}\nexample: r = 10, N = 3000"))
  expect card.example.answer.is_near(1006.2, 5.0)
  expect card.footer.any(row => row.text().contains("N\u{a0}=\u{a0}3000"))
}

test "a tolerance that can't be held is refused, and the one that's offered instead is accepted" {
  offered = make(parse(fahrenheit)).accuracy.tolerance.amount
  expect card_refusal("{fahrenheit}\ntolerance: {offered - 0.1}")
    == "a card of this size holds only ±{offered}, so use a larger card or narrower ranges"
  expect card_refusal("{fahrenheit}\ntolerance: {offered}") == "accepted"
  expect card_refusal("{fahrenheit}\ntolerance: {offered - 0.1}\ncard: A4") == "accepted"
}

test "the tolerance that a card holds is for its steepest ruler" {
  expect card_refusal("{plain_sum}\ntolerance: 0.13").contains("holds only ±0.16,")
  expect card_refusal("{plain_sum}\ncard: 210 x 148 mm\ntolerance: 0.2") == "accepted"

  narrow = "{plain_sum}\ncard: 70 x 180 mm"
  expect card_refusal("{narrow}\ntolerance: 0.25").contains("holds only ±0.37,")
  expect make(parse("{narrow}\ntolerance: 0.4")).accuracy.expected.amount == 0.13

  expect card_refusal("{centrifuge}\ntolerance: 10%").contains("holds only ±12\u{a0}%,")
  expect card_refusal("{centrifuge}\ntolerance: 12%") == "accepted"
}

test "an answer's range that only a level ruler could read is refused" {
  expect card_refusal("formula: y = a + b\na: 0 to 100\nb: 0 to 100\ny: 0 to 5\ncard: 60 x 130")
    == "the range of y is too narrow to read beside the other ranges"
}

test "a card with one known quantity has no ruler, and no allowance for its slant" {
  stated = make(parse("{thermometer}\ntolerance: 1.2")).accuracy
  expect stated.expected.amount == 0.39 and stated.attainable.amount == 1.2
}

fn footer_of(text: Str) -> Text {
  make(parse(text)).footer.map(row => row.text()).join(" ").replace("\u{a0}", " ")
}

test "a card with an uneven scale says where it's good" {
  expect footer_of(resistors).ends_with(
    "Expected reading error ±90 % where the scales are hardest to read, for a hand that's off by 0.2 mm."
      + " It is ±1.7 % at R = 2 Ω and ±3.4 % at R = 4 Ω. Tolerance ±170 %."
  )
}

test "a card with an even scale doesn't say where it's good" {
  text = each(
    "{plain_sum}\ncard: 70 x 180 mm\ntolerance: 0.4",
    "{plain_sum}\ncard: 210 x 148 mm\ntolerance: 0.2",
    "{thermometer}\ntolerance: 1.2",
    centrifuge,
  )
  expect footer_of(text).contains("off by 0.2 mm. Tolerance")
}

test "an answer that has a power is positive, so a lens's virtual images get no card" {
  expect card_refusal("formula: 1/v = 1/f - 1/u\nf: 10 to 20\nu: 2 to 8\nv: -50 to -5")
    == "v has a power, so the formula has to make it positive"
}

test "ranges that end just at the answer's pole need a range for it" {
  expect card_refusal("formula: 1/c = 1/R - 1/a - 1/b\nR: 1 to 10\na: 15 to 100\nb: 30 to 100")
    == "some values give no positive c, so it needs a range of its own"
}

test "a scale whose lowest answer is exactly zero starts there, and takes a mark there" {
  card = make(parse("formula: y = sqrt(0.49 - x^2)\nx: 0 to 0.7\nmark y: 0, rim"))
  lowest = card.chart.answer_scale().ticks[0]
  expect lowest.value == 0.0
  expect card.pointers[1].items.map(pointer => (pointer.name, pointer.tip.y)) == [("rim", lowest.y)]
}

test "an example whose answer is exactly zero says so" {
  ranges = "r: 0.1 to 1\nx: 0 to 1\ny: 0 to 1\nz: 0 to 1"
  expect footer_of("formula: z^2 = r^2 - x^2 - y^2\n{ranges}\nexample: r = 0.5, x = 0.3, y = 0.4")
    .contains("gives z ≈ 0.")
}

test "a card that's too small is refused" {
  expect card_refusal("{rotor}\ncard: 10 x 200") == "the card is too narrow for a chart"
  expect card_refusal("{rotor}\ncard: 45 x 200").ends_with("use a wider card")
  expect card_refusal("{rotor}\ncard: 100 x 60").ends_with("use a taller card")
}

test "a curve that's nearly a step gets an honest error and tolerance" {
  card = make(parse("formula: y = a^{each(0.1, 0.01, 1e-9)} + b\na: 0 to 10\nb: 0 to 1"))
  expect card.accuracy.tolerance.amount
    >= card.accuracy.expected.amount
    > 4.0 * card.chart.hand_error
}

test "on a curve that's nearly a step, ticks stop short of where floating point gives out" {
  expect card_refusal("formula: y = 2.5 * r - q^1e-5\nq: 0 to 1\nr: 1 to 10\ncard: 2000 x 2000")
    == "accepted"
}

test "a pole is off the scale, even if the scale ends very near it" {
  card = make(parse("formula: 1/y = a^3\na: 0 to 1\ny: 0 to 1e40"))
  expect card.footer.any(row => row.text().starts_with("If the ruler misses"))
}

test "the check on a card notices any line that's slightly out of place, whatever the tolerance" {
  described = parse("{three_terms}\ntolerance: 1000")
  card = make(described)
  expect samples_hit(described.formula, card.chart, card.accuracy)

  // The last two move by 0.5 mm sideways, and the others move the crossing by 0.07 mm.
  var drawn = card.chart
  answer_mm = drawn.answer_scale().mm_per_level
  match each(0..6) {
    4 => drawn.turning_lines[0].x += 0.5
    5 => drawn.scales[3].x += 0.5
    index => {
      edit scale = drawn.scales[index]
      shift = each(-0.07, 0.07) * scale.mm_per_level / answer_mm
      for edit tick in scale.ticks { tick.y += shift }
    }
  }

  expect not samples_hit(described.formula, drawn, card.accuracy)
}

test "a formula whose computed answers are rounding noise is refused" {
  text = each(
    "y = (a^1e-14)^1e14 * b\na: 1 to 2",
    "y^1e-14 = a^1e-14 * b^1e-14\na: 1 to 2",
    "y = 1e-300 * a * b * 1e300\na: 1e-23 to 2e-23",
  )
  expect card_refusal("formula: {text}\nb: 1 to 2").starts_with("a sample line missed its answer")
}

test "the errors aren't those of answers that can't occur" {
  // R is at most 110, where these scales are good to about 90%.
  parallel = make(parse("formula: 1/R = 1/a + 1/b\na: 4 to 220\nb: 4 to 220"))
  expect parallel.accuracy.expected.amount < 100.0

  // c is at least 9.9, where they're good to about 1.3.
  sides = "formula: c^2 = a^2 + b^2\na: 7 to 70\nb: 7 to 70"
  expect make(parse(sides)).accuracy.expected.amount <= 1.3
}

test "an answer that's never zero can have a percentage for its tolerance" {
  text = each("c^2 = a^2 + b^2\na: 7 to 70\nb: 7 to 70", "c = a + b\na: 1 to 100\nb: 1 to 100")
  expect card_refusal("formula: {text}\ntolerance: 80%") == "accepted"
}

test "numbers that floating point can't hold are refused, and don't crash the command" {
  // The first has an a^3 that's computed as zero, and the second an error of over 1e308 percent.
  expect card_refusal("formula: y^-30 = (a^3)^0.5\na: 1e-300 to 1\ny: 273.15 to 1e99")
    .ends_with("less extreme numbers")
  expect card_refusal("formula: y = a\na: 0 to 1e12\ny: 1e-300 to 1e12\ntolerance: 1%")
    == "y gets too near zero for its tolerance to be a percentage"
}

test "a * b reads as well as b * a" {
  ranges = "a: 0.088 to 0.228\nb: 0.481 to 380\ncard: 70 x 180"
  first = make(parse("formula: y^2 = 27 * a * b^4\n{ranges}")).accuracy
  second = make(parse("formula: y^2 = 27 * b^4 * a\n{ranges}")).accuracy
  expect first.expected == second.expected
}

test "marks that can't all be read are refused, and never left out" {
  many = List.filled_by(60, index => "mark a: {F64(index) / 6.0}, n{index}").join("\n")
  expect card_refusal("{plain_sum}\n{many}") == "the marks on a don't all fit, so use a taller card"
  expect card_refusal("{plain_sum}\n{many}\ncard: A4") == "accepted"

  long = ["a", "b", "y"].map(name => "mark {name}: 5, the small swinging rotor").join("\n")
  expect card_refusal("{plain_sum}\n{long}\ncard: A6")
    == "the scales and their marks' names don't fit side by side, so use a wider card"
  expect card_refusal("{plain_sum}\n{long}\ncard: A4") == "accepted"
}
