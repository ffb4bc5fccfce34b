// These tests use a card as a person would, from the SVG text alone, and work out its answers with
// arithmetic of their own.
import random
import ./description
import ./invented {
  Bend, Invented, Mark, Variable, crowded, invent, picture_of, rounding_mm, true_height,
  true_settings,
}
import ./printed_errors {
  expect_error_as_printed, expect_error_at_each_setting, expect_error_of_possible_answers,
}
import ./printed_example { expect_example_as_worded }
import ./printed_scales {
  expect_countable, expect_lines_in_place, expect_scales_as_described, expect_ticks_in_place,
  expect_within_tolerance,
}
import ./printed_text { expect_legible, frames }
import ./problem
import ./reader { Example, Line, Sheet, Values, attribute, content, printed_number, sections }
import ./samples

// Making a card is the slow part, so each is put through every check at once.
test "a reader can rely on the card of any description" {
  set_time_limit(120s)
  expect_reliable(invent(each(0..invented.seeds)))
}

test "a reader can rely on the card of any parts" {
  set_time_limit(120s)
  expect_reliable(invented.invent_bent(each(0..invented.bent_seeds)))
}

test "a reader can rely on a small card whose scales are crowded in the middle or bend both ways" {
  set_time_limit(120s)
  bend = each(Bend.crowded_middle, :steep_middle, :two_steps)
  variables = [("a", 1.0), ("b", each(1.0, -0.2))].map(((name, coefficient)) => {
    Variable { name, coefficient, power: 1.0, low: -10.0, high: 40.0, bend }
  })

  expect_reliable(Invented {
    is_product: each(false, true),
    variables: variables[..each(1, 2)],
    paper: each("A6", "90 x 140"),
  })
}

test "a reader can rely on a card with a crowded scale" {
  expect_reliable(Invented { ..crowded, paper: each("A4", "A5", "A6") })
}

fn expect_reliable(described: Invented) {
  picture = described.picture()
  sheet = Sheet.new(picture)
  expect_scales_as_described(described, sheet)
  expect_within_tolerance(described, sheet)
  expect_ticks_in_place(described, sheet)
  expect_lines_in_place(described, sheet)
  expect_example_as_worded(described, sheet, Example.new(picture))
  expect_error_as_printed(described, sheet)
  expect_error_at_each_setting(described, sheet)
  expect_error_of_possible_answers(described, sheet)
  expect_marks_as_described(described, sheet, picture)
  expect_legible(picture)
  expect_countable(picture)
}

test "the errors hold on a tall card, whose ruler is steep at every step" {
  variables = [("a", 10.0), ("b", each(10.0, 3.0)), ("c", 7.0), ("d", 1.0), ("e", 12.0)].map(
    ((name, high)) => Variable { name, coefficient: 1.0, power: 1.0, low: 0.0, high }
  )
  expect_reliable(Invented { variables: variables[..each(1..=5)], paper: "140 x 500" })
}

test "the errors hold where several scales are misjudged at once, the same way or not" {
  set_time_limit(120s)
  (power, low, high) =
    each((0.5, 0.0, 100.0), (2.0, 0.0, 10.0), (-1.0, 4.0, 220.0), (3.0, -1.0, 9.0))
  variables = [("a", 1.0), ("b", each(1.0, -1.0)), ("c", 2.5), ("d", 1.0)].map(
    ((name, coefficient)) => Variable { name, coefficient, power, low, high }
  )
  expect_reliable(Invented { variables: variables[..each(2, 4)] })
}

test "and where the answer's scale is one of them" {
  (is_product, answer_power) =
    each((true, 1.0), (true, -1.0), (false, -1.0), (false, -0.1), (false, 2.0))
  variables = [("a", 1e6), ("b", 50.0)].map(((name, high)) => Variable {
    name,
    coefficient: 1.0,
    power: 0.3,
    low: 0.5,
    high,
  })

  constant = if is_product { 0.0 } else { 20.0 }
  expect_reliable(Invented {
    is_product,
    answer_power,
    variables: variables[..each(1, 2)],
    constant,
    paper: "A6",
  })
}

test "an uneven scale of any kind says where it's good" {
  (power, is_product, is_percent) = each(
    (-1.0, false, true),
    (-2.0, false, false),
    (2.0, false, false),
    (3.0, false, true),
    (1.0, false, true),
    (1.0, true, false),
  )
  var described = Invented {
    is_product,
    answer_power: power,
    variables: ["a", "b"][..each(1, 2)].map(name => Variable {
      name,
      coefficient: 1.0,
      power,
      low: 4.0,
      high: 90.0,
    }),
    constant: if is_product { 0.0 } else { 1e-5 },
  }

  described.ask_for_best_tolerance(is_percent)
  expect_reliable(described)
  expect Sheet.new(described.picture()).spots().size == 2
}

test "an extreme formula gets a legible card or a reason, and its sample lines never miss" {
  set_time_limit(120s)
  var made = 0
  for seed in 0..600 {
    picture = picture_of(invented.extreme(seed)) catch problem.Problem(refusal) {
      expect not refusal.message.contains("sample line")
      continue
    }

    expect_legible(picture)
    expect_countable(picture)
    made += 1
  }

  expect made >= 100
}

test "so does a tangled part" {
  set_time_limit(120s)
  var rng = random.new(2), made = 0
  for _ in 0..200 {
    right = invented.tangle(edit rng, 3) + [" + a", " * a", " + 0.1 * T + a"][rng.below(3)]
    range = ["0 to 1", "1 to 100", "-5 to 4", "1e-9 to 30", "4 to 4.001"][rng.below(5)]
    picture = picture_of(
      "formula: y = {right}\nT: {range}\na: 1 to 3"
    ) catch problem.Problem(refusal) {
      expect not refusal.message.contains("less extreme numbers")
      continue
    }

    expect_legible(picture)
    expect_countable(picture)
    made += 1
  }

  expect made >= 100
}

test "a range that reaches the limits of floating point gets a legible card or a reason" {
  set_time_limit(120s)
  left = each("y", "-y", "y^3", "1/y", "y^-30", "y^25")
  right = each("a", "(a^3)^0.5", "(a^2)^1e-5", "(a^-3)^25", "(a^2)^0.5 + 1")
  known = each("0 to 1e12", "1e-300 to 20", "2 to 1e12")
  answer = each("", "5e-324 to 1", "1e-90 to 1e-5", "2 to 1e99")
  tolerance = each("", "tolerance: 1e99%", "tolerance: 1e99")
  text = "formula: {left} = {right}\na: {known}\ny: {answer}\n{tolerance}\ncard: A6"
  expect_legible(picture_of(text) catch problem.Problem(_) { return })
}

test "the card has its title, its formula and each scale's own unit, and prints at its true size" {
  picture = picture_of("title: Rotor\n{samples.rotor}\ncard: 90 x 140")
  header = sections(sections(picture, `<g class="header">`, "</g>")[0], "<text", "</text>")
  expect header.map(row => content(row)) == ["Rotor", "RCF = 1.118e-5 × r × N²"]

  headings = reader.scale_groups(picture).map(group => {
    sections(group, "<text", "</text>")[..2].map(element => content(element)).join(" in ")
  })

  expect headings == ["r in cm", "N in rpm", "RCF in × g"]

  // The errors are worked out in millimeters, so the picture's units have to be those.
  expect picture.contains(` width="90mm" height="140mm" viewBox="0 0 90 140" `)
}

test "the engineer's words can't break the picture" {
  picture = picture_of("title: <script>&\u{1}\nformula: y = a\na: 1 to 2 \"/><b>, <i>")
  expect picture.contains("&lt;script&gt;&amp;")
  expect not ["<script", "<b>", "<i>", "\u{1}"].any(text => picture.contains(text))
}

test "a handbook's correction has its formula as written, and a reader gets its example's answer" {
  (text, heading, answer) = each(
    (samples.gas_volume, "V0 = V × P / 101.325 × 273.15 / (t + 273.15)", 22.377),
    (samples.aeration, "K20 = K × 1.024^(20 − T)", 4.8357),
    (samples.brix, "C = 0.01 × T + R + 0.002 × T²", 14.1),
    (samples.buffer, "pH = pKa + log(A / HA)", 5.3621),
    (samples.vapor_pressure, "P = 10^(8.07131 − 1730.63 / (233.426 + T))", 149.04),
  )
  picture = picture_of(text)
  expect sections(picture, `<text class="formula"`, "</text>").map(content) == [heading]

  described = description.parse(text)
  values = described.example else panic("each has an example")
  expect described.formula.answer_for(values) is some(found)
    and found.is_near(answer, 5e-5 * answer)

  sheet = Sheet.new(picture)
  expect sheet.obey(described.formula.by_name(values)).is_near(answer, 0.001 * answer)
  expect sheet.margin("Tolerance").amount == described.tolerance?.amount
  expect_legible(picture)
  expect_countable(picture)
}

// Each name leads to a pointer whose tip is where its value belongs on its own scale, and a ruler
// that's laid through the tip gives the answer.
fn expect_marks_as_described(described: Invented, sheet: Sheet, picture: Str) {
  found = reader.drawn_marks(picture)
  expect found.size == described.marks.size

  var rng = random.new(6)
  for mark in described.marks {
    [drawn] = found.filter(each => each.scale == mark.quantity and each.name == mark.name)
      else panic("{mark.name} is on its scale once")
    scale = sheet.scales.first_where(each => each.name == mark.quantity) else panic("no scale")
    expect drawn.tip.y.is_near(true_height(described, scale, mark.value), 1.5 * rounding_mm)
    expect scale.reaches(drawn.tip.y)

    tolerance = sheet.margin("Tolerance")
    place = sheet.settings.find_where(each => each.name == mark.quantity) else {
      expect scale.value_at(drawn.tip.y).is_near(mark.value, tolerance.around(mark.value))
      continue
    }

    var values = described.draw_values(edit rng)
    values[mark.quantity] = mark.value
    answer = described.answer(values) else continue
    var heights = sheet.judge(values)
    heights[place] = drawn.tip.y
    crossed = sheet.cross(heights)[sheet.crossings.size - 1]
    expect sheet.answer().value_at(crossed).is_near(answer, tolerance.around(answer))
  }
}

test "the usual values are named on their scales" {
  (text, wanted) = each<(Text, List<(Text, Text, F64)>)>(
    (
      "{samples.plain_buffer}\nmark pKa: 7.2, phosphate\nmark pKa: 4.76, acetate\nmark pKa: 9.24, borate\n",
      [("acetate", "pKa", 4.76), ("borate", "pKa", 9.24), ("phosphate", "pKa", 7.2)],
    ),
    (
      "formula: k25 = k / (1 + 0.02 * (T - 25))\nk: 50 to 2000 µS/cm\nT: 5 to 40 °C\nk25: µS/cm\nmark T: 37, body\nmark k25: 447, standard\ntolerance: 6%\n",
      [("body", "T", 37.0), ("standard", "k25", 447.0)],
    ),
    (
      "mark mark: 4.25, A & B\nformula: y = mark + b\nmark: 1 to 7\nb: 0 to 5\n",
      [("A & B", "mark", 4.25)],
    ),
  )
  picture = picture_of(text)
  expect_legible(picture)

  found = reader.drawn_marks(picture).sorted_by(drawn => drawn.name[..])
  expect found.size == wanted.size
  for index, (name, quantity, value) in wanted {
    scale =
      Sheet.new(picture).scales.first_where(each => each.name == quantity) else panic("{quantity}")
    expect found[index].name == name and found[index].scale == quantity
    expect found[index].tip.y.is_near(scale.height_of(value), 0.05)
  }
}

test "a reader can rely on the marks of any description" {
  set_time_limit(120s)
  seed = each(0..60)
  var described = if seed % 3 == 0 { invented.invent_bent(seed) } else { invent(seed + 30) }

  // The names need room, and that changes the tolerance that the card can hold.
  described.paper = ["A4", "300 x 120 mm"][if described.variables.size > 3 { 1 } else { seed % 2 }]
  described.tolerance = none
  described.add_marks(seed)
  expect_reliable(described)
}

// There's a mark at each of these values.
fn with_marks(described: Invented, quantity: Str, values: [F64], name: Str = "name") -> Invented {
  marks = List.filled_by(values.size, k => Mark { quantity, value: values[k], name: "{name}{k}" })
  Invented { ..described, marks: described.marks + marks }
}

fn sum_to(highs: [F64]) -> Invented {
  Invented {
    variables: List.filled_by(highs.size, index => Variable {
      name: ["a", "b", "c"][index],
      coefficient: 1.0,
      power: 1.0,
      low: 0.0,
      high: highs[index],
    }),
  }
}

test "names that are bunched at an end, or on a very short scale, are moved apart" {
  high = each(10.0, 1.0, 1e-4)
  (start, step) = each((0.0, 0.0), (0.0, 0.002), (1.0, -0.002), (0.5, 0.01))
  values = List.filled_by(12, index => high * (start + step * F64(index)))
  expect_reliable(with_marks(sum_to([10.0, high]), "b", values))
}

test "the longest names are printed whole, beside any scale" {
  (quantity, high) = each(("a", 10.0), ("b", 4.0), ("y", 14.0))
  (name, paper) = each(("W".repeat(23), "A5"), ("small swinging rotor no", "A6"))
  plain = Invented { ..sum_to([10.0, 4.0]), paper }
  expect_reliable(with_marks(plain, quantity, [0.0, high], name))
}

test "a mark's name can't break the picture" {
  picture = picture_of("{samples.plain_sum}\nmark a: 1, </text><b>\u{1}\"")
  expect picture.contains("&lt;/text&gt;&lt;b&gt;") and not picture.contains("\u{1}")
}

test "the order of the marks' lines doesn't change the card" {
  described = with_marks(sum_to([10.0, 4.0]), "a", [3.0, 3.0, 1.0, 3.01])
  expect Invented { ..described, marks: described.marks.reversed() }.picture()
    == described.picture()
}

test "on back-to-back scales, leaders pass between the labels, however those are crowded" {
  (is_product, power) = each((false, 1.0), (true, 1.0), (true, -1.0))
  a = Variable { name: "a", coefficient: 1.0, power, low: 1.0, high: 1000.0 }
  plain = Invented { is_product, variables: [a], constant: if is_product { 0.0 } else { 7.0 } }
  (start, step) = each((1.0, 0.0), (100.0, 0.0), (1000.0, -9.0), (100.0, 100.0), (2.0, 0.1))
  values = List.filled_by(each(1, 2, 10), index => start + step * F64(index))
  answers = values.map(value => value.pow(power) + plain.constant)
  expect_reliable(with_marks(with_marks(plain, "a", values), "y", answers))
}

test "back-to-back scales move off center to make room for a long name" {
  quantity = each("a", "y")
  plain = Invented { ..sum_to([100.0]), paper: "70 x 180" }
  described = with_marks(plain, quantity, [37.0], "normal body temperature")
  expect_reliable(described)
  expect (Sheet.new(described.picture()).answer().x > 28.0) == (quantity == "a")
}

test "marks on an extreme formula or a small card are all legible, or there's a reason" {
  set_time_limit(120s)
  var made = 0
  for seed in 0..600 {
    var text = invented.extreme(seed) + "\ncard: {["A5", "A6", "90 x 100", "200 x 90"][seed % 4]}"
    formula = description.parse(text).formula catch problem.Problem(_) { continue }
    for quantity in formula.inputs + [formula.answer] {
      range = quantity.axis.range
      for index, value in [range.low, range.high, range.at(0.5), quantity.axis.value_along(0.98)] {
        text += "\nmark {quantity.name}: {value}, {"n".repeat(index + 1)}"
      }
    }

    picture = picture_of(text) catch problem.Problem(refusal) {
      expect not ["sample line", "off the scale"].any(words => refusal.message.contains(words))
      continue
    }

    expect reader.drawn_marks(picture).size == 4 * (formula.inputs.size + 1)
    expect_legible(picture)
    made += 1
  }

  expect made >= 60
}

test "the example's line passes behind a name, whose ground covers nothing else" {
  picture = picture_of("{samples.centrifuge}\nmark r: 10, the large rotor\nmark N: 3000, usual")
  above_example = picture.cut_text(`<g class="scale"`).1 else panic("no scale")
  expect not above_example.contains("stroke-dasharray")

  names = frames(above_example, (0.0, 0.0)).filter(text => text.is_mark)
  grounds = sections(above_example, "<rect", "/>")
  expect names.size == 2 and grounds.size == 2
  for index, ground in grounds {
    (name, x, y) = (names[index], attribute(ground, "x"), attribute(ground, "y"))
    expect x.is_near(name.left, 0.02) and (x + attribute(ground, "width")).is_near(name.right, 0.02)
    expect y.is_near(name.top, 0.15)
      and (y + attribute(ground, "height")).is_near(name.bottom, 0.02)
  }
}
