// Each mark on a printed card has a name that can be read, and leads to the right place.
import random
import ./description
import ./invented { Invented, Mark, Variable, invent, picture_of, rounding_mm, true_height }
import ./printed_cards { expect_reliable }
import ./printed_text { expect_legible }
import ./problem
import ./reader { Sheet }
import ./samples

// Each name leads to a pointer whose tip is where its value belongs on its own scale, and a ruler
// that's laid through the tip gives the answer.
pub fn expect_marks_as_described(described: Invented, sheet: Sheet, picture: Str) {
  found = reader.drawn_marks(picture)
  expect found.size == described.marks.size

  var rng = random.new(6)
  for mark in described.marks {
    [drawn] = found.filter(each => each.scale == mark.quantity and each.name == mark.name)
      else panic("{mark.name} is on its scale once")
    scale = sheet.scales.first_where(each => each.name == mark.quantity) else panic("no scale")
    expect drawn.tip.y.is_near(true_height(described, scale, mark.value), 1.5 * rounding_mm)
    expect scale.reaches(drawn.tip.y)

    tolerance = sheet.margin("Tolerance")
    place = sheet.settings.find_where(each => each.name == mark.quantity) else {
      expect scale.value_at(drawn.tip.y).is_near(mark.value, tolerance.around(mark.value))
      continue
    }

    var values = described.draw_values(edit rng)
    values[mark.quantity] = mark.value
    answer = described.answer(values) else continue
    var heights = sheet.judge(values)
    heights[place] = drawn.tip.y
    crossed = sheet.cross(heights)[sheet.crossings.size - 1]
    expect sheet.answer().value_at(crossed).is_near(answer, tolerance.around(answer))
  }
}

test "the usual values are named on their scales" {
  (text, wanted) = each<(Text, List<(Text, Text, F64)>)>(
    (
      "{samples.plain_buffer}\nmark pKa: 7.2, phosphate\nmark pKa: 4.76, acetate\nmark pKa: 9.24, borate\n",
      [("acetate", "pKa", 4.76), ("borate", "pKa", 9.24), ("phosphate", "pKa", 7.2)],
    ),
    (
      "formula: k25 = k / (1 + 0.02 * (T - 25))\nk: 50 to 2000 µS/cm\nT: 5 to 40 °C\nk25: µS/cm\nmark T: 37, body\nmark k25: 447, standard\ntolerance: 6%\n",
      [("body", "T", 37.0), ("standard", "k25", 447.0)],
    ),
    (
      "mark mark: 4.25, A & B\nformula: y = mark + b\nmark: 1 to 7\nb: 0 to 5\n",
      [("A & B", "mark", 4.25)],
    ),
  )
  picture = picture_of(text)
  expect_legible(picture)

  found = reader.drawn_marks(picture).sorted_by(drawn => drawn.name[..])
  expect found.size == wanted.size
  for index, (name, quantity, value) in wanted {
    scale =
      Sheet.new(picture).scales.first_where(each => each.name == quantity) else panic("{quantity}")
    expect found[index].name == name and found[index].scale == quantity
    expect found[index].tip.y.is_near(scale.height_of(value), 0.05)
  }
}

test "a reader can rely on the marks of any description" {
  set_time_limit(120s)
  seed = each(0..60)
  var described = if seed % 3 == 0 { invented.invent_bent(seed) } else { invent(seed + 30) }

  // The names need room, and that changes the tolerance that the card can hold.
  described.paper = ["A4", "300 x 120 mm"][if described.variables.size > 3 { 1 } else { seed % 2 }]
  described.tolerance = none
  described.add_marks(seed)
  expect_reliable(described)
}

// There's a mark at each of these values.
fn with_marks(described: Invented, quantity: Str, values: [F64], name: Str = "name") -> Invented {
  marks = List.filled_by(values.size, k => Mark { quantity, value: values[k], name: "{name}{k}" })
  Invented { ..described, marks: described.marks + marks }
}

fn sum_to(highs: [F64]) -> Invented {
  Invented {
    variables: List.filled_by(highs.size, index => Variable {
      name: ["a", "b", "c"][index],
      coefficient: 1.0,
      power: 1.0,
      low: 0.0,
      high: highs[index],
    }),
  }
}

test "names that are bunched at an end, or on a very short scale, are moved apart" {
  high = each(10.0, 1.0, 1e-4)
  (start, step) = each((0.0, 0.0), (0.0, 0.002), (1.0, -0.002), (0.5, 0.01))
  values = List.filled_by(12, index => high * (start + step * F64(index)))
  expect_reliable(with_marks(sum_to([10.0, high]), "b", values))
}

test "the longest names are printed whole, beside any scale" {
  (quantity, high) = each(("a", 10.0), ("b", 4.0), ("y", 14.0))
  (name, paper) = each(("W".repeat(23), "A5"), ("small swinging rotor no", "A6"))
  plain = Invented { ..sum_to([10.0, 4.0]), paper }
  expect_reliable(with_marks(plain, quantity, [0.0, high], name))
}

test "the order of the marks' lines doesn't change the card" {
  described = with_marks(sum_to([10.0, 4.0]), "a", [3.0, 3.0, 1.0, 3.01])
  expect Invented { ..described, marks: described.marks.reversed() }.picture()
    == described.picture()
}

test "on back-to-back scales, leaders pass between the labels, however those are crowded" {
  (is_product, power) = each((false, 1.0), (true, 1.0), (true, -1.0))
  a = Variable { name: "a", coefficient: 1.0, power, low: 1.0, high: 1000.0 }
  plain = Invented { is_product, variables: [a], constant: if is_product { 0.0 } else { 7.0 } }
  (start, step) = each((1.0, 0.0), (100.0, 0.0), (1000.0, -9.0), (100.0, 100.0), (2.0, 0.1))
  values = List.filled_by(each(1, 2, 10), index => start + step * F64(index))
  answers = values.map(value => value.pow(power) + plain.constant)
  expect_reliable(with_marks(with_marks(plain, "a", values), "y", answers))
}

test "back-to-back scales move off center to make room for a long name" {
  quantity = each("a", "y")
  plain = Invented { ..sum_to([100.0]), paper: "70 x 180" }
  described = with_marks(plain, quantity, [37.0], "normal body temperature")
  expect_reliable(described)
  expect (Sheet.new(described.picture()).answer().x > 28.0) == (quantity == "a")
}

test "marks on an extreme formula or a small card are all legible, or there's a reason" {
  set_time_limit(120s)
  var made = 0
  for seed in 0..600 {
    var text = invented.extreme(seed) + "\ncard: {["A5", "A6", "90 x 100", "200 x 90"][seed % 4]}"
    formula = description.parse(text).formula catch problem.Problem(_) { continue }
    for quantity in formula.inputs + [formula.answer] {
      range = quantity.axis.range
      for index, value in [range.low, range.high, range.at(0.5), quantity.axis.value_along(0.98)] {
        text += "\nmark {quantity.name}: {value}, {"n".repeat(index + 1)}"
      }
    }

    picture = picture_of(text) catch problem.Problem(refusal) {
      expect not ["sample line", "off the scale"].any(words => refusal.message.contains(words))
      continue
    }

    expect reader.drawn_marks(picture).size == 4 * (formula.inputs.size + 1)
    expect_legible(picture)
    made += 1
  }

  expect made >= 60
}
