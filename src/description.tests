const rotor = """
  # A comment
  title: Rotor force: model 5
  formula: F = 1.118e-5 * r * N^2

  r: 4 to 20 cm, rotor radius, to the tube's tip
  N: 500 to 1.5e4
  """

fn refusal(text: Str) -> Text {
  _ = parse(text) catch Problem(problem) { return problem.message }
  "accepted"
}

fn refusal_of_line(line: Str) -> Text { refusal("{rotor}\n{line}") }

test "every part of a description is read" {
  read =
    parse("{rotor}\nF: × g, force\nexample: N = 3000, r = 10\ntolerance: 5 %\ncard: 90 x 140 mm")
  expect read.title == "Rotor force: model 5"
  expect read.formula.inputs.map(input => "{input.name}|{input.unit}|{input.description}")
    == ["r|cm|rotor radius, to the tube's tip", "N||"]
  expect read.formula.inputs[1].axis.range == Range { low: 500.0, high: 15000.0 }
  expect read.formula.answer.unit == "× g" and read.formula.answer.description == "force"
  expect read.example is some(values) and values == [10.0, 3000.0]
  expect read.tolerance == Margin { amount: 5.0, is_percent: true }
  expect read.paper == Paper { width: 90.0, height: 140.0 }
}

test "only the formula and the ranges are required" {
  read = parse("\u{feff}formula: y = a\r\na: -1 to 1\r\n")
  expect read.example is none and read.tolerance is none and read.paper.width == 148.0
  expect refusal("") == "there's no line such as 'formula: y = a * b^2'"
}

test "a mistake is reported with its line" {
  expect refusal_of_line("F") == "line 7: expected a name, a colon and a value"
  expect refusal_of_line("r : 1 to 2") == "line 7: r is given twice"
  expect refusal_of_line("F: 2 to 2") == "line 7: a range has to go from low to high"
  expect refusal_of_line("F: 1 to inf") == "line 7: 'inf' isn't a number"
  expect refusal_of_line("F: 1 to 2,000 g") == "line 7: a number can't have a comma in it"
  expect refusal_of_line("F: 10-500 g") == "line 7: expected a range such as '1 to 10'"
  expect refusal_of_line("F: 1/s") == "accepted"
  expect refusal_of_line("tolerance: 0%") == "line 7: the tolerance has to be above zero"
  expect refusal_of_line("card: B5").starts_with("line 7: expected A4")
  expect refusal_of_line("card: 100 x 1e9").ends_with("at most 2000 mm")
}

test "an example has each input once, in its range" {
  expect refusal_of_line("example: r = 5") == "the example has no value for N"
  expect refusal_of_line("example: r = 5, r = 6") == "line 7: r is given twice"
  expect refusal_of_line("example: r = 3, N = 600") == "the example's r is out of range"
  expect refusal_of_line("example: r = 5, N = 600, F = 1").starts_with("the example has F")
  expect refusal_of_line("example: r = 5, N = 600\nF: 100 to 900")
    == "the example's answer is out of range"
}

test "a damaged description doesn't crash the reader" (position: u16, c: Char) {
  at = Int(position) % rotor.size
  _ = refusal("{rotor[..at]}{c}{rotor[at + 1..]}")
}

test "the rest of a number isn't taken for a unit" {
  line = each(
    "F: 10 to 15 000 g",
    "F: 1 to 5 × 10^3 g",
    "F: 0.25 to 1 1/2 oz",
    "F: from 2 to 10 g",
    "F: +2 - 10 g",
  )
  expect refusal_of_line(line) != "accepted"
}

// Ways that people write a number, each with what they mean by it.
fn spellings(digit: Int) -> List<(Text, F64)> {
  value = F64(digit)
  var found: List<(Text, F64)> = [("{digit}", value)]
  for gap in ["", " ", "  ", "\t", "\u{a0}", "\u{2009}"] {
    for separator in [gap, ",", "'", "_"] { found.push(("{digit}{separator}000", 1000.0 * value)) }

    for power in ["e3", "E+3", "e{gap}3"] { found.push(("{digit}{gap}{power}", 1000.0 * value)) }
    for times in ["×", "x", "X", "*", "·"] {
      for power in ["10^3", "10³", "1000"] {
        found.push(("{digit}{gap}{times}{gap}{power}", 1000.0 * value))
      }
    }

    found.append([
      ("{digit}{gap}.5", value + 0.5),
      ("{digit}.250{gap}5", value + 0.2505),
      ("{digit}{gap}½", value + 0.5),
      ("{digit} {gap}1/2", value + 0.5),
      ("{digit}{gap}/{gap}2", value / 2.0),
      ("{digit}{gap}^{gap}2", value * value),
      ("{digit}{gap}+{gap}1", value + 1.0),
      ("{digit}{gap}e−1", value / 10.0),
    ])
  }

  found
}

test "however a range's end is written, it's read as it's meant or else refused" {
  (name, other) = each(("a", "y"), ("y", "a"))
  unit = each("", " rpm", " 1/s")
  for (spelling, meant) in spellings(each(2, 15)) {
    text = "formula: y = a\n{other}: 0 to 1e6\n{name}: 0.1 to {spelling}{unit}, speed"
    read = parse(text) catch Problem(_) {
      expect spelling.size > 2
      continue
    }

    quantity = if name == "y" { read.formula.answer } else { read.formula.inputs[0] }
    expect quantity.axis.range.high.is_near(meant, 1e-9) and quantity.unit == unit.trim()
  }
}

test "a unit can have numbers of its own, with or without a range" {
  unit = each("1/s", "m3", "× g", "mg/100 mL", "per 100 g", "10^9/L", "10⁹/L", "(× 10^9/L)", "eV")
  read = parse("formula: y = a\na: 1 to 2 {unit}\ny: {unit}")
  expect read.formula.inputs[0].unit == unit and read.formula.answer.unit == unit
}

test "a quantity can't have the name of another kind of line" {
  name = each("title", "formula", "example", "tolerance", "card")
  equation = each("{name} = a * b", "b = a * {name}")
  expect refusal("formula: {equation}\na: 1 to 2\nb: 1 to 3\n{name}: 1 to 5 mg")
    == "line 1: {name} starts a line of its own, so a quantity needs another name"
}
