import ./helpers { refusal_of }

// It has a comment, a blank line, and a colon and a comma in its text. Its next line is line 7.
const untidy = """
  # A comment
  title: Rotor force: model 5
  formula: F = 1.118e-5 * r * N^2

  r: 4 to 20 cm, rotor radius, to the tube's tip
  N: 500 to 1.5e4
  """

fn description_refusal(text: Str) -> Text { refusal_of(() => parse(text)) }

fn line_refusal(line: Str) -> Text { description_refusal("{untidy}\n{line}") }

test "every part of a description is read" {
  read =
    parse("{untidy}\nF: × g, force\nexample: N = 3000, r = 10\ntolerance: 5 %\ncard: 90 x 140 mm")
  expect read.title == "Rotor force: model 5"
  expect read.formula.inputs.map(input => "{input.name}|{input.unit}|{input.description}")
    == ["r|cm|rotor radius, to the tube's tip", "N||"]
  expect read.formula.inputs[1].axis.range == Range { low: 500.0, high: 15000.0 }
  expect read.formula.answer.unit == "× g" and read.formula.answer.description == "force"
  expect read.example is some(values) and values == [10.0, 3000.0]
  expect read.tolerance == Margin { amount: 5.0, is_percent: true }
  expect read.paper == Paper { width: 90.0, height: 140.0 }
}

test "only the formula and the ranges are required" {
  read = parse("\u{feff}formula: y = a\r\na: -1 to 1\r\n")
  expect read.example is none and read.tolerance is none and read.paper.width == 148.0
  expect description_refusal("") == "there's no line such as 'formula: y = a * b^2'"
}

test "a mistake is reported with its line" {
  expect line_refusal("F") == "line 7: expected a name, a colon and a value"
  expect line_refusal("r : 1 to 2") == "line 7: r is given twice"
  expect line_refusal("F: 2 to 2") == "line 7: a range has to go from low to high"
  expect line_refusal("F: 1 to inf") == "line 7: 'inf' isn't a number"
  expect line_refusal("F: 1 to 2,000 g") == "line 7: a number can't have a comma in it"
  expect line_refusal("F: 10-500 g") == "line 7: expected a range such as '1 to 10'"
  expect line_refusal("F: 1/s") == "accepted"
  expect line_refusal("tolerance: 0%") == "line 7: the tolerance has to be above zero"
  expect line_refusal("card: B5").starts_with("line 7: expected A4")
  expect line_refusal("card: 100 x 1e9").ends_with("at most 2000 mm")
}

test "an example has each input once, in its range" {
  expect line_refusal("example: r = 5") == "the example has no value for N"
  expect line_refusal("example: r = 5, r = 6") == "line 7: r is given twice"
  expect line_refusal("example: r = 3, N = 600") == "the example's r is out of range"
  expect line_refusal("example: r = 5, N = 600, F = 1").starts_with("the example has F")
  expect line_refusal("example: r = 5, N = 600\nF: 100 to 900")
    == "the example's answer is out of range"
}

test "a damaged description doesn't crash the reader" (position: u16, c: Char) {
  at = Int(position) % untidy.size
  _ = description_refusal("{untidy[..at]}{c}{untidy[at + 1..]}")
}

test "a quantity can't have the name of another kind of line" {
  name = each("title", "formula", "example", "tolerance", "card")
  equation = each("{name} = a * b", "b = a * {name}")
  expect description_refusal("formula: {equation}\na: 1 to 2\nb: 1 to 3\n{name}: 1 to 5 mg")
    == "line 1: {name} starts a line of its own, so a quantity needs another name"
}

fn marks_of(text: Str) -> List<Text> {
  formula = parse(text).formula
  (formula.inputs + [formula.answer]).flat_map(quantity => {
    quantity.marks.map(mark => "{quantity.name}|{mark.value}|{mark.name}")
  })
}

test "marks can be anywhere, and are kept from the lowest value to the highest" {
  text = "mark r: 20, large\n{untidy}\nmark F: 1e3, pellet\n mark\tr :4,small \nmark r: 4, mini"
  expect marks_of(text) == ["r|4|mini", "r|4|small", "r|20|large", "F|1000|pellet"]
}

test "a mark's name is the rest of its line" {
  name =
    each("2,4-D", "1:1,  # 2", "<A & B>", "x".repeat(24), "é".repeat(24), "e\u{301}".repeat(24))
  expect marks_of("{untidy}\nmark r: 8.4, \u{a0}{name}\u{a0} \r\n") == ["r|8.4|{name}"]
}

test "a quantity can be called mark, and have marks" {
  expect marks_of("mark mark: −4.25, A\nformula: y = mark + b\nmark : -7 to 7\nb: 0 to 5")
    == ["mark|-4.25|A"]
}

test "a mark needs a number and a short name" {
  expect line_refusal("mark r:{each("", " 5", " 5,", " 5, \u{a0}", " 5 small")}")
    == "line 7: a mark needs a name, after its value and a comma"
  expect line_refusal("mark r: 5, {"x".repeat(25)}")
    == "line 7: '{"x".repeat(25)}' is too long, as a mark's name has at most 24 characters"
  expect line_refusal("mark r: 5 cm, small") == "line 7: '5 cm' isn't a number"
  expect line_refusal("mark r: nan, small") == "line 7: 'nan' isn't a number"
  expect line_refusal("mark r: 8,4, small") == "line 7: a number can't have a comma in it"
}

test "a mark is on a quantity of the formula" {
  name = each("R", "r N", "title", "pi")
  expect line_refusal("mark {name}: 5, small") == "{name} has a mark, but isn't in the formula"
}

test "a name is on each scale at most once" {
  expect line_refusal("mark r: 5, é\nmark  r: {each(5, 6)}, é")
    == "line 8: r has the mark 'é' twice"
  expect line_refusal("mark r: 5, é\nmark r: 6, e\u{301}").ends_with("twice")
  expect line_refusal("mark r: 5, CO\nmark r: 6, Co\nmark N: 600, CO") == "accepted"
}

test "a mark is between its scale's ends, which for the answer needn't be those of its range" {
  expect line_refusal("mark r: {each("3.999999999", "20.000000001")}, odd")
    == "the mark 'odd' is off the scale of r, which runs from 4 to 20"

  // The answers run from 0.3 to 9.87.
  sum = "formula: y = a + b\na: 0.1 to 5\nb: 0.2 to 4.87"
  expect description_refusal("{sum}\nmark y: 0.3, least\nmark y: 10, most") == "accepted"
  expect description_refusal("{sum}\ny: 0 to 100\nmark y: 11, odd").ends_with("runs from 0.3 to 10")
  expect description_refusal("{sum}\ny: 2 to 8\nmark y: 9, odd").ends_with("runs from 2 to 8")
}
