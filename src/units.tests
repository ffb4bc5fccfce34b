// These go through whole descriptions, as an engineer's units do.
import ./description { parse }
import ./helpers { refusal_of }
import ./problem { Problem }

// The reason for refusing a description that ends with this line about its answer.
fn answer_refusal(line: Str) -> Text {
  refusal_of(() => parse("formula: F = 1.118e-5 * r * N^2\nr: 4 to 20\nN: 500 to 1.5e4\n{line}"))
}

test "the rest of a number isn't taken for a unit" {
  line = each(
    "F: 10 to 15 000 g",
    "F: 1 to 5 × 10^3 g",
    "F: 0.25 to 1 1/2 oz",
    "F: from 2 to 10 g",
    "F: +2 - 10 g",
  )
  expect answer_refusal(line) != "accepted"
}

test "a range that ends at a multiple of pi or of a root isn't cut short" {
  rest = each("* pi rad", "π", "* sqrt(3)")
  text = "formula: s = r * θ\nr: 5 to 20 cm\nθ: 0.5 to 2 {rest}\ns: cm\nexample: r = 10, θ = 1\n"
  expect refusal_of(() => parse(text)).starts_with("line 3: '{rest}' looks like more of the range")
}

// Ways that people write a number, each with what they mean by it.
fn spellings(digit: Int) -> List<(Text, F64)> {
  value = F64(digit)
  var found: List<(Text, F64)> = [("{digit}", value)]
  for gap in ["", " ", "  ", "\t", "\u{a0}", "\u{2009}"] {
    for separator in [gap, ",", "'", "_"] { found.push(("{digit}{separator}000", 1000.0 * value)) }

    for power in ["e3", "E+3", "e{gap}3"] { found.push(("{digit}{gap}{power}", 1000.0 * value)) }
    for times in ["×", "x", "X", "*", "·"] {
      for power in ["10^3", "10³", "1000"] {
        found.push(("{digit}{gap}{times}{gap}{power}", 1000.0 * value))
      }
    }

    found.append([
      ("{digit}{gap}.5", value + 0.5),
      ("{digit}.250{gap}5", value + 0.2505),
      ("{digit}{gap}½", value + 0.5),
      ("{digit} {gap}1/2", value + 0.5),
      ("{digit}{gap}/{gap}2", value / 2.0),
      ("{digit}{gap}^{gap}2", value * value),
      ("{digit}{gap}+{gap}1", value + 1.0),
      ("{digit}{gap}e−1", value / 10.0),
    ])
  }

  found
}

test "however a range's end is written, it's read as it's meant or else refused" {
  (name, other) = each(("a", "y"), ("y", "a"))
  unit = each("", " rpm", " 1/s")
  for (spelling, meant) in spellings(each(2, 15)) {
    text = "formula: y = a\n{other}: 0 to 1e6\n{name}: 0.1 to {spelling}{unit}, speed"
    read = parse(text) catch Problem(_) {
      expect spelling.size > 2
      continue
    }

    quantity = if name == "y" { read.formula.answer } else { read.formula.inputs[0] }
    expect quantity.axis.range.high.is_near(meant, 1e-9) and quantity.unit == unit.trim()
  }
}

test "a unit can have numbers of its own, with or without a range" {
  unit = each("1/s", "m3", "× g", "mg/100 mL", "per 100 g", "10^9/L", "10⁹/L", "(× 10^9/L)", "eV")
  read = parse("formula: y = a\na: 1 to 2 {unit}\ny: {unit}")
  expect read.formula.inputs[0].unit == unit and read.formula.answer.unit == unit
}

test "no constant after a range's end is taken for a unit, whatever joins it on" {
  operator = each("", "*", "×", "x", "X", "·", "⋅", "/", "÷", "^", "**", "+", "-", "−", "* -")
  gap = each("", " ", "\u{a0}")
  for constant in [
    "pi", "π", "pi/2", "π²", "sqrt(3)", "sqrt (3)", "sqrt 3", "√3", "√(.5)", "√π", "sqrt(1/2)",
    "sqrt(10^3)", "sqrt(2 * pi)", "sqrt(2π)", "sqrt((1 + 2) / 4)", "sqrt(ln(2))", "ln(2)", "ln2",
    "ln( 1.5e-3 )", "log(50)", "log10(2)", "exp(1)", "exp(-1)", "exp(−pi)", "sin(1)",
  ] {
    for unit in ["", " rad"] {
      expect answer_refusal("F: 1 to 2 {operator}{gap}{constant}{unit}, force")
        .contains("looks like more of the range")
    }
  }
}

test "a unit that only resembles a constant is kept, with or without an operator or a range" {
  operator = each("", "× ", "/ ")
  for rest in [
    "g", "min", "pints", "pixels", "pH", "epi", "πm", "(π rad)", "log(CFU/mL)", "log10(CFU/mL)",
    "log10 CFU", "log2", "log units", "ln(1/s)", "log(10^9/L)", "log(%)", "sqrt(Hz)", "√Hz",
    "Hp(10)", "logs (2)", "exp",
  ] {
    read = parse("formula: y = a\na: 1 to 2 {operator}{rest}\ny: {operator}{rest}")
    expect read.formula.inputs[0].unit == operator + rest
    expect read.formula.answer.unit == operator + rest
  }
}

test "each of a product's quantities can have a unit that resembles a constant" {
  text = """
    formula: y = a * b * c * d
    a: 100 to 2000 × g
    b: 1 to 5 / min
    c: 1 to 8 pints
    d: 2 to 9 log(CFU/mL)
    """
  expect parse(text).formula.inputs.map(input => input.unit)
    == ["× g", "/ min", "pints", "log(CFU/mL)"]
}

test "in a function's argument, only the letters for times and for an exponent are arithmetic" {
  expect looks_like_more_of_range("sqrt(2{each("x", "X", "xX", "e", "E", "eE")}3)")
  expect not looks_like_more_of_range("sqrt(2{each("m", "ex", "Xx")}3)")
}
