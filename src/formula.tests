import ./expression { parse_equation }
import ./helpers { expression_of, refusal_of }
import ./problem { Problem }

// A formula over these ranges, made without reading a description.
fn formula_over(text: Str, ranges: [(Str, F64, F64)]) -> Formula {
  entries = ranges.map(((name, low, high)) => Entry { name, range: Range { low, high } })
  Formula.new(parse_equation(text), entries)
}

fn formula_refusal(
  text: Str,
  ranges: [(Str, F64, F64)] = [("a", 1.0, 2.0), ("b", 3.0, 4.0)],
) -> Text {
  refusal_of(() => formula_over(text, ranges))
}

test "the levels add up to the answer's" {
  text = each(
    "y = 3 * a^2 / b",
    "2 * y^2 = a * b",
    "y = -a * b",
    "1/y = 1/a + 2 * sqrt(b) + 7",
    "y = 3 * (a - 9) / (2 * b + 1)^2 * exp(-a)",
    "-2 * y = 0.1 * a - 4 * (ln(b) - 3) + 0 * a^3 + 2^a",
    "y = a - 20 * log(3 * a^2 / (b + 1))",
    "y^2 = sqrt(-2 * b * ln(a / 6))",
  )
  formula = formula_over(text, [("a", 1.0, 5.0), ("b", 2.0, 9.0)])
  answer = formula.answer_for([2.0, 3.0]) else panic("it's in range")
  total = formula.inputs[0].axis.curve.level(2.0) + formula.inputs[1].axis.curve.level(3.0)
  expect formula.answer.axis.curve.level(answer).is_near(formula.constant + total, 1e-12)
}

test "the answer's scale covers every possible answer, unless it has a range" {
  ranges = [("a", 3.0, 6.0), ("b", 4.0, 8.0)]
  whole = formula_over("c^2 = a^2 + b^2", ranges)
  expect whole.answer.axis.range == Range { low: 5.0, high: 10.0 }
  expect whole.answer_for([6.0, 8.0]) == 10.0

  cut = formula_over("c^2 = a^2 + b^2", [ranges[0], ranges[1], ("c", 0.0, 7.5)])
  expect cut.answer.axis.range == Range { low: 5.0, high: 7.5 }
  expect cut.answer_for([6.0, 8.0]) is none
}

test "a range for the answer cuts off a pole, and what has no root" {
  lens = formula_over("1/v = 1/f - 1/u", [("f", 1.0, 4.0), ("u", 2.0, 8.0), ("v", 2.0, 20.0)])
  expect lens.answer.axis.range == Range { low: 2.0, high: 20.0 }
  expect lens.answer_for([2.0, 4.0]) == 4.0
  expect lens.answer_for([4.0, 2.0]) is none and lens.answer_for([2.0, 2.0]) is none

  root = formula_over("sqrt(y) = a - b", [("a", 0.0, 5.0), ("b", 0.0, 5.0), ("y", 0.0, 25.0)])
  expect root.answer_for([3.0, 1.0]) == 4.0 and root.answer_for([1.0, 3.0]) is none
}

test "a formula of the wrong shape is refused" {
  expect formula_refusal("y = 3") == "the right side needs 1 to 5 quantities, and has 0"
  expect formula_refusal("y = a*b*c*d*e*f") == "the right side needs 1 to 5 quantities, and has 6"
  expect formula_refusal("y * y = a * b")
    == "y has one scale, so it can be in the formula only once"
  expect formula_refusal("a = a * b") == "a has one scale, so it can be in the formula only once"
  expect formula_refusal("y = a") == "b isn't in the formula"
  expect formula_refusal("y = a * b * c") == "c needs a range, as in 'c: 1 to 10'"
  for right in ["a * b + 1", "a * (a + b)", "a * b + a", "a * (b + 1) + ln(b)", "a * ln(a * b)"] {
    expect formula_refusal("y = {right}").starts_with("the formula mixes a sum with a product")
  }

  for left in ["y + 1", "ln(y)", "2^y", "1 / (y + 1)"] {
    expect formula_refusal("{left} = a + b").starts_with("the left side has to be the answer")
  }

  expect formula_refusal("y = a + 0 * b") == "b has no effect in the formula"
  expect formula_refusal("y = a + b / 0") == "a constant in the formula isn't a finite number"
}

test "a range that no scale can show is refused" {
  around_zero = [("a", -1.0, 2.0), ("b", 3.0, 4.0)]
  expect formula_refusal("y = a * b", around_zero).ends_with("can't include zero")
  expect formula_refusal("y = 1/a + b", around_zero).ends_with("can't include zero")
  expect formula_refusal("y = a^2 + b", around_zero).ends_with("can't cross zero")
  expect formula_refusal("y = a^3 + b", around_zero) == "accepted"
  expect formula_refusal("y = sqrt(a^2)", [("a", -2.0, -1.0)]).ends_with("can't be negative")
  expect formula_refusal("y^2 = a - b") == "y has a power, so the formula has to make it positive"
  expect formula_refusal("1/y = 2 * a - b").ends_with("needs a range of its own")
  expect formula_refusal("y = a", [("a", 1.0, 2.0), ("y", 2.0, 3.0)])
    == "the formula never gives y in its range"
  expect formula_refusal("y = a^2000 * b") == "y gets too large or too small to compute with"
  expect formula_refusal("y = a + b + 1e15 - 1e15") == "y varies too little to compute with"
  expect formula_refusal("y = a + b + 1e20") == "y varies too little to compute with"
}

test "a plain power's range is refused in its own words, and any other part's with a place" {
  around_zero = [("a", -1.0, 2.0), ("b", 3.0, 4.0)]
  expect formula_refusal("y = a / (b + 1)", around_zero).ends_with("can't include zero")
  expect formula_refusal("y = a^2 + ln(b)", around_zero).ends_with("can't cross zero")
  expect formula_refusal("y = a * a + b", around_zero).contains("a turns back at a ≈ 0,")
  expect formula_refusal("y = b * (a - 1)", around_zero).contains("reaches zero at a ≈ 1,")
  expect formula_refusal("y = b / (a - 1)", around_zero).contains("a has no value at a ≈ 1,")
  expect formula_refusal("y = b * (a + 2)", around_zero) == "accepted"
}

test "multiplying out hides no place where the formula has no value" {
  right = each("a * b / a", "b + a + 1/a - 1/a", "b + 1 / (1 / (a + 0))", "b + a + sqrt(a)^2")
  expect formula_refusal("y = {right}", [("a", -1.0, 2.0), ("b", 3.0, 4.0)])
    .contains("a has no value")
}

test "each part of a product has to be positive under a logarithm" {
  expect formula_refusal("y = log(a / b)", [("a", 1.0, 2.0), ("b", 0.0, 4.0)])
    .contains("b has no value at b ≈ 0,")
  expect formula_refusal("y = log(a / b)", [("a", -2.0, -1.0), ("b", -4.0, -3.0)])
    .contains("a has no value")
  expect formula_refusal("y = log(b * a^2)", [("a", -2.0, -1.0), ("b", 3.0, 4.0)]) == "accepted"
}

test "a quantity that's repeated counts once, and has to have an effect in all" {
  expect formula_refusal("y = a + a^2 + a^3 + a^4 + a^5 + a^6 + b") == "accepted"
  expect formula_refusal(each("y = a * b / a", "y = a + b - a"))
    == "a varies too little to compute with"
}

test "one known quantity makes a product if it's in an exponential, and otherwise a sum" {
  for right in [
    "exp(a)",
    "-3 * exp(1 / a) / 2",
    "5 * 10^(2 - 1 / a)",
    "a^a",
    "5 / 2^a",
    "ln(2) / a",
  ] {
    expect formula_over("y = {right}", [("a", 1.0, 2.0)]).is_product
  }

  for right in ["exp(a) + 1", "a * exp(a)", "1 / (a + 1)", "(a + 1)^2", "a * a", "ln(a)"] {
    expect not formula_over("y = {right}", [("a", 1.0, 2.0)]).is_product
  }
}

test "an answer under a root is positive, even if the powers cancel" {
  ranges = [("a", 0.0, 2.0), ("b", 0.0, 2.0), ("y", -2.0, 2.0)]
  expect formula_over("sqrt(y^2) = a - b", ranges).answer_for([0.0, 1.0]) is none
}

test "a negative range for an answer that has a power is refused for the true reason" {
  // f = 20 and u = 10 give v = -20, so it isn't that the formula never gives such an answer.
  expect formula_refusal("1/v = 1/f - 1/u", [
    ("f", 10.0, 20.0),
    ("u", 2.0, 30.0),
    ("v", -50.0, -5.0),
  ]) == "v has a power, so it's taken to be positive, and its range has to reach above zero"
}

const left_sides: List<Text> = [
  "y", "-2 * y", "1/y", "-1/y", "y^2", "y^3", "(-y)^3", "sqrt(y)", "sqrt(y^2)", "sqrt(y)^2",
]

const right_sides: List<Text> = ["a - b", "a * b", "-a / b"]

fn side_at(text: Str, a: F64, b: F64, y: F64) -> F64 {
  require left_sides.has(text) or right_sides.has(text)  // No other names have values.

  values = Map.of_pairs([("a", a), ("b", b), ("y", y)])
  expression_of(text).evaluate(name => values.get(name) else panic("{name} has no value"))
}

test "every answer solves the equation as it's written, on both sides" {
  (left, right) = (each(left_sides), each(right_sides))
  ranges = [("a", 1.0, 4.0), ("b", 1.0, 4.0), ("y", -30.0, 30.0)]
  formula = formula_over("{left} = {right}", ranges) catch Problem(problem) {
    expect problem.message == "y has a power, so the formula has to make it positive"
    return
  }

  (a, b) = (each(1.0, 2.5, 4.0), each(1.0, 3.0))
  if formula.answer_for([a, b]) is some(y) {
    expect side_at(left, a, b, y).is_near(side_at(right, a, b, y), 1e-9)
  }
}

test "a range that holds a solution is never called impossible" {
  (left, y) = (each(left_sides), each(-2.0, 2.0))
  side = side_at(left, 0.0, 0.0, y)
  if side.is_nan() { return }

  ranges = [("a", side - 1.0, side + 1.0), ("b", 0.0, 1.0), ("y", y - 1.0, y + 1.0)]
  expect not formula_refusal("{left} = a + b", ranges).contains("never gives")
}

// Each right side is exactly zero at these values of a, b and c, and at any multiple of them. It's
// positive for a higher a, or for a lower b or c.
const zeros: List<(Text, Int, Int, Int)> = [
  ("a - b - c", 3, 1, 2),
  ("a - (b + c)", 1003, 1000, 3),
  ("a^2 - b^2 - c^2", 13, 5, 12),
  ("a^3 - 3 * b^3 - 3 * c^3", 3, 1, 2),
  ("-1/a + 1/b + 1/c", 10, 15, 30),
  ("sqrt(a) - sqrt(b) - sqrt(c)", 18, 2, 8),
  ("0.7 * a - b / 0.4 - 0.1 * c", 10, 1, 45),
  ("ln(a) - 0.5 * ln(b * c)", 6, 4, 9),
  ("log(a^2 / (b * c))", 6, 4, 9),
]

// A multiple of some number of up to five digits, and of any size, as a description would give it.
fn times(whole: Int, digits: u16, size: i8) -> F64 {
  F64.from_decimal(whole * (Int(digits) + 1), Int(size) / 6)
}

fn ranges_from(a: F64, b: F64, c: F64) -> List<(Str, F64, F64)> {
  [("a", a, 2.0 * a), ("b", b / 2.0, b), ("c", c / 2.0, c)]
}

test "an answer that's exactly zero is zero, whatever the size of its numbers" (
  digits: u16,
  size: i8,
) {
  (right, a, b, c) = each(zeros)
  corner = [a, b, c].map(whole => times(whole, digits, size))
  ranges = ranges_from(corner[0], corner[1], corner[2])
  for left in ["y", "-y", "y^2", "y^3"] {
    formula = formula_over("{left} = {right}", ranges)
    ends = formula.answer.axis.range
    expect formula.answer_for(corner) == 0.0 and (ends.low == 0.0 or ends.high == 0.0)
  }

  expect formula_refusal("1/y = {right}", ranges).ends_with("needs a range of its own")
}

test "an answer that only misses zero in the 11th digit of its numbers is kept" (
  digits: u16,
  size: i8,
) {
  (right, a, b, c) = each(zeros)
  corner = [a, b, c].map(whole => times(whole, digits, size))
  nudged = (1.0 + 1e-11) * corner[0]
  ranges = ranges_from(nudged, corner[1], corner[2])
  answer = formula_over("y = {right}", ranges).answer_for([nudged, corner[1], corner[2]])
  expect answer is some(found) and found > 0.0
  expect formula_refusal("1/y = {right}", ranges) == "accepted"
}

test "a part that's exactly zero at an end of its range has a root, and can't divide" (
  digits: u16,
  size: i8,
) {
  offset = each(1, 1000)
  [center, radius, square, end] = [
    times(offset, digits, size),
    times(3, digits, size),
    F64.from_decimal(9 * (Int(digits) + 1).pow(2), 2 * (Int(size) / 6)),
    times(offset + 3, digits, size),
  ]
  part = each("{square} - (a - {center})^2", "{center} + {radius} - a", "{radius} - (a - {center})")
  ranges = [("a", center, end)]

  root = formula_over("y = sqrt({part})", ranges)
  expect root.answer.axis.range.low == 0.0 and root.answer_for([end]) == 0.0
  expect root.inputs[0].axis.curve.level(end) == 0.0
  expect formula_refusal("y = 1 / ({part})", ranges).contains("has no value")
  expect formula_refusal("y = b * ({part})", ranges + [("b", 1.0, 2.0)]).contains("reaches zero")
}

test "an answer that's really tiny keeps its value" {
  product = formula_over("y = a * b", [("a", 1e-9, 1e-8), ("b", 1e-9, 1e-8)])
  expect product.answer.axis.range == Range { low: 1e-18, high: 1e-16 }

  // It's added to a part that's exactly zero.
  right = each("sqrt(0.49 - a^2)", "(0.7 - a)^3", "sqrt(7 - 10 * a)")
  sum = formula_over("y = {right} + b", [("a", 0.0, 0.7), ("b", 1e-30, 1.0)])
  expect sum.answer_for([0.7, 1e-30]) == 1e-30
}

test "a constant that's exactly zero gives its quantity no effect" {
  expect formula_refusal("y = a + b * {each("(0.3 - 0.1 - 0.2)", "ln(0.1 * 3 / 0.3)")}")
    == "b has no effect in the formula"
}
