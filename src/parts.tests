import ./helpers { expression_of, refusal_of }

fn part_of(text: Str, low: F64, high: F64, is_factor: Bool = false) -> Part {
  Part.new("T", expression_of(text), Range { low, high }, is_factor)
}

fn part_refusal(text: Str, low: F64, high: F64, is_factor: Bool = false) -> Text {
  refusal_of(() => part_of(text, low, high, is_factor))
}

test "a term's level is its value, and a factor's is the logarithm of its size" {
  expect part_of("T - 20", 0.0, 10.0).level(4.0) == -16.0
  expect part_of("T - 20", 0.0, 10.0, is_factor: true).level(4.0) == F64(16.0).ln()
}

test "a refusal names the quantity, the trouble and its place" {
  expect part_refusal("1 / (T + 25.04)", -30.0, 40.0)
    == "the part with T has no value at T ≈ −25, so T needs another range"
  expect part_refusal("(T - 3.9863)^2", 0.0, 40.0)
    == "the part with T turns back at T ≈ 3.99, so T needs another range"
  expect part_refusal("T - 1234.5", 0.0, 4000.0, is_factor: true)
    == "the part with T is a factor, and reaches zero at T ≈ 1230, so T needs another range"
  expect part_refusal("sqrt((T - 5)^2) + T", 0.0, 10.0)
    .contains("T can't be settled either way at T ≈ 0,")
}

test "a root that starts from zero has a value there, in spite of rounding" {
  expect part_of("sqrt(0.01 - T^2)", 0.0, 0.1).level(0.1) == 0.0
  expect part_of("(0.3 - 0.1 * T)^{each(0.1, 0.38, 1.5)}", 0.0, 3.0).level(3.0) == 0.0
}

test "a part that floating point can't follow is refused" {
  expect part_refusal("exp(T)", 0.0, 1000.0) == "T gets too large or too small to compute with"
  expect part_refusal("exp(-T)", 0.0, 1000.0, is_factor: true).starts_with("T gets too large or")
  expect part_refusal("T - T", 0.0, 1.0) == "T varies too little to compute with"
  expect part_refusal("(T + 1e15) - 1e15", 0.0, 10.0).contains("loses too many digits")
  expect part_refusal("1 + T", 0.0, 1e-14, is_factor: true).contains("loses too many digits")
}
