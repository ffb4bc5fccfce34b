import random
import ./helpers { expression_of }
import ./invented
import ./numbers

fn verdict(text: Str, low: F64, high: F64, is_factor: Bool = false) -> Text {
  check(expression_of(text), Range { low, high }, is_factor) catch Flaw(flaw) {
    if flaw.kind is :unsettled | :no_variation { return "{flaw.kind.name}" }
    return "{flaw.kind.name} {numbers.round_to_digits(flaw.at, 3, :nearest)}"
  }

  "fine"
}

test "a part has no value where it divides by zero, even if it only touches it" {
  expect verdict("1 / (1 + 0.02 * (T - 25))", -30.0, 40.0) == "no_value -25"
  expect verdict("1 / (1 + 0.02 * (T - 25))", -25.0, 40.0) == "no_value -25"
  expect verdict("1 / (1 + 0.02 * (T - 25))", -24.999999, 40.0) == "fine"
  expect verdict("(T - 17.3)^-2", 5.0, 40.0) == "no_value 17.3"
  expect verdict("1 / (T^2 - 34.6 * T + 299.29)", 5.0, 40.0) == "no_value 17.3"
  expect verdict("1 / ln(T)", 0.5, 40.0) == "no_value 1"

  // In floating point, 0.3 × 3 is a little less than 0.9.
  expect verdict("1 / (0.9 - 0.3 * T)", 0.0, 3.0) == "no_value 3"
}

test "a hole counts, though the part is smooth on each side of it" {
  expect verdict("(T^2 - 2) / (T - sqrt(2))", 1.0, 2.0) == "no_value 1.41"
  expect verdict("(exp(T) - 1) / T", -1.0, 2.0) == "no_value 0"
  expect verdict("1 / (1 + 1 / T)", 0.0, 2.0) == "no_value 0"
  expect verdict("T + 0 * ln((T - 7)^2)", 1.0, 20.0) == "no_value 7"
}

test "a logarithm needs a positive number, and a root one that isn't negative" {
  expect verdict("log(T)", 0.0, 5.0) == "no_value 0"
  expect verdict("ln(T)", -5.0, -1.0) == "no_value -5"
  expect verdict("sqrt(T - 10)", 9.99, 20.0) == "no_value 9.99"
  expect verdict("(10 - T)^1.5", 0.0, 11.0) == "no_value 11"
  expect verdict("T + sqrt((T - 17.3)^2 - 1e-20)", 5.0, 40.0) == "no_value 17.3"
  expect verdict("(T - 5)^-0.5", 5.0, 40.0) == "no_value 5"
  expect verdict("(T - 5)^T", 1.0, 4.0) == "no_value 2.15"
  expect verdict("T^T", 0.0, 0.2) == "no_value 0"
}

test "a root may start from zero" {
  (text, low, high) = each(
    ("sqrt(T - 4)", 4.0, 30.0),
    ("sqrt(0.01 - T^2)", 0.0, 0.1),
    ("sqrt(0.3 - 0.1 * T)", 0.0, 3.0),
    ("sqrt(10 * T - T^2)", 0.0, 5.0),
    ("T - T * sqrt(T)", 0.0, 0.4),
    ("sqrt(T) / (1 + sqrt(T)) - 0.3 * T", 0.0, 0.3),
    ("1 + 2 * (1 - T / 647.1)^(1/3) - 0.5 * (1 - T / 647.1)^(2/3)", 273.0, 647.1),
    ("(T - 5)^(1 + 0.01 * T)", 5.0, 30.0),
    ("sqrt((T - 5)^2) + 2 * T", 0.0, 10.0),
  )
  expect verdict(text, low, high) == "fine"
}

test "only a factor can't reach zero" {
  expect verdict("T - 20", 0.0, 40.0) == "fine"
  expect verdict("T - 20", 0.0, 40.0, is_factor: true) == "reaches_zero 20"
  expect verdict("(T - 4)^2", 4.0, 30.0, is_factor: true) == "reaches_zero 4"
  expect verdict("ln(T)", 0.2, 3.0, is_factor: true) == "reaches_zero 1"
  expect verdict("1 / (T - 20)", 0.0, 40.0, is_factor: true) == "no_value 20"
  expect verdict("T - 20", -5.0, 19.999999, is_factor: true) == "fine"
  expect verdict("exp(-5000 / T)", 1.0, 400.0, is_factor: true) == "fine"
}

test "a turn is found, and placed to three digits" {
  water = "1 - (T + 288.9414) / (508929.2 * (T + 68.12963)) * (T - 3.9863)^2"
  expect verdict(water, 0.0, 40.0) == "turns_back 3.99"
  expect verdict(water, 3.9863, 40.0) == "fine"
  expect verdict("(T - 20)^2", 10.0, 30.0) == "turns_back 20"
  expect verdict("exp(T) + exp(-T)", -1.0, 1.0) == "turns_back 0"
  expect verdict("T * ln(T)", 1e-9, 1e9) == "turns_back 0.368"
  expect verdict("sqrt((T - 5)^2)", 0.0, 12.0) == "turns_back 5"
  expect verdict("exp(-(1000 * (T - 17.3))^2)", 5.0, 40.0) == "turns_back 17.3"

  // It only levels off at 0.
  expect verdict("T^3 * (T - 1)", -1.0, 2.0) == "turns_back 0.75"
}

test "a turn is found, however short or shallow the stretch that goes back" {
  sharpness = each("1e3", "1e6", "1e9", "1e12")
  expect verdict("T + 10 / {sharpness} * exp(-({sharpness} * (T - 17.3))^2)", 5.0, 40.0)
    == "turns_back 17.3"
  expect verdict("(T - 20)^3 - T / {sharpness}^2", 10.0, 30.0) == "turns_back 20"
  expect verdict("(T - 4)^2", 3.999999999999, 30.0) == "turns_back 4"
  expect verdict("T - 0.01 * (T - 4)^0.9", 4.0, 30.0) == "turns_back 4"
}

test "a part may level off, however it's written" {
  (text, low, high) = each(
    ("(T - 4)^2", 4.0, 30.0),
    ("0.1 * T^2 - 0.6 * T", 3.0, 30.0),
    ("(T - 4)^4 * (50 - T)", 4.0, 30.0),
    ("(T - 20)^3", 10.0, 30.0),
    ("(T - 17.3) * (T - 17.3) * (T - 17.3)", 10.0, 30.0),
    ("T^3 - 60 * T^2 + 1200 * T", 10.0, 30.0),
    ("T^5 - 10 * T^4 + 40 * T^3 - 80 * T^2 + 80 * T", 0.0, 5.0),
    ("T^3 - T^4", -1.0, 0.75),
    ("T - ln(T)", 1.0, 10.0),
    ("exp(T) - T", 0.0, 2.0),
    ("T * exp(-T)", 1.0, 900.0),
    ("exp(T) / (1 + exp(T))", -30.0, 40.0),
    ("T^4 / (1 + T^4)", 0.0, 1000.0),
    ("T + 5 / (1 + exp(-1000 * (T - 17.3)))", 5.0, 40.0),
  )
  expect verdict(text, low, high) == "fine"
}

test "a part can't stay level for a stretch" {
  expect verdict("sqrt((T - 5)^2) + T", each(0.0, 4.9999), 10.0) == "unsettled"
  expect verdict(each("T - T", "T / T", "ln(exp(T)) - T"), 1.0, 10.0) == "no_variation"
}

test "what happens between neighboring floating-point numbers is never passed over" {
  expect verdict("T + 1e-20 * exp(-(1e30 * (T / 3 - 5.1))^2)", 5.0, 40.0) == "unsettled"
  expect verdict("T + sqrt(1 - 2 * exp(-(1e30 * (T - 17.3))^2))", 5.0, 40.0) == "unsettled"
}

test "a cubic that's multiplied out turns back just if a turn is inside its range" {
  (first, second) = (F64(each(-3..=6)) * 1.1, each(0.0, 0.001, 2.2) + 3.3)
  text = "T^3 - 1.5 * ({first} + {second}) * T^2 + 3 * {first} * {second} * T"
  turns = if first.is_near(second, 1e-9) {
    []
  } else {
    [first, second].filter(turn => 0.0 < turn < 5.0)
  }

  found = verdict(text, 0.0, 5.0)
  if turns.is_empty() {
    expect found == "fine"
  } else {
    expect turns.any(turn => found == "turns_back {turn.round_to(2)}")
  }
}

test "no expression is passed that has a hole or a turn among many values" {
  set_time_limit(120s)
  var rng = random.new(1), passed = 0
  for _ in 0..400 {
    text = invented.tangle(edit rng, 4)
    low = [0.0, 0.1, 1.0, -5.0][rng.below(4)]
    range = Range { low, high: low + [0.5, 3.0, 9.0][rng.below(3)] }
    if verdict(text, range.low, range.high) != "fine" { continue }

    part = expression_of(text)
    values = List.filled_by(201, step => part.evaluate(_ => range.at(F64(step) / 200.0)))

    // What overflows is refused later.
    if values.any(value => value.abs() > 1e100) { continue }
    way = (values[200] - values[0]).sign()
    for step in 1..values.size {
      expect way * (values[step] - values[step - 1]) >= -1e-12 * values[step].abs()
    }

    passed += 1
  }

  expect passed >= 200
}
