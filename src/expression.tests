import ./helpers { expression_of, refusal_of }

fn value_of(text: Str) -> F64 {
  values = Map.of_pairs([("a", 2.0), ("ρ_1", 3.0)])
  expression_of(text).evaluate(name => values.get(name) else panic("{name} has no value"))
}

fn equation_refusal(text: Str) -> Text { refusal_of(() => parse_equation(text)) }

test "operators bind as they do in mathematics" {
  expect value_of("1 + a * ρ_1^2") == 19.0
  expect value_of("10 - a - ρ_1") == 5.0
  expect value_of("12 / a / 2 * ρ_1") == 9.0
  expect value_of("-a^2") == -4.0
  expect value_of("a^-1") == 0.5
  expect value_of("a^ρ_1^2") == 512.0
  expect value_of("sqrt(8 × a) · (ρ_1 − 1)") == 8.0
  expect value_of("2.5e-1 * a + .5") == 1.0
  expect value_of("pi").is_near(3.14159, 0.00001)
}

test "ln, log and exp are functions before a parenthesis, and otherwise names" {
  expect value_of("log(50 * a)") == 2.0
  expect value_of("ln (exp(a))^2").is_near(4.0, 1e-12)
  expect parse_equation("ln = log * exp(exp) + log(ln2)").right.names() == ["log", "exp", "ln2"]
  expect equation_refusal("y = lg(a)") == "expected +, -, *, / or ^ at '(a)'"
}

test "a negative number has no root, unless the expression is known to have a value" {
  root = expression_of(each("sqrt(a)", "a^1.5"))
  expect root.evaluate(_ => -1e-9).is_nan() and root.evaluate_charted(_ => -1e-9) == 0.0
  expect expression_of("a^3").evaluate_charted(_ => -2.0) == -8.0
}

test "names are listed from left to right" {
  expect expression_of("b * sqrt(a) / (pi * b^c)").names() == ["b", "a", "b", "c"]
}

test "an equation is typeset" {
  expect parse_equation("1/f=2*pi*a^-2/sqrt(b)-(c*d)^0.8+sqrt(3*e)").typeset()
    == "1 / f = 2 × π × a⁻² / √b − (c × d)^0.8 + √(3 × e)"
  expect parse_equation("y=ln(a)^2*exp(-b/2)+log(a/c)*1.024^(20-T)").typeset()
    == "y = ln(a)² × exp(−b / 2) + log(a / c) × 1.024^(20 − T)"
}

test "a mistake is reported with its place" {
  expect equation_refusal("y = 2 a") == "expected +, -, *, / or ^ at 'a'"
  expect equation_refusal("y = a *") == "expected a number or a name at the end of the formula"
  expect equation_refusal("y = 1.2.3 * a") == "expected a number at '1.2.3 * a'"
  expect equation_refusal("y = (a").ends_with("at the end of the formula")
  expect equation_refusal("y = " + "(".repeat(10_000)) == "the formula is nested too deeply"
}

test "no text crashes the parser" (text: Text) { _ = equation_refusal(text) }
