import ./expression { parse_equation }
import ./problem { Problem }

fn expanded(text: Str) -> Text {
  terms = expand(parse_equation("y = {text}").right) catch Problem(problem) {
    return problem.message
  }

  terms
    .map(term => "{term.coefficient}" + term.factors.map(f => " {f.name}^{f.power}").join(""))
    .join(", ")
}

test "products, quotients and roots become one term" {
  expect expanded("3 * a^2 / (2 * b * c)") == "1.5 a^2 b^-1 c^-1"
  expect expanded("(1 + 1) * sqrt(4 * a / b)") == "4 a^0.5 b^-0.5"
  expect expanded("(a * b^2)^(1/4)") == "1 a^0.25 b^0.5"
}

test "a constant is multiplied into a sum" {
  expect expanded("a - 0.5 * (b - 20)") == "1 a^1, -0.5 b^1, 10"
  expect expanded("(a + 1/b) / 2") == "0.5 a^1, 0.5 b^-1"
}

test "what has no such form is refused" {
  expect expanded("2^a") == "a can't be in an exponent"
  expect expanded("(a + 1) * (b + 1)") == "two sums can't be multiplied on one chart"
  expect expanded("sqrt(a + b)").starts_with("a sum can't be raised")
  expect expanded("a / (b + 1)").starts_with("a sum can't be raised")
}
