import ./helpers { expression_of }
import ./problem { Problem }

// A factor that isn't a plain power is shown by its value where every quantity is 2.
fn expanded(text: Str) -> Text {
  values = Map.of(["a", "b", "c"], name => ("{name}", 2.0))
  terms = expand(expression_of(text), values) catch Problem(problem) { return problem.message }

  gather(terms)
    .map(
      term => "{term.coefficient}"
        + term.factors
          .map(factor => match factor.form {
            :plain(power, _) => " {factor.name}^{power}"
            :exponential => " {factor.name}↑{factor.expression.evaluate(_ => 2.0).round_to(3)}"
            :other => " {factor.name}→{factor.expression.evaluate(_ => 2.0).round_to(3)}"
          })
          .join("")
    )
    .join(", ")
}

test "products, quotients and roots become one term" {
  expect expanded("3 * a^2 / (2 * b * c)") == "1.5 a^2 b^-1 c^-1"
  expect expanded("(1 + 1) * sqrt(4 * a / b)") == "4 a^0.5 b^-0.5"
  expect expanded("(a * b^2)^(1/4)") == "1 a^0.25 b^0.5"
}

test "a constant is multiplied into a sum" {
  expect expanded("a - 0.5 * (b - 20)") == "1 a^1, -0.5 b^1, 10"
  expect expanded("(a + 1/b) / 2") == "0.5 a^1, 0.5 b^-1"
}

test "a sum in one quantity is a factor, unless it's only multiplied by constants" {
  expect expanded("(a + 1) * (b + 3)") == "1 a→3 b→5"
  expect expanded("4 * a / (b + 3)") == "4 a^1 b→0.2"
  expect expanded("sqrt(9 * a * (b + 2))") == "3 a^0.5 b→2"
  expect expanded("3 * (a + 1) + (b + 1)^2") == "3 a^1, 3, 1 b→9"
}

test "a quantity's terms or factors make one part, wherever they stand" {
  expect expanded("0.5 * a + b - 7 + 3 * a^2") == "1 a→13, 1 b^1, -7"
  expect expanded("2 * (a + b) - a * (a + 1)") == "1 a→-2, 2 b^1"
  expect expanded("a * b / (a + 3) * 7") == "7 a→0.4 b^1"
  expect expanded("sqrt((a - 4) * b * (a - 10))") == "1 a→4 b^0.5"
}

test "an exponential stays one under constants and constant powers" {
  expect expanded("5 * 3^a") == "5 a↑9"
  expect expanded("-5 / exp(a - 2)^2") == "-5 a↑1"
  expect expanded("a * 3^a") == "1 a→18"
}

test "the logarithm of a product or a quotient is a sum" {
  expect expanded("c + log(100 * a / (b + 8))") == "1 c^1, 2, 1 a→0.301, 1 b→-1"
  expect expanded("a + 3 * ln(sqrt(a^2 * exp(b)))") == "1 a→4.079, 0, 3 b→1"
  expect expanded("ln((a - 3) * b * (a - 3))") == "0, 1 a→0, 1 b→0.693"
}

test "a minus sign under a root or a logarithm goes to the factor that's negative" {
  expect expanded("sqrt(-4 * a * (b - 11))") == "2 a^0.5 b→3"
  expect expanded("log(a * -10 * (b - 102))") == "1, 1 a→0.301, 1 b→2"
}

test "what doesn't multiply out into terms and factors is refused" {
  expect expanded(each("2^(a * b)", "2^(a + b)", "b^a", "exp(a / b)"))
    == "a can't be in an exponent of a power with another quantity"
  expect expanded("(a + b) * (b + c)") == "two sums can't be multiplied on one chart"
  expect expanded("sqrt(a + b)").starts_with("a sum can't be raised")
  expect expanded("ln(a + b)").starts_with("a logarithm of several quantities")
  expect expanded("ln(a * b)^2").starts_with("a sum can't be raised")
  expect expanded("a / (b + c)").starts_with("a sum can't be raised")
}
