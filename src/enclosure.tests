import random
import ./helpers { expression_of }

fn value_at(expression: Expression, value: F64) -> F64 { expression.evaluate(_ => value) }

// Each has a value from 0.1 to 9, and between them they have every operation, mostly cancelling.
const expressions: List<Text> = [
  "T^3 - 12 * T^2 + 48 * T",
  "T / (0.01 + T)",
  "sqrt(T) / (1 + sqrt(T)) - 0.3 * T",
  "-(T - 4)^2 * exp(-T) + (T - 10)^-3",
  "log(T^2 + 1) - ln(T) * T",
  "T^T / 2^(T^1.5)",
  "sqrt((T - 5)^2) - T / 2",
  "T + exp(-(20 * (T - 3))^2)",
]

test "every value and every chord's slope in a stretch is within its bounds" {
  expression = expression_of(each(expressions))
  var rng = random.new(1)
  for _ in 0..150 {
    low = 0.1 + 5.0 * rng.float()
    stretch = Range { low, high: low + 3.9 * F64(0.001).pow(rng.float()) }
    found = enclose(expression, stretch)
    (values, slopes) = (found.value().bounds, found.slope().bounds)
    for step in 0..20 {
      (from, to) = (stretch.at(F64(step) / 20.0), stretch.at(F64(step + 1) / 20.0))
      value = value_at(expression, from)
      expect values.low - 1e-12 <= value <= values.high + 1e-12

      chord = (value_at(expression, to) - value) / (to - from)
      expect slopes.low - 1e-8 <= chord <= slopes.high + 1e-8
    }
  }
}

test "at a single value, the bounds are as close as rounding allows" {
  expression = expression_of(each(expressions))
  found = enclose(expression, Range { low: 2.9, high: 2.9 })
  expect found.value().bounds.low.is_near(value_at(expression, 2.9), 1e-12)
  expect found.value().rounding < 1e-12 and found.slope().rounding < 1e-12

  chord = (value_at(expression, 2.900001) - value_at(expression, 2.899999)) / 0.000002
  expect found.slope().bounds.low.is_near(chord, 1e-7)
}

test "a slope's sign shows through terms that all but cancel" {
  // The slope is about 2e-9 here, and is the difference of two terms that are about 1.
  found = enclose(expression_of("exp(T) / (1 + exp(T))"), Range { low: 20.0, high: 20.01 })
  expect found.slope().bounds.low > 0.0
}
