import ./helpers { chart_of }
import ./samples { fahrenheit, five_factors, rotor, three_terms }

fn reading(text: Str, values: [(Text, F64)]) -> Reading {
  follow(chart_of(text), Map.of_pairs(values))
}

test "three inputs take two steps, by way of a turning line" {
  expect steps(3) == [:lay(:scale(0), 1, :turning_line(0)), :lay(:turning_line(0), 2, :scale(3))]
}

test "the ruler finds answers that were worked out by hand" {
  expect reading(fahrenheit, [("C", 37.0)]).answer.is_near(98.6, 0.05)
  expect reading(rotor, [("r", 10.0), ("N", 3000.0)]).answer.is_near(1006.2, 5.0)
  expect reading(three_terms, [("a", -3.0), ("b", 1.5), ("c", 49.0)]).answer.is_near(6.0, 0.02)

  five = reading(five_factors, [("a", 4.0), ("b", 2.5), ("c", 0.2), ("d", 100.0), ("e", 6.0)])
  expect five.answer.is_near(6.25, 0.03) and five.strokes.size == 4
}

test "the ends of the inputs give the ends of the answer" {
  expect reading(fahrenheit, [("C", -20.0)]).answer.is_near(-4.0, 0.05)
  expect reading(rotor, [("r", 20.0), ("N", 15000.0)]).answer.is_near(50310.0, 300.0)
}
