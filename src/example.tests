import ./helpers { chart_of, formula_of }
import ./ruler
import ./samples { five_factors, rotor, three_terms }

test "the example is at labels, and every line of it slants" {
  text = each(rotor, three_terms, five_factors)
  formula = formula_of(text)
  chart = chart_of(text)
  values = formula.by_name(choose(formula, chart))
  for scale in chart.scales[..formula.inputs.size] {
    value = values.get(scale.quantity.name)
    expect scale.ticks.any(tick => tick.is_labeled and tick.value == value)
  }

  expect ruler.follow(chart, values).strokes
    .all(stroke => (stroke.from.y - stroke.to.y).abs() > 5.0)
}

test "the example's answer is on the scale, however little of it there is" {
  (low, high) = each((12.0, 20.0), (40_000.0, 50_000.0), (1234.0, 1235.0))
  text = rotor.replace("RCF: ", "RCF: {low} to {high} ")
  formula = formula_of(text)
  [r, speed] = choose(formula, chart_of(text)) else panic("two inputs")
  expect low <= 1.118e-5 * r * speed * speed <= high
}
