import ./chart { lay_out }
import ./ruler
import ./samples { five_factors, formula_of, rotor, three_terms }

test "the example is at labels, and every line of it slants" {
  formula = formula_of(each(rotor, three_terms, five_factors))
  chart = lay_out(formula, 130.0, 120.0)
  values = formula.by_name(choose(formula, chart))
  for scale in chart.scales[..formula.inputs.size] {
    value = values.get(scale.quantity.name)
    expect scale.ticks.any(tick => tick.is_labeled and tick.value == value)
  }

  expect ruler.follow(chart, values).strokes
    .all(stroke => (stroke.from.y - stroke.to.y).abs() > 5.0)
}

test "the example's answer is on the scale, however little of it there is" {
  (low, high) = each((12.0, 20.0), (40_000.0, 50_000.0), (1234.0, 1235.0))
  formula = formula_of(rotor.replace("RCF: ", "RCF: {low} to {high} "))
  [r, speed] = choose(formula, lay_out(formula, 130.0, 120.0)) else panic("two inputs")
  expect low <= 1.118e-5 * r * speed * speed <= high
}
