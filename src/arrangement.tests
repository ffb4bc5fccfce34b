import random
import ./helpers { even_demand }

test "the textbook chart for a + b has its answer midway, at half size" {
  demand = even_demand([0.5, 0.5], 100.0)
  chart = Arrangement.new(demand, [0, 1], [0.0, 1e6, 5e5])
  expect chart.mm_per_share == [200.0, 200.0, 100.0]

  // On so wide a chart the ruler is level, and the errors count for a half, a half and a whole.
  expect chart.error.is_near(0.2 * (0.25 + 0.25 + 1.0).sqrt() / 100.0, 1e-9)
}

test "a narrow chart reads worse than a wide one" {
  demand = even_demand([0.5, 0.5], 100.0)
  expect Arrangement.new(demand, [0, 1], [0.0, 30.0, 15.0]).error
    > 1.5 * Arrangement.new(demand, [0, 1], [0.0, 200.0, 100.0]).error
}

test "the predicted error is what a shaky hand makes at the worst setting" {
  shares: List<F64> = [0.1, 0.4, 0.2, 0.3]
  demand = even_demand(shares, 150.0)
  xs: List<F64> = [0.0, 60.0, 35.0, 120.0, 80.0, 10.0, 50.0]
  chart = Arrangement.new(demand, [2, 0, 3, 1], xs)

  // Each input is at either end or in the middle.
  var settings: List<List<F64>> = [[]]
  for input in chart.order {
    settings =
      settings.flat_map(levels => [-0.5, 0.0, 0.5].map(along => levels + [along * shares[input]]))
  }

  worst = settings.map(levels => simulated_error(chart, levels)).max() else panic("no settings")
  expect worst.is_near(chart.error, 0.02 * chart.error)
}

fn simulated_error(chart: Arrangement, levels: [F64]) -> F64 {
  xs = chart.xs
  var rng = random.new(1), squares = 0.0
  for _ in 0..10_000 {
    var y = levels[0] * chart.mm_per_share[0]
    for step in 0..3 {
      (from, to, crossed) = (2 * step, 2 * step + 1, 2 * step + 2)
      target = levels[step + 1] * chart.mm_per_share[to]
      shake = 0.2 * ((target - y) / (xs[to] - xs[from])).hypot(1.0)
      start = y + shake * rng.normal()
      slope = (target + shake * rng.normal() - start) / (xs[to] - xs[from])
      y = start + slope * (xs[crossed] - xs[from]) + shake * rng.normal()
    }

    squares += (y / chart.mm_per_share[6] - levels.sum()).powi(2)
  }

  (squares / 10_000.0).sqrt()
}
