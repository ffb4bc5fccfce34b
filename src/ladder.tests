import ./axis { Curve, Range }

test "a scale's ticks fit its length, and its error is that of those very ticks" {
  curve = each(Curve.logarithm(2.0), :power(-2.0, -2.0), :power(1.0, 0.5), :power(3.0, 1.0))
  axis = Axis { curve, range: Range { low: 0.33, high: 9.9 } }
  span = 4.0 * axis.levels().width()
  ladder = Ladder.new(axis, span, 150.0)
  for length in [0.0, 0.01, 1.4, 1.7, 3.0, 7.5, 20.0, 64.0, 137.9, 138.1, 149.0, 150.0] {
    drawn = ladder.graduation(4.0 * length)
    levels = judging.errors(curve, drawn.map(tick => tick.value))
    expect ladder.judging_errors(4.0 * length)
      == Range { low: levels.low / span, high: levels.high / span }

    heights = drawn.map(tick => 4.0 * length * curve.level(tick.value) / span)
    for i in 1..heights.size {
      expect drawn.size == 2 or (heights[i] - heights[i - 1]).abs() > 0.79
    }
  }

  expect ladder.graduation(4.0 * 150.0) == ticks.graduate(axis, 150.0)
}
