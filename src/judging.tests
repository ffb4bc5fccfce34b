import ./helpers { part_axis }

// Tries fractions of the gap that are even, and others that crowd toward each end.
fn bows_by_trial(curve: Curve, gap: Range) -> Range {
  (start, end) = (curve.level(gap.low), curve.level(gap.high))
  var low = 0.0, high = 0.0
  for step in 1..400 {
    tiny = F64(0.9).powi(step)
    for along in [F64(step) / 400.0, tiny, 1.0 - tiny] {
      error = start + along * (end - start) - curve.level(gap.at(along))
      (low, high) = (min(low, error), max(high, error))
    }
  }

  Range { low, high }
}

fn expect_deepest(curve: Curve, low: F64, high: F64) {
  gap = Range { low, high }
  (found, wanted) = (bows(curve, gap), bows_by_trial(curve, gap))
  rise = (curve.level(high) - curve.level(low)).abs()
  slack = 0.002 * wanted.magnitude() + 1e-9 * rise
  expect found.low.is_near(wanted.low, slack) and found.high.is_near(wanted.high, slack)
}

test "the deepest bow each way is the one that trying many values finds" {
  (low, high) = each((1.0, 2.0), (0.01, 900.0), (5.0, 5.05), (1e-12, 1.0))
  whole = each(
    Curve.logarithm(-2.0),
    :power(0.5, 1.0),
    :power(-3.0, 2.0),
    :power(2.0, -1.0),
    :power(1.0, 25.0),
  )
  expect_deepest(whole, low, high)
  expect_deepest(whole, -high, -low)
}

test "the deepest bow is found for a root, or a power that's nearly 0 or 1" {
  (low, high) = each((0.0, 10.0), (1.0, 2.0), (1e-12, 1.0))
  expect_deepest(:power(2.0, each(0.5, 0.1, 1e-5, 1.0001, 1.0 + 1e-15)), low, high)
}

test "the deepest bows are found for an odd power that bows both ways between two ticks" {
  expect_deepest(:power(1.0, each(3.0, 7.0)), F64(each(-12..0)), F64(each(1..13)))
}

test "the deepest bow is found for a slope that's beyond floating point" {
  expect_deepest(:power(1e-99, -1.0), 1e-190, 5e-190)
}

test "the deepest bows are found for a part, wherever it's crowded and however often it bends" {
  axis = part_axis(
    each(
      "ln(T + 273.15)",
      "exp(T / 2)",
      "(T - 17.3)^3",
      "sqrt(T - 10)",
      "1 / (1 + exp(20 - T))",
      "T + 1 / (1 + exp(9 * (12.2 - T))) + 2 / (1 + exp(5 * (21 - T)))",
    ),
    10.0,
    30.0,
  )

  // Knots trace a curve to within a few parts in 100,000 of its length.
  slack = 3e-5 * axis.levels().width()
  (low, high) = each((10.0, 30.0), (10.0, 11.0), (12.0, 12.5), (15.0, 25.0), (17.0, 18.0))
  gap = Range { low, high }
  (found, wanted) = (bows(axis.curve, gap), bows_by_trial(axis.curve, gap))
  expect found.low.is_near(wanted.low, slack) and found.high.is_near(wanted.high, slack)
}

test "a step that's too short for trials to find still counts in full" {
  axis = part_axis("T + 0.05 / (1 + exp(1e9 * (17.3 - T)))", 10.0, 30.0)
  found = bows(axis.curve, Range { low: 17.0, high: 18.0 })
  expect found.high.is_near(0.3 * 0.05, 3e-4) and found.low.is_near(-0.7 * 0.05, 3e-4)
}
