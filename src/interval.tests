const ends = [-1e300, -7.0, -0.3, -1e-200, 0.0, 1e-320, 0.1, 1.0, 2.5, 800.0, 1e200]

fn between(a: F64, b: F64) -> Interval { Interval { low: min(a, b), high: max(a, b) } }

fn Interval.samples(self) -> List<F64> { ends.filter(value => @low <= value <= @high) }

// What has no value needs no bounds.
fn Interval.holds(self, value: F64) -> Bool { value.is_nan() or @low <= value <= @high }

test "a sum or a product is within its bounds" {
  a = between(each(ends), each(ends))
  for low in ends {
    for high in ends {
      b = between(low, high)
      for x in a.samples() {
        expect b.samples().all(y => a.plus(b).holds(x + y) and a.times(b).holds(x * y))
      }
    }
  }
}

test "a power, a logarithm or an exp is within its bounds" {
  a = between(each(ends), each(ends))
  for x in a.samples() {
    expect a.exp().holds(x.exp()) and a.ln().holds(x.ln())
    for power in [-3.0, -2.0, -1.0, -0.5, 0.0, 0.3, 1.0, 2.0, 3.0] {
      expect a.pow(power).holds(x.pow(power)) or (x == 0.0 and power < 0.0)
    }
  }
}

test "bounds allow for the rounding of written decimals" {
  expect exactly(0.1).times(exactly(3.0)).plus(exactly(-0.3)).holds(0.0)
  expect exactly(0.3).times(exactly(3.0)).plus(exactly(-0.9)).holds(0.0)
  expect exactly(0.1).times(exactly(3.0)).width() < 1e-15
}

test "a sign is kept through cancellation, underflow and overflow" {
  expect between(4.0, 30.0).plus(exactly(-4.0)).low == 0.0
  expect between(-1.0, 2.0).pow(2.0).low == 0.0
  expect between(-2.0, 0.0).pow(-1.0).high < 0.0
  expect exactly(1000.0).exp().low > 1e308

  faint = exactly(-1000.0).exp().times(exactly(-1e-9))
  expect faint.low < 0.0 and faint.high == 0.0
}
