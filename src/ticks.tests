import ./axis { Curve }
import ./helpers { part_axis }

const linear = Curve.power(1.0, 1.0)
const logarithmic = Curve.logarithm(1.0)

// Draws a scale as text, with a dot for a minor tick, a colon for a medium one and a bar for a
// major.
fn sketch(curve: Curve, low: F64, high: F64, length: F64) -> Text {
  graduate(Axis { curve, range: Range { low, high } }, length)
    .map(tick => match tick.rank {
      _ if tick.is_labeled => " {numbers.show(tick.value)} "
      :major => "|"
      :medium => ":"
      :minor => "."
    })
    .join("")
    .replace("  ", " ")
    .trim()
}

test "a linear scale is evenly divided" {
  expect sketch(linear, 0.0, 30.0, 30.0) == "0 ....:.... 10 ....:.... 20 ....:.... 30"
  expect sketch(linear, -0.2, 0.2, 18.0) == "−0.2 ....:.... 0 ....:.... 0.2"
  expect sketch(linear, 1.333, 1.334, 12.0) == "1.333 .... 1.3335 .... 1.334"
}

test "an end keeps its label, and a post that's too near gives way" {
  expect sketch(linear, 7.0, 22.0, 15.0) == "7 ..|....:....|. 22"
}

test "a post near an end keeps its label if the step changes there" {
  // The ticks are 0.28, 0.3, 0.35, 0.4 and 0.45.
  expect sketch(logarithmic, 0.25, 0.5, 9.3) == "0.25 . 0.3 .:. 0.5"
}

test "an uneven scale has as many labels as it has room for" {
  expect sketch(logarithmic, 1.0, 10.0, 30.0) == "1 .... 2 .... 3 .:. 5 .:. 7 .. 10"
  expect sketch(logarithmic, 1.0, 1000.0, 25.0) == "1 . 3 10 . 30 100 . 300 1000"
  expect sketch(logarithmic, 1.0, 1e9, 25.0) == "1 10 1000 100000 10⁷ 10⁹"
  expect sketch(:power(1.0, 2.0), 0.0, 10.0, 40.0)
    == "0 3 .:. 5 .... 6 .... 7 .... 8 .... 9 .... 10"
}

test "a steep scale gets more labels where even steps don't fit" {
  expect sketch(:power(1.0, -2.0), 0.7, 9.9, 30.0) == "0.7 .... 0.8 .... 0.9 . 1 ... 1.4 9.9"
  expect sketch(:power(1.0, 25.0), 1.0, 2.0, 30.0) == "1 1.85 1.9 .... 1.95 .:.:.:.:. 2"
}

test "a part that's nearly straight is evenly divided, and any other like an uneven scale" {
  kelvin = part_axis("ln(T + 273.15)", 0.0, 40.0).curve
  expect sketch(kelvin, 0.0, 40.0, 40.0) == "0 ....:.... 10 ....:.... 20 ....:.... 30 ....:.... 40"
  expect graduate(Axis { curve: kelvin, range: Range { low: 0.0, high: 40.0 } }, 70.0)
      .filter(tick => tick.is_labeled)
      .map(tick => tick.value)
    == List.filled_by(9, index => 5.0 * F64(index))
  expect sketch(part_axis("log(T)", 1.0, 1000.0).curve, 1.0, 1000.0, 25.0)
    == sketch(logarithmic, 1.0, 1000.0, 25.0)
}

test "a scale with no room still shows its ends" {
  expect sketch(logarithmic, 18.0, 25.0, 0.01) == "18 25"
}

table Shape  | curve: Curve      | allows_zero: Bool {
  straight   | :power(-3.0, 1.0) | true
  cubic      | :power(1.0, 3.0)  | true
  reciprocal | :power(1.0, -1.0) | false
  crowded    | :power(1.0, -2.0) | false
  steep      | :power(1.0, 9.0)  | true
  root       | :power(1.0, 0.1)  | false
  log        | :logarithm(-0.5)  | false
}

test "ticks are in order, apart but never far apart, and evenly stepped between labels" (
  shape: Shape,
  start: i16,
  width: u16,
  exponent: i8,
  length: u8,
) {
  first = if shape.allows_zero { Int(start) } else { Int(start).abs() + 1 }
  place = Int(exponent) / 10
  range = Range {
    low: F64.from_decimal(first, place),
    high: F64.from_decimal(first + Int(width) + 1, place),
  }

  expect_readable(Axis { curve: shape.curve, range }, F64(length) + 4.0)
}

test "a part's ticks are in order, well spaced and evenly stepped, wherever it's crowded" (
  start: u8,
  width: u8,
  length: u8,
) {
  text = each(
    "ln(T + 273.15)",
    "log(T + 10.01)",
    "(T - 17.3)^3",
    "sqrt(T + 10)",
    "exp(T / 3)",
    "1 / (1 + exp(-T / 2))",
    "T + 9 / (1 + exp(20 * (3.3 - T))) + 20 / (1 + exp(2 * (26 - T)))",
  )
  low = F64(start / 8) - 10.0
  expect_readable(part_axis(text, low, low + F64(width / 4) + 1.0), F64(length) + 4.0)
}

test "ticks are well spaced and evenly stepped, wherever the ends fall between round numbers" {
  set_time_limit(120s)
  (shape, low) = (each(Shape.all), each(1.0, 1.5, 4.0, 7.5, 9.9, 18.0, 33.0))
  for high in [40.0, 45.0, 64.0, 105.0, 264.0, 400.0, 1000.0, 5400.0] {
    for mm in [4.0, 7.0, 12.0, 21.0, 37.0, 85.0, 146.0] {
      expect_readable(Axis { curve: shape.curve, range: Range { low, high } }, mm)
    }
  }
}

fn expect_readable(axis: Axis, mm: F64) {
  ticks = graduate(axis, mm)
  apart = mm / axis.levels().width()

  expect ticks[0].value == axis.range.low and ticks[ticks.size - 1].value == axis.range.high
  for i in 1..ticks.size {
    expect ticks[i - 1].value < ticks[i].value
    gap = (axis.curve.level(ticks[i].value) - axis.curve.level(ticks[i - 1].value)).abs() * apart

    // A tick that's within 0.8 mm of an end is left out.
    expect 0.79 < gap < if i == 1 or i == ticks.size - 1 { 8.61 } else { 7.01 }
  }

  // The ends' labels are moved clear when they're drawn.
  inner = ticks[1..ticks.size - 1]
  labels = inner.filter(tick => tick.is_labeled).map(tick => axis.curve.level(tick.value) * apart)
  for i in 1..labels.size { expect (labels[i] - labels[i - 1]).abs() > 3.19 }

  for i in 1..ticks.size - 1 {
    if ticks[i].is_labeled { continue }
    step = ticks[i].value - ticks[i - 1].value
    expect (ticks[i + 1].value - ticks[i].value).is_near(step, step * 1e-6)
  }

  // One step alone doesn't show what a post without a label is.
  if inner.size < 3 {
    expect inner.all(tick => tick.is_labeled or tick.rank is not :major)
  }
}
