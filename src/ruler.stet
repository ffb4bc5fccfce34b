// The steps that a reader takes, and a ruler that takes them. The card's instructions are worded
// from the same steps. The ruler takes its heights from the printed ticks, and never computes
// the formula.
import ./arrangement { kind_for }
import ./chart { Chart, PlacedTick, Scale }

// Each holds a position in the chart's list of them.
pub type Stop = scale(Size) | turning_line(Size)

pub type Step =
  | read_across  // From scale 0 to scale 1, which is back to back with it.
  | lay(from: Stop, to_scale: Size, crossing: Stop)

pub fn steps(input_count: Size) -> List<Step> {
  require input_count >= 1

  // Every scale is named once, in the order in which the chart lists them, with the answer's last.
  claim result.flat_map(step => scales_named(step)) == range_list(0, input_count + 1)

  // Each step starts where the one before it crossed.
  claim every k in 1..result.size {
    result[k] is :lay(from, _, _) and result[k - 1] is :lay(_, _, crossing) and from == crossing
  }

  if kind_for(input_count) is :back_to_back { return [:read_across] }

  var found = List<Step>(), from = Stop.scale(0)
  for next in 1..input_count {
    invariant from
      == if next == 1 {
        Stop.scale(0)
      } else if next == input_count {
        Stop.scale(next)
      } else {
        Stop.turning_line(next - 2)
      }

    invariant found.flat_map(step => scales_named(step))
      == range_list(0, if next == 1 { 0 } else if next == input_count { next + 1 } else { next })

    crossing: Stop = if next + 1 == input_count {
      :scale(input_count)
    } else {
      :turning_line(next - 1)
    }

    found.push(:lay(from, next, crossing))
    from = crossing
  }

  found
}

spec fn scales_named(step: Step) -> [Int] {
  match step {
    :read_across => [0, 1]
    :lay(from, to_scale, crossing) => scales_at(from) + [to_scale] + scales_at(crossing)
  }
}

spec fn scales_at(stop: Stop) -> [Int] {
  if stop is :scale(index) { [index] } else { [] }
}

pub data Point { x: F64, y: F64 }

// One position of the ruler.
pub data Stroke { from: Point, to: Point, crossing: Point }

pub data Reading { strokes: List<Stroke>, answer: F64 }

pub fn Reading.last_crossing(self) -> Point { @strokes[@strokes.size - 1].crossing }

// Follows the steps with a steady hand, given each input's value by its name.
pub fn follow(chart: Chart, values: Map<Text, F64>) -> Reading { lay(chart, values, judged_height) }

// The same, with each value set just where it belongs between its ticks.
pub fn follow_exactly(chart: Chart, values: Map<Text, F64>) -> Reading {
  lay(chart, values, exact_height)
}

fn lay(chart: Chart, values: Map<Text, F64>, height_of: fn(Scale, F64) -> F64) -> Reading {
  settings = chart.scales[..chart.scales.size - 1].map(scale => {
    value = values.get(scale.quantity.name) else panic("every input has a value")
    if not scale.quantity.axis.range.has(value) { panic("the value is in its range") }
    Point { x: scale.x, y: height_of(scale, value) }
  })

  var strokes = List<Stroke>(), point = settings[0]
  for step in steps(settings.size) {
    match step {
      :read_across => strokes.push(Stroke { from: point, to: point, crossing: point })
      :lay(_, to_scale, stop) => {
        to = settings[to_scale]
        x = match stop {
          :scale(index) => chart.scales[index].x
          :turning_line(index) => chart.turning_lines[index].x
        }

        crossing = Point { x, y: interpolate(x, (point.x, point.y), (to.x, to.y)) }
        strokes.push(Stroke { from: point, to, crossing })
        point = crossing
      }
    }
  }

  Reading { strokes, answer: read_off(chart.answer_scale(), point.y) }
}

// People place a value between two ticks in proportion, whatever the scale's curve.
fn judged_height(scale: Scale, value: F64) -> F64 {
  (below, above) = ticks_around(scale, value)
  interpolate(value, (below.value, below.y), (above.value, above.y))
}

pub fn exact_height(scale: Scale, value: F64) -> F64 {
  (below, above) = ticks_around(scale, value)
  curve = scale.quantity.axis.curve
  interpolate(
    curve.level(value),
    (curve.level(below.value), below.y),
    (curve.level(above.value), above.y),
  )
}

fn ticks_around(scale: Scale, value: F64) -> (PlacedTick, PlacedTick) {
  ticks = scale.ticks
  at = ticks[1..ticks.size - 1].partition_point(tick => tick.value < value)
  (ticks[at], ticks[at + 1])
}

// The answer's scale grows upward. A crossing beyond an end reads as that end.
fn read_off(scale: Scale, y: F64) -> F64 {
  ticks = scale.ticks
  at = ticks.find_where(tick => tick.y <= y) else return ticks[ticks.size - 1].value
  if at == 0 { return ticks[0].value }
  interpolate(y, (ticks[at - 1].y, ticks[at - 1].value), (ticks[at].y, ticks[at].value))
}

fn interpolate(x: F64, first: (F64, F64), second: (F64, F64)) -> F64 {
  first.1 + (second.1 - first.1) * ((x - first.0) / (second.0 - first.0))
}
