// The scales and turning lines as they're printed. Positions are in millimeters from the chart's
// top left corner, and are already rounded as they will be in the file.
import ./allowance { Allowance, Need }
import ./arrangement { Arrangement, ChartKind, Demand, input_line }
import ./formula { Formula, Quantity }
import ./ladder { Ladder }
import ./lettering { Style }
import ./numbers
import ./problem { refuse }
import ./search { Room, Space }
import ./ticks { Rank, label_gap }
import ./trials { Trials }

// A label starts this far from its scale's line.
pub const label_offset = 3.4

// A tick at its height on a scale.
pub data PlacedTick { value: F64, rank: Rank, is_labeled: Bool, y: F64 }

pub data Scale {
  quantity: Quantity,
  x: F64,
  faces_right: Bool,
  mm_per_level: F64,
  ticks: List<PlacedTick>,  // From the lowest value to the highest.
}

pub fn Scale.labels(self) -> List<F64> {
  @ticks.filter(tick => tick.is_labeled).map(tick => tick.value)
}

// Whether each tick has a higher value than the last, and is further along. A scale that has only
// its ends may be a point.
pub fn Scale.runs_one_way(self) -> Bool {
  if @ticks.size <= 2 { return true }

  is_downward = @ticks[0].y < @ticks[1].y
  for index in 1..@ticks.size {
    (last, next) = (@ticks[index - 1], @ticks[index])
    is_further = if is_downward { last.y < next.y } else { last.y > next.y }
    if not (is_further and last.value < next.value) { return false }
  }

  true
}

// A label is level with its tick. But an end's label is moved outward if it's too close to the next
// one, and its tick slants to meet it.
pub fn label_heights(ticks: [PlacedTick]) -> List<F64> {
  var heights = ticks.map(tick => tick.y)
  (first, last) = (heights[0], heights[heights.size - 1])
  gap = label_gap.copysign(last - first)
  inner = ticks[1..ticks.size - 1].filter(tick => tick.is_labeled).map(tick => tick.y)
  if inner.first() is some(second) and inner.last() is some(next_to_last) {
    if (second - first).abs() < label_gap { heights[0] = second - gap }
    if (last - next_to_last).abs() < label_gap { heights[heights.size - 1] = next_to_last + gap }
  } else if (last - first).abs() < label_gap {
    middle = (first + last) / 2.0
    heights[0] = middle - gap / 2.0
    heights[heights.size - 1] = middle + gap / 2.0
  }

  heights
}

pub data TurningLine { x: F64, top: F64, bottom: F64 }

pub data Chart {
  kind: ChartKind,
  scales: List<Scale>,  // In the order of use, so the answer's is last.
  turning_lines: List<TurningLine>,
  hand_error: F64,  // These are the winning arrangement's, as levels.
  error: F64,
  trials: Trials,
}

pub fn Chart.answer_scale(self) -> read Scale { @scales[@scales.size - 1] }

pub fn lay_out(
  formula: Formula,
  width: F64,
  height: F64,
  allowance: Allowance = Allowance.new(),
) -> Chart {
  claim if succeeds { has_one_scale_each(formula, result.scales) }
  claim if succeeds { shows_winner(formula, result) }

  // The winner is that of the whole search.
  claim search.search.calls.size <= 1
  claim if succeeds {
    any search.search(_, _) returned trials { identical(result.trials, trials) }
  }

  span = formula.span()
  demand = demand_of(formula, span, height)
  kind = demand.kind()
  trials = search.search(demand, Space {
    width,
    inputs: formula.inputs.map(input => room_for(input, height, allowance)),
    answer: room_for(formula.answer, height, allowance),
  })

  best = trials.best else {
    crowd = if allowance.has_names() { "the scales and their marks' names" } else { "the scales" }
    fail refuse("{crowd} don't fit side by side, so use a wider card")
  }

  // The middle levels all stand at half height, and the answer grows up the card.
  lines = List.filled_by(best.xs.size, line => Line {
    x: best.xs[line],
    is_rightmost: best.xs.all(x => x <= best.xs[line]),
    middle_y: height / 2.0,
    mm_per_share: best.mm_per_share[line],
    mm_per_level: best.mm_per_share[line] / span,
    upward: if formula.answer.axis.rises() { -1.0 } else { 1.0 },
  })

  var scales = List<Scale>(), turning_lines = List<TurningLine>(), span_so_far = 0.0
  for place, index in best.order {
    invariant scales.size == place
      and turning_lines.size == max(min(place, best.order.size - 1) - 1, 0)
    invariant every k in 0..place {
      best.order[k] < formula.inputs.size
        and is_drawn_on(scales[k], formula.inputs[best.order[k]], best, max(2 * k - 1, 0), span)
    }

    invariant every k, line in turning_lines { identical(line.x, best.xs[2 * k + 2]) }

    input = formula.inputs[index]
    middle = input.axis.levels().at(0.5)

    // Labels are on the left, except on the rightmost line. Back to back, that side is the
    // answer's.
    own = lines[input_line(place)]
    faces_right = kind is :separate_lines and own.is_rightmost
    scales.push(own.scale(input, demand.input_ladders[index], middle, faces_right))
    span_so_far += input.axis.levels().width()
    if 0 < place < best.order.size - 1 { turning_lines.push(lines[2 * place].blank(span_so_far)) }
  }

  // The answer's line is never the rightmost of several, since it's crossed between two others.
  answer_middle = middle_answer_level(formula)
  scales.push(
    lines[lines.size - 1].scale(
      formula.answer,
      demand.answer_ladder,
      answer_middle,
      faces_right: kind is :back_to_back,
    )
  )

  if not has_one_scale_each(formula, scales) { panic("an order has each input once") }
  Chart {
    kind,
    scales,
    turning_lines,
    hand_error: best.hand_error * span,
    error: best.error * span,
    trials,
  }
}

// The chart is the arrangement that has the smallest error of those tried, and has its error.
pub spec fn shows_winner(formula: Formula, chart: Chart) -> Bool {
  winner = chart.trials.best else return false
  inputs = winner.order.size
  (every error in chart.trials.errors { winner.error <= error })
    and identical(chart.error, winner.error * formula.span())
    and identical(chart.hand_error, winner.hand_error * formula.span())
    and chart.scales.size == inputs + 1
    and (every place, input in winner.order {
      input < formula.inputs.size
        and is_drawn_on(
          chart.scales[place],
          formula.inputs[input],
          winner,
          max(2 * place - 1, 0),
          formula.span(),
        )
    })
    and is_drawn_on(chart.scales[inputs], formula.answer, winner, 2 * inputs - 2, formula.span())
    and chart.turning_lines.size == max(inputs - 2, 0)
    and every index, line in chart.turning_lines { identical(line.x, winner.xs[2 * index + 2]) }
}

// The scale is this quantity's, and has the position and the magnification of this line.
spec fn is_drawn_on(
  scale: Scale,
  quantity: Quantity,
  winner: Arrangement,
  line: Int,
  span: F64,
) -> Bool {
  0 <= line < winner.xs.size
    and identical(scale.quantity, quantity)
    and identical(scale.x, winner.xs[line])
    and identical(scale.mm_per_level, winner.mm_per_share[line] / span)
}

// Every quantity has exactly one scale, with labels on it, and there are no other scales.
pub fn has_one_scale_each(formula: Formula, scales: [Scale]) -> Bool {
  quantities = formula.inputs + [formula.answer]
  scales.size == quantities.size
    and quantities.all(each => scales.count(scale => scale.quantity.name == each.name) == 1)
    and scales.all(scale => scale.ticks.count(tick => tick.is_labeled) >= 2)
}

fn middle_answer_level(formula: Formula) -> F64 {
  formula.constant + formula.inputs.sum(input => input.axis.levels().at(0.5))
}

fn demand_of(formula: Formula, span: F64, height: F64) -> Demand {
  middle = middle_answer_level(formula)
  levels = formula.answer.axis.levels()
  Demand {
    input_shares: formula.inputs.map(input => input.axis.levels().width() / span),
    answer_share: 2.0 * max(levels.high - middle, middle - levels.low) / span,
    height,
    input_ladders: formula.inputs.map(input => Ladder.new(input.axis, span, height)),
    answer_ladder: Ladder.new(formula.answer.axis, span, height),
    constant: formula.constant,
  }
}

fn room_for(quantity: Quantity, height: F64, allowance: Allowance) -> Room {
  widest = max(usual_label_width(quantity, height), allowance.given_to(:labels(quantity.name)))
  heading = max(Style.name.width_of(quantity.name), Style.unit.width_of(quantity.unit))
  names = allowance.given_to(:names(quantity.name))
  Room { labels: label_offset + widest, heading: heading / 2.0, names }
}

// A scale nearly always has its widest labels when it's at full height, so it always has this room.
fn usual_label_width(quantity: Quantity, height: F64) -> F64 {
  labeled = ticks.graduate(quantity.axis, height).filter(tick => tick.is_labeled)
  widest_label(labeled.map(tick => tick.value))
}

pub fn widest_label(values: [F64]) -> F64 { Style.label.widest(values.map(numbers.show)) }

// The labels that turned out wider than usual, on a chart of this height.
pub fn Chart.label_needs(self, height: F64) -> List<Need> {
  @scales.filter_map(scale => {
    width = widest_label(scale.labels())
    if width <= usual_label_width(scale.quantity, height) { return none }
    Need { piece: :labels(scale.quantity.name), mm: width }
  })
}

// One of the winning arrangement's lines, before anything is drawn on it.
data Line {
  x: F64,
  is_rightmost: Bool,
  middle_y: F64,
  mm_per_share: F64,
  mm_per_level: F64,
  upward: F64,
}

fn Line.scale(
  self,
  quantity: Quantity,
  ladder: Ladder,
  middle_level: F64,
  faces_right: Bool,
) -> Scale {
  claim identical(result.quantity, quantity) and identical(result.x, @x)
  claim identical(result.mm_per_level, @mm_per_level)

  axis = quantity.axis
  y_per_level = @upward * @mm_per_level
  ticks = ladder.graduation(@mm_per_share).map(tick => PlacedTick {
    value: tick.value,
    rank: tick.rank,
    is_labeled: tick.is_labeled,
    y: (@middle_y + y_per_level * (axis.curve.level(tick.value) - middle_level)).round_to(2),
  })

  Scale { quantity, x: @x, faces_right, mm_per_level: @mm_per_level, ticks }
}

// It runs a little beyond the furthest crossing.
fn Line.blank(self, span: F64) -> TurningLine {
  reach = @mm_per_level * span / 2.0 + 2.0
  TurningLine { x: @x, top: @middle_y - reach, bottom: @middle_y + reach }
}
