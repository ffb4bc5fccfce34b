// The ticks that a scale gets at each length, and what's lost by judging a value between them.
//
// That loss is part of an arrangement's error, but there are too many arrangements to draw ticks
// for each. So an uneven scale has its ticks chosen for a few dozen lengths, the *rungs*, and takes
// those of the longest rung that it reaches.
import ./axis { Axis, Range }
import ./judging
import ./ticks { Tick }

// Rungs are this far apart, and closer where a little more length gives much better ticks.
const rung_ratio = 0.9
const closest_ratio = 0.99

// A scale that's shorter than this has only its ends.
const shortest_mm = 1.5

// Errors are shares, as they are in an arrangement. An even scale loses nothing, and has no rungs.
pub type Ladder { axis: Axis, share: F64, rungs: List<Rung> }

data Rung { length: F64, errors: Range }

// `span` is the width of the levels that make a whole share.
pub fn Ladder.new(axis: Axis, span: F64, max_length: F64) -> Ladder {
  var ladder = Ladder { axis, share: axis.levels().width() / span, rungs: [] }
  if axis.curve.is_linear() { return ladder }

  // The longest scale has to reach the top rung, in spite of floating-point noise.
  var rung = rung_at(axis, span, max_length * (1.0 - 1e-9))
  ladder.rungs.push(rung)
  while rung.length >= shortest_mm {
    rung = rung_at(axis, span, rung.length * rung_ratio)
    ladder.extend_to(rung, span)
  }

  ladder
}

fn rung_at(axis: Axis, span: F64, length: F64) -> Rung {
  levels = judging.errors(axis.curve, ticks.graduate(axis, length).map(tick => tick.value))
  Rung { length, errors: Range { low: levels.low / span, high: levels.high / span } }
}

fn Ladder.extend_to(edit self, lower: Rung, span: F64) {
  upper = @rungs[@rungs.size - 1]
  is_much_worse = lower.errors.magnitude() > 1.2 * upper.errors.magnitude()
  if is_much_worse and lower.length < closest_ratio * upper.length {
    @extend_to(rung_at(@axis, span, (lower.length + upper.length) / 2.0), span)
    @extend_to(lower, span)
  } else {
    @rungs.push(lower)
  }
}

pub fn Ladder.graduation(self, mm_per_share: F64) -> List<Tick> {
  ticks.graduate(@axis, @rung(mm_per_share)?.length else @share * mm_per_share)
}

// The most that a value is misjudged by each way, between any two of those ticks.
pub fn Ladder.judging_errors(self, mm_per_share: F64) -> Range {
  @rung(mm_per_share)?.errors else judging.no_error
}

// The most that's lost by setting a value on this scale and reading the answer opposite it.
pub fn Ladder.error_across(self, answer: Ladder, constant: F64, mm_per_share: F64) -> F64 {
  span = @axis.levels().width() / @share
  judging.worst_across(@gaps(mm_per_share), answer.gaps(mm_per_share), constant) / span
}

fn Ladder.gaps(self, mm_per_share: F64) -> List<judging.Gap> {
  judging.gaps(@axis.curve, @graduation(mm_per_share).map(tick => tick.value))
}

fn Ladder.rung(self, mm_per_share: F64) -> Rung? {
  length = @share * mm_per_share
  @rungs.get(@rungs.partition_point(rung => rung.length > length)) else @rungs.last()
}
