// A model of a reader's errors on a printed card: what a shaky hand and judging between ticks do to
// the answer, in millimeters on its scale. It shares none of the program's own reckoning of them.
import random
import ./axis { Range }
import ./invented { Invented, rounding_mm, true_height, true_settings }
import ./reader { Line, Sheet, Values }

// The ranges' ends, the values that are most misjudged each way, and others in case those aren't
// the worst.
pub fn settings_to_try(described: Invented, sheet: Sheet) -> List<Values> {
  misjudged = [-1.0, 1.0].flat_map(way => places(sheet).map(place => {
    Map.of(
      place.settings,
      scale => (scale.name, most_misjudged(described, place, scale, way).value),
    )
  }))

  var rng = random.new(5)
  described.corners() + misjudged + List.filled_by(20, _ => described.draw_values(edit rng))
}

pub fn worst_shake_mm(described: Invented, sheet: Sheet) -> F64 {
  settings = settings_to_try(described, sheet)
  settings.map(values => sheet.shake_mm(true_settings(described, sheet, values))).max()
    else panic("there are settings")
}

// The root mean square of a shaky hand's misses on the answer's scale, over many settings.
pub fn typical_miss_mm(described: Invented, sheet: Sheet) -> F64 {
  hand_mm = sheet.hand_mm()
  scale = sheet.answer()
  var rng = random.new(3), squares = 0.0
  for _ in 0..600 {
    values = described.draw_values(edit rng)
    answer = described.answer(values) else panic("drawn values have an answer")
    heights = sheet.cross_with_slips(sheet.judge(values), () => hand_mm * rng.normal())

    // Beyond an end there are no ticks to misjudge.
    var y = heights[heights.size - 1]
    if scale.reaches(y) { y = true_height(described, scale, scale.value_at(y)) }
    squares += (y - true_height(described, scale, answer)).powi(2)
  }

  (squares / 600.0).sqrt()
}

data Misjudgment { value: F64, mm: F64 }

const gap_fractions = List.filled_by(49, index => F64(index + 1) / 50.0)

// The value on a scale whose misjudgment moves the crossing furthest in one direction, which is
// down the card if `way` is 1, and up it if it's -1.
fn most_misjudged(described: Invented, sheet: Sheet, scale: Line, way: F64) -> Misjudgment {
  var worst = Misjudgment { value: scale.ends().0, mm: 0.0 }
  for index in 1..scale.ticks.size {
    (low, high) = (scale.ticks[index - 1].0, scale.ticks[index].0)

    // Most gaps are too even to be worth searching. One that bends both ways can be right halfway.
    is_even = [0.25, 0.5].all(along => {
      value = low + along * (high - low)
      scale.height_of(value).is_near(true_height(described, scale, value), rounding_mm)
    })

    for along in if is_even { [0.5][..] } else { gap_fractions[..] } {
      value = low + along * (high - low)
      mm = way * (scale.height_of(value) - true_height(described, scale, value))
      if mm > worst.mm { worst = Misjudgment { value, mm } }
    }
  }

  if scale.name == "y" { return worst }
  moved =
    sheet.cross(sheet.settings.map(each => if each.name == scale.name { worst.mm } else { 0.0 }))
  Misjudgment { ..worst, mm: moved[moved.size - 1] }
}

// The most that judging between one scale's ticks moves the crossing on the answer's.
pub fn worst_misjudgment_mm(described: Invented, sheet: Sheet, scale: Line) -> F64 {
  max(
    most_misjudged(described, sheet, scale, -1.0).mm,
    most_misjudged(described, sheet, scale, 1.0).mm,
  )
}

// A value that's placed too high on the answer's scale is one that's read too low.
pub fn misjudged_together_mm(described: Invented, sheet: Sheet, way: F64) -> F64 {
  sheet.settings.sum(scale => most_misjudged(described, sheet, scale, way).mm)
    + most_misjudged(described, sheet, sheet.answer(), -way).mm
}

// The parts of the scales that one setting can use. Back-to-back scales are used at one height, so
// each of the input's gaps is a place, with the answer's gaps that face it.
pub fn places(sheet: Sheet) -> List<Sheet> {
  [input] = sheet.settings else return [sheet]
  answer = sheet.answer()
  var found = List<Sheet>()
  for index in 1..input.ticks.size {
    ticks = input.ticks[index - 1..=index]
    heights = Range.between(ticks[0].1, ticks[1].1)
    first = max(answer.ticks.partition_point(tick => tick.1 > heights.high) - 1, 0)
    last = min(answer.ticks.partition_point(tick => tick.1 >= heights.low), answer.ticks.size - 1)
    if first >= last { continue }

    found.push(Sheet {
      scales: [],
      settings: [Line { ..input, ticks }],
      crossings: [Line { ..answer, ticks: answer.ticks[first..=last] }],
      footer: "",
    })
  }

  found
}

// A margin as a length on the answer's scale, up or down from this value, whichever is shorter. A
// way in which the scale ends first doesn't count.
pub fn length_at(described: Invented, sheet: Sheet, printed: reader.Margin, value: F64) -> F64 {
  scale = sheet.answer()
  var shortest = F64.infinity()
  for end in [scale.ends().0, scale.ends().1] {
    moved = printed.step_from(value, toward: end)
    if moved == end { continue }
    length = (true_height(described, scale, moved) - true_height(described, scale, value)).abs()
    shortest = min(shortest, length)
  }

  shortest
}

// A margin as a length on the answer's scale, at whichever of these ends that's shortest.
pub fn length_mm(
  described: Invented,
  sheet: Sheet,
  printed: reader.Margin,
  ends: (F64, F64),
) -> F64 {
  scale = sheet.answer()
  (low, high) = ends
  lengths = [(low, high), (high, low)].map(((end, other_end)) => {
    moved = printed.step_from(end, toward: other_end)
    (true_height(described, scale, moved) - true_height(described, scale, end)).abs()
  })

  min(lengths[0], lengths[1])
}

// What a figure can have been before it was rounded up to two digits, as a length on the answer's
// scale.
pub fn printed_length_mm(described: Invented, sheet: Sheet, title: Str) -> Range {
  printed = sheet.margin(title)
  ends = sheet.answer().ends()
  Range {
    low: length_mm(described, sheet, printed.unrounded(), ends),
    high: length_mm(described, sheet, printed, ends),
  }
}
