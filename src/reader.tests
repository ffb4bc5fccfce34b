// Uses a card as a person would, from its SVG text alone. It shares no code with the program.

// What follows each occurrence of `open`, up to the next `close`.
pub fn sections(text: Str, open: Str, close: Str) -> List<Str> {
  text.split_text(open).list()[1..].map(rest => rest.cut_text(close).0)
}

pub fn attribute(element: Str, name: Str) -> F64 {
  sections(element, " {name}=\"", "\"")[0].to_float() else panic("{name} isn't a number")
}

pub fn content(element: Str) -> Text {
  element.split('<').map(part => part.cut('>').1 else "").join("").replace("\u{a0}", " ")
}

pub fn printed_number(text: Str) -> F64 {
  var plain = text.replace("−", "-").replace("⁻", "-")
  if not text.chars.any(c => c is '²' | '³' | '¹' | '⁰'..='⁹') {
    return plain.to_float() else panic("{text}")
  }

  plain = if plain.contains("×") { plain.replace("×10", "e") } else { plain.replace("10", "1e") }
  for digit, raised in "⁰¹²³⁴⁵⁶⁷⁸⁹".char_list() { plain = plain.replace("{raised}", "{digit}") }
  plain.to_float() else panic("{text}")
}

pub data Point { x: F64, y: F64 }

// A scale or a turning line. Each tick is the value that it counts as and a height, and the lowest
// value is first.
pub data Line {
  name: Text,
  x: F64,
  top: F64,
  bottom: F64,
  ticks: List<(F64, F64)>,
  labels: List<F64>,
}

// The instructions set the ruler on each of `settings` in turn, and cross each of `crossings`.
pub data Sheet { scales: List<Line>, settings: List<Line>, crossings: List<Line>, footer: Text }

pub fn Sheet.new(picture: Str) -> Sheet {
  scales = scale_groups(picture).map(group => line_of(group, "name"))
  turning_lines = turning_groups(picture).map(group => line_of(group, "strong"))
  footer = footer_of(picture)

  var settings = List<Line>(), crossings = List<Line>()
  words = footer.cut_text("Example").0.words().list()
  for index, word in words {
    if index > 1 and words[index - 2] == "turning" {
      crossings.push(
        turning_lines.first_where(line => line.name + "." == word) else panic("{word}")
      )
    }

    // "a" is also the article in "a ruler".
    scale = scales.first_where(line => line.name == word) else continue
    if words[index + 1] == "ruler" { continue }
    if words[index - 1] == "read" { crossings.push(scale) } else { settings.push(scale) }

    // Each step sets the ruler before it crosses anything, and crosses before the next one is set.
    expect crossings.size == max(settings.size - 2, 0) or words[index - 1] == "read"
  }

  expect crossings.size == max(settings.size - 1, 1)
  Sheet { scales, settings, crossings, footer }
}

fn footer_of(picture: Str) -> Text {
  sections(sections(picture, `<g class="footer">`, "</g>")[0], "<text", "</text>")
    .map(row => content(row))
    .join(" ")
}

pub fn scale_groups(picture: Str) -> List<Str> {
  sections(picture, `<g class="scale"`, "</text>\n</g>")
}

pub fn turning_groups(picture: Str) -> List<Str> {
  sections(picture, `<g class="turning-line"`, "</text>")
}

pub fn tick_elements(group: Str) -> List<Text> {
  sections(group, "<line data-", "/>").map(tick => " {tick}")
}

// The value of each tick to someone who has only the labels, and takes the ticks between two of
// them as equal steps. A label belongs to the tick whose tip is nearest.
pub fn counted_values(group: Str) -> List<F64> {
  tips = tick_elements(group).map(tick => attribute(tick, "y2"))
  var values = List<F64>()
  for label in sections(group, `<text class="label"`, "</text>") {
    (value, y) = (printed_number(content(label)), attribute(label, "y") - 0.9)
    steps = (tips.find_min_by(tip => (tip - y).abs()) else panic("no ticks")) + 1 - values.size
    last = values.last() else value
    for step in 1..steps {
      values.push(last + (value - last) * (F64(step) / F64(steps)))
    }

    values.push(value)
  }

  expect values.size == tips.size
  values
}

fn line_of(group: Str, name_class: Str) -> Line {
  spine = " x1=" + sections(group, "<line x1=", "/>")[0]
  ends = (attribute(spine, "y1"), attribute(spine, "y2"))
  ticks = tick_elements(group)
  expect ticks.all(tick => attribute(tick, "x1") == attribute(spine, "x2"))
  values = counted_values(group)
  Line {
    name: content(sections(group, "<text class=\"{name_class}\"", "</text>")[0]),
    x: attribute(spine, "x1"),
    top: min(ends.0, ends.1),
    bottom: max(ends.0, ends.1),
    ticks: List.filled_by(ticks.size, index => (values[index], attribute(ticks[index], "y1"))),
    labels: sections(group, `<text class="label"`, "</text>")
      .map(label => printed_number(content(label))),
  }
}

// Reads a sorted table of pairs in proportion, going on past its ends.
fn look_up(pairs: [(F64, F64)], key: F64) -> F64 {
  at = pairs.partition_point(pair => pair.0 < key).clamp(1, pairs.size - 1)
  (a, b) = (pairs[at - 1], pairs[at])
  a.1 + (b.1 - a.1) * (key - a.0) / (b.0 - a.0)
}

pub fn Line.ends(self) -> (F64, F64) { (@ticks[0].0, @ticks[@ticks.size - 1].0) }

pub fn Line.reaches(self, y: F64, extra_mm: F64 = 0.0) -> Bool {
  @top - extra_mm <= y <= @bottom + extra_mm
}

// Between two ticks, a person judges in proportion.
pub fn Line.height_of(self, value: F64) -> F64 { look_up(@ticks, value) }

// This is for the answer's scale, which grows up the card.
pub fn Line.value_at(self, y: F64) -> F64 {
  expect @ticks[0].1 > @ticks[@ticks.size - 1].1
  at = @ticks.partition_point(tick => tick.1 > y).clamp(1, @ticks.size - 1)
  look_up([(@ticks[at].1, @ticks[at].0), (@ticks[at - 1].1, @ticks[at - 1].0)], y)
}

pub fn Sheet.answer(self) -> read Line { @crossings[@crossings.size - 1] }

// Lays the ruler at a height on each of the settings, and returns a height on each of the
// crossings.
pub fn Sheet.cross(self, heights: [F64]) -> List<F64> { @cross_with_slips(heights, () => 0.0) }

// Each setting and each crossing is off by a new `slip`, measured across the ruler's edge.
pub fn Sheet.cross_with_slips(self, heights: [F64], slip: fn() -> F64) -> List<F64> {
  var from = Point { x: @settings[0].x, y: heights[0] }, found = List<F64>()
  if heights.size == 1 {
    expect @answer().x == from.x
    return [from.y + slip() + slip()]
  }

  for step, crossed in @crossings {
    run = @settings[step + 1].x - from.x
    slant = ((heights[step + 1] - from.y) / run).hypot(1.0)
    (start, end) = (from.y + slant * slip(), heights[step + 1] + slant * slip())
    y = start + (end - start) * (crossed.x - from.x) / run + slant * slip()
    from = Point { x: crossed.x, y }
    found.push(y)
  }

  found
}

// The standard deviation of a shaky hand's last crossing, at one setting. Its slips are
// independent, so this makes them one at a time.
pub fn Sheet.shake_mm(self, heights: [F64]) -> F64 {
  hand_mm = @hand_mm()
  last = @crossings.size - 1
  steady = @cross(heights)[last]
  var squares = 0.0
  for slipping in 1..=3 * @crossings.size {
    var turn = 0
    crossed = @cross_with_slips(heights, () => {
      turn += 1
      if turn == slipping { hand_mm } else { 0.0 }
    })

    squares += (crossed[last] - steady).powi(2)
  }

  squares.sqrt()
}

pub fn Sheet.hand_mm(self) -> F64 { printed_number(sections(@footer, "off by ", " mm")[0]) }

pub type Values = Map<Text, F64>

pub fn value_of(name: Str, values: Values) -> F64 { values.get(name) else panic("no value") }

pub fn Sheet.judge(self, values: Values) -> List<F64> {
  @settings.map(scale => scale.height_of(value_of(scale.name, values)))
}

// Does what the instructions say, and returns what's read.
pub fn Sheet.obey(self, values: Values) -> F64 {
  @answer().value_at(@cross(@judge(values))[@crossings.size - 1])
}

// The root mean square of what a shaky hand misses the answer by, at one setting. A crossing beyond
// an end reads as that end.
pub fn Sheet.typical_miss(self, values: Values, answer: F64) -> F64 {
  heights = @judge(values)
  (steady, shake) = (@cross(heights)[@crossings.size - 1], @shake_mm(heights))
  scale = @answer()
  var squares = 0.0, weights = 0.0
  for step in -16..=16 {
    deviations = F64(step) / 4.0
    weight = (-0.5 * deviations * deviations).exp()
    reading = scale.value_at((steady + deviations * shake).clamp(scale.top, scale.bottom))
    squares += weight * (reading - answer).powi(2)
    weights += weight
  }

  (squares / weights).sqrt()
}

pub data Margin { amount: F64, is_percent: Bool }

// The margin that follows these words in the footer.
pub fn Sheet.margin(self, title: Str) -> Margin {
  margin_in(@footer.cut_text("{title} ±").1 else panic("no {title}"))
}

// Each value of y at which the footer gives the error, with that error.
pub fn Sheet.spots(self) -> List<(F64, Margin)> {
  sentence = sections(@footer, " mm. It is ±", ". Tolerance").first() else return []
  sentence.split_text(" and ±").map(part => {
    (printed_number(part.cut_text(" at y = ").1 else panic("no value")), margin_in(part))
  })
}

fn margin_in(text: Str) -> Margin {
  words = text.words().list()
  Margin {
    amount: printed_number(words[0].trim_chars(ascii_set(".,"))),
    is_percent: words.size > 1 and words[1].starts_with("%"),
  }
}

pub fn Margin.around(self, answer: F64) -> F64 {
  if @is_percent { @amount / 100.0 * answer.abs() } else { @amount }
}

// The least that it can have been, since rounding up to two digits adds at most a tenth.
pub fn Margin.unrounded(self) -> Margin { Margin { ..self, amount: @amount / 1.1 } }

// Moves a value by the margin, but no further than `toward`. A percentage is of the smaller one.
pub fn Margin.step_from(self, value: F64, toward: F64) -> F64 {
  factor = 1.0 + @amount / 100.0
  moved = if not @is_percent {
    value + @amount.copysign(toward - value)
  } else if toward.abs() > value.abs() {
    value * factor
  } else {
    value / factor
  }

  moved.clamp(min(value, toward), max(value, toward))
}

// The worked example: what its sentence says, its dashed lines, and the dots on them.
pub data Example { values: Values, answer: F64, lines: List<(Point, Point)>, dots: List<Point> }

pub fn Example.new(picture: Str) -> Example {
  sentence = sections(footer_of(picture), "Example (dashed): ", ". Expected")[0]
  (known, some(result)) = sentence.cut_text(" gives y ≈ ") else panic("no answer")
  values = Map.of_pairs(known.split_text(", ").map(part => {
    [name, "=", value, ..] = part.words().list() else panic("no value")
    ("{name}", printed_number(value))
  }))

  drawing = sections(picture, `<g class="example"`, "\n</g>")[0].replace("'", "\"")
  lines = sections(drawing, "<g stroke-dasharray", "</g>")
  Example {
    values,
    answer: printed_number(result),
    lines: lines.map(line => (point_of(line, "x1", "y1"), point_of(line, "x2", "y2"))),
    dots: sections(drawing, "<circle", "/>").map(dot => point_of(dot, "cx", "cy")),
  }
}

fn point_of(element: Str, x: Str, y: Str) -> Point {
  Point { x: attribute(element, x), y: attribute(element, y) }
}

// What a 1 in the answer's last digit is worth. A zero in second place counts as a digit.
pub fn Example.last_place(self) -> F64 {
  (digits, exponent) = @answer.decimal_digits() else panic("it's finite")
  F64.from_decimal(1, if digits.abs() < 10 { exponent - 1 } else { exponent })
}

// A mark as it's drawn. The leader starts at the middle of the pointer's base.
pub data DrawnMark { name: Text, scale: Text, tip: Point, leader: List<Point> }

// Follows the line from each name to a pointer, and finds the scale that its tip is on.
pub fn drawn_marks(picture: Str) -> List<DrawnMark> {
  pointers = sections(picture, "<polygon", "/>").map(points_of)
  leaders = sections(picture, "<polyline", "/>").map(points_of)
  names = sections(picture, `<text class="mark"`, "</text>")
  expect pointers.size == names.size and leaders.size == names.size

  names.map(element => {
    start = Point { x: attribute(element, "x"), y: attribute(element, "y") - 0.9 }
    [leader] = leaders.filter(each => each[each.size - 1].distance_to(start) < 2.5)
      else panic("just one line ends by a name")
    [tip, upper, lower] = pointers.min_by(each => base_of(each).distance_to(leader[0]))
      else panic("a pointer is a triangle")
    expect base_of([tip, upper, lower]).distance_to(leader[0]) < 0.011 and lower.y - upper.y > 1.0

    // The name runs away from its pointer.
    expect element.contains(`"start"`) == (start.x > tip.x)
    DrawnMark {
      name: unescaped(content(element)),
      scale: scale_at(picture, tip, upper),
      tip,
      leader,
    }
  })
}

fn base_of(triangle: [Point]) -> Point {
  Point { x: triangle[1].x, y: (triangle[1].y + triangle[2].y) / 2.0 }
}

// Of back-to-back scales, it's the one whose ticks are on the pointer's side.
fn scale_at(picture: Str, tip: Point, base: Point) -> Text {
  groups = scale_groups(picture).filter(group => attribute(tick_elements(group)[0], "x1") == tip.x)
  [group] = groups.filter(each => {
    groups.size == 1 or (attribute(tick_elements(each)[0], "x2") > tip.x) == (base.x > tip.x)
  }) else panic("a tip is on one scale")

  line_of(group, "name").name
}

fn points_of(element: Str) -> List<Point> {
  sections(element, ` points="`, `"`)[0].words().map(pair => {
    (x, some(y)) = pair.cut(',') else panic("{pair}")
    Point { x: printed_number(x), y: printed_number(y) }
  })
}

fn Point.distance_to(self, other: Point) -> F64 { (@x - other.x).hypot(@y - other.y) }

pub fn unescaped(text: Str) -> Text {
  var plain = text.replace("&#39;", "'")
  for (entity, letter) in [("&quot;", "\""), ("&lt;", "<"), ("&gt;", ">"), ("&amp;", "&")] {
    plain = plain.replace(entity, letter)
  }

  plain
}
