// The text on a printed card can be read: it stays on the paper, and nothing covers it.
import ./font
import ./invented { picture_of }
import ./lettering { Style }
import ./reader { Sheet, attribute, content, printed_number, sections }
import ./samples

pub data Frame { text: Text, left: F64, right: F64, top: F64, bottom: F64, is_mark: Bool = false }

fn Frame.meets(self, other: Frame) -> Bool {
  @left <= other.right and other.left <= @right and @top <= other.bottom and other.top <= @bottom
}

pub fn frames(part: Str, origin: (F64, F64)) -> List<Frame> {
  sections(part, "<text", "</text>").map(element => {
    style = Style.from_name(sections(element, `class="`, `"`)[0]) else panic("no style")
    text = reader.unescaped(content(element))
    width = max(style.width_of(text), font.printed_width(text, style))
    before = if element.contains(`"end"`) {
      width
    } else if element.contains(`"middle"`) {
      width / 2.0
    } else {
      0.0
    }

    (left, base) = (origin.0 + attribute(element, "x") - before, origin.1 + attribute(element, "y"))
    Frame {
      text: content(element),
      left,
      right: left + width,
      top: base - 0.75 * style.size,
      bottom: base + 0.2 * style.size,
      is_mark: style is :mark,
    }
  })
}

// Every label says its own tick's value, turning lines are blank, and no text meets other text or
// the border.
pub fn expect_legible(picture: Str) {
  for group in reader.scale_groups(picture) {
    ticks = reader.tick_elements(group)
    labels = sections(group, `<text class="label"`, "</text>")
    expect labels.size >= 2
    for label in labels {
      level = ticks.min_by(tick => (attribute(tick, "y2") + 0.9 - attribute(label, "y")).abs())
        else panic("no ticks")
      expect attribute(level, "value") == printed_number(content(label))
    }
  }

  for line in reader.turning_groups(picture) { expect line.count("<line") == 1 }

  (head, some(rest)) = picture.cut_text(`<g class="chart"`) else panic("no chart")
  (middle, some(foot)) = rest.cut_text(`<g class="footer"`) else panic("no footer")
  origin = sections(middle, "translate(", ")")[0].words().map(word => printed_number(word))
  all = frames(head, (0.0, 0.0)) + frames(middle, (origin[0], origin[1])) + frames(foot, (0.0, 0.0))
  size = sections(picture, `viewBox="`, `"`)[0].words().map(word => printed_number(word))
  for index, a in all {
    expect a.left > 3.0 and a.top > 3.0 and a.right < size[2] - 3.0 and a.bottom < size[3] - 3.0
    expect all[..index].filter(b => a.meets(b)).map(b => "{a.text} meets {b.text}") == []
  }

  expect_marks_clear(picture, frames(middle, (0.0, 0.0)))
}

// No name lies across a line of the chart. No leader runs through text, or crosses another.
fn expect_marks_clear(picture: Str, texts: [Frame]) {
  found = reader.drawn_marks(picture)
  if found.is_empty() { return }

  sheet = Sheet.new(picture)
  for name in texts.filter(text => text.is_mark) {
    for line in sheet.scales + sheet.crossings {
      expect line.x < name.left - 2.9 or line.x > name.right + 2.9
    }
  }

  // Digits stop at their baseline.
  inked = texts.map(text => Frame { ..text, bottom: text.bottom - 0.2 * Style.label.size })
  for index, drawn in found {
    for (x, y) in points_along(drawn.leader) {
      dot = Frame { text: "", left: x - 0.1, right: x + 0.1, top: y - 0.1, bottom: y + 0.1 }
      expect inked.filter(text => text.meets(dot)).map(text => "{drawn.name} meets {text.text}")
        == []
    }

    for other in found[..index] {
      if other.scale == drawn.scale { expect_apart(drawn.leader, other.leader) }
    }
  }
}

// Every part of a leader is at most 60° from level.
fn points_along(leader: [reader.Point]) -> List<(F64, F64)> {
  var points = List<(F64, F64)>()
  for index in 1..leader.size {
    (from, to) = (leader[index - 1], leader[index])
    expect (to.y - from.y).abs() <= 1.73 * (to.x - from.x).abs()
    for step in 0..=10 {
      along = F64(step) / 10.0
      points.push((from.x + along * (to.x - from.x), from.y + along * (to.y - from.y)))
    }
  }

  points
}

// Two leaders bend at the same distances from their scale, and only their starts may be together.
fn expect_apart(a: [reader.Point], b: [reader.Point]) {
  expect a.map(point => point.x) == b.map(point => point.x)
  way = if a[a.size - 1].y > b[b.size - 1].y { 1.0 } else { -1.0 }
  expect way * (a[0].y - b[0].y) >= 0.0
  for index in 1..a.size { expect way * (a[index].y - b[index].y) >= 0.5 }
}

test "awkward cards are still legible" {
  expect_legible(
    picture_of(
      each(
        "formula: y = a + b / 1e6\na: 0 to 100\nb: 18 to 25",
        "formula: y = a * b\na: 1e-12 to 1e12\nb: 1.33301 to 1.33309",
        "formula: conductivity = a\na: 1 to 2 microsiemens per cm\ntitle: {"W".repeat(70)}",
        "formula: y = a + b\na: 0 to 100\nb: 0 to 100\ny: 0 to 6\ncard: 60 x 130",
      )
    )
  )
}

test "a label that only a short scale has keeps clear of the next line" {
  (a, c, width) = each((14, 4, 86), (14, 5, 92), (22, 5, 106))
  picture = picture_of(
    "formula: y = a + b + c\na: 0 to {a}e8\nb: 9e6 to 8e7\nc: 0 to {c}e8\ncard: {width} x 148"
  )

  sheet = Sheet.new(picture)
  for group in reader.scale_groups(picture) {
    for label in frames(group, (0.0, 0.0)).filter(text => not ["a", "b", "c", "y"].has(text.text)) {
      for line in sheet.scales + sheet.crossings {
        expect line.x < label.left - 1.98 or line.x > label.right + 1.98
      }
    }
  }
}

test "a short scale's end labels stay apart, whether or not there are ticks between them" {
  expect_legible(picture_of("formula: y = a + b\na: 0 to {each(30..60) * 20}\nb: 1 to 3"))
}

test "a name in wide letters covers no label, and stays on the paper" {
  text = each(
    "{samples.plain_buffer}\nmark pKa: 5, {"Æ".repeat(24)}",
    "formula: F = 1.8 * C + 32\nC: -20 to 120 °C\nF: °F\ncard: A6\nmark C: 5, {"Ж".repeat(24)}",
  )
  expect_legible(picture_of(text))
}

test "wide letters in a title, a unit or a description cover no text, and stay on the paper" {
  word = each("Æ", "Ю", "@", "т", "№", "—", "t", "r").repeat(12)
  text = each(
    "title: {word.repeat(40)}\ncard: 600 x 200\na: 0 to 10",
    "a: 0 to 10 {word}\ny: {word}\ncard: A6",
    "a: 0 to 10, {word.repeat(9)}",
  )
  expect_legible(picture_of("formula: y = a + b\nb: 0 to 10\n{text}"))
}
