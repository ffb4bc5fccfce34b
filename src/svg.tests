// These tests use a card as a person would, from the SVG text alone, and work out its answers with
// arithmetic of their own.
import random
import ./description
import ./reader { Sheet, attribute, content, printed_number, sections }

data Variable { name: Text, coefficient: F64, power: F64, low: F64, high: F64 }
data Invented { is_product: Bool, answer_power: F64, variables: List<Variable>, paper: Text }

fn pick(edit rng: random.Rng, choices: [F64]) -> F64 { choices[rng.below(choices.size)] }

// The seeds go through every count of inputs, as sums and as products.
fn invent(seed: Int) -> Invented {
  var rng = random.new(seed)
  is_product = seed % 2 == 0
  answer_power = pick(edit rng, [1.0, 1.0, 2.0, -1.0])
  variables = ["a", "b", "c", "d", "e"][..seed % 5 + 1].map(name => {
    low = pick(edit rng, [0.02, 0.5, 1.0, 3.7, 20.0])
    sign = if answer_power == 1.0 and rng.chance(0.3) { -1.0 } else { 1.0 }
    Variable {
      name,
      coefficient: sign * pick(edit rng, [0.1, 1.0, 2.5]),
      power: pick(edit rng, [1.0, 1.0, 2.0, -1.0, 0.5]),
      low,
      high: (low * pick(edit rng, [1.1, 2.0, 7.0, 50.0])).round_to(4),
    }
  })

  Invented { is_product, answer_power, variables, paper: if rng.chance(0.5) { "A5" } else { "A4" } }
}

fn Invented.picture(self) -> Text {
  right = @variables
    .map(v => "{v.coefficient} * {v.name}^{v.power}")
    .join(if @is_product { " * " } else { " + " })
  ranges = @variables.map(v => "{v.name}: {v.low} to {v.high} mmol/L\n").join("")
  picture_of("title: Test\nformula: y^{@answer_power} = {right}\n{ranges}card: {@paper}")
}

fn Invented.answer(self, values: Map<Text, F64>) -> F64 {
  var total = if @is_product { 1.0 } else { 0.0 }
  for v in @variables {
    term = v.coefficient * (values.get(v.name) else panic("no value")).pow(v.power)
    total = if @is_product { total * term } else { total + term }
  }

  total.pow(1.0 / @answer_power)
}

fn picture_of(text: Str) -> Text { draw(card.make(description.parse(text))) }

test "a reader who obeys the card gets the answer, within the tolerance that it states" {
  set_time_limit(120s)
  seed = each(0..40)
  invented = invent(seed)
  picture = invented.picture()
  sheet = Sheet.new(picture)
  tolerance = sheet.margin("Tolerance")

  var rng = random.new(seed)
  for _ in 0..20 {
    values = Map.of(invented.variables, v => (v.name, v.low * (v.high / v.low).pow(rng.float())))
    answer = invented.answer(values)
    expect sheet.obey(values).is_near(answer, tolerance.around(answer))
  }

  names = sheet.scales.map(scale => scale.name)
  expect names.sorted() == invented.variables.map(v => v.name) + ["y"]
  expect_legible(picture)
}

data Frame { left: F64, right: F64, top: F64, bottom: F64 }

fn frames(part: Str, origin: (F64, F64)) -> List<Frame> {
  sections(part, "<text", "</text>").map(element => {
    style = Style.from_name(sections(element, `class="`, `"`)[0]) else panic("no style")
    width = style.width_of(content(element).replace("&#39;", "'"))
    before = if element.contains(`"end"`) {
      width
    } else if element.contains(`"middle"`) {
      width / 2.0
    } else {
      0.0
    }

    (left, base) = (origin.0 + attribute(element, "x") - before, origin.1 + attribute(element, "y"))
    Frame {
      left,
      right: left + width,
      top: base - 0.75 * style.size,
      bottom: base + 0.2 * style.size,
    }
  })
}

// Every label says its own tick's value, turning lines are blank, and no text meets other text or
// the border.
fn expect_legible(picture: Str) {
  for group in reader.scale_groups(picture) {
    ticks = reader.tick_elements(group)
    labels = sections(group, `<text class="label"`, "</text>")
    expect labels.size >= 2
    for label in labels {
      level = ticks.min_by(tick => (attribute(tick, "y2") + 0.9 - attribute(label, "y")).abs())
        else panic("no ticks")
      expect attribute(level, "value") == printed_number(content(label))
    }
  }

  for line in reader.turning_groups(picture) { expect line.count("<line") == 1 }

  (head, some(rest)) = picture.cut_text(`<g class="chart"`) else panic("no chart")
  (middle, some(foot)) = rest.cut_text(`<g class="footer"`) else panic("no footer")
  origin = sections(middle, "translate(", ")")[0].words().map(word => printed_number(word))
  all = frames(head, (0.0, 0.0)) + frames(middle, (origin[0], origin[1])) + frames(foot, (0.0, 0.0))
  size = sections(picture, `viewBox="`, `"`)[0].words().map(word => printed_number(word))
  for index, a in all {
    expect a.left > 3.0 and a.top > 3.0 and a.right < size[2] - 3.0 and a.bottom < size[3] - 3.0
    expect all[..index].all(
      b => a.right < b.left or b.right < a.left or a.bottom < b.top or b.bottom < a.top
    )
  }
}

test "awkward cards are still legible" {
  expect_legible(
    picture_of(
      each(
        "formula: y = a + b / 1e6\na: 0 to 100\nb: 18 to 25",
        "formula: y = a * b\na: 1e-12 to 1e12\nb: 1.33301 to 1.33309",
        "formula: conductivity = a\na: 1 to 2 microsiemens per cm\ntitle: {"W".repeat(70)}",
        "formula: y = a + b\na: 0 to 100\nb: 0 to 100\ny: 0 to 5\ncard: 60 x 130",
      )
    )
  )
}

test "the engineer's words can't break the picture" {
  picture = picture_of("title: <script>&\u{1}\nformula: y = a\na: 1 to 2 \"/><b>, <i>")
  expect picture.contains("&lt;script&gt;&amp;")
  expect not ["<script", "<b>", "<i>", "\u{1}"].any(text => picture.contains(text))
}
