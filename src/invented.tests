// Random descriptions, with arithmetic of their own to say what their cards should give.
import random
import ./card
import ./description
import ./numbers
import ./problem { Problem }
import ./reader { Line, Margin, Sheet, Values, printed_number, value_of }
import ./svg

// Its term is the coefficient times a power of its value, or of its bend if it has one.
pub data Variable {
  name: Text,
  coefficient: F64,
  power: F64,
  low: F64,
  high: F64,
  bend: Bend? = none,
}

// Each is positive from -10 to 40, and only rises or only falls. `#` stands for the variable.
pub table Bend   | spelling: Str {
  kelvin         | "# + 273.15"
  quadratic      | "0.01 * # + 1 + 0.002 * #^2 + 0.03 * #"
  logarithm      | "log(# + 11.5)"
  growth         | "1.24^(20 - #)"
  arrhenius      | "exp(-90 / (# + 25))"
  saturating     | "(# + 11) / (# + 13)"
  root           | "1 + sqrt(# + 10)"
  crowded_middle | "21 + (# - 17.3)^3 / 1000"
  steep_middle   | "0.2 + 1 / (1 + exp(0.8 * (12 - #)))"
  two_steps      | "30 + # + 9 / (1 + exp(7 * (3.3 - #))) + 20 / (1 + exp(2 * (26 - #)))"
}

fn Bend.of(self, x: F64) -> F64 {
  match self {
    :kelvin => x + 273.15
    :quadratic => 1.0 + x * (0.04 + 0.002 * x)
    :logarithm => (x + 11.5).log10()
    :growth => F64(1.24).pow(20.0 - x)
    :arrhenius => (-90.0 / (x + 25.0)).exp()
    :saturating => 1.0 - 2.0 / (x + 13.0)
    :root => 1.0 + (x + 10.0).sqrt()
    :crowded_middle => 21.0 + (x - 17.3).powi(3) / 1000.0
    :steep_middle => 0.7 + 0.5 * (0.4 * (x - 12.0)).tanh()
    :two_steps => 44.5 + x + 4.5 * (3.5 * (x - 3.3)).tanh() + 10.0 * (x - 26.0).tanh()
  }
}

fn Variable.base(self, value: F64) -> F64 { @bend?.of(value) else value }

fn Variable.text(self) -> Text {
  bend = @bend else return "{@coefficient} * {@name}^{@power}"
  "{@coefficient} * ({bend.spelling.replace("#", @name)})"
    + if @power == 1.0 { "" } else { "^{@power}" }
}

pub data Mark { quantity: Text, value: F64, name: Text }

// The answer, y, raised to `answer_power`, is the product of the variables' terms, or else their
// sum plus the constant.
pub data Invented {
  is_product: Bool = false,
  answer_power: F64 = 1.0,
  variables: List<Variable>,
  constant: F64 = 0.0,
  answer_range: (F64, F64)? = none,
  example: Values? = none,
  tolerance: Margin? = none,
  paper: Text = "A5",
  marks: List<Mark> = [],
}

// Most of k's range is crowded into the last few millimeters of its scale.
pub const crowded = Invented {
  answer_power: 2.0,
  variables: [
    Variable { name: "k", coefficient: -2.0, power: -2.0, low: 0.33, high: 9.9 },
    Variable { name: "T", coefficient: 0.48, power: 2.0, low: 0.321, high: 3.21 },
  ],
  constant: 0.6,
  answer_range: (1.4, 2.31),
}

pub const seeds = 160

// The first 40 have only positive ranges, and none of a description's optional lines.
pub fn invent(seed: Int) -> Invented {
  var rng = random.new(seed)
  var invented = plain(edit rng, seed)
  if seed < 40 { return invented }

  invented.vary_terms(edit rng)
  if invented.answer_power != 1.0 and not invented.is_product or rng.chance(0.3) {
    invented.limit_answer(edit rng)
  }

  // An A6 card is too narrow for the longest formulas.
  small = if invented.variables.size <= 3 { "A6" } else { "A5" }
  invented.paper = rng.choice(["A4", "A5", small, "160 x 400", "300 x 120 mm"]) else "A5"
  if rng.chance(0.4) { invented.example = invented.draw_values(edit rng) }
  if rng.chance(0.4) { invented.ask_for_best_tolerance(is_percent: rng.chance(0.5)) }
  invented
}

pub const bent_seeds = 80

// At least one variable has a bend, and the others may be plain powers.
pub fn invent_bent(seed: Int) -> Invented {
  var rng = random.new(seed)
  var invented = plain(edit rng, seed)
  for index, edit v in invented.variables {
    if index > 0 and rng.chance(0.3) { continue }
    v.bend = Bend.all[if index == 0 { seed / 5 % Bend.all.size } else { rng.below(Bend.all.size) }]
    v.low = pick(edit rng, [-10.0, -10.0, 0.0, 0.0, 2.5])
    v.high = pick(edit rng, [18.0, 30.0, 33.3, 40.0])
  }

  if rng.chance(0.3) { invented.limit_answer(edit rng) }
  invented.paper = rng.choice(["A4", "A5", "160 x 400", "300 x 120 mm"]) else "A5"
  if rng.chance(0.3) { invented.example = invented.draw_values(edit rng) }
  if rng.chance(0.3) { invented.ask_for_best_tolerance(is_percent: rng.chance(0.5)) }
  invented
}

const mark_names: List<Text> = ["Tris", "A & B", "20", "the small rotor", "<µ> 'é'", "two  spaces"]

// Marks some of the scales, with values that are scattered, bunched, the same, or at the ends.
pub fn Invented.add_marks(edit self, seed: Int) {
  var rng = random.new(seed)
  quantities = @variables.map(v => v.name) + ["y"]
  for index, quantity in quantities {
    if index != seed % quantities.size and rng.chance(0.6) { continue }

    var values = List<F64>()
    for number in 0..[1, 2, 4, 9][rng.below(4)] {
      setting = if rng.chance(0.3) { @corners()[0] } else { @draw_values(edit rng) }
      drawn = if quantity == "y" { @inner_answer(edit rng) } else { value_of(quantity, setting) }
      last = values.last() else drawn
      value = last + pick(edit rng, [0.0, 0.01, 0.05, 0.9]) * (drawn - last)
      values.push(value)
      name = "{mark_names[rng.below(mark_names.size)]} {number}"
      @marks.push(Mark { quantity, value, name })
    }
  }

  rng.shuffle(edit @marks)
}

// It's between two answers, so that rounding can't take it off the scale.
fn Invented.inner_answer(self, edit rng: random.Rng) -> F64 {
  answers = List.filled_by(2, _ => @answer(@draw_values(edit rng)) else panic("it has an answer"))
  0.99 * answers[0] + 0.01 * answers[1]
}

fn pick(edit rng: random.Rng, choices: [F64]) -> F64 { choices[rng.below(choices.size)] }

// The seeds go through every count of inputs, as sums and as products.
fn plain(edit rng: random.Rng, seed: Int) -> Invented {
  is_product = seed % 2 == 0
  answer_power = pick(edit rng, [1.0, 1.0, 2.0, -1.0])
  variables = ["a", "b", "c", "d", "e"][..seed % 5 + 1].map(name => {
    low = pick(edit rng, [0.02, 0.5, 1.0, 3.7, 20.0])
    sign = if answer_power == 1.0 and rng.chance(0.3) { -1.0 } else { 1.0 }
    Variable {
      name,
      coefficient: sign * pick(edit rng, [0.1, 1.0, 2.5]),
      power: pick(edit rng, [1.0, 1.0, 2.0, -1.0, 0.5]),
      low,
      high: (low * pick(edit rng, [1.1, 2.0, 7.0, 50.0])).round_to(4),
    }
  })

  Invented { is_product, answer_power, variables, paper: if rng.chance(0.5) { "A5" } else { "A4" } }
}

// Brings in steeper powers, and ranges that are negative, touch zero or cross it, as the rules
// allow.
fn Invented.vary_terms(edit self, edit rng: random.Rng) {
  may_have_zero = not @is_product or @variables.size == 1 and @answer_power == 1.0
  for edit v in @variables {
    v.power = pick(edit rng, [v.power, v.power, -2.0, 3.0])
    if v.power != 0.5 and rng.chance(0.3) { (v.low, v.high) = (-v.high, -v.low) }
    if may_have_zero and v.power > 0.0 and rng.chance(0.5) {
      end = if v.power % 2.0 == 1.0 { pick(edit rng, [0.0, -0.25, -1.0]) } else { 0.0 }
      if v.high > 0.0 { v.low = end * v.high + 0.0 } else { v.high = end * v.low + 0.0 }
    }
  }

  if not @is_product { @constant = pick(edit rng, [0.0, 0.6, -30.0]) }

  // An answer that has a power needs a right side that's mostly positive.
  middle = @side(@values_along(0.5))
  if @answer_power != 1.0 and middle <= 0.0 {
    if @is_product { @variables[0].coefficient *= -1.0 } else { @constant -= 2.0 * middle - 1e-3 }
  }
}

// The range may leave out the low answers, the high ones or both, or reach beyond them.
fn Invented.limit_answer(edit self, edit rng: random.Rng) {
  var answers = List<F64>()
  while answers.size < 40 {
    values = Map.of(@variables, v => (v.name, @value_along(v, rng.float())))
    if @answer(values) is some(answer) { answers.push(answer) }
  }

  sorted = answers.sorted_by(answer => answer)
  beyond = 2.0 * sorted[39] - sorted[20]
  (low, high) =
    [(sorted[5], sorted[34]), (sorted[0], sorted[22]), (sorted[17], beyond)][rng.below(3)]
  @answer_range = (shortened(low, high - low), shortened(high, high - low))
}

// An end is labeled with all of its digits, and an engineer wouldn't write 17.
fn shortened(end: F64, width: F64) -> F64 {
  numbers.round(end, min(numbers.decade(end), numbers.decade(width)) - 2, :nearest)
}

// A refusal names the tightest tolerance that the card can hold, so this asks for just that.
pub fn Invented.ask_for_best_tolerance(edit self, is_percent: Bool) {
  @tolerance = Margin { amount: 1e-200, is_percent }
  reason = { @picture() } catch Problem(problem) { problem.message }
  if is_percent and reason.starts_with("y can be zero") {
    return @ask_for_best_tolerance(is_percent: false)
  }

  offer = reason.cut_text("holds only ±").1 else fail Problem { message: reason }
  @tolerance = Margin {
    amount: printed_number(offer.cut(',').0.trim_suffix("\u{a0}%")),
    is_percent,
  }
}

pub fn Invented.text(self) -> Text {
  var right = @variables.map(v => v.text()).join(if @is_product { " * " } else { " + " })
  if @constant != 0.0 { right += " + {@constant}" }

  var lines: List<Text> = ["title: Test", "formula: y^{@answer_power} = {right}", "card: {@paper}"]
  for v in @variables { lines.push("{v.name}: {v.low} to {v.high} mmol/L") }
  if @answer_range is some((low, high)) { lines.push("y: {low} to {high}") }
  if @example is some(values) {
    lines.push("example: {values.map((name, value) => "{name} = {value}").join(", ")}")
  }

  if @tolerance is some(margin) {
    lines.push("tolerance: {margin.amount}{if margin.is_percent { "%" } else { "" }}")
  }

  for mark in @marks {
    lines.push("mark {mark.quantity}: {mark.value}, {mark.name}")
  }

  lines.join("\n")
}

pub fn Invented.picture(self) -> Text { picture_of(@text()) }

pub fn picture_of(text: Str) -> Text { svg.draw(card.make(description.parse(text))) }

fn Invented.side(self, values: Values) -> F64 {
  var total = if @is_product { 1.0 } else { @constant }
  for v in @variables {
    term = v.coefficient * v.base(value_of(v.name, values)).pow(v.power)
    total = if @is_product { total * term } else { total + term }
  }

  total
}

// It's none if there's no answer, or it's outside the answer's range.
pub fn Invented.answer(self, values: Values) -> F64? {
  side = @side(values)
  if @answer_power != 1.0 and side <= 0.0 { return none }

  answer = side.pow(1.0 / @answer_power)
  if @answer_range is some((low, high)) and not (low <= answer <= high) { none } else { answer }
}

// One variable alone counts as a product if it's an exponential, or a power whose range lacks zero.
fn Invented.is_logarithmic(self) -> Bool {
  [v] = @variables else return @is_product
  @constant == 0.0
    and if v.bend is some(bend) {
      bend is :growth | :arrhenius
    } else {
      not (v.low <= 0.0 <= v.high)
    }
}

// What distance along this quantity's scale has to be in proportion to.
pub fn Invented.spacing(self, name: Str, value: F64) -> F64 {
  variable = @variables.first_where(v => v.name == name)
  base = variable?.base(value) else value
  if @is_logarithmic() { base.abs().ln() } else { base.pow(variable?.power else @answer_power) }
}

// Heights are printed to 0.01 mm, so two that should agree can differ by that much.
pub const rounding_mm = 0.0101

// Where a value belongs on a scale, going by the scale's ends and the formula alone.
pub fn true_height(described: Invented, scale: Line, value: F64) -> F64 {
  (first, last) = (scale.ticks[0], scale.ticks[scale.ticks.size - 1])
  [low, high, level] = [first.0, last.0, value].map(each => described.spacing(scale.name, each))
    else panic("three values")
  first.1 + (last.1 - first.1) * (level - low) / (high - low)
}

pub fn true_settings(described: Invented, sheet: Sheet, values: Values) -> List<F64> {
  sheet.settings.map(scale => true_height(described, scale, value_of(scale.name, values)))
}

// The value that's this far along the variable's scale.
fn Invented.value_along(self, v: Variable, fraction: F64) -> F64 {
  if v.bend is not none {
    (start, end) = (@spacing(v.name, v.low), @spacing(v.name, v.high))
    var low = v.low, high = v.high
    for _ in 0..30 {
      middle = (low + high) / 2.0
      if (@spacing(v.name, middle) - start) / (end - start) < fraction {
        low = middle
      } else {
        high = middle
      }
    }

    return low
  }

  if @is_logarithmic() {
    return (v.low * (v.high / v.low).pow(fraction)).clamp(v.low, v.high)
  }

  raised = (1.0 - fraction) * v.low.pow(v.power) + fraction * v.high.pow(v.power)
  sign = if v.low < 0.0 < v.high { raised } else { v.low + v.high }
  raised.abs().pow(1.0 / v.power).copysign(sign).clamp(v.low, v.high)
}

fn Invented.values_along(self, fraction: F64) -> Values {
  Map.of(@variables, v => (v.name, @value_along(v, fraction)))
}

// Every combination of the ranges' ends.
pub fn Invented.corners(self) -> List<Values> {
  List.filled_by(1 << @variables.size, bits => {
    var values = Values()
    for index, v in @variables {
      values[v.name] = if ((bits >> index) & 1) == 0 { v.low } else { v.high }
    }

    values
  })
}

// Values that have an answer. Each is spread evenly along its scale or else over its range, which
// on a steep scale crowds them at one end.
pub fn Invented.draw_values(self, edit rng: random.Rng) -> Values {
  loop {
    values = Map.of(@variables, v => {
      fraction = rng.float()
      by_value = v.low + fraction * (v.high - v.low)
      (v.name, if rng.chance(0.5) { by_value } else { @value_along(v, fraction) })
    })

    if @answer(values) is not none { return values }
  }
}

// Moves a setting toward one end of every range until it gives this answer, if it ever does.
pub fn Invented.values_giving(self, answer: F64, start: Values) -> Values? {
  wanted = answer.pow(@answer_power)
  way = if @side(start) < wanted { 1.0 } else { -1.0 }
  end = try @corners().max_by(values => way * @side(values))
  if way * @side(end) < way * wanted { return none }

  var short = start, past = end
  for _ in 0..50 {
    middle =
      Map.of(@variables, v => (v.name, (value_of(v.name, short) + value_of(v.name, past)) / 2.0))
    if way * @side(middle) < way * wanted { short = middle } else { past = middle }
  }

  past
}

// A description that strains floating point. Most are refused.
pub fn extreme(seed: Int) -> Text {
  var rng = random.new(seed), terms = List<Text>(), ranges = ""
  powers = [1.0, 1.0, 1.0, 2.0, -1.0, 0.5, 3.0, -2.0, 1e-9, 1e-5, -0.01, 1.0000001, 25.0, -30.0]
  for name in ["a", "b", "c"][..seed % 3 + 1] {
    coefficient = pick(edit rng, [1.0, 1.0, 2.5, -1.0, 0.1, 1e-9, -1e9, 1e50])
    terms.push("{coefficient} * {name}^{pick(edit rng, powers)}")
    low = pick(edit rng, [1.0, 0.3, 20.0, 0.0, -5.0, 1e-90, 1e12, 123456.789])
    width = pick(edit rng, [1.0, 1.0, 9.0, 100.0, 1e40, 2e-10 * low.abs(), 1e-5 * low.abs()])
    ranges += "{name}: {low} to {low + width}\n"
  }

  if rng.chance(0.3) { ranges += "y: 0 to {pick(edit rng, [10.0, 1e40])}" }
  left = if rng.chance(0.3) { "y^{pick(edit rng, powers)}" } else { "y" }
  "formula: {left} = {terms.join(if rng.chance(0.5) { " * " } else { " + " })}\n{ranges}"
}

// Any expression in T, nested up to this deep.
pub fn tangle(edit rng: random.Rng, depth: Int) -> Text {
  if depth == 0 { return "T" }

  inner = tangle(edit rng, if rng.chance(0.7) { depth - 1 } else { 0 })
  constant = pick(edit rng, [0.02, 0.1, 0.7, 1.0, 2.0, 3.0, 4.0, 20.0, 273.15])
  operator = ["+", "-", "*", "/"][rng.below(4)]
  match rng.below(10) {
    0..=2 => "({inner} {operator} {tangle(edit rng, rng.below(depth))})"
    3 | 4 => "({inner} {operator} {constant})"
    5 => "({constant} {operator} {inner})"
    6 => "({inner}^{pick(edit rng, [2.0, 3.0, -1.0, -2.0, 1.5, 0.38])})"
    7 => "({constant}^{inner})"
    else => "{["sqrt", "ln", "log", "exp"][rng.below(4)]}({inner})"
  }
}

test "the descriptions have every kind of range and every optional line" {
  set_time_limit(120s)
  all = List.filled_by(seeds, seed => invent(seed))
  variables = all.flat_map(invented => invented.variables)
  counts = [
    variables.count(v => v.high < 0.0),
    variables.count(v => v.low == 0.0),
    variables.count(v => v.high == 0.0),
    variables.count(v => v.low < 0.0 < v.high),
    all.count(invented => invented.answer_range is not none),
    all.count(invented => invented.example is not none),
    all.count(invented => invented.tolerance?.is_percent == true),
    all.count(invented => invented.tolerance?.is_percent == false),
    all.count(invented => invented.paper == "A6"),
  ]
  expect counts.all(count => count >= 5)
}
