// A formula that parallel scales can solve, with an axis for each of its quantities.
import ./axis { Axis, Curve, Range }
import ./expression { Equation }
import ./numbers
import ./parts { Part }
import ./problem { beyond_arithmetic, refuse, too_little_variation }
import ./terms { Factor, Term }

pub const max_inputs = 5
const min_variation = 1e-10  // As a fraction of a quantity's size.

// What the engineer says about a quantity. Only the answer may go without a range.
pub data Entry { name: Text, range: Range?, unit: Text = "", description: Text = "" }

// A value that the engineer has named, such as "acetate" at 4.76. The card shows it with a pointer.
pub data Mark { value: F64, name: Text }

pub data Quantity {
  name: Text,
  unit: Text,
  description: Text,
  axis: Axis,
  marks: List<Mark> = [],  // From the lowest value to the highest.
}

pub type Inputs = List<Quantity> where 1 <= it.size <= max_inputs

pub type Formula {
  pub readonly equation: Equation,
  pub readonly inputs: Inputs,
  pub readonly answer: Quantity,
  pub readonly is_product: Bool,
  pub readonly constant: F64,  // The answer's level is this plus the sum of the inputs' levels.
  left: LeftSide,
}

// The left side of the equation is coefficient × answer^power. `has_power` is true of sqrt(y^2)
// too, though its power comes to 1.
data LeftSide { name: Text, coefficient: F64, power: F64, has_power: Bool }

pub fn Formula.new(equation: Equation, entries: [Entry]) -> Formula {
  check_names(equation, entries)
  left = left_side(equation)
  expanded = terms.expand(equation.right, typical_values(entries))
  for term in expanded { check_constants(term) }
  right = terms.gather(expanded)
  for term in right { check_effect(term) }

  var inputs = List<Quantity>()
  is_product = is_product_of_parts(right, entries)
  for term in right {
    for factor in term.factors {
      inputs.push(input_quantity(entry_for(factor.name, entries), term, factor, is_product))
    }
  }

  constant = if is_product {
    right[0].coefficient.abs().ln() - left.coefficient.abs().ln()
  } else {
    right.filter(term => term.factors.is_empty()).sum(term => term.coefficient)
  }

  if not is_product { check_cancellation(left.name, right, inputs) }

  entry = entry_for(left.name, entries)
  curve: Curve = if is_product {
    :logarithm(left.power)
  } else {
    :power(left.coefficient, left.power)
  }

  axis = answer_axis(entry, curve, possible_answers(equation, left, inputs, entry))
  answer = Quantity { name: entry.name, unit: entry.unit, description: entry.description, axis }
  Formula { equation, inputs, answer, is_product, constant, left }
}

// Gives a quantity its marks, which may be in any order.
pub fn Formula.set_marks(edit self, name: Str, marks: [Mark]) {
  if name == @answer.name { return @answer.set_marks(marks) }

  at = @inputs.find_where(input => input.name == name)
    else fail refuse("{name} has a mark, but isn't in the formula")
  @inputs[at].set_marks(marks)
}

fn Quantity.set_marks(edit self, marks: [Mark]) {
  range = @axis.range
  if marks.first_where(mark => not range.has(mark.value)) is some(mark) {
    ends = "{numbers.show(range.low)} to {numbers.show(range.high)}"
    fail refuse("the mark '{mark.name}' is off the scale of {@name}, which runs from {ends}")
  }

  @marks = marks.sorted_by(mark => (mark.value, mark.name[..]))
}

// Computes the answer from the equation as it was written, given a value for each input. It's none
// if the answer isn't on its scale.
pub fn Formula.answer_for(self, values: [F64]) -> F64? {
  side = right_side(@equation, @left, @inputs, values)
  if @left.has_power and side < 0.0 { return none }

  answer = side.pow(1.0 / @left.power)
  if @answer.axis.nearly_has(answer) { answer } else { none }
}

// Whether some of the inputs' values give no answer on its scale.
pub fn Formula.can_miss_scale(self) -> Bool {
  [0.0, 1.0].any(end => @answer_for(@inputs.map(input => input.axis.value_along(end))) is none)
}

// The width of the levels that the inputs cover together.
pub fn Formula.span(self) -> F64 { span_of(@inputs) }

fn span_of(inputs: [Quantity]) -> F64 { inputs.sum(input => input.axis.levels().width()) }

// How far along its axis every input has to be for the answer to be this far along its own.
pub fn Formula.input_fraction(self, answer_fraction: F64) -> F64 {
  lowest = @constant + @inputs.sum(input => input.axis.levels().low)
  (@answer.axis.levels().at(answer_fraction) - lowest) / @span()
}

pub fn Formula.by_name(self, values: [F64]) -> Map<Text, F64> { name_values(@inputs, values) }

fn name_values(inputs: [Quantity], values: [F64]) -> Map<Text, F64> {
  Map.of_pairs(List.filled_by(inputs.size, index => (inputs[index].name, values[index])))
}

// The value of answer^power.
fn right_side(equation: Equation, left: LeftSide, inputs: [Quantity], values: [F64]) -> F64 {
  by_name = name_values(inputs, values)
  equation.right.evaluate_charted(name => by_name.get(name) else panic("every input has a value"))
    / left.coefficient
}

fn check_names(equation: Equation, entries: [Entry]) {
  known = Set.of(equation.right.names())
  if not (1 <= known.size <= max_inputs) {
    fail refuse("the right side needs 1 to {max_inputs} quantities, and has {known.size}")
  }

  var names = Set<Text>()
  for name in equation.left.names() + known.keys() {
    if names.has(name) {
      fail refuse("{name} has one scale, so it can be in the formula only once")
    }

    names.add(name)
  }

  for entry in entries {
    if not names.has(entry.name) { fail refuse("{entry.name} isn't in the formula") }
  }
}

fn typical_values(entries: [Entry]) -> Map<Text, F64> {
  Map.of_pairs(entries.filter_map(entry => entry.range.map(range => (entry.name, range.at(0.5)))))
}

fn left_side(equation: Equation) -> LeftSide {
  left = terms.expand(equation.left, Map())
  if left is [term] and term.factors is [factor] and factor.form is :plain(power, is_under_root) {
    check_constants(term)
    check_effect(term)
    return LeftSide {
      name: factor.name,
      coefficient: term.coefficient,
      power,
      has_power: power != 1.0 or is_under_root,
    }
  }

  fail refuse("the left side has to be the answer or a power of it, such as R, 1/R or c^2")
}

fn check_constants(term: Term) {
  has_endless_power =
    term.factors.any(factor => factor.form is :plain(power, _) and not power.is_finite())
  if has_endless_power or not term.coefficient.is_finite() {
    fail refuse("a constant in the formula isn't a finite number")
  }
}

fn check_effect(term: Term) {
  for factor in term.factors {
    if term.coefficient == 0.0 or (factor.form is :plain(power, _) and power == 0.0) {
      fail refuse("{factor.name} has no effect in the formula")
    }
  }
}

// One part alone is both a sum and a product. It's a product if it's an exponential, or a plain
// power whose range doesn't have zero.
fn is_product_of_parts(right: [Term], entries: [Entry]) -> Bool {
  if right is [term] {
    [factor] = term.factors else return true
    return match factor.form {
      :plain(_, _) => not (entry_for(factor.name, entries).range is some(range) and range.has(0.0))
      :exponential => true
      :other => false
    }
  }

  if right.any(term => term.factors.size > 1) {
    fail refuse(
      "the formula mixes a sum with a product of quantities, and has to be one or the other"
    )
  }

  false
}

fn entry_for(name: Str, entries: [Entry]) -> Entry {
  entries.first_where(entry => entry.name == name) else Entry { name, range: none }
}

fn input_quantity(entry: Entry, term: Term, factor: Factor, is_product: Bool) -> Quantity {
  name = entry.name
  range = entry.range else fail refuse("{name} needs a range, as in '{name}: 1 to 10'")
  curve: Curve = match factor.form {
    :plain(power, is_under_root) => {
      check_plain_range(name, range, power, is_under_root, is_product)
      if is_product { :logarithm(power) } else { :power(term.coefficient, power) }
    }
    :exponential | :other => {
      part = if is_product { factor.expression } else { term.expression() }
      :part(Frozen.of(Part.new(name, part, range, is_factor: is_product)))
    }
  }

  axis = Axis { curve, range }
  check_precision(name, axis)
  Quantity { name, unit: entry.unit, description: entry.description, axis }
}

fn check_plain_range(name: Str, range: Range, power: F64, is_under_root: Bool, is_factor: Bool) {
  if range.has(0.0) and (is_factor or power < 0.0) {
    fail refuse("{name} multiplies or divides, so its range can't include zero")
  }

  if range.low < 0.0 and is_under_root {
    fail refuse("{name} has a fractional power, so its range can't be negative")
  }

  if range.low < 0.0 < range.high and power.floor_mod(2.0) == 0.0 {
    fail refuse("{name} has an even power, so its range can't cross zero")
  }
}

// An answer that has a power is taken to be positive. The range is infinite at a pole.
fn possible_answers(equation: Equation, left: LeftSide, inputs: [Quantity], entry: Entry) -> Range {
  bottom = right_side(equation, left, inputs, inputs.map(input => input.axis.value_along(0.0)))
  top = right_side(equation, left, inputs, inputs.map(input => input.axis.value_along(1.0)))
  if not bottom.is_finite() or not top.is_finite() { fail beyond_arithmetic(left.name) }

  side = Range.between(bottom, top)
  if not left.has_power { return side }
  if side.high <= 0.0 {
    fail refuse("{left.name} has a power, so the formula has to make it positive")
  }

  if entry.range is some(wanted) and wanted.high <= 0.0 {
    fail refuse(
      "{left.name} has a power, so it's taken to be positive, and its range has to reach above zero"
    )
  }

  if entry.range is none and (side.low < 0.0 or (side.low == 0.0 and left.power < 0.0)) {
    fail refuse("some values give no positive {left.name}, so it needs a range of its own")
  }

  lowest = if side.low > 0.0 { side.low } else { 0.0 }
  Range.between(lowest.pow(1.0 / left.power), side.high.pow(1.0 / left.power))
}

fn answer_axis(entry: Entry, curve: Curve, possible: Range) -> Axis {
  exact = Axis { curve, range: limited_by(entry, possible) }
  check_precision(entry.name, exact)
  Axis { curve, range: limited_by(entry, exact.with_round_ends().range) }
}

fn limited_by(entry: Entry, range: Range) -> Range {
  wanted = entry.range else return range
  overlap = Range { low: max(range.low, wanted.low), high: min(range.high, wanted.high) }
  if overlap.low >= overlap.high {
    fail refuse("the formula never gives {entry.name} in its range")
  }

  overlap
}

// These bounds keep ticks and positions well within what floating point can tell apart.
fn check_precision(name: Str, axis: Axis) {
  levels = axis.levels()
  if not (1e-100 <= axis.range.magnitude() <= 1e100 and 1e-100 <= levels.magnitude() <= 1e100) {
    fail beyond_arithmetic(name)
  }

  if [axis.range, levels].any(range => range.width() <= min_variation * range.magnitude()) {
    fail too_little_variation(name)
  }
}

// Large terms that cancel would leave an answer that's only rounding noise.
fn check_cancellation(name: Str, right: [Term], inputs: [Quantity]) {
  constants = right.filter(term => term.factors.is_empty()).sum(term => term.coefficient.abs())
  magnitude = constants + inputs.sum(input => input.axis.levels().magnitude())
  if span_of(inputs) <= min_variation * magnitude { fail too_little_variation(name) }
}
