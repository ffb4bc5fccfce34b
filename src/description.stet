// Reads the engineer's description of a card, which is lines of "key: value".
import unicode
import ./axis { Range }
import ./expression { Equation, parse_equation }
import ./formula { Entry, Formula, Mark }
import ./numbers
import ./problem { Problem, refuse }
import ./units

// The card's size in millimeters.
pub data Paper { width: F64, height: F64 }

// How far a reading may be off: by a percentage, or by an amount in the answer's unit.
pub data Margin { amount: F64, is_percent: Bool }

pub data Description {
  title: Text,
  formula: Formula,
  example: List<F64>?,  // It has a value for each of the formula's inputs.
  tolerance: Margin?,
  paper: Paper,
}

// The lines that have been read so far.
data Draft {
  title: Text = "",
  equation: Equation? = none,
  entries: List<Entry> = [],
  marks: Map<Text, Map<Text, Mark>> = Map(),  // By quantity, and then by name.
  example: Map<Text, F64>? = none,
  tolerance: Margin? = none,
  paper: Paper = Paper { width: 148.0, height: 210.0 },
}

// The number of ticks grows with the card, so it can't be endless.
const max_side_mm = 2000.0

const max_name_length = 24

pub fn parse(text: Str) -> Description {
  var draft = Draft {}, keys = Set<Text>()
  for index, line in text.trim_prefix("\u{feff}").lines() {
    if line.is_blank() or line.trim().starts_with("#") { continue }
    {
      (key, some(value)) = line.cut(':') else fail refuse("expected a name, a colon and a value")
      if marked_quantity(key) is some(quantity) {
        draft.add_mark(quantity, parse_mark(value))
      } else {
        if keys.has(key.trim()) { fail refuse("{key.trim()} is given twice") }
        keys.add(key.trim())
        draft.read(key.trim(), value.trim())
      }
    } catch Problem(problem) {
      fail refuse("line {index + 1}: {problem.message}")
    }
  }

  equation = draft.equation else fail refuse("there's no line such as 'formula: y = a * b^2'")
  var parsed = Formula.new(equation, draft.entries)
  for quantity, marks in draft.marks { parsed.set_marks(quantity, marks.values()) }
  example = if draft.example is some(values) { some(example_values(parsed, values)) } else { none }
  Description {
    title: draft.title,
    formula: parsed,
    example,
    tolerance: draft.tolerance,
    paper: draft.paper,
  }
}

// Any other key is the name of a quantity.
type Keyword = title | formula | example | tolerance | card

fn Draft.read(edit self, key: Str, value: Str) {
  keyword = Keyword.from_name(key) else return @entries.push(parse_entry(key, value))
  match keyword {
    :title => @title = value
    :formula => @equation = parse_formula(value)
    :example => @example = parse_example(value)
    :tolerance => @tolerance = parse_margin(value)
    :card => @paper = parse_paper(value)
  }
}

// The quantity in a key such as "mark pKa". The word alone is a quantity's name.
fn marked_quantity(key: Str) -> Text? {
  words = key.words().list()
  if words is ["mark", _, ..] { words[1..].join(" ") } else { none }
}

// Reads "4.76, acetate".
fn parse_mark(text: Str) -> Mark {
  (number, rest) = cut_at_comma(text)
  name = unicode.trim(rest)
  if name.is_empty() {
    fail refuse("a mark needs a name, after its value and a comma")
  }

  if unicode.grapheme_count(name) > max_name_length {
    fail refuse("'{name}' is too long, as a mark's name has at most {max_name_length} characters")
  }

  Mark { value: parse_number(number), name }
}

fn Draft.add_mark(edit self, quantity: Str, mark: Mark) {
  edit marks = @marks.get_or_insert(quantity, Map())

  // An accent looks the same however it's encoded.
  key = unicode.nfc(mark.name)
  if marks.has(key) { fail refuse("{quantity} has the mark '{mark.name}' twice") }
  marks[key] = mark
}

fn parse_formula(text: Str) -> Equation {
  equation = parse_equation(text)
  for name in equation.left.names() + equation.right.names() {
    if Keyword.from_name(name) is not none {
      fail refuse("{name} starts a line of its own, so a quantity needs another name")
    }
  }

  equation
}

// Reads "4 to 20 cm, rotor radius". Each of the three parts may be missing.
fn parse_entry(name: Str, text: Str) -> Entry {
  (head, after_comma) = cut_at_comma(text)
  description = after_comma.trim()
  words = head.words().list()
  if words is [low, "to", high, ..] {
    range = Range { low: parse_number(low), high: parse_number(high) }
    if range.low >= range.high { fail refuse("a range has to go from low to high") }

    unit = words[3..].join(" ")
    if units.looks_like_more_of_range(unit) {
      fail refuse(
        "'{unit}' looks like more of the range, so write a number as 15000 or 1.5e4, or put a unit in parentheses"
      )
    }

    return Entry { name, range, unit, description }
  }

  // A mistyped range mustn't end up on the card as a unit.
  if units.looks_like_range(head) { fail refuse("expected a range such as '1 to 10'") }

  Entry { name, range: none, unit: head.trim(), description }
}

// What's before the first comma, and what's after it, if anything.
fn cut_at_comma(text: Str) -> (Str, Str) {
  (head, tail) = text.cut(',')
  after_comma = tail else ""
  if head.bytes.last() is some('0'..='9') and after_comma.get(0) is some('0'..='9') {
    fail refuse("a number can't have a comma in it")
  }

  (head, after_comma)
}

fn parse_number(text: Str) -> F64 {
  numbers.parse(text.trim()) else fail refuse("'{text.trim()}' isn't a number")
}

fn parse_example(text: Str) -> Map<Text, F64> {
  var values = Map<Text, F64>()
  for part in text.split(',') {
    (name, some(value)) = part.cut('=') else fail refuse("expected values such as 'a = 1, b = 2'")
    if values.has(name.trim()) { fail refuse("{name.trim()} is given twice") }
    values[name.trim()] = parse_number(value)
  }

  values
}

fn example_values(parsed: Formula, by_name: Map<Text, F64>) -> List<F64> {
  for name, _ in by_name {
    if not parsed.inputs.any(input => input.name == name) {
      fail refuse("the example has {name}, which isn't on the formula's right side")
    }
  }

  values = parsed.inputs.map(input => {
    value = by_name.get(input.name) else fail refuse("the example has no value for {input.name}")
    if not input.axis.range.has(value) { fail refuse("the example's {input.name} is out of range") }
    value
  })

  if parsed.answer_for(values) is none { fail refuse("the example's answer is out of range") }
  values
}

fn parse_margin(text: Str) -> Margin {
  amount = parse_number(text.trim_suffix("%"))
  if amount <= 0.0 { fail refuse("the tolerance has to be above zero") }
  Margin { amount, is_percent: text.ends_with("%") }
}

fn parse_paper(text: Str) -> Paper {
  match text.lower_ascii() {
    "a4" => Paper { width: 210.0, height: 297.0 }
    "a5" => Paper { width: 148.0, height: 210.0 }
    "a6" => Paper { width: 105.0, height: 148.0 }
    else => {
      (width, some(height)) = text.trim_suffix("mm").cut('x')
        else fail refuse("expected A4, A5, A6 or a size such as '120 x 180 mm'")
      Paper { width: parse_side(width), height: parse_side(height) }
    }
  }
}

fn parse_side(text: Str) -> F64 {
  side = parse_number(text)
  if not (0.0 < side <= max_side_mm) {
    fail refuse("a card's side has to be above 0 and at most {max_side_mm} mm")
  }

  side
}
