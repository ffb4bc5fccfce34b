// Tells a unit from a mistyped range. A unit may be any text, so this is a guess, which goes by
// whether the text reads as arithmetic.
import unicode

// A formula can't use them all, but an engineer might at the end of a range.
const functions: List<Text> = [
  "√", "sqrt", "cbrt", "ln", "log", "exp", "sin", "cos", "tan", "asin", "acos", "atan",
]

// For the text after a range, as "000 rpm", "× 10^3 rpm" and "* pi rad" are after "10 to 15".
pub fn looks_like_more_of_range(unit: Str) -> Bool { continues_number(unit) or has_range_end(unit) }

// For the text of a quantity that has no range, as "10-500 g" and "up to 10" are.
pub fn looks_like_range(unit: Str) -> Bool {
  has_sign = unit.chars.first() is some(first) and is_sign(first)
  has_sign or starts_with_number(unit) or has_range_end(unit)
}

// As in "from 2 to 10" or "up to 10".
fn has_range_end(text: Str) -> Bool {
  words = text.words().list()
  words.find("to") is some(at) and words.get(at + 1) is some(next) and continues_number(next)
}

// The two are looked for apart, since an e can join digits to a number, but not a constant.
// Skipping it there would hide the function in "exp(1)", and find pi in "epi".
fn continues_number(text: Str) -> Bool { adds_constant(text) or adds_digits(text) }

// As "* pi" and "sqrt(3)" do.
fn adds_constant(text: Str) -> Bool {
  starts_with_constant(unicode.split_prefix_where(text, is_space_or_operator).1)
}

// As "000", "× 10^3" and "e3" do.
fn adds_digits(text: Str) -> Bool {
  (joiner, rest) = unicode.split_prefix_where(text, c => is_space_or_operator(c) or c is 'e' | 'E')
  if joiner.is_empty() { return starts_with_number(text) }

  // After an operator, even 10^9/L is taken as a number.
  rest.chars.first() is some(first) and is_numeral(first)
}

// Units such as 1/s and 10^9/L don't count.
fn starts_with_number(text: Str) -> Bool {
  match text.char_list() {
    ['1', '/', next, ..] => is_numeral(next)
    ['1', '0', '^' | '²' | '³' | '¹' | '⁰'..='⁻', ..] => false
    [first, ..] => is_numeral(first)
    [] => false
  }
}

// That's pi, or a function of a number, with or without parentheses.
fn starts_with_constant(text: Str) -> Bool {
  if is_pi(unicode.split_prefix_where(text, unicode.is_letter).0) { return true }

  functions.any(function => {
    after_name = text.strip_prefix(function) else return false

    // The digits in log10 are its base.
    rest = unicode.split_prefix_where(after_name, c => function == "log" and c.is_digit()).1
    argument = unicode.trim(rest)
    is_constant(argument.cut(if argument.starts_with("(") { ')' } else { ' ' }).0)
  })
}

// Whether the text has a number in it, and no letters but those of arithmetic.
fn is_constant(text: Str) -> Bool {
  words =
    unicode.split_where(text, c => not unicode.is_letter(c)).filter(word => not word.is_empty())
  (text.chars.any(is_numeral) or words.any(is_pi))
    and words.all(word => is_pi(word) or functions.has(word) or is_times_or_exponent(word))
}

fn is_pi(word: Str) -> Bool { word is "pi" | "π" }

// The letters in 2 x 3 and 1e3, in either case or in both.
fn is_times_or_exponent(word: Str) -> Bool { word is "x" | "X" | "xX" | "e" | "E" | "eE" }

fn is_numeral(c: Char) -> Bool { c is '0'..='9' | '¼'..='¾' | '⅐'..='⅞' }

// What can come before a number's first digit.
fn is_sign(c: Char) -> Bool {
  c is '.' | '+' | '-' | '−' | '–' | '±' | '~' | '<' | '>' | '≤' | '≥'
}

// After a number, a sign is an operator too.
fn is_space_or_operator(c: Char) -> Bool {
  c.is_space() or is_sign(c) or c is '×' | 'x' | 'X' | '*' | '·' | '⋅' | '/' | '÷' | '^'
}
