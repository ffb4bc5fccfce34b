// Numbers as people write and read them.

// Reads a finite number.
pub fn parse(text: Str) -> F64? {
  value = try text.replace("−", "-").to_float()
  if value.is_finite() { value } else { none }
}

const raised_digits: List<Text> = ["⁰", "¹", "²", "³", "⁴", "⁵", "⁶", "⁷", "⁸", "⁹"]

// Raises a whole number. Any other text has no raised form.
pub fn superscript(text: Str) -> Text? {
  var raised = ""
  for c in text.chars {
    raised += if c is '-' | '−' { "⁻" } else { raised_digits[Int(try c.to_digit(10))] }
  }

  raised
}

// Prints every digit, with a power of ten if the zeros would be too many to count at a glance.
pub fn show(value: F64) -> Text {
  if value == 0.0 { return "0" }
  if value < 0.0 { return "−{show(-value)}" }
  if 1e-4 <= value < 1e6 { return value.without_exponent() }

  (digits, _) = decimal_digits(value)
  power = "10" + (superscript("{decade(value)}") else panic("an exponent is whole"))
  text = "{digits}"
  if digits == 1 { return power }
  if digits < 10 { "{text}×{power}" } else { "{text[..1]}.{text[1..]}×{power}" }
}

// The space doesn't break, so a number and its unit stay on one row.
pub fn with_unit(value: F64, unit: Str) -> Text {
  if unit.is_empty() { show(value) } else { "{show(value)}\u{a0}{unit}" }
}

// The digits of a finite number, and the power of ten to multiply them by.
pub fn decimal_digits(value: F64) -> (Int, Int) {
  value.decimal_digits() else panic("the number is finite")
}

// The power of ten of the leading digit, or 0 for zero.
pub fn decade(value: F64) -> Int {
  (digits, exponent) = decimal_digits(value.abs())
  exponent + "{digits}".size - 1
}

pub type Direction = down | nearest | up

// Rounds to a multiple of 10^place. This works on the decimal digits, so 0.3 stays 0.3.
pub fn round(value: F64, place: Int, direction: Direction) -> F64 {
  (digits, exponent) = decimal_digits(value)
  if exponent >= place { return value }

  // There are at most 17 digits, so any larger divisor would give the same result.
  divisor = Int(10).pow(min(place - exponent, 18))
  multiple = match direction {
    :down => digits.floor_div(divisor)
    :nearest => (digits + divisor / 2).floor_div(divisor)
    :up => -(-digits).floor_div(divisor)
  }

  F64.from_decimal(multiple, place)
}

// Rounds to this many significant digits.
pub fn round_to_digits(value: F64, digits: Int, direction: Direction) -> F64 {
  round(value, decade(value) + 1 - digits, direction)
}

expect parse("−1.5e3") == -1500.0
expect parse("1e999") is none and parse("nan") is none and parse("") is none
expect superscript("-12") == "⁻¹²" and superscript("0.5") is none

expect [0.0, -0.25, 120000.0, 1e6, 2e-5, -1.25e9].map(show).join(" ")
  == "0 −0.25 120000 10⁶ 2×10⁻⁵ −1.25×10⁹"

expect decade(999.9) == 2 and decade(1000.0) == 3 and decade(-0.03) == -2
expect round(0.3, -1, :up) == 0.3 and round(0.31, -1, :up) == 0.4 and round(1e-30, 0, :up) == 1.0
expect round(-12.5, 0, :down) == -13.0 and round(1006.2, 1, :nearest) == 1010.0
expect round_to_digits(1234.5, 3, :nearest) == 1230.0 and round_to_digits(0.0411, 2, :up) == 0.042
expect round_to_digits(-12.5, 1, :down) == -20.0 and round_to_digits(0.0, 2, :up) == 0.0
