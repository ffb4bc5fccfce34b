// Numbers as people write and read them.

// Reads a finite number.
pub fn parse(text: Str) -> F64? {
  value = try text.replace("−", "-").to_float()
  if value.is_finite() { value } else { none }
}

const raised_digits: List<Text> = ["⁰", "¹", "²", "³", "⁴", "⁵", "⁶", "⁷", "⁸", "⁹"]

// Raises a whole number. Any other text has no raised form.
pub fn superscript(text: Str) -> Text? {
  var raised = ""
  for c in text.chars {
    raised += if c is '-' | '−' { "⁻" } else { raised_digits[Int(try c.to_digit(10))] }
  }

  raised
}

expect parse("−1.5e3") == -1500.0
expect parse("1e999") is none and parse("nan") is none and parse("") is none
expect superscript("-12") == "⁻¹²" and superscript("0.5") is none
