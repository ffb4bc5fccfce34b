// The sizes of the lettering, in millimeters, and how wide it runs.
import unicode

pub const font_family = "Helvetica, Arial, 'Liberation Sans', sans-serif"

pub table Style | size: F64 | is_bold: Bool {
  title         | 5.0       | true
  formula       | 3.8       | false
  name          | 3.8       | true
  unit          | 2.8       | false
  label         | 2.6       | false
  mark          | 2.6       | false
  body          | 3.0       | false
  strong        | 3.0       | true
}

// An SVG file can't measure its text, so this is an estimate that errs on the wide side.
pub fn Style.width_of(self, text: Str) -> F64 {
  ems = text.char_list().sum(c => width_in_ems(c))
  ems * @size * if @is_bold { 1.1 } else { 1.0 }
}

fn width_in_ems(c: Char) -> F64 {
  match c {
    ' ' | '\u{a0}' | '.' | ',' | ':' | '/' | 'i' | 'j' | 'l' | 'f' | 't' | 'I' => 0.29
    'r' | '(' | ')' | '-' => 0.34
    'm' | 'w' | 'M' | 'W' | '%' | '@' => 0.95
    'a'..='z' | '0'..='9' => 0.56
    '²' | '³' | '¹' | '⁰'..='⁻' | '°' => 0.45
    '=' | '+' | '≈' | '−' | '×' | '±' => 0.6
    else => if unicode.char_width(c) > 1 { 1.05 } else { 0.8 }
  }
}

expect Style.label.width_of("1000").is_near(4.0 * 0.556 * 2.6, 0.1)
expect Style.name.width_of("W") > 3.0 * Style.name.width_of("i")
