// The sizes of the lettering, in millimeters, and how wide it runs.
import unicode

pub const font_family = "Helvetica, Arial, 'Liberation Sans', sans-serif"

pub table Style | size: F64 | is_bold: Bool {
  title         | 5.0       | true
  formula       | 3.8       | false
  name          | 3.8       | true
  unit          | 2.8       | false
  label         | 2.6       | false
  mark          | 2.6       | false
  body          | 3.0       | false
  strong        | 3.0       | true
}

// An SVG file can't measure its text, so this is an estimate that errs on the wide side, for each
// of the fonts above, upright or in italics.
pub fn Style.width_of(self, text: Str) -> F64 {
  ems = text.char_list().sum(c => {
    // These grow the most in bold.
    width_in_ems(c) + if @is_bold and c is ':' | 'f' | 'r' | 't' { 0.015 } else { 0.0 }
  })

  ems * @size * if @is_bold { 1.1 } else { 1.0 }
}

pub fn Style.widest(self, texts: [Text]) -> F64 {
  texts.map(text => @width_of(text)).max() else panic("there's some text")
}

const usual_width = 0.8

fn width_in_ems(c: Char) -> F64 {
  match c {
    ' ' | '\u{a0}' | '.' | ',' | ':' | '/' | 'i' | 'j' | 'l' | 'f' | 't' | 'I' => 0.29
    'r' | '(' | ')' | '-' => 0.34
    'm' | 'w' | 'M' | 'W' | '%' => 0.95
    'a'..='z' | '0'..='9' => 0.56
    '²' | '³' | '¹' | '⁰'..='⁻' | '°' => 0.45
    '=' | '+' | '≈' | '−' | '×' | '±' => 0.6
    _ if is_one_of("¼½¾⅛⅜⅝⅞℅∏æΉΎΜΦΨЂЋМЪЫтфшщњ", c) => 0.9
    _ if is_one_of("œЖШЩљ☼ƠỚỜỞỠỢƯỨỪỬỮỰ", c) => 0.95
    _ if is_one_of("@ÆŒЊ—―…‰™←→↔∟▬▲►▼◄\u{2003}", c) => 1.02
    _ if is_one_of("ЉЮ₧№☺☻", c) => 1.1
    _ if unicode.char_width(c) > 1 => 1.05
    else => rare_width_in_ems(c)
  }
}

fn is_one_of(chars: Str, c: Char) -> Bool { chars.chars.any(each => each == c) }

// The fonts differ by version in which of these they have, so the widths are generous.
fn rare_width_in_ems(c: Char) -> F64 {
  // A Greek capital's accents stand beside it, and others are above or below their letter.
  if c is '\u{1f00}'..='\u{1fff}' and not unicode.is_lower(c) or c is 'ϓ' { return 1.5 }
  if unicode.nfd("{c}").chars.first() is some(base) and base != c {
    return max(width_in_ems(base), usual_width)
  }

  match c {
    'ƒ' | 'Ґ' | 'ґ' | '€' | 'ℓ' => usual_width
    '\u{180}'..='\u{2af}' | '\u{1d00}'..='\u{1d9a}' | '\u{1efa}' => 1.5  // Latin and phonetic
    // More Latin
    '\u{2c60}'..='\u{2c7f}' | '\u{a720}'..='\u{a7ff}' | '\u{ab30}'..='\u{ab6f}' => 1.5
    '\u{460}'..='\u{52f}' | '\u{a640}'..='\u{a69f}' => 1.5  // Cyrillic
    '\u{370}'..='\u{377}' | '\u{3d6}'..='\u{3ef}' | '\u{3fa}' => 1.1  // Old Greek and Coptic
    '\u{531}'..='\u{587}' | '\u{10a0}'..='\u{10ff}' => 1.1  // Armenian and Georgian
    '\u{633}'..='\u{638}' | '\u{69a}'..='\u{6b4}' | '\u{6fa}'..='\u{6fb}' => 1.3  // Wide Arabic
    '\u{750}'..='\u{77f}' | '\u{8a0}'..='\u{8c8}' => 1.3  // More Arabic
    // Punctuation
    '\u{2031}' | '\u{203b}' | '\u{2042}'..='\u{2043}' | '\u{2047}'..='\u{2057}' => 1.8
    '\u{20a0}'..='\u{20c0}' | '\u{2100}'..='\u{218f}' | '\u{21d4}' => 1.5  // Signs and numerals
    '\u{2e3a}'..='\u{2e3b}' | '\u{fdf0}'..='\u{fdfc}' => 3.1  // Long dashes, and words as one sign
    '\u{fdfd}' => 12.0  // A whole phrase
    '\u{fb00}'..='\u{fdef}' | '\u{fe70}'..='\u{fefc}' | '\u{fffc}'..='\u{fffd}' => 1.6  // Ligatures
    else => usual_width
  }
}

expect Style.label.width_of("1000").is_near(4.0 * 0.556 * 2.6, 0.1)
expect Style.name.width_of("W") > 3.0 * Style.name.width_of("i")
