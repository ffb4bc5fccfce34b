// How wide text really prints, from a font's own measurements.
import ./lettering { Style }

const measurements: [u8] = embed "../test/liberation_sans.txt"

// In ems.
pub data Widths { plain: F64, bold: F64 }

pub const widths = read_widths()

fn read_widths() -> Map<Char, Widths> {
  var found = Map<Char, Widths>()
  for line in measurements.utf8_lossy().lines().filter(each => not each.starts_with("#")) {
    words = line.words().list()
    first = words[0].parse_digits(16) else panic("a line starts with a code point")
    for index, pair in words[1..] {
      [plain, bold] = pair.split('/').map(part => (part.to_float() else panic("{part}")) / 1000.0)
        else panic("two widths")
      found[Char.of(u32(first + index)) else panic("a character")] = Widths { plain, bold }
    }
  }

  found
}

// In millimeters. A character that the font lacks counts for nothing.
pub fn printed_width(text: Str, style: Style) -> F64 {
  known = text.chars.filter_map(c => widths.get(c))
  style.size * known.sum(each => if style.is_bold { each.bold } else { each.plain })
}
