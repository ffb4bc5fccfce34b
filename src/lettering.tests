import ./font

test "no character prints wider than its estimate, in any style" {
  style = each(Style.all)
  too_wide =
    font.widths.keys().filter(c => font.printed_width("{c}", style) > style.width_of("{c}"))
  expect font.widths.size == 668 and too_wide == []
}

// Arial and later versions of Liberation Sans have these, which weren't measured. Each is at least
// as wide as the letters that it's made of.
test "the estimate covers a wide letter with an accent or a tail, or two letters in one" {
  (letter, parts) = each(
    ("Ǣ", "Æ"),
    ("ǣ", "æ"),
    ("Ṁ", "M"),
    ("Ẇ", "W"),
    ("ḿ", "m"),
    ("Җ", "Ж"),
    ("Ӂ", "Ж"),
    ("Ӕ", "Æ"),
    ("Ѹ", "Оу"),
    ("Ǆ", "DŽ"),
    ("Ǌ", "NJ"),
    ("ʣ", "dz"),
    ("ᾯ", "Ώ"),
    ("₨", "Rs"),
    ("Ꜳ", "AA"),
    ("ﬃ", "ffi"),
    ("\u{2003}", "—"),
    ("⸻", "———"),
  )
  style = each(Style.all)
  expect font.printed_width(parts, style) <= style.width_of(letter)
}
