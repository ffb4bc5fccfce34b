// How the picture itself is written. What a reader gets from it is tested in the printed_ files.
import ./invented { picture_of }
import ./printed_text { frames }
import ./reader { attribute, content, sections }
import ./samples

test "the card has its title, its formula and each scale's own unit, and prints at its true size" {
  picture = picture_of("title: Rotor\n{samples.rotor}\ncard: 90 x 140")
  header = sections(sections(picture, `<g class="header">`, "</g>")[0], "<text", "</text>")
  expect header.map(row => content(row)) == ["Rotor", "RCF = 1.118e-5 × r × N²"]

  headings = reader.scale_groups(picture).map(group => {
    sections(group, "<text", "</text>")[..2].map(element => content(element)).join(" in ")
  })

  expect headings == ["r in cm", "N in rpm", "RCF in × g"]

  // The errors are worked out in millimeters, so the picture's units have to be those.
  expect picture.contains(` width="90mm" height="140mm" viewBox="0 0 90 140" `)
}

test "the engineer's words can't break the picture" {
  picture = picture_of("title: <script>&\u{1}\nformula: y = a\na: 1 to 2 \"/><b>, <i>")
  expect picture.contains("&lt;script&gt;&amp;")
  expect not ["<script", "<b>", "<i>", "\u{1}"].any(text => picture.contains(text))
}

test "a mark's name can't break the picture" {
  picture = picture_of("{samples.plain_sum}\nmark a: 1, </text><b>\u{1}\"")
  expect picture.contains("&lt;/text&gt;&lt;b&gt;") and not picture.contains("\u{1}")
}

test "the example's line passes behind a name, whose ground covers nothing else" {
  picture = picture_of("{samples.centrifuge}\nmark r: 10, the large rotor\nmark N: 3000, usual")
  above_example = picture.cut_text(`<g class="scale"`).1 else panic("no scale")
  expect not above_example.contains("stroke-dasharray")

  names = frames(above_example, (0.0, 0.0)).filter(text => text.is_mark)
  grounds = sections(above_example, "<rect", "/>")
  expect names.size == 2 and grounds.size == 2
  for index, ground in grounds {
    (name, x, y) = (names[index], attribute(ground, "x"), attribute(ground, "y"))
    expect x.is_near(name.left, 0.02) and (x + attribute(ground, "width")).is_near(name.right, 0.02)
    expect y.is_near(name.top, 0.15)
      and (y + attribute(ground, "height")).is_near(name.bottom, 0.02)
  }
}
