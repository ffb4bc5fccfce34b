# Reviews

## 2027-01-07, at dcf294f

### Tried
- 3,000 random descriptions with marks, of which 2,201 made cards. A separate reader followed each
  card's instructions from its SVG, at 60 settings on pointers and between ticks. No reading missed
  the tolerance, no mark was missing, and no chart text overlapped in Liberation Sans's widths.
- About 50 handbook and edge formulas, such as Steinhart–Hart, a type K thermocouple, Goff–Gratch,
  Davies and Wagner, and ranges that end just at a zero or a pole.
- Marks at ends, on one value, bunched, on a scale that's a point, and 2,000 on one card (1.1 s).
  Names with markup, colons, commas, control characters, loose accents and right-to-left text.
- Saving through links and pipes and to a full disk, a description cut short, and a card piped back
  in. Nothing panicked or was slow.

### Bugs, worst first

**1. A description that's piped in by name is saved over.**

    cp examples/buffer.txt d.txt
    cat d.txt | tmp/main /dev/stdin -o d.txt

- Right: exit 2, with d.txt kept, as happens without `/dev/stdin`. NOTES.md says that the card is
  never saved over its description, nor over a file with the same text as standard input.
- Seen: exit 0 and no message. d.txt holds the SVG, and the description is lost.
  `tmp/main <(cat d.txt) -o d.txt` does the same.

**2. Ranges that end at the answer's pole can get a card with a meaningless tolerance.** This finds
the third of three parallel resistors:

    formula: 1/c = 1/R - 1/a - 1/b
    R: 1 to 10
    a: 15 to 100
    b: 30 to 100

- Right: a refusal, since 1/10 − 1/15 − 1/30 is 0, and NOTES.md says that such an answer needs a
  range. With `a` and `b` both from 20, the command does say "some values give no positive c, so it
  needs a range of its own".
- Seen: exit 0. The c scale ends at "1.4×10¹⁷", and the card says "Expected reading error
  ±3.6×10¹⁷ %" and "Tolerance ±4.8×10¹⁷ %".

**3. An answer that's exactly zero under a root isn't always taken as zero.**

    formula: y = sqrt(0.49 - x^2)
    x: 0 to 0.7

- Right: y's scale runs from 0, since 0.7² is 0.49. README.md says that what's lost in rounding
  counts as zero, and that a mark may be at an end. `sqrt(0.09 - x^2)` up to 0.3 takes a mark at 0.
- Seen: the scale's end is labeled "7.5×10⁻⁹". With `example: x = 0.7`, the card says "x = 0.7 gives
  y ≈ 7.5×10⁻⁹". `mark y: 0, rim` is refused as "off the scale", even with `y: 0 to 0.7`.

Likewise, this is refused with "the example's answer is out of range", though its answer is 0. With
every number ten times as large, it gets a card that says "z ≈ 0".

    formula: z^2 = r^2 - x^2 - y^2
    r: 0.1 to 1
    x: 0 to 1
    y: 0 to 1
    z: 0 to 1
    example: r = 0.5, x = 0.3, y = 0.4

### For the owner to decide
- **Few names fit beside five known quantities.** examples/viscometer.txt is refused on its A5 card
  with four one-word marks: `d: 2, medium`, `Δρ: 6.8, steel`, `L: 0.1, short` and `w: 0.8, narrow`.
  This bears on the open question in NOTES.md.
- **Names can cost much accuracy, and the engineer isn't told that they did.** The card does state
  the larger error. On A6, `y = a + b` with `a: 0 to 100` and `b: 0 to 2` goes from ±0.42 to ±0.6
  with `mark a: 50, sodium dodecyl sulfate`. Of 2,000 random descriptions, seven had their error
  multiplied by 2.5 to 6.
- **The best arrangement wins only among those tried for the final space.** On one random card,
  taking a mark away raised the expected error from ±0.082 to ±0.099.
- **Without Helvetica, Arial or Liberation Sans, text can overlap,** as README.md warns. In DejaVu
  Sans's widths, it did on 5 of 455 cards.
- **`1.8e-5^2` is printed as "1.8e-5²",** which a reader could take for 1.8e-25. The scales are for
  the formula as it was typed.
