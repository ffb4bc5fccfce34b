# Reviews

## 2027-01-07, at dcf294f

### Tried
- 3,000 random descriptions with marks, of which 2,201 made cards. A separate reader followed each
  card's instructions from its SVG, at 60 settings on pointers and between ticks. No reading missed
  the tolerance, no mark was missing, and no chart text overlapped in Liberation Sans's widths.
- About 50 handbook and edge formulas, such as Steinhart–Hart, a type K thermocouple, Goff–Gratch,
  Davies and Wagner, and ranges that end just at a zero or a pole.
- Marks at ends, on one value, bunched, on a scale that's a point, and 2,000 on one card (1.1 s).
  Names with markup, colons, commas, control characters, loose accents and right-to-left text.
- Saving through links and pipes and to a full disk, a description cut short, and a card piped back
  in. Nothing panicked or was slow.

### Bugs, worst first

**1. A description that's piped in by name is saved over.**

    cp examples/buffer.txt d.txt
    cat d.txt | tmp/main /dev/stdin -o d.txt

- Right: exit 2, with d.txt kept, as happens without `/dev/stdin`. NOTES.md says that the card is
  never saved over its description, nor over a file with the same text as standard input.
- Seen: exit 0 and no message. d.txt holds the SVG, and the description is lost.
  `tmp/main <(cat d.txt) -o d.txt` does the same.

**2. Ranges that end at the answer's pole can get a card with a meaningless tolerance.** This finds
the third of three parallel resistors:

    formula: 1/c = 1/R - 1/a - 1/b
    R: 1 to 10
    a: 15 to 100
    b: 30 to 100

- Right: a refusal, since 1/10 − 1/15 − 1/30 is 0, and NOTES.md says that such an answer needs a
  range. With `a` and `b` both from 20, the command does say "some values give no positive c, so it
  needs a range of its own".
- Seen: exit 0. The c scale ends at "1.4×10¹⁷", and the card says "Expected reading error
  ±3.6×10¹⁷ %" and "Tolerance ±4.8×10¹⁷ %".

**3. An answer that's exactly zero under a root isn't always taken as zero.**

    formula: y = sqrt(0.49 - x^2)
    x: 0 to 0.7

- Right: y's scale runs from 0, since 0.7² is 0.49. README.md says that what's lost in rounding
  counts as zero, and that a mark may be at an end. `sqrt(0.09 - x^2)` up to 0.3 takes a mark at 0.
- Seen: the scale's end is labeled "7.5×10⁻⁹". With `example: x = 0.7`, the card says "x = 0.7 gives
  y ≈ 7.5×10⁻⁹". `mark y: 0, rim` is refused as "off the scale", even with `y: 0 to 0.7`.

Likewise, this is refused with "the example's answer is out of range", though its answer is 0. With
every number ten times as large, it gets a card that says "z ≈ 0".

    formula: z^2 = r^2 - x^2 - y^2
    r: 0.1 to 1
    x: 0 to 1
    y: 0 to 1
    z: 0 to 1
    example: r = 0.5, x = 0.3, y = 0.4

### For the owner to decide
- **Few names fit beside five known quantities.** examples/viscometer.txt is refused on its A5 card
  with four one-word marks: `d: 2, medium`, `Δρ: 6.8, steel`, `L: 0.1, short` and `w: 0.8, narrow`.
  This bears on the open question in NOTES.md.
- **Names can cost much accuracy, and the engineer isn't told that they did.** The card does state
  the larger error. On A6, `y = a + b` with `a: 0 to 100` and `b: 0 to 2` goes from ±0.42 to ±0.6
  with `mark a: 50, sodium dodecyl sulfate`. Of 2,000 random descriptions, seven had their error
  multiplied by 2.5 to 6.
- **The best arrangement wins only among those tried for the final space.** On one random card,
  taking a mark away raised the expected error from ±0.082 to ±0.099.
- **Without Helvetica, Arial or Liberation Sans, text can overlap,** as README.md warns. In DejaVu
  Sans's widths, it did on 5 of 455 cards.
- **`1.8e-5^2` is printed as "1.8e-5²",** which a reader could take for 1.8e-25. The scales are for
  the formula as it was typed.

## 2027-01-07, at 45050a7

The code is the same as at the last review, so its three bugs are still open.

### Tried
- 4,000 random descriptions without marks, of which 2,946 made cards. They had very narrow, huge,
  tiny and negative ranges, powers of the answer, answers with a range, and small cards.
  - Each got the same card or refusal from the build before marks (90a7354), and the same card with
    its lines shuffled.
  - No reading missed the tolerance, at 150 settings a card. Measured in Chromium with Liberation
    Sans, no text overlapped or left the card, the heading and the instructions included.
  - Each card took back its own tolerance, its example, marks at its answer's ends, and the
    tolerance that a refusal said it could hold.
- 8,000 random parts. The 4,292 that made cards were computed to 50 digits at over 300 values each.
  None had a hole or a turn, or missed its tolerance.
- 20,000 cards for 15 everyday formulas, read by someone who knows only the labels, and counts ticks.
- About 80 odd formulas, ranges and units, control characters in titles and units, hard links, and
  Windows line ends. Nothing panicked. Only a part with 1,000 terms or more took over two seconds
  (13 s, and 52 s for 5,000, on the largest card).

### Bugs, worst first

**1. A range that ends at `2 * pi` gets a card whose answers are off by a factor of π.**

    formula: s = r * θ
    r: 5 to 20 cm
    θ: 0.5 to 2 * pi rad
    s: cm
    example: r = 10, θ = 1

- Right: a refusal. NOTES.md says that a unit that looks like more of the range is refused, and
  `2 * 3.14` and `2*pi` both are.
- Seen: exit 0 and no message. The θ scale runs from 0.5 to 2, in units of "* pi rad". The card says
  "r = 10 cm, θ = 1 * pi rad gives s ≈ 10 cm", where that arc is 31.4 cm. `2 π` and `2 * sqrt(3)` do
  the same.

**2. If the unit is spelled "percent", an error in percentage points is called "percent".**

    formula: T = 100 * 10^-A
    A: 0 to 2
    T: percent
    tolerance: 5

- Right: "Tolerance ±5 percentage points", as with `T: %`. NOTES.md says that if the answer's unit is
  percent, the card says that or "% of the reading". With `tolerance: 5%`, this card does say the
  second.
- Seen: "Tolerance ±5 percent", and "Expected reading error ±0.89 percent". At T = 10, a reader can
  take the tolerance for ±0.5, where ±5 is meant. `per cent` does the same. A test in
  src/accuracy.tests accepts this wording, so if it's wanted, it's NOTES.md that has to change.

### For the owner to decide
- **Counting ticks next to a scale's end can give a wrong answer, beyond the tolerance.** This
  matters more than either bug. NOTES.md lets the step change onto an end, and README.md says that
  working out the step isn't tested.

      formula: y = a * (1 - exp(-t / 50))
      a: 500 to 800
      t: 15 to 400

  The t scale has five ticks and no label between 100 and 400, so they count as 150, 200, 250, 300
  and 350. They're really 120, 140, 160, 180 and 200, and the only hint is that the last is longer.
  A reader who sets a = 700 and t = 200 by counting gets 657, where the answer is 687. That's 4.3%
  off, on a card that says ±2.3 %. Likewise, for `V = a^3 - b^3` with `a: 5 to 40` and
  `b: 5 to 6`, the ticks between 5 and 20 count in steps of 2.5, but are 10, 12, 14, 16 and 18. Of
  the 20,000 cards, 1,553 had a stretch that counts in round steps, and wrongly. On 25, that alone
  broke the tolerance.
- **A taller card can be refused as too narrow.** Four of the 2,946 cards were, with 40 mm more
  height and the same width. This one fits on A6, but not with `card: 105 x 188`:

      formula: y = (m + 384000) * Vmax / exp(0.00011 * rho) * exp(0.059 * Δp)
      m: 18000 to 50000 mm
      Vmax: 0.17 to 0.27
      rho: 900 to 19000
      Δp: 28 to 62 mm
      y: 83600 to 2900000 mPa·s

- **Dividing twice hides a hole.** `y = a + 1 / (1 / T)` gets a card with `T: -1 to 2`, and an
  example at T = 0. The answers are those of `a + T`, so nobody is misled.
