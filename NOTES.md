# Notes

## Rules that must always hold
1. A ruler laid as the card says, through ticks or pointers, gives the answer of the formula as it
   was written, within the tolerance on the card. That's so for someone who has only the labels and
   counts ticks, so the ticks between two neighboring labels are equal steps, beside an end too.
2. Every quantity has exactly one labeled scale, and turning lines are blank. No scale doubles back
   or has a hole: each place on it stands for just one value in its range.
3. The instructions name the scales in the order in which they're used.
4. The card shows the arrangement with the smallest reading error of those that were tried, and its
   expected error is that arrangement's.
5. No error on a card understates what a hand that's off by 0.2 mm does on the printed ticks, at any
   setting that it speaks of. The expected error speaks of every setting in the known quantities'
   ranges.
6. The example's dashed lines pass through the values in its sentence, and end at its answer.
7. Every mark in the description has a pointer, whose tip is on its own scale, just where its value
   belongs. A reader can tell which pointer a name belongs to.
8. The card can be read: no label covers another or falls off the edge. Any text that Helvetica,
   Arial or Liberation Sans can print fits, or is refused.
9. A formula that can't be charted is refused with the reason, and no file is written or harmed.
10. A description is never lost to its own card. However it arrives, a file that's the same byte for
    byte is kept, and the command exits with 2.
11. An answer that's exactly zero is treated as zero, whatever the size of the numbers that make it
    up. One that's only tiny keeps its value.

## Other rules

### Descriptions
- A quantity can't be named title, formula, example, tolerance, card, pi or sqrt.
- Numbers use a decimal point, and a comma inside one is refused. So is a space, as in
  `10 to 15 000 rpm`.
- After a range, a function of a number counts as more of the range with or without parentheses, as
  in `√3`. That goes for `cbrt`, `sin`, `cos`, `tan` and their inverses too. `log10`, `log(1/s)`,
  `10^9/L` and `(× 10^9/L)` are units.
- A card's side is at most 2000 mm, and the chart on it is at least 25 mm each way.

### Formulas
- If an answer has a power or a root, and some values don't make it positive, it needs a range.
- A plain power's range can't include zero in a product or a divisor, cross zero under an even
  power, or be negative under a fractional one. It's refused in those words, whatever the other
  parts are. A quantity that's written twice, as in `T * T`, isn't a plain power.
- The reason for refusing any other part says that it "has no value", "turns back" or "reaches
  zero", and gives the place to three digits. Dividing by zero is "has no value", and so is 0 to a
  power that varies and is 0 there.
- A root or a logarithm of a product is taken of each quantity's part, so it's refused if two are
  negative. A minus sign in the product goes to the part that needs it.
- `exp(a + b)` and `2^(a + b)` are mixtures, and are refused. `exp(a) * exp(b)` is a product.
- With one known quantity, a constant times one exponential is a product even if the exponential
  divides or has a constant power. So is `t = ln(2) / k`, a constant times a plain power.
- To stay within floating point, a quantity's largest size is between 1e-100 and 1e100, as is its
  term's, and it varies by more than one part in 1e10. A formula nests at most 64 deep. One that
  loses its digits when it's computed as written, such as `(a^1e-14)^1e14`, is refused, and so is
  a part that does.

### Scales and ticks
- A formula with one known quantity needs no ruler: its two scales are back to back on one line.
- A quantity with almost no effect still gets its scale, which may be a point with both ends
  labeled.
- The answer grows up the card. Its scale covers just the answers that can occur, even if a wider
  range is given, and each end is rounded outward by at most 2% of the length and 5% of its value.
- If the answer's range leaves out some results, the card says that a ruler that misses has no
  answer.
- A part that's nearly straight is ticked in even steps, and any other as an uneven scale is.
- Where an uneven scale would have more than 7 mm between ticks, it gets another label, though none
  below 1e-100. Next to an end, the gap can be up to 1.6 mm more.
- If the step onto an end differs from the others, the last tick before it is labeled. If that label
  has no room, the ticks there are left out or respaced, or the next label moves inward, whichever
  is roundest and loses at most a tenth more than the best. A lone tick halfway between an end and a
  label needn't be round.
- If a label is close to an end, the end's own label is moved outward, and its tick slants to meet
  it.
- An example between two ticks is drawn where its value belongs, and not in proportion.

### Errors
- Errors are percentages for a product or a negative power of the answer, and otherwise amounts,
  unless the tolerance is given the other way. They're rounded up to two digits. The tolerance is
  one figure for the whole card, and like the expected error is for the answer's worst end.
- The answer is in percent if its unit has `%`, "percent" or "per cent" in it. Even then,
  `tolerance: 2%` is a percentage, and `tolerance: 2` an amount.
- Where a card gives the error at the middle of the answer's scale, that's at the label nearest the
  middle of its length, or the lower of two that are equally near. It's "twice as good" by the
  figures as printed. The lower value comes first, and a middle that's the better end is given once.
- The error at a value is the most that the answer changes there, up or down the scale, for the slip
  that gives the main figure. It's the same kind of margin, worded and rounded in the same way.
- Losses between ticks that push the answer the same way are added as if one setting were at the
  worst place on every scale. Back-to-back scales add only those that face each other.
- If judging between ticks adds more than a quarter to the expected error, the card says that the
  figure is for where the scales are hardest to read.
- An answer whose whole range is narrower than the tolerance that it could hold is refused.

### Marks
- A mark's value has no unit after it. A comma between two digits is inside a number, so a name that
  starts with a digit needs a space before it.
- A mark on the answer goes by the ends of the printed scale, and not by the range that was given.
- A name's characters are counted as a person sees them. Two names are the same if they differ only
  in how an accent is encoded, but not if they differ in case. Two names may share a value.
- A pointer is a solid triangle on the side of the line that has no ticks, and a thin line joins it
  to its name. Names are level with their pointers, or else are moved apart, in the same order. They
  aren't shrunk, turned or broken into rows.
- The example's dashed lines pass behind a name, and are hidden there.
- On back-to-back scales, a pointer is among its own scale's ticks, and its line passes between the
  labels to a name beyond them. The labels move outward if many lines need the room, and the scales
  move off center if the names do.
- Names take up width, so marks can change the arrangement, and with it the errors on the card.
