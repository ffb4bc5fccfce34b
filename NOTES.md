# Notes

## Open questions
None.

## Rules that must always hold
1. A ruler laid as the card says gives the answer of the formula as it was written, within the
   tolerance on the card. That's so for someone who has only the labels, and counts ticks.
2. Every quantity has exactly one labeled scale, and turning lines are blank.
3. The instructions name the scales in the order in which they're used.
4. No arrangement that was tried has a smaller reading error than the one that's printed.
5. The card can be read: no label covers another or falls off the edge. Any text that Helvetica,
   Arial or Liberation Sans can print fits, or is refused.
6. A formula that can't be charted is refused with the reason, and no file is written or harmed.
7. The expected error is the winning arrangement's, and doesn't understate what a hand that's off by
   0.2 mm does on the printed ticks, at any setting in the known quantities' ranges.
8. The example's dashed lines pass through the values in its sentence, and end at its answer.
9. No other error on a card understates what that hand does, at any setting that it speaks of.
10. No scale doubles back or has a hole: each place on it stands for just one value in its range.
11. A pointer's tip is on its own scale, just where its value belongs, so a ruler laid through it
    gives the answer within the tolerance.
12. Every mark in the description is on the card, and a reader can tell which pointer a name belongs
    to.
13. The ticks between two neighboring labels are equal steps, beside an end too.
14. A description is never lost to its own card. However it arrives, a file with the same text is
    kept, and the command exits with 2.
15. An answer that's exactly zero is treated as zero, whatever the size of the numbers that make it
    up. One that's only tiny keeps its value.
16. A description without marks gets the same card as it did before there were marks, except where
    the other rules need it to change.

## Other rules
- A formula with one known quantity needs no ruler: its two scales are back to back on one line.
- A quantity with almost no effect still gets its scale, which may be a point with both ends
  labeled.
- The answer grows up the card. Its scale covers just the answers that can occur, even if a wider
  range is given, and each end is rounded outward by at most 2% of the length and 5% of its value.
- If the answer's range leaves out some results, the card says that a ruler that misses has no
  answer.
- If an answer has a power or a root, and some values don't make it positive, it needs a range.
- A plain power's range can't include zero in a product or a divisor, cross zero under an even
  power, or be negative under a fractional one. It's refused in those words, whatever the other
  parts are. A quantity that's written twice, as in `T * T`, isn't a plain power.
- Any other part is refused if it "has no value", "turns back" or, in a product, "reaches zero". The
  reason names the quantity and a value where that happens, to three digits. Dividing by zero is
  "has no value", and so is 0 to a power that varies and is 0 there.
- A part that's nearly straight is ticked in even steps, and any other as an uneven scale is.
- A part may level off at a point, but one that stays level for a stretch is refused.
- A root or a logarithm of a product is taken of each quantity's part, so it's refused if two
  are negative. A minus sign in the product goes to the part that needs it.
- `exp(a + b)` and `2^(a + b)` are mixtures, and are refused. `exp(a) * exp(b)` is a product.
- `t = ln(2) / k` is a constant times a plain power, so it's a product, as `t = 0.693 / k` is.
- With one known quantity, a constant times one `exp`, or one power with the quantity in its
  exponent, is a product, even if that divides or has a constant power. Any other part is a sum.
- Errors are percentages for a product or a negative power of the answer, and otherwise amounts,
  unless the tolerance is given the other way. They're for the worst end of the answer's scale, and
  are rounded up to two digits.
- A card also gives the error at the better end of the answer's scale, and at the label nearest the
  middle of its length, if the middle's figure, as printed, is at most half of the main one. Of two
  labels that are equally near, it takes the lower value. The lower value comes first, and if the
  two are the same, it's given once.
- The error at a value is the most that the answer changes there, up or down the scale, for the slip
  that gives the main figure. It's the same kind of margin, worded and rounded in the same way. The
  tolerance is one figure for the whole card.
- If the answer's unit has `%`, "percent" or "per cent" in it, a percentage is worded "% of the
  reading". Only the unit `%` gets "percentage points" for an amount, and any other is printed as
  it's written, as in "±5 percent". `tolerance: 2%` is always a percentage, and `tolerance: 2` an
  amount.
- Losses between ticks that push the answer the same way are added in full, as if one setting were
  at the worst place on every scale. Back-to-back scales add only those that face each other.
- If judging between ticks adds more than a quarter to the expected error, the card says that the
  figure is for where the scales are hardest to read.
- Where an uneven scale would have more than 7 mm between ticks, it gets another label, though none
  below 1e-100. Next to an end, the gap can be up to 1.6 mm more.
- If the step onto an end differs from the others, the last tick before it is labeled. If that label
  has no room, the ticks there are left out or respaced, or the next label moves inward, whichever
  is roundest and loses at most a tenth more than the best. A lone tick halfway between an end and a
  label needn't be round.
- If a label is close to an end, the end's own label is moved outward, and its tick slants to meet
  it.
- An example between two ticks is drawn where its value belongs, and not in proportion.
- An answer whose whole range is narrower than the tolerance that it could hold is refused.
- Numbers use a decimal point, and a comma inside one is refused.
- A unit that looks like more of the range, as in `10 to 15 000 rpm` or `1 to 5 × 10^3 rpm`, is
  refused. `1/s` and `10^9/L` are units, and so is `(× 10^9/L)` in parentheses. The formula is
  always given the numbers on the scale, whatever their unit.
- A function of a number counts as more of the range with or without parentheses, as in `√3`. That
  goes for `cbrt`, `sin`, `cos`, `tan` and their inverses too. `log10` and `log(1/s)` are units.
- A mark's value has no unit after it. A comma between two digits is inside a number, so a name that
  starts with a digit needs a space before it.
- A mark on the answer goes by the ends of the printed scale, and not by the range that was given.
- A name's characters are counted as a person sees them. Two names are the same if they differ only
  in how an accent is encoded, but not if they differ in case. Two names may share a value.
- A pointer is a solid triangle on the side of the line that has no ticks, and a thin line joins it
  to its name. Names are level with their pointers, or else are moved apart, in the same order.
- The example's dashed lines pass behind a name, and are hidden there.
- On back-to-back scales, a pointer is among its own scale's ticks, and its line passes between the
  labels to a name beyond them. The labels move outward if many lines need the room, and the scales
  move off center if the names do.
- Names that don't fit are refused, and aren't shrunk, turned or broken into rows.
- Names take up width, so marks can change the arrangement, and with it the errors on the card.
- A quantity can't be named title, formula, example, tolerance, card, pi or sqrt.
- A card's side is at most 2000 mm, and the chart on it is at least 25 mm each way.
- To stay within floating point, a quantity's largest size is between 1e-100 and 1e100, as is its
  term's, and it varies by more than one part in 1e10. A formula nests at most 64 deep. One that
  loses its digits when it's computed as written, such as `(a^1e-14)^1e14`, is refused, and so is
  a part that does.
- A file has the same text as a description if it's the same byte for byte.
