# Straightedge Calculation Charts

This command makes a printed card that solves one formula without a calculator, such as a correction
card that's packed with a laboratory instrument. The card is a *nomogram*: it has a scale for each
quantity, and a ruler that's laid through the known values crosses the answer. A longer formula
takes several steps, by way of blank *turning lines*.

You describe the formula and the ranges of its quantities in a few lines of text. The command
chooses the arrangement of scales that reads most accurately, and draws the card as SVG, with
numbered instructions, a worked example, the expected reading error and a tolerance.

## Making a card

The file examples/centrifuge.txt describes a card for a centrifuge:

    title: Centrifugal force
    formula: RCF = 1.118e-5 * r * N^2

    r: 5 to 20 cm, rotor radius
    N: 1000 to 15000 rpm, speed
    RCF: × g, relative force

    example: r = 10, N = 3000
    card: A6

To build the command and make that card, run these from the project's folder:

    stet build
    tmp/main examples/centrifuge.txt -o tmp/centrifuge.svg

Open tmp/centrifuge.svg in a browser, and print it at full size. Below its three scales, it says:

    1. Lay a ruler from N (speed) to r (rotor radius) and read RCF (relative force) where it crosses.
    Example (dashed): N = 3000 rpm, r = 10 cm gives RCF ≈ 1010 × g.
    Expected reading error ±3.6 %, for a hand that's off by 0.2 mm.
    Tolerance ±12 %.

The command reads standard input if no file is named, and prints the card if there's no `-o`. It
exits with 1 if the description is refused, 2 if it can't be read or the options are wrong, and 3 if
the card can't be written. A card is never saved over a file that has the same text as its
description, and trying to exits with 2.

## Describing a card

Each line of a description has a key, a colon and a value. Only the formula and the ranges of the
known quantities are required, and a line that starts with `#` is a comment. There are more
descriptions in examples/.

| Key | What it gives |
|-|-|
| `title` | This is printed at the top of the card. |
| `formula` | The right side is a product of parts such as `2 * a * sqrt(b) / (c + 273.15)`, or a sum of parts such as `a + 0.4 * (b - 20) - 3 * ln(c)`. It has one to five known quantities, and may use `pi`. The left side is the answer or a power of it, such as `1/R` or `c^2`. An answer that has a power or a root is positive, so a card never shows its negative values, such as a lens's virtual images. |
| a quantity's name | Write `LOW to HIGH`, then a unit, then a comma and a description. The answer needs no range, and if it has one, its scale stops there. |
| `mark` and a quantity's name | Write a value on that quantity's scale, then a comma and a name for it, as in `mark pKa: 4.76, acetate`. There may be several, anywhere in the description. |
| `example` | Give a value for each known quantity. Without this line, round values are chosen. |
| `tolerance` | Give a percentage such as `12%`, or an amount in the answer's unit. No card is made unless it can hold this. Without this line, the card states what it can hold. |
| `card` | The size is `A4`, `A5` (the default), `A6`, or a width and height such as `120 x 180 mm`. |

### Units

Each end of a range is a plain number, such as `6.28` or `1.5e4`. A unit that looks like more of the
range is refused. That's one that starts, after any operator, with a number, with the word `pi` or
`π`, or with a function of a number, as in `1 to 5 × 10^3 rpm`, `0.5 to 2 * pi rad` and
`1 to 2 * sqrt(3)`.

Anything else is a unit, such as `1/s`, `× g`, `/ min`, `pints`, `log(CFU/mL)` and `(π rad)`. A unit
is only printed, and the formula gets the numbers on the scale. So `0.5 to 2 (π rad)` runs from 0.5
to 2, and it's for the formula to multiply by `pi`.

### Marks

A mark puts a pointer on a scale, the answer's too, with a name in place of the value. The value is
a number between the scale's ends, or at one. The name is the rest of the line, has at most 24
characters, and can't be on the same scale twice.

Names take room: 3 mm of height each, and their width beside the scale. If they don't fit, the
description is refused, and the reason asks for a taller or a wider card.

### Parts

A part is any expression in one quantity. It may repeat the quantity, have it in an exponent, and
use `sqrt`, `ln`, `log` (base 10) and `exp`. The last three are functions only before a parenthesis.

- A quantity's terms, or its factors, make one part wherever they stand, as in
  `0.01 * T + R + 0.002 * T^2`.
- Constants and a product's powers multiply out. The logarithm of a product or quotient of positive
  parts is a sum, as in `pKa + log(A / HA)`. Other mixtures, such as `a * (a + b)` and `2^(a * b)`,
  are refused.
- With one known quantity, a plain power whose range doesn't have zero is a product, and so is a
  constant times an exponential, such as `10^(8 - 1730 / (233 + T))`. Anything else is a sum. A
  product's scales are logarithmic, and its errors are percentages.

Over its whole range, a part has to have a value, and only rise or only fall. In a product it can't
be zero. It may level off, as `(T - 20)^3` does. Otherwise the reason says where the trouble is:

    nomogram: the part with T turns back at T ≈ 3.99, so T needs another range

The command bounds the part and its slope over whole stretches of the range, so it doesn't step over
a short one. That has two limits.

- **A part that can't be settled either way is refused,** and the reason says so. Each check gives
  up after 20,000 stretches, or when floating point has no number inside one. That happens to a part
  that stays level for a stretch, as `sqrt(T^2) + T` does below zero, or whose bump is
  narrower than its quantity's last digit. It can also happen to a good part that overflows on the
  way, or whose slope is lost in cancelling terms for a long way, as `exp(T) / (1 + exp(T))`'s is
  from 40 to 100. `1 / (1 + exp(-T))` is the same part, and is settled at once.
- **What's lost in rounding counts as zero,** which is about the 15th digit of the terms that make
  it up. So a slope that small is taken as level, a divisor that small has no value, and
  `sqrt(0.01 - T^2)` has one at 0.1. Nor is a turn always seen in the last digit or two beside a
  root's zero.

That goes for the answer too. `1/10 - 1/15 - 1/30` is zero, and so is a sum that cancels to about
its 15th digit, however large or small its terms are. An answer that's only tiny, such as
`1e-9 * 1e-9`, keeps its value.

## How the arrangement is chosen

Every order of the quantities is tried, with every left-to-right sequence of the lines that fits and
has each crossing between the ruler's two points. The best 500 then have their spacing tuned.

The *expected reading error* has two parts, which are added as independent errors are. One is the
standard deviation of the answer when each setting and each crossing is off by 0.2 mm. A slanting
ruler stretches those slips, so this is for the worst setting in the known quantities' ranges,
through all of the ruler's steps, even if its answer is off the scale. The other is the most that's
lost on each scale by judging a value between two ticks in proportion. Those losses count as
independent too, unless those that push the answer the same way add up to more. So most settings
read better than the card says. The search ranks arrangements by this same figure. On a part's
scale, the loss is found at over 500 places, which are closer wherever the part bends.

The figure is the most that a slip of that size changes the answer. On a logarithmic scale, the
root mean square of a reader's misses can be about 2% more, and well more if the figure nears 100%.

On an uneven scale, that figure is for the worst end. If the middle is at least twice as good, the
card also gives the error there and at the better end: "It is ±1.7 % at R = 2 Ω and ±3.4 % at
R = 4 Ω."

The *tolerance* that a card can hold is three times the hand's part, plus all the losses between
ticks. All the figures are for a card that's printed at full size.

If the answer is itself in percent, a figure that's a percentage says "% of the reading". One that's
an amount says "percentage points" only if the unit is just `%`. Any other unit is printed as it's
written, as in "±5 percent".

## What's proved, checked and tested

### Proved

The compiler proves these things of every card that's made.

- Of the arrangements tried, the one with the smallest expected error wins. The scales are in its
  order, and they and the turning lines stand where it puts them across the card. If the text, the
  labels or the marks' names need more room, the search starts again, and only the last one counts.
- The expected error on the card, and any figures for where the card is good, come from the winner's.
- The instructions, the errors and the example are all made from that same chart.
- If you give an example, the card uses its values. If you give a tolerance, the card states it, and
  the sample lines below are checked against it.
- The ruler's steps use every scale once, with the answer last, and each step starts where the one
  before it crossed.
- Each mark on a quantity gets one pointer, with its name, and there are no other pointers. Its tip
  is on that quantity's scale, where an example with the same value would be drawn.
- A part that isn't a plain power gets a scale only after a search for holes and turns found none.
- Nothing is saved until a card has passed its checks and been drawn, and no other card is drawn.

The proofs start after the description has been read, and stop before the SVG is written.

### Checked on every run

The command checks these things itself, and stops with no card if one fails.

- Every quantity has exactly one scale, with at least two labels.
- Each scale's ticks run one way, and no two share a place, unless it has only its ends.
- The tolerance is no tighter than the one that the card was worked out to hold.
- Lines through a grid of sample values, five for each quantity, hit the computed answer within the
  tolerance, wherever that answer is on its scale. They use only the positions of the ticks and
  lines, and the answers come from the formula as it was written.
- The same lines, with each value set just where it belongs between its ticks, cross within 0.05 mm
  of the answer.

### Only tested

The rest is only tested. Among other things, the tests read 300 random cards from their SVG alone,
as a person would, and compare them with arithmetic of their own.

- A description is read rightly, with each mark on its quantity. A good one gets a card, and a bad
  one gets the reason and harms no file. A card isn't saved over its description.
- A formula is split into the right parts, and the search for holes and turns finds them.
- An exact zero is taken as zero, and a tiny answer isn't.
- The search tries every order of the quantities.
- The SVG shows what was laid out. Ticks and pointers are at the right heights, the dashed lines
  match the example's sentence, and turning lines are blank.
- A reader who obeys the instructions, and counts the ticks between labels, gets the answer within
  the tolerance. Where there's no answer, the ruler misses the scale, and the card warns of that.
- The errors and the tolerance are what a simulated shaky hand does on the printed ticks. They and
  the instructions are worded rightly.
- No text overlaps or leaves the card. A mark's name lies across no scale or turning line, and the
  line to its pointer crosses no text and no other such line.

The cards haven't been tested with real hands on paper.

### Fonts

Text widths are estimated for Helvetica, Arial and Liberation Sans, so text could overlap in a much
wider font. It's tested that no estimate is below the real width of any of the 668 characters in
Liberation Sans 1.07, whether regular, italic or bold. The widths in Helvetica and Arial themselves
aren't tested. Characters that Liberation Sans 1.07 lacks get a generous guess, and accents that are
stacked high on one letter get no extra height.

## Changing the program

Run `stet prove` for the proofs, and `stet test --scripts` for the tests. Each module's tests are
beside it in src/, and those that read a finished card are in src/printed_*.tests. NOTES.md has the
rules that must always hold, and the smaller ones that this page leaves out.
