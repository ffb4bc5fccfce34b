# Straightedge Calculation Charts

Turns a formula into a nomogram: a printable SVG card of parallel scales, on which a ruler laid
through the known values crosses the answer. The card has numbered instructions, a worked example,
the expected reading error and a tolerance.

    stet build
    tmp/main examples/viscometer.txt -o tmp/viscometer.svg

It reads standard input if no file is named, and prints the card if there's no `-o`. It exits with 1
if the description is refused, 2 if it can't be read or the options are wrong, and 3 if the card
can't be written.

## Describing a card

    title: Centrifugal force
    formula: RCF = 1.118e-5 * r * N^2
    r: 5 to 20 cm, rotor radius
    N: 1000 to 15000 rpm, speed
    RCF: × g, relative force
    example: r = 10, N = 3000
    tolerance: 10%
    card: A6

Only the formula and the ranges of the known quantities are required. A line that starts with `#` is
a comment. examples/ has more.

| Line | What it takes |
|-|-|
| `formula` | On the right, a product of powers such as `2 * a * sqrt(b) / c^2`, or a sum of powers such as `a + 0.4 * (b - 20) - 3 / c`. It has one to five quantities, each written once, and may use `pi`. On the left, the answer or a power of it, such as `1/R` or `c^2`. |
| a quantity's name | `LOW to HIGH`, then a unit, then a comma and a description. The answer needs no range, and if it has one, its scale stops there. |
| `example` | A value for each known quantity. Without it, round values are chosen. |
| `tolerance` | A percentage, or an amount in the answer's unit. No card is made unless it can hold this. Without it, the card states what it can hold. |
| `card` | `A4`, `A5` (the default), `A6`, or a width and height such as `120 x 180 mm`. |

## How the arrangement is chosen

Every order of the quantities is tried, with every left-to-right sequence of the lines that fits and
has each crossing between the ruler's two points. The best 500 then have their spacing tuned.

The *expected reading error* is the standard deviation of the answer when each setting, mark and
reading is off by 0.2 mm, allowing for the ruler's slant. The *tolerance* that a card can hold is
three times that, plus the most that's lost by judging a value between two ticks in proportion. Both
are for a card that's printed at full size.

## What's proved, checked and tested

**Proved**
- The search keeps an arrangement whose error is no larger than that of any other that it tried.
  Working out those errors, and drawing the winner, are only tested.
- The ruler's steps take in every scale once, in the chart's order with the answer last, and each
  step starts where the one before it crossed. Putting those steps into words is only tested.
- If the engineer gives a tolerance, that's the one that the sample lines are checked against.
- No file is saved unless a card has been made and has passed its checks.

**Checked on every run,** which stops with no card if a check fails
- Every quantity has exactly one scale, with at least two labels.
- Lines through a grid of sample values, five for each quantity, hit the computed answer within the
  tolerance, wherever that answer is on its scale. They use only the positions of the ticks and
  lines, and the answers come from the formula as it was written.

**Only tested**
- Reading the description, and the reasons for refusing one.
- The predicted error, against a simulated shaky hand.
- The SVG. A test reads the cards of 40 random formulas from their text alone, obeys their
  instructions, and compares the results with its own arithmetic.
- That turning lines are blank, and that no text overlaps or leaves the card. Text widths are
  estimated for Helvetica or Arial, so a much wider font could break this.
