# Notes

## Open questions about the spec
- **Does "up to five quantities" count the answer?** Taken as no: a formula may have one to five
  known quantities, and the answer besides. That serves both readings.
- **Who states "the stated tolerance"?** Either may. The card always states one. If the engineer
  gives one, the card states that, and no card is made if it can't be held.

## Rules that must always hold
1. A ruler laid as the card says gives the formula's answer, within the tolerance on the card.
2. Every quantity has exactly one labeled scale, and turning lines are blank.
3. The instructions name the scales in the order in which they're used.
4. No arrangement that was tried has a smaller reading error than the one that's printed.
5. The card can be read: no label covers another or falls off the edge.
6. A formula that can't be charted is refused with the reason, and no file is written or harmed.
