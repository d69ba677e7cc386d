# Notes

## Open questions about the spec
- **Does "one scale" cover the margin?** A runner-up can be far larger than the winner (a year is one
  big ring), so it can't be sketched at the floor's scale. The floor has one scale, and each sketch has
  one of its own, with a bar to say what it is.
- **Is a closed day a missing row?** The file can't say, so a day without a row is marked as missing.
  A row of 0 says that the shop was shut.

## Rules that must always hold
1. If my trade is perfectly even, the mixer ends each turn exactly where it began.
2. Every row of mine shoves the mixer once, toward its place in the cycle, as far as its amount.
   A row that can't be read is refused, and never skipped or guessed at.
3. The same amount is the same distance anywhere on the floor and in any direction, and the whole
   walk is on the floor.
4. Where rows are missing I can see a mark, and no amount is made up for them.
5. No label covers the trail.
6. Bunting hangs where my habits changed, and not where they didn't.
