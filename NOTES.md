# Notes

## Open questions
The published FIEBDC-3 text wasn't at hand, so the format is implemented from memory, and no file
from another program has been tried. These readings can move a total, and should be checked first.

- **Is a percentage's rate rounded like a yield?** At 3 decimals, 0.0275 would become 2.8%. Here the
  declared decimals apply to the rate as a percent, so it stays 2.75%.
- **Which prices take the indirect costs of `~K`?** Here, every item directly under a chapter, with
  or without a decomposition, and nothing deeper.
- **Does a measurement's formula carry on to later rows?** Here it does, until the next formula.

## Rules that must always hold
1. My figures are exact. Nothing is lost but by rounding to the decimals that my file declares, and
   a half goes away from zero.
2. Every total is the sum of the amounts printed above it.
3. A percentage takes its share of the earlier lines that it covers, and of no others.
4. A missing or circular reference is never priced, as zero or as anything else, and nor is whatever
   depends on it. I'm told which line of the file is at fault.
5. When I expand a price, I see the same figures that the bill used.
6. I'm told about every kind of record that was skipped.
