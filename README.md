# bc3

Reads a Spanish FIEBDC-3 (BC3) construction budget, and prints a priced bill of quantities in exact
decimals. Build it with `stet build`, which writes tmp/main, and try the example:

    tmp/main bill examples/garage.bc3            # each chapter's items, and the total
    tmp/main expand examples/garage.bc3 MURO     # how a price arose, down to its simple parts
    tmp/main measure examples/garage.bc3 MURO    # the measurements behind a quantity

A file named `-` is standard input. Problems go to standard error, as in
`job.bc3:21: error: missing reference: AMORT uses "PCEM", which isn't defined`. A figure that depends
on an error is printed as `?`, and the rest are still priced.

The exit code is 0 if there were only warnings, 1 if the file has an error anywhere, 2 for a wrong
command, an unknown code or a file that can't be opened, and 3 if output was lost.

## How it prices
Each stage is rounded to the decimals that the `~K` record declares, with halves away from zero. The
record's third field prevails over its first.

| Stage | Third field | First field | Default |
|-|-|-|-|
| A measurement's count, and its dimensions | DN, DD | DN, DD | 2 |
| A measurement's row, and its total | DSP, DS | DS | 2 |
| A factor; a yield, and factor × yield | DFS; DRS | DR | 3 |
| The same in a chapter | DRC | DR | 3 |
| Quantity × price, and indirect costs | DI | DI | 2 |
| The sum of a decomposition | DI | DP | 2 |
| An ingredient's price, simple or compound | DES, DEC | DC | 2 |
| An item's price in a chapter | DUO | DC | 2 |
| Quantity × price in a chapter | DC | DM | 2 |

A code with `%` or `&` is a percentage, and its yield is its rate (0.03 for 3%). It covers the earlier
lines of its decomposition whose codes begin with what's before that sign, including other
percentages. So `MO%AUX` covers `MOOF`, and `%AUX` covers everything above it.

A decomposition prevails over a stated price, and measurements over a stated quantity, with a warning
where they differ. The indirect costs of `~K` are added to each item of a chapter.

## What it reads
`~V` (for the character set: ANSI, 850 or 437, and UTF-8 is recognized), `~K`, `~C`, `~T`, `~D`, `~Y`,
`~M` and `~N`. Formulas may use `+ - * / ^`, parentheses, `a` to `d` and `p`. The format is implemented
from memory and hasn't been tried on other programs' files, so see the open questions in NOTES.md.

Left out, with a warning:
- Every other record, such as parametric concepts (`~P`), changes of code (`~B`), specifications and
  attachments.
- Alternative prices after the first, and the third field of `~D`.
- Formulas with functions or fractional powers. The sheet's stated total is used, if it has one.
- Overheads, profit, discount and VAT. The bill's total is the cost of execution, and a line under
  it says so if the file declares any of them.

Dates, concept types, labels and currencies after the first are ignored. A certification or an update
is read as if it were a whole budget.

## What's proved, and what's tested
Proved, for every input on which the code returns:
- Sums and products are exact, and rounding gives the nearest figure, with halves away from zero.
- In a decomposition, each amount is its quantity × its price, rounded once, and the total is the sum
  of the amounts.
- A percentage applies to the sum of exactly the earlier lines that begin with its mask.
- Once a file is read, a concept has no total if it's on a cycle, has a line whose code wasn't found,
  or depends on one that does.

Only tested: reading the file, finding codes and masks, which precision each stage uses, indirect
costs, measurements and formulas, that a sound budget does get a total, the messages and their line
numbers, and the printed reports. Generated budgets are compared with an independent model, and a
script runs 50,000 items and 100,000 levels of nesting, each in about a second.
