# bc3

Reads a Spanish FIEBDC-3 (BC3) construction budget, and prints a priced bill of quantities in exact
decimals. Build it with `stet build`, which writes tmp/main, and try the example:

    tmp/main bill examples/garage.bc3            # each chapter's items, and the total
    tmp/main expand examples/garage.bc3 MURO     # how a price arose, down to its simple parts
    tmp/main measure examples/garage.bc3 MURO    # the measurements behind a quantity
    tmp/main resources examples/garage.bc3       # the labor, machines and materials of the job
    tmp/main resources examples/garage.bc3 02    # the same, for one of a chapter
    tmp/main bill examples/garage.bc3 --price PCEM=120.50    # the bill, at a quoted price

A file named `-` is standard input. Problems go to standard error, as in
`job.bc3:21: error: missing reference: AMORT uses "PCEM", which isn't defined`. A figure that depends
on an error is printed as `?`, and the rest are still priced. If it's unclear where a decomposition or
a measurement belongs, the totals of chapters become `?`, but their items' figures are shown without
it. Some errors in a `~C`'s codes leave no `?`, so check the exit code before you rely on a figure.

The exit code is 0 if there were only warnings, 1 if the file has an error anywhere, 2 for a wrong
command, a bad quote, an unknown code, a code that should be a chapter's and isn't, or a file that can't
be opened, and 3 if output was lost.

## How it prices
Each stage is rounded to the decimals that the `~K` record declares, with halves away from zero. The
record's third field prevails over its first.

| Stage | Third field | First field | Default |
|-|-|-|-|
| A measurement's count, and its dimensions | DN, DD | DN, DD | 2 |
| A measurement's row, and its total | DSP, DS | DS | 2 |
| A factor; a yield, and factor × yield | DFS; DRS | DR | 3 |
| The same in a chapter | DRC | DR | 3 |
| Quantity × price, and indirect costs | DI | DI | 2 |
| The sum of a decomposition | DI | DP | 2 |
| An ingredient's price, simple or compound | DES, DEC | DC | 2 |
| An item's price in a chapter | DUO | DC | 2 |
| Quantity × price in a chapter | DC | DM | 2 |

A concept whose main code has `%` or `&` is a percentage, and its yield is its rate (0.03 for 3%). It
covers the earlier lines of its decomposition whose codes begin with what's before that sign, including
other percentages. So `MO%AUX` covers `MOOF`, and `%AUX` covers everything above it. The main code alone
decides: `~C|AUX\%AUX|` is an ordinary part, even on a line that calls it `%AUX`, and gets a warning.

A decomposition prevails over a stated price, and measurements over a stated quantity, with a warning
where they differ. The indirect costs of `~K` are added to each item of a chapter. An item that contains
a chapter, as when a chapter's code lacks its `#`, is an error.

## Resources
`resources` breaks the job down to the concepts that have no lines, and adds up the quantity of each.
The type in a `~C` chooses its table: 1 is Labor, 2 Machinery, 3 Materials, and the rest are Other.

A summary then adds percentages and indirect costs, to reach the bill's total. Its Rounding is what's
left, since the bill rounds at each stage and the list rounds each quantity just once. If the total is
`?`, any quantity might be too low, so none is printed. NOTES.md has the finer rules.

## Quotes
`bill`, `expand` and `resources` take `--price CODE=PRICE`, which can be repeated. For that run, the
material, labor, machine or item costs PRICE wherever it's used, and the report ends with a line for each
quote. CODE may be a synonym, and ends at the last `=`. PRICE is written as in the file.

A quote takes the place of a stated price, an empty one or a whole decomposition. It's rounded as a stated
price is, and takes indirect costs in a chapter. `resources` lists a quoted item itself, and doesn't break
it down. With any quote, stated prices aren't compared with their lines. Faults in the lines that a quote
replaces are still reported, and still give exit code 1, though they leave no `?`.

A quote is refused if it's malformed, if its code is unknown or is that of a chapter, the root or a
percentage, or if its concept already has one.

## What it reads
`~V` (for the character set: ANSI, 850 or 437, and UTF-8 is recognized), `~K`, `~C`, `~T`, `~D`, `~Y`,
`~M` and `~N`. Formulas may use `+ - * / ^`, parentheses, `a` to `d` and `p`. A malformed one, such as
`A=4*2.5`, is an error, or a warning if its sheet states a total, which is then used. NOTES.md has the
finer rules, and says which odd figures and lines get a warning.

Left out, with a warning:
- Every other record, such as parametric concepts (`~P`), changes of code (`~B`), specifications and
  attachments.
- Alternative prices after the first, and the third field of `~D`. A decomposition that's only in that
  field is an error.
- Formulas with functions or fractional powers. The sheet's stated total is used, if it has one.
- Overheads, profit, discount and VAT. The bill's total is the cost of execution, and a line under
  it says so if the file declares any of them.

Dates, labels and currencies after the first are ignored. A certification or an update
(3 or 4 in the seventh field of `~V`) is read as if it were a whole budget, with a warning.

## Limits
- The format is implemented from memory. It hasn't been checked against the standard, or against other
  programs' files.
- A file that's cut just after a `|` looks whole, so it may give a wrong total with no message. One
  that's cut anywhere else gets a warning or an error.
- A closed pipe, as with `| head`, ends the program by its signal, SIGPIPE. A shell reports that as
  141, and not 3.
- `resources` takes about as long as `bill`, unless fractions multiply through thousands of levels, so
  that an exact quantity has thousands of digits. With 0.999 at each level, 10,000 levels take up to a
  second, and 100,000 take 8 s or more.

## What's proved, and what's tested
The proofs cover the calculation. Reading the file and printing the reports are only tested. The rules
below hold whenever the calculation finishes, and it isn't proved that the program never crashes.

A quoted concept counts here as having its quote as a stated price, and no lines. So a fault in the lines
that a quote replaces, even a missing or circular reference, withholds no total and no list of resources.

Proved about prices:
- Sums and products are exact, and rounding gives the nearest figure, with halves away from zero.
- Factors, yields, rates, amounts, sums, prices and indirect costs are each rounded at their own stage
  of the table above.
- Each line of a decomposition gets a row with its own code and quantity, and its part's price. That's
  so in a faulty budget too, though a figure may then be `?`.
- Each amount is its quantity × its price, rounded once. The total of a decomposition, a chapter or the
  bill is the sum of its lines' amounts.
- A percentage applies to the sum of exactly the earlier lines that it covers.
- A concept has the same price wherever it's an item of a chapter, and the same price wherever it's an
  ingredient.
- Only the items of a chapter take the indirect costs of `~K`, and no work takes them twice. They're
  added even if the file's own prices or percentages already include indirect costs.
- A measured total is the sum of its rows' results, without the subtotals, rounded once. If a formula
  can't be worked out, the stated total is used. If a row can't be read, there's no total.
- A sheet with a malformed formula has its stated total or none, so the formula never counts as nothing.
  Telling which formulas are malformed, and reporting them, are only tested.

Proved about faults:
- A concept has no total just when it, or something that it depends on:
  - is part of a circular reference, or has a line with a missing reference or an unknown quantity;
  - has neither lines nor a price that can be read;
  - was found to be damaged, as by a record that's cut short or a stray measurement;
  - or is an item that contains a chapter.
- Recording a warning doesn't change whether the file counts as having an error.

Proved about resources:
- A job or a chapter gets a list of resources just when it has a total.
- Every use of a resource counts exactly once in its exact quantity. That's found by multiplying the
  quantities along each route down to it, and adding the routes. That each resource then gets one row,
  with that quantity rounded, is only tested.
- Each row's amount is its quantity × its price, rounded once, and each table's rows add up to its total.
- The summary adds up to the bill's total, or the chapter's. But Rounding is whatever is left, so this
  doesn't show that the other lines are right.

Proved about quotes:
- The check on quotes passes just when each names a material, labor, machine or item, and no two name
  the same one. That a run is refused just when this check fails is only tested.
- Each quote is its concept's price, before rounding and indirect costs.
- Putting a quote into a budget changes no total that doesn't depend on the quoted concept. Nor does it
  change a row that doesn't, even in a chapter whose total does. That `--price` does nothing else to the
  budget is only tested.

Also only tested:
- In reading the file: which field of `~K` sets each precision, finding codes and what each percentage's
  code covers, noticing a record that's damaged or cut short, and matching a measurement to its line.
- Whether a measurement sheet is used in place of the line's own quantity, which of its rows count, each
  row's result, subtotals and formulas.
- The messages, their lines and the exit code. That includes the warning for each kind of skipped
  record, when each other warning is given, and that line ends make no difference.
- Each resource's price, its table and its place there. So are the summary's Percentages and Indirect
  costs, and that Rounding is 0 where no figure had to be rounded.
- Reading a quote from the command line, and that every report ends with its quotes.
- That the reports print the figures that were worked out, each in its right place.

An independent model writes out the bill, every expansion and every list of resources, row by row, and
the warnings of stated prices. It does so for generated budgets and for a fixed one at many mixes of
precision, with and without quotes. A script runs 50,000 items, the same with 10,000 quotes, a sheet of
100,000 formulas, 100,000 levels of nesting and 20,000 levels of shared parts, each in about a second.
