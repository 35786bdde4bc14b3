# bc3

Spanish construction estimators exchange budgets as FIEBDC-3 files, which are also called BC3 files. This
program reads one and prints its bill of quantities, which lists the work with its quantities, prices and
amounts. It calculates in exact decimals, and rounds only as the file declares.

## A first bill
A budget is made of a few kinds of thing:
- A **concept** is anything that has a code, such as a wall, a brick or an hour of labor. A `~C` record
  gives its code, unit and description, and may state its price. Any further codes are its synonyms.
- A **decomposition** says how much of other concepts goes into one unit of a concept. It's a `~D` record.
  Each of its **lines** has a code, a factor and a yield, and the line's quantity is factor × yield.
- A **chapter** is a concept that groups work, and its code ends with `#`. The **root** is the chapter
  that holds the whole job, and its code ends with `##`.
- An **item** is a piece of work that's directly in a chapter. An **ingredient** is a concept that goes
  into an item, or into another ingredient. One concept can be both.
- A **measurement** is a sheet of rows that works a line's quantity out from counts and dimensions. It's a
  `~M` record.

The file examples/wall.bc3 holds this budget:

    ~C|JOB##||Garden wall|
    ~C|WALL|m2|Brick wall|
    ~C|GATE|u|Gate|200|
    ~C|MASON|h|Mason|20||1|
    ~C|BRICK|u|Brick|0.20||3|
    ~D|JOB|WALL\1\10\GATE\1\1\|
    ~D|WALL|MASON\1\0.5\BRICK\1\50\|

Its items are 10 m2 of wall and a gate. The gate has a stated price. The wall's price comes from its
ingredients, which are half an hour of a mason and 50 bricks for each m2. To build the program and bill
this job, run these commands in the project's folder:

    stet build
    tmp/main bill examples/wall.bc3

The second one prints the bill:

    Bill of quantities for JOB: Garden wall

    Summary
    Code  Unit  Description  Quantity   Price  Amount
    WALL  m2    Brick wall     10.000   20.00  200.00
    GATE  u     Gate            1.000  200.00  200.00
                TOTAL                          400.00

## The commands
A larger example has chapters, measurements and a percentage, so you can try every command on it:

    tmp/main bill examples/garage.bc3            # each chapter's items, and the total
    tmp/main expand examples/garage.bc3 MURO     # how a price arose, down to its simple parts
    tmp/main measure examples/garage.bc3 MURO    # the measurements behind a quantity
    tmp/main resources examples/garage.bc3       # the labor, machines and materials of the job
    tmp/main resources examples/garage.bc3 02    # the same, for one of a chapter
    tmp/main bill examples/garage.bc3 --price PCEM=120.50    # the bill, at a quoted price

A file named `-` is standard input. Problems go to standard error, as in
`job.bc3:21: error: missing reference: AMORT uses "PCEM", which isn't defined`. A figure that depends
on an error is printed as `?`, and the rest are still priced. If it's unclear where a decomposition or
a measurement belongs, the totals of chapters become `?`, but their items' figures are shown without
it. Some errors in a `~C`'s codes leave no `?`, so check the exit code before you rely on a figure.

The exit code is 0 if there were only warnings, and 1 if the file has an error anywhere. It's 2 for a wrong
command, a bad quote, an unknown code, a code that should be a chapter's and isn't, or a file that can't
be opened. It's 3 if the report couldn't be written.

The sections below give the main rules, and NOTES.md has the finer ones.

## How it prices
Each stage is rounded to the decimals that the `~K` record declares, with halves away from zero. The table
gives the format's name for each count of decimals. The record's third field prevails over its first.

| Stage | Third field | First field | Default |
|-|-|-|-|
| A measurement's count, and its dimensions | DN, DD | DN, DD | 2 |
| A measurement's row, and its total | DSP, DS | DS | 2 |
| A factor; a yield, and factor × yield | DFS; DRS | DR | 3 |
| The same in a chapter | DRC | DR | 3 |
| Quantity × price, and indirect costs | DI | DI | 2 |
| The sum of a decomposition | DI | DP | 2 |
| An ingredient's price, simple or compound | DES, DEC | DC | 2 |
| An item's price in a chapter | DUO | DC | 2 |
| Quantity × price in a chapter | DC | DM | 2 |

A concept whose main code has `%` or `&` is a percentage, and its yield is its rate (0.03 for 3%). It
covers the earlier lines of its decomposition whose codes begin with what's before that sign, including
other percentages. So `MO%AUX` covers `MOOF`, and `%AUX` covers everything above it. The main code alone
decides: `~C|AUX\%AUX|` is an ordinary part, even on a line that calls it `%AUX`, and gets a warning.

A decomposition prevails over a stated price, and measurements over a stated quantity, with a warning
where they differ. `~K` may declare a percentage of indirect costs, which is added to each item of a
chapter. An item that contains a chapter, as when a chapter's code lacks its `#`, is an error.

## Resources
`resources` breaks the job down to the concepts that have no lines, and adds up the quantity of each.
The type in a `~C` chooses its table: 1 is Labor, 2 Machinery, 3 Materials, and the rest are Other.

A summary then adds percentages and indirect costs, to reach the bill's total. Its Rounding is what's
left, since the bill rounds at each stage and the list rounds each quantity just once. If the total is
`?`, any quantity might be too low, so none is printed.

## Quotes
A quote is a price that you give in place of the file's, such as a supplier's offer.
`bill`, `expand` and `resources` take `--price CODE=PRICE`, which can be repeated. For that run, the
material, labor, machine or item costs PRICE wherever it's used, and the report ends with a line for each
quote. CODE may be a synonym, and ends at the last `=`. PRICE is written as in the file.

A quote takes the place of a stated price, an empty one or a whole decomposition. It's rounded as a stated
price is, and takes indirect costs in a chapter. `resources` lists a quoted item itself, and doesn't break
it down. With any quote, stated prices aren't compared with their lines. Faults in the lines that a quote
replaces are still reported, and still give exit code 1, though they leave no `?`.

A quote is refused if it's malformed, if its code is unknown or is that of a chapter, the root or a
percentage, or if its concept already has one.

## What it reads
The program reads `~V` (the header), `~K`, `~C`, `~T` (a concept's long text), `~D`, `~Y` (more lines), `~M`
and `~N` (more rows). The header may name the character set as ANSI, 850 or 437, and UTF-8 is recognized.

A measurement's row may have a formula, with `+ - * / ^`, parentheses, `p` for pi, and `a` to `d` for its
count, length, width and height. A malformed one, such as `A=4*2.5`, is an error, or a warning if its sheet
states a total, which is then used.

These are left out, with a warning:
- Every other record is skipped, such as parametric concepts (`~P`), changes of code (`~B`),
  specifications and attachments.
- Alternative prices after the first are skipped, and so is the third field of `~D`. A decomposition
  that's only in that field is an error.
- A formula with a function or a fractional power isn't worked out. The sheet's stated total is used, and
  if it has none, that's an error.
- Overheads, profit, discount and VAT aren't added. The bill's total is the cost of execution, and a line
  under it says so if the file declares any of them.

Dates, labels and currencies after the first are ignored. A certification or an update
(3 or 4 in the seventh field of `~V`) is read as if it were a whole budget, with a warning.

## Limits
- The format is implemented from memory. It hasn't been checked against the standard, or against other
  programs' files.
- A file that's cut just after a `|` looks whole, so it may give a wrong total with no message. One
  that's cut anywhere else gets a warning or an error.
- A file that names no character set, and isn't UTF-8, is read as code page 850.
- A row's figures that its formula doesn't name, and a subtotal's figures, can go unused with no message.
- A measurement with three codes ignores the middle one.
- `resources` adds no waste to quantities for a `&` percentage.
- Warnings that can't be written don't change the exit code.
- A closed pipe, as with `| head`, ends the program by its signal, SIGPIPE. A shell reports that as
  141, and not 3.
- `resources` takes about as long as `bill`, unless fractions multiply through thousands of levels, so
  that an exact quantity has thousands of digits. With 0.999 at each level, 10,000 levels take up to a
  second, and 100,000 take 8 s or more.

## What's proved, and what's tested
The proofs cover the calculation, from the budget as it was read. They hold whenever the calculation
finishes, and it isn't proved that the program never crashes. These rules are proved:
- Sums and products are exact, and rounding gives the nearest figure, with halves away from zero. Factors,
  yields, rates, amounts, sums, prices and indirect costs are each rounded at their own stage.
- Each amount is its quantity × its price, rounded once. A percentage applies to the sum of just the
  earlier lines that it covers. A decomposition's total is the sum of its amounts, unless it's quoted.
- Only the items of a chapter take the indirect costs of `~K`, and no work takes them twice. They're
  added even if the file's own prices or percentages already include indirect costs.
- A measured total is the sum of its rows' results, rounded once, if they all have one. A sheet with a
  formula that was found to be malformed has its stated total or none.
- A concept with no quote lacks a total just when it has a fault, or takes a price from one that lacks a
  total. The faults are a circular or missing reference, an unknown quantity or price, a chapter inside
  an item, and damage that was found in reading.
- A job or a chapter gets a list of resources just when it has a total, and every use of a resource counts
  exactly once in its exact quantity. Each table's rows add up to its total, and the summary to the bill's.
  But Rounding is whatever is left, so this doesn't show that the summary's other lines are right.
- The check on quotes passes just when each names a different material, labor, machine or item. Each quote
  is then its concept's price, before rounding and indirect costs. Putting a quote into a budget changes
  no total and no row that doesn't depend on it.

Everything else is only tested:
- Reading the file and the command line is only tested. So is finding each precision, each code, each
  percentage's mask, any damage and the line that a measurement belongs to.
- So are the choice of a sheet over a line's own yield, which rows count, their results and all formulas.
- So are each resource's row, price and table, and the summary's Percentages and Indirect costs.
- It's only tested that a run is refused just when the check on quotes fails, that `--price` does nothing
  else, and that the reports, the messages and the exit code say what was worked out.

The tests compare the bill, the expansions and the lists of resources with an independent model, on
generated budgets with and without quotes. A script runs very large budgets, such as 50,000 items or
100,000 levels of nesting. `stet prove` checks the proofs, and `stet test --scripts` runs the tests.
