# Notes

## Open questions
- Should `1/0+a`, on a row with no figures, count as nothing? It's well formed and uses `a`, but it was
  an error before, and only a malformed formula was to change a figure or the exit code. So it still is.
- Should an item's stated price also agree with its direct cost as rounded to an item's decimals? It
  doesn't now. If `~K` gives a sum 3 decimals and an item 2, and has indirect costs, an item that states
  9.55 gets a warning that its lines give 9.554.

## Rules that must always hold
1. My figures are exact. Nothing is lost but by rounding to the decimals that my file declares, and
   a half goes away from zero.
2. The total of a chapter or a decomposition is the sum of the amounts printed above it.
3. A percentage takes its share of the earlier lines that it covers, and of no others.
4. A missing or circular reference is never priced, as zero or as anything else, and nor is whatever
   depends on it. But a quote prices an item whose own lines have the fault, and whatever reaches the
   fault only through that item. Either way, I'm told which line of the file is at fault, and the exit
   code is 1.
5. When I expand a price, I see the same figures that the bill used.
6. I'm told about every kind of record that was skipped.
7. No work takes indirect costs twice.
8. A problem has the same line number, whichever line ends my file uses.
9. A warning never changes a figure or the exit code.
10. The summary of my resources adds up to the very total that the bill gives, and each table's rows
    to its own total.
11. Every use of a resource counts exactly once. The summary's Rounding hides nothing else: where no
    figure had to be rounded, it's 0.
12. I never see a resource's quantity that a missing or circular reference could have left short.
13. A quote changes no figure of the bill that doesn't depend on the quoted concept.
14. A report that was made with quotes always lists them.
15. A malformed formula is always reported, and never counts as nothing.
16. A file that doesn't end with `|` never gives me a report without a message.

## Other rules
- An empty factor or yield is 1. A percentage with no rate is an error, and so is a concept that's
  used but has no price, quote or lines. A price written as 0 is a price.
- A percentage's rate is rounded as a percent. At 3 decimals, 0.0275 stays 2.75%, and isn't 2.8%.
- The masks alone decide which lines a percentage covers, whatever the third field of `~D` says.
- The indirect costs of `~K` go on each item directly under a chapter, with or without a
  decomposition, and on nothing deeper.
- An item that contains a chapter or the root is an error at each such line, even if nothing uses the
  item. Unless it's quoted, it has no price, and nor has whatever depends on it. The chapter keeps its
  own total.
- A chapter with no lines takes its stated price, with a warning unless that's 0.
- A stated price of 0 isn't compared with its decomposition. Any other has to agree, at that price's
  decimals, with a price that the concept takes where it's used: as an ingredient, or in a chapter, with
  or without indirect costs. If nothing uses it, any of those will do. The warning gives the
  ingredient's price or, if only chapters use the concept, its direct cost, as `expand` shows it.
- CR, LF and CR LF each end one line, and a file may mix them.
- A number has digits, a sign and a point. One with a comma or an exponent is an error.
- Codes are case-sensitive. A mask is compared with a concept's main code, even on a line that uses a
  synonym. A code that ends with `#` is a chapter, even if it has `%` or `&` in it.
- Each synonym with `%` or `&` gets a warning at each `~C` that gives it, unless its concept is a
  percentage, a chapter or the root, even by a later `~C`. One that names another concept only gets its
  error.
- A percentage that covers no line, and a line's price or quantity that rounds to zero, get a warning.
  So does each measured row in which a count or a dimension that isn't 0 rounds to 0. A row's result
  or a sheet's total that rounds to zero doesn't.
- A percentage whose quantity (factor × rate, as rounded) is 100% or more, of either sign, gets a
  warning at its line, since it may be an item such as `S&S`. It's still billed as a percentage.
- A later `~C` updates the fields that it fills, and a later `~D`, `~M` or `~K` replaces the earlier
  one, each with a warning. A `~D` with no lines changes nothing.
- A `~C` that has no code, or is cut inside its code, is an error, but makes no figure `?`. The same
  goes for a synonym that already names another concept, which keeps the name.
- A `~D` or `~Y` whose parent isn't defined is an error. Unless some line uses that code, it leaves
  every chapter unpriced.
- A stray decomposition or measurement withholds totals as these rules say, and no more. The item that
  it was meant for is shown without it.
- Text after a record's last `|` is ignored. If it stands where a field that affects a price should
  be, the record counts as cut short, which is an error. The third field of a `~D` is such a field if
  its second is empty.
- A whole file ends with `|`, apart from blanks, line ends and the DOS end mark. Any other gets a warning
  at the line of its last `~`, unless that record already gets a message for breaking off.
- A record that's cut just after a `|` counts as whole. An item that lost its lines that way takes its
  stated price, with no message.
- A record that has lost its `~` is read as more fields of the one before it. Each line of the file
  whose first two characters are a capital from A to Z and `|` gets a warning, even if it's a sound
  part of a longer record. Surplus fields are otherwise ignored, with no message.
- A fault in `~K` stops every report. It may declare up to 99 decimals.
- The currency in the third field of `~K` may follow 12, 13 or 14 precisions, and the missing ones
  count as empty. It's the last subfield in those places that has a letter or a currency sign, and no
  digit. Any malformed count before it, such as `2.5` or `2x`, is a fault.
- Text with a digit where the first currency belongs is a fault in `~K`. That's after 8 precisions in the
  first field, and after 14 in the third, unless its currency came sooner. The currency may be empty.
- A bill needs exactly one root (`##`), and warns of any chapter that it doesn't reach. So does
  `resources` without a chapter. The other commands need no root, so they work on price books.
- A chapter or a part that's used twice is counted each time, and its table is printed once.
- The last `\` of a measurement's codes is optional, so `~M|1\|` measures `1`, even if that's a whole
  chapter.
- A measurement's position is only used if its codes fit several lines. If they're in one parent, its
  last number chooses. Otherwise the whole position has to lead from the root to one of them.
- A measurement that fits no single line is an error. It leaves unpriced the parents of the lines that
  it fits. If it fits none, that goes for the parent that it names and the chapters that hold its item,
  or for every chapter if there are none of those.
- `measure` shows the sheets of a chapter's own lines, and not those of its subchapters.
- A measured quantity keeps at least the decimals of its sheet's total. In a row, an empty dimension
  is left out of the product, and a 0 makes it 0.
- A formula uses its row's figures as rounded. It carries on until the next formula, past subtotals
  and into the rows of a `~N`, even if it has none of `a` to `d`. So `5*4` makes each later row with
  figures 20, and each of those gets a warning. A row of kind `0` is a plain row.
- Once `~N` has added to a sheet, the sheet has no stated total, and neither record's total is checked
  against the rows. If the `~N` has only comments, its total is added to the sheet.
- A formula can't be worked out if it's malformed, uses an empty figure, divides by zero, nests over
  200 deep or has a power of over 4,096 bits. That's a warning if the sheet states a total, and
  otherwise an error. A malformed one can't, whatever it begins with, and even on a row with no figures.
  In a sheet that's replaced, is a percentage's or fits no single line, it only gets a warning.
- A well-formed formula that uses any of `a` to `d`, on a row with no figures, counts as nothing, and
  gets a warning if no row with figures takes it. But one that fails before its first variable, as
  `1/0+a` does, can't be worked out. An empty formula ends the one before it.
- Skipped records get one warning for each kind, with a count and the first one's line. The file's
  problems are printed even if the code that was asked for is unknown, and the exit code is then 2.
- `resources` with a chapter's code covers one of that chapter, however often the job uses it. The
  root's code counts as a chapter's. Any other code gets exit code 2, and no report.
- A resource is any concept with no lines that's reached, other than a percentage. Whatever has lines is
  broken down, whatever its type, unless it's quoted. If the chapter or the root that's covered has only
  a stated price, it's its own one resource, with a quantity of 1.
- Each resource has one row, under its main code, even if its quantity comes to 0. Rows are sorted by
  the code points of their codes.
- A resource's quantity is the sum, over every route down to it, of the product of the quantities that
  `bill` and `expand` print. It's rounded once, to the most decimals of DRS, DRC and DS.
- A resource's price is its price as an ingredient. If what's covered uses it only directly in chapters,
  it's its price there, before indirect costs. Its amount is the printed quantity × the printed price,
  rounded as in a chapter.
- The sixth field of a `~C` is its type: exactly `1` is Labor, `2` Machinery, `3` Materials, and anything
  else is Other. A type with no `|` after it is ignored with no message, since it affects no price.
- The summary's Percentages are each percentage line's amount × the exact quantity that's needed of its
  parent. Its Indirect costs are each item's × the exact quantity that's billed directly in chapters.
  Each is added up exactly, and rounded once as an amount in a chapter. Rounding is what's left of the
  total.
- If the total is `?`, `resources` prints no tables, and its summary has only the TOTAL.
- A quoted concept counts as having a stated price and no lines. So `expand` shows the quote as its
  "Stated price", and `resources` lists it under its own type, and leaves out what its lines needed.
- A quote hides no fault in the file, other than the quoted concept's empty price. The lines or the
  malformed price that it replaces still get their errors and warnings, but make no figure `?`.
- A part of a quoted item is still an ingredient when it's expanded.
- With any quote, no stated price is compared with its lines. The warning that a price rounds to zero
  goes by the quote, and not by the price that it replaces.
- A quote may have no blanks around its code or its price. Only the first bad quote is named. A malformed
  one is refused before the file is read, and one with a wrong code after the file's problems.
- A quote's line at the end of a report is never wrapped.
