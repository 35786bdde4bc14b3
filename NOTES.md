# Notes

## Rules that must always hold
1. My figures are exact. Nothing is lost but by rounding to the decimals that my file declares, and
   a half goes away from zero.
2. The total of a chapter or a decomposition is the sum of the amounts printed above it.
3. A percentage takes its share of the earlier lines that it covers, and of no others.
4. A missing or circular reference is never priced, as zero or as anything else, and nor is whatever
   depends on it. But a quote prices an item whose own lines have the fault, and whatever reaches the
   fault only through that item. Either way, I'm told which line of the file is at fault, and the exit
   code is 1.
5. When I expand a price, I see the same figures that the bill used.
6. I'm told about every kind of record that was skipped.
7. No work takes indirect costs twice.
8. A problem has the same line number, whichever line ends my file uses.
9. A warning never changes a figure or the exit code.
10. The summary of my resources adds up to the very total that the bill gives, and each table's rows
    to its own total.
11. Every use of a resource counts exactly once. The summary's Rounding hides nothing else: where no
    figure had to be rounded, it's 0.
12. I never see a resource's quantity that a missing or circular reference could have left short.
13. A quote changes no figure of the bill that doesn't depend on the quoted concept.
14. A report that was made with quotes always lists them.
15. A malformed formula is always reported, and never counts as nothing.
16. A file that doesn't end with `|` never gives me a report without a message.

## Other rules

### Records
- CR, LF and CR LF each end one line, and a file may mix them.
- A number has digits, a sign and a point. One with a comma or an exponent is an error.
- A whole file ends with `|`, apart from blanks, line ends and the DOS end mark. Text after a record's
  last `|` is ignored, even if it's a `~C`'s type. But if it stands where a field that affects a price
  should be, the record is cut short, which is an error. The third field of a `~D` is such a field if its
  second is empty. A file that isn't whole gets a warning at the line of its last `~`, unless that record
  already gets a message for breaking off.
- A record that has lost its `~` is read as more fields of the one before it, and surplus fields are
  ignored. So each line whose first two characters are a capital from A to Z and `|` gets a warning, even
  if it's a sound part of a longer record.
- A later `~C` updates the fields that it fills, and a later `~D`, `~M` or `~K` replaces the earlier
  one, each with a warning. A `~D` with no lines changes nothing.
- Skipped records get one warning for each kind, with a count and the first one's line.
- A fault in `~K` stops every report. It may declare up to 99 decimals, and a malformed count, such as
  `2.5` or `2x`, is a fault.
- The first currency of `~K` may be empty, but text with a digit in its place is a fault. It follows 8
  precisions in the first field, and 14 in the third. There it may also follow 12 or 13, and the missing
  ones count as empty. It's the last subfield in those three places that has a letter or a currency sign,
  and no digit.

### Codes and chapters
- Codes are case-sensitive. One that ends with `#` is a chapter's, even if it has `%` or `&` in it.
- A `~C` that has no code, or is cut inside its code, is an error, but makes no figure `?`. The same
  goes for a synonym that already names another concept, which keeps the name.
- Any other synonym with `%` or `&` gets its warning at each `~C` that gives it, unless its concept is a
  percentage, a chapter or the root, even by a later `~C`.
- A `~D` or `~Y` whose parent isn't defined is an error. Unless some line uses that code, it leaves
  every chapter unpriced.
- A bill needs exactly one root, and warns of any chapter that it doesn't reach. So does `resources`
  without a chapter. The other commands need no root, so they work on price books.
- A chapter or a part that's used twice is counted each time, and its table is printed once.
- A chapter with no lines takes its stated price, with a warning unless that's 0.
- An item that contains a chapter or the root has an error at each such line, even if nothing uses the
  item. Unless it's quoted, it has no price. The chapter keeps its own total.
- The file's problems are printed even if the code that was asked for is unknown.

### Prices and percentages
- An empty factor or yield is 1. A percentage with no rate is an error, and so is a concept that's
  used but has no price, quote or lines. A price written as 0 is a price.
- A line's price or quantity that rounds to zero gets a warning.
- A stated price of 0 isn't compared with its decomposition. Any other has to agree, at that price's
  decimals, with a price that the concept takes where it's used: as an ingredient, or in a chapter, with
  or without indirect costs. If nothing uses it, any of those will do. The warning gives the
  ingredient's price or, if only chapters use the concept, its direct cost, as `expand` shows it. So if
  `~K` has indirect costs, and gives a sum 3 decimals and an item 2, an item that states 9.55 is warned
  of a direct cost of 9.554.
- A percentage's mask, which is what's before its sign, is compared with each concept's main code, even
  on a line that uses a synonym.
- A percentage's rate is rounded as a percent. At 3 decimals, 0.0275 stays 2.75%, and isn't 2.8%.
- A percentage gets a warning at its line if it covers no line. It also gets one if its quantity (factor ×
  rate, as rounded) is 100% or more, of either sign, since it may be an item such as `S&S`.

### Measurements
- The last `\` of a measurement's codes is optional, so `~M|1\|` measures `1`, even if that's a whole
  chapter.
- A measurement's position is only used if its codes fit several lines. If they're in one parent, its
  last number chooses. Otherwise the whole position has to lead from the root to one of them.
- A measurement that fits no single line is an error. It leaves unpriced the parents of the lines that
  it fits. If it fits none, that goes for the parent that it names and the chapters that hold its item,
  or for every chapter if there are none of those.
- `measure` shows the sheets of a chapter's own lines, and not those of its subchapters.
- A measured quantity keeps at least the decimals of its sheet's total.
- A row of kind `0` is a plain row. An empty dimension is left out of a row's product, and a 0 makes it 0.
  A row gets a warning if a count or a dimension that isn't 0 rounds to 0.
- Once `~N` has added to a sheet, the sheet has no stated total, and neither record's total is checked
  against the rows. If the `~N` has only comments, its total is added to the sheet.
- A formula uses each row's figures as rounded. It carries on past subtotals and into the rows of a `~N`,
  until the next formula, which may be an empty one. If it has none of `a` to `d`, as with `5*4`, each
  later row with figures comes to the same, and gets a warning. If it has some, and its own row has no
  figures, that row counts as nothing, and gets a warning if no row with figures takes the formula.
- A formula can't be worked out if it's malformed, uses an empty figure, divides by zero, nests over
  200 deep or has a power of over 4,096 bits. That's a warning if the sheet states a total, and otherwise
  an error. Even on a row with no figures, a malformed formula can't be worked out, and nor can one that
  fails before its first variable, as `1/0+a` does. In a sheet that's replaced, is a percentage's or fits
  no single line, a malformed formula only gets a warning.

### Resources
- `resources` with a chapter's code covers one of that chapter, however often the job uses it. The
  root's code counts as a chapter's.
- A percentage isn't a resource. Whatever has lines is broken down, whatever its type, unless it's quoted.
  If the chapter or the root that's covered has only a stated price, it's its own one resource, with a
  quantity of 1.
- Each resource has one row, under its main code, even if its quantity comes to 0. Rows are sorted by
  the code points of their codes. A type only counts if it's exactly `1`, `2` or `3`.
- A resource's quantity is the sum, over every route down to it, of the product of the quantities that
  `bill` and `expand` print. It's rounded once, to the most decimals of DRS, DRC and DS.
- A resource's price is its price as an ingredient. If what's covered uses it only directly in chapters,
  it's its price there, before indirect costs. Its amount is the printed quantity × the printed price,
  rounded as in a chapter.
- The summary's Percentages are each percentage line's amount × the exact quantity that's needed of its
  parent. Its Indirect costs are each item's × the exact quantity that's billed directly in chapters.
  Each is added up exactly, and rounded once as an amount in a chapter. If the total is `?`, the summary
  has only the TOTAL.

### Quotes
- `expand` shows a quote as its concept's "Stated price", and the parts that it replaces are still
  ingredients when they're expanded. `resources` lists the concept under its own type. A quote's line at
  the end of a report is never wrapped.
- A quote hides no fault in the file, other than the quoted concept's empty price. The lines or the
  malformed price that it replaces still get their errors and warnings, but make no figure `?`. The warning
  that a price rounds to zero goes by the quote.
- A quote may have no blanks around its code or its price. Only the first bad quote is named. A malformed
  one is refused before the file is read, and one with a wrong code after the file's problems.
