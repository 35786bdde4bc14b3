# Reviews

## 2027-01-07, at 471c157, after `--price` was added
**No bug found.**

### What was tried
- 8,000 generated jobs against a separate model in exact fractions, with mixed precisions, synonyms,
  masks, deductions, measurements, shuffled records and up to three quotes. The totals of `bill` and
  `expand`, each resource's figures, Percentages, Indirect costs and the quotes' lines all agreed.
- The same jobs, damaged or cut short. None panicked, and none printed a `?` with exit code 0. A quote
  hid no error but an empty price. Without `--price`, all four commands gave the same output, messages
  and exit code as at f483084.
- By hand: malformed, negative and tiny quotes; quotes on a cycle, under another quote and never reached;
  formulas; control characters and character sets; a file given twice; a full disk; a report piped back in.
- 300,000 concepts, 200,000 resources with 50,000 quotes, a sheet of 200,000 rows, 50,000 cycles and
  10,000 percentages in one table. Each took under 2 s.

### Gaps for the owner to decide
None breaks a written rule, but each could hurt a user. The worst come first. In the inputs, JOB stands
for `~C|R##|~D|R|W\1\10|`. The first six give exit code 0 and no message.

1. **A file that's cut short can give a wrong total.** `JOB~C|W|m2|Wall|5|~C|A|||14|010126|3|~D|W|A|`
   bills 140.00. Cut after `3|`, it bills 50.00. So it does when cut inside the date, after `0101`, though
   that file visibly breaks off, and README.md's Limits name only a cut just after a `|`. Should text
   after the file's last `|` get a warning?
2. **Surplus fields are ignored.** That whole file also bills 50.00 if its last `~` is lost, since the
   warning only looks at the start of a line. And `JOB~C|W|m2|Panel 60|120|35.50|`, whose summary has a
   `|`, bills the panel at 120.00. Should a record with too many fields, or an odd date, get a warning?
3. **Indirect costs that the file already includes are added again.**
   `~K||10|JOB~C|W|~C|A|||100|~C|%CI|~D|W|A\1\1\%CI\1\0.10|` bills W at 121.00. So does
   `~K||10|JOB~C|W|||110|`, if its program wrote prices with indirect costs, as NOTES.md allows that some
   do. Rule 7 holds only for what this program adds. Should a percentage at the rate of `~K` get a warning?
4. **`resources` adds no waste for a `&` percentage.** For
   `JOB~C|W|~C|PL|u|Brick|1||3|~C|PL&ROT|~D|W|PL\1\100\PL&ROT\1\0.05|` it lists 1,000 bricks, and 50.00 of
   Percentages, as its ticket asked. But src/budget.stet says that `%` and `&` differ in lists of
   materials. As I remember the standard, `&` is waste, which would make 1,050 bricks to order. Should it
   count, or should README.md say that it's left out?
5. **A measured quantity that rounds to zero drops its item's cost.**
   `~C|R##|~D|R|W|~C|W|||5000|~M|R\W|||\Pad\1\0.1\0.1\0.4\|` measures 0.004, and bills 0.00. A dimension
   or a yield that rounds to zero gets a warning. Should this?
6. **A type with no closing `|` is lost.** `JOB~C|W|h|Mason|20||1` lists the mason under Other, and Labor
   is 0.00. Should it get a warning, now that the type matters?
7. **An error doesn't always leave a `?`.** Both of these report the error, and exit with 1.
   - `~C|R##|~D|R|W|~C|W|||5|~M|W\R1||20|` has a stray measurement, and a total of `?`. With
     `--price W=5` the total is 5.00, though the 20 may have been meant as W's own quantity, which no quote
     settles. This goes with the open question in NOTES.md.
   - For `JOB~C|W|||5|~C|A|||14|~D|WW|A|`, whose `~D` is mistyped, `expand W` shows 5.00.
8. **Quoting an item whose parts have no prices still exits with 1.** `JOB~C|W|~C|A|~D|W|A|` with
   `--price W=5` bills the right 50.00, but calls A's empty price an error. That's the case of a
   subcontractor's quote on a blank tender. Should a price that the quote makes needless be an error?

### What's called proved
Three slips were made together in a scratch copy, and `stet prove` still passed, though the tests failed:
dropping a row from each table of resources, dropping the indirect costs whenever there's a quote, and
refusing every run with two quotes. So no claim ties the tables' rows to the proved quantities, or ties
`Estimate.read` to all that `quoting.apply` claims.

## 2027-01-07, at 4af388b, a second look
**Two bugs, one of which gives a wrong total.** In the inputs, JOB stands for `~C|R##|~D|R|W|`.

### Bugs, worst first
1. **Some formulas that can't be worked out count as nothing, and aren't reported.**
   - Input: `bill` on `JOB~C|W|||5|~M|R\W|||\Hall\10\\\\3\A=4*2.5\\\\\|`. The second row is a formula with
     no figures, which gives an area as `A=4*2.5`.
   - Right answer: an error, a total of `?` and exit code 1. NOTES.md says that a malformed formula is "a
     warning if the sheet states a total, and otherwise an error". The program does that for `S=4*2.5`.
   - What it did: billed 50.00, with no message and exit code 0. With plain `4*2.5` the bill is 100.00.
     `a deducir 2*3` and `4*2.5+d` are dropped in the same way.
   - If the sheet states its total, as in `~M|R\W||20|…`, README.md and NOTES.md say that the 20 is used,
     for 100.00. It billed 50.00, and warned only that W "states a quantity of 20, but measures 10.00".
   - If the formula is the sheet's only row, `bill` silently takes a quantity of 1, and `measure W` says
     "W has no measurements."
2. **A stated price can differ from the billed one with no warning, or the warning can name a price that
   isn't used.** This is minor: the bill's figures are right, and it took a `~K` that gives compound
   ingredients fewer decimals than items.
   - Input: `bill` on `~K|||3\2\\3\3\\2\2\2\2\2\2\2\0\EUR\|JOB~C|W|||10.45|~C|A|||9.55|~D|W|A|`.
   - Right answer: a warning that W states 10.45 but its lines give 9.55. README.md promises one "where
     they differ". W is only an item, so its price has 2 decimals, and there are no indirect costs.
   - What it did: billed 9.55, with no message. With 20 in place of 10.45, it warned that "its lines give
     10, which is used", and still billed 9.55.

### What was tried
- 6,000 generated jobs against a separate model of measurements, in exact fractions: well-formed formulas,
  subtotals, `~N`, `~Y`, positions, synonyms, mixed precisions, and blanks and line ends around the marks.
  Every figure of `measure`, the bill's total and the line number of a planted error all agreed.
- 3,000 files with odd text in their codes, units, summaries and comments, through all four commands. None
  panicked or printed a control character. The three character sets match Python's from byte 128 up.
- By hand: odd numbers, formulas and `~K` records; codes with `-` or `,`; a link, a pipe, a folder and a
  file name that isn't UTF-8; closed and full streams.
- 200,000 `~N` or `~Y` records, 200,000 measurements that are stray or placed by position, and a 6 MB
  text each took under 4 s. A 200 MB ANSI price book took 5 to 11 s, and up to 2.3 GB of memory.

### More gaps for the owner to decide
None clearly breaks a written rule. All give exit code 0 and no message. The worst come first.

1. **A percentage's sign counts only in the main code.** In
   `JOB~C|W|~C|A|||100|~C|AUX\%AUX|%||3|~D|W|A\1\1\%AUX\1\0.03|`, W costs 100.09. With the two codes
   swapped in the `~C`, it costs 103.00. Should a synonym with `%` or `&` count, or get a warning?
2. **A measured row's figures can go unused.** After `JOB~C|W|||5|~M|R\W|||`, each of these rows loses
   some. Only a row that inherits a formula with no variables gets a warning. Should these?
   - `3\4*2.5\6\\\\|` measures 10, though its count is 6.
   - In `3\a*b/2\1\4\\\\Wall\2\5\0.3\3\|`, the wall inherits the formula, and measures 5 and not 9.
   - In `\Hall\10\\\\1\Porch\2\3\\\|`, the porch is marked as a subtotal, and its 2 × 3 isn't even shown.
3. **A `~K` with one count too many is read out of step.**
   `~K|\2\2\2\3\2\2\2\2\EUR\|~C|R##|~C|W|||1000|~D|R|W\1\0.125|` bills 130.00 as `TOTAL (2)`, where the
   3 decimals would give 125.00. Should a number in the currency's place be a fault?
4. **A measurement with three codes skips the middle one.** In
   `~C|R##|~C|1#|~C|W|||5|~D|R|1\1\1\W\\\|~D|1|W\\\|~M|R\1\W|1\1|20|`, the 20 goes to the root's own W,
   though the codes and the position both name chapter 1's. Should it be an error?
5. **Lost warnings don't count as lost output.** With `2>/dev/full`, a file with a skipped record exits
   with 0, so nobody is told. Should it exit with 3?
6. **An ANSI file with no `~V` is read as code page 850,** so `m²` prints as `m▓`, and `Baño` as `Ba±o`.
   Neither README.md nor NOTES.md gives that default. Should it get a warning?
