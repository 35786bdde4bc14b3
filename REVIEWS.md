# Reviews

## 2027-01-07, at 471c157, after `--price` was added
**No bug found.**

### What was tried
- 8,000 generated jobs against a separate model in exact fractions, with mixed precisions, synonyms,
  masks, deductions, measurements, shuffled records and up to three quotes. The totals of `bill` and
  `expand`, each resource's figures, Percentages, Indirect costs and the quotes' lines all agreed.
- The same jobs, damaged or cut short. None panicked, and none printed a `?` with exit code 0. A quote
  hid no error but an empty price. Without `--price`, all four commands gave the same output, messages
  and exit code as at f483084.
- By hand: malformed, negative and tiny quotes; quotes on a cycle, under another quote and never reached;
  formulas; control characters and character sets; a file given twice; a full disk; a report piped back in.
- 300,000 concepts, 200,000 resources with 50,000 quotes, a sheet of 200,000 rows, 50,000 cycles and
  10,000 percentages in one table. Each took under 2 s.

### Gaps for the owner to decide
None breaks a written rule, but each could hurt a user. The worst come first. In the inputs, JOB stands
for `~C|R##|~D|R|W\1\10|`. The first six give exit code 0 and no message.

1. **A file that's cut short can give a wrong total.** `JOB~C|W|m2|Wall|5|~C|A|||14|010126|3|~D|W|A|`
   bills 140.00. Cut after `3|`, it bills 50.00. So it does when cut inside the date, after `0101`, though
   that file visibly breaks off, and README.md's Limits name only a cut just after a `|`. Should text
   after the file's last `|` get a warning?
2. **Surplus fields are ignored.** That whole file also bills 50.00 if its last `~` is lost, since the
   warning only looks at the start of a line. And `JOB~C|W|m2|Panel 60|120|35.50|`, whose summary has a
   `|`, bills the panel at 120.00. Should a record with too many fields, or an odd date, get a warning?
3. **Indirect costs that the file already includes are added again.**
   `~K||10|JOB~C|W|~C|A|||100|~C|%CI|~D|W|A\1\1\%CI\1\0.10|` bills W at 121.00. So does
   `~K||10|JOB~C|W|||110|`, if its program wrote prices with indirect costs, as NOTES.md allows that some
   do. Rule 7 holds only for what this program adds. Should a percentage at the rate of `~K` get a warning?
4. **`resources` adds no waste for a `&` percentage.** For
   `JOB~C|W|~C|PL|u|Brick|1||3|~C|PL&ROT|~D|W|PL\1\100\PL&ROT\1\0.05|` it lists 1,000 bricks, and 50.00 of
   Percentages, as its ticket asked. But src/budget.stet says that `%` and `&` differ in lists of
   materials. As I remember the standard, `&` is waste, which would make 1,050 bricks to order. Should it
   count, or should README.md say that it's left out?
5. **A measured quantity that rounds to zero drops its item's cost.**
   `~C|R##|~D|R|W|~C|W|||5000|~M|R\W|||\Pad\1\0.1\0.1\0.4\|` measures 0.004, and bills 0.00. A dimension
   or a yield that rounds to zero gets a warning. Should this?
6. **A type with no closing `|` is lost.** `JOB~C|W|h|Mason|20||1` lists the mason under Other, and Labor
   is 0.00. Should it get a warning, now that the type matters?
7. **An error doesn't always leave a `?`.** Both of these report the error, and exit with 1.
   - `~C|R##|~D|R|W|~C|W|||5|~M|W\R1||20|` has a stray measurement, and a total of `?`. With
     `--price W=5` the total is 5.00, though the 20 may have been meant as W's own quantity, which no quote
     settles. This goes with the open question in NOTES.md.
   - For `JOB~C|W|||5|~C|A|||14|~D|WW|A|`, whose `~D` is mistyped, `expand W` shows 5.00.
8. **Quoting an item whose parts have no prices still exits with 1.** `JOB~C|W|~C|A|~D|W|A|` with
   `--price W=5` bills the right 50.00, but calls A's empty price an error. That's the case of a
   subcontractor's quote on a blank tender. Should a price that the quote makes needless be an error?

### What's called proved
Three slips were made together in a scratch copy, and `stet prove` still passed, though the tests failed:
dropping a row from each table of resources, dropping the indirect costs whenever there's a quote, and
refusing every run with two quotes. So no claim ties the tables' rows to the proved quantities, or ties
`Estimate.read` to all that `quoting.apply` claims.
