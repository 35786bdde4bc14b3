import ./drawn_sheets { Drawn, formula_for, lines_where, sheet_text }
import ./helpers { findings, lines_with, outcome_of }
import ./measurement { one_item }

fn loses_figure(row: Drawn) -> Bool {
  row.start is not :subtotal | :running_total
    and row.figures is :cells(cells)
    and (cells[0].is_lost_count or cells[1..].any(cell => cell.is_lost_dimension))
}

fn inherits_constant(rows: [Drawn], at: Size) -> Bool {
  written = formula_for(rows, at) else return false
  rows[at].is_plain_with_figures() and written.form is not :empty and written.variables == ""
}

fn is_untaken(rows: [Drawn], at: Size) -> Bool {
  next = rows[at + 1..].first_where(row => row.start is :formula(_) or row.is_plain_with_figures())
  rows[at].is_for_later_rows() and next?.is_plain_with_figures() != true
}

fn is_unsolved(rows: [Drawn], at: Size) -> Bool {
  row = rows[at]
  written = formula_for(rows, at) else return false
  if row.start is not :formula(_) and not row.is_plain_with_figures() { return false }
  if written.form is :malformed | :failing { return true }
  row.has_figures() and written.variables.bytes.any(name => row.texts()[name - 'a'] == "")
}

test "a row is warned of just when it loses a figure or ignores them all" (rows: List<Drawn>) {
  found = findings([`~K|0\2|` + one_item + sheet_text("", rows)])
  expect lines_with(found, "warning: a row that measures A rounds")
    == lines_where(rows, at => loses_figure(rows[at]))
  expect lines_with(found, "warning: a row that measures A inherits")
    == lines_where(rows, at => inherits_constant(rows, at))
}

test "a row is warned of wherever its sheet is shown, and not once it has been replaced" {
  thin = `~M|R\A|||\\0.001\2\0.004|`
  start = each(`~C|R##|~C|A|||1|~D|R|A|`, `~C|R|~C|A|||1|~D|R|A|`, `~C|R##|~D|R|A|`)
  expect lines_with(findings([start, thin]), "A rounds 0.001 and 0.004 to zero") == [2]
  expect findings([start, thin, `~M|R\A||2|`]).is_empty()
}

test "a formula isn't inherited by another line's sheet" {
  expect findings([`~C|R##|~C|A|||1|~C|B|||1|~D|R|A\\\B|~M|A|||3\5*4|~M|B|||\\2|`]).is_empty()
}

test "a formula for later rows is warned of just when none takes it" (rows: List<Drawn>) {
  outcome = outcome_of(one_item + sheet_text(each("", "77"), rows))
  expect lines_with(outcome, "warning: a formula for A counts as nothing")
    == lines_where(rows, at => is_untaken(rows, at))
}

test "a stated total doesn't take the formula of a sheet that has no figures" {
  expect outcome_of(one_item + `~M|R\A||77|3\a*b|`) == [
    "77.000 cost 7,700.00",
    "1: warning: a formula for A counts as nothing, since no row with figures takes it",
  ]
}

test "a sheet with an unsolved formula gives its stated total, or an error" (rows: List<Drawn>) {
  stated = each("", "77")
  outcome = outcome_of(one_item + sheet_text(stated, rows))
  unsolved = lines_where(rows, at => is_unsolved(rows, at))
  if unsolved.is_empty() {
    expect not outcome.any(text => text.contains("?") or text.contains("can't be worked out"))
    return
  }

  has_total = stated != "" and not rows.any(row => row.begins_addition)
  expect outcome[0] == if has_total { "77.000 cost 7,700.00" } else { "? cost ?" }
  message = "{if has_total { "warning" } else { "error" }}: a formula for A can't be worked out"
  expect lines_with(outcome, message) == unsolved
  as_malformed = lines_with(outcome, "{message}, since it isn't")
  expect lines_where(rows, at => rows[at].is_malformed()).all(line => as_malformed.has(line))
}

test "a malformed formula is reported, whatever becomes of its sheet" (rows: List<Drawn>) {
  set_time_limit(120s)

  sheet = sheet_text(each("", "77"), rows)
  file = each(
    one_item + sheet.replace(`\2\3`, `\x\3`),  // Some figures can't be read.
    one_item + sheet + `~M|R\A||2|`,           // It's replaced.
    `~C|R##|~D|R|A|` + sheet,                  // Its item isn't defined,
    `~C|R##|~C|%\A|~D|R|A\\0.1|` + sheet,      // is a percentage,
    `~C|R##|~C|A|||100|` + sheet,              // is on no line,
    one_item + `~Y|R|A|` + sheet,              // or is on several.
  )
  reported = lines_with(outcome_of(file), "since it isn't plain arithmetic")
  expect lines_where(rows, at => rows[at].is_malformed()).all(line => reported.has(line))
}
