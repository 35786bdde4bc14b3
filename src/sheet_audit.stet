// Checks measurement sheets: their rows, their formulas and their totals.
import ./budget { Line }
import ./formula
import ./measurement { Row, Sheet, Tally }
import ./number { is_lost }
import ./problems { Problems }
import ./terms { Precision }

pub fn check(
  line: Line,
  sheet: Sheet,
  tally: Tally,
  precision: Precision,
  edit problems: Problems,
) {
  check_rows(line, precision, edit problems)
  warn_of_untaken_formulas(line, edit problems)
  if line.measurement() is not none { check_measurement(line, sheet, tally, edit problems) }
}

// Warns of each measured row whose result doesn't reflect its figures.
fn check_rows(line: Line, precision: Precision, edit problems: Problems) {
  sheet = line.measurement() else return
  subject = "a row that measures {line.code}"

  // The line of the formula in force, if that has no variables.
  var constant_line: Int? = none
  for row in sheet.rows {
    if row.kind is :formula {
      is_constant = not row.comment.is_empty() and not formula.has_variables(row.comment)
      constant_line = if is_constant { row.source_line } else { none }
    }

    if not row.is_measure() { continue }

    lost = lost_figures(row, precision)
    if not lost.is_empty() {
      advice = "check its units, and the decimals that ~K declares"
      problems.warn(row.source_line, "{subject} rounds {lost.join(" and ")} to zero, so {advice}")
    }

    if row.kind is :plain and constant_line is some(origin) {
      fault = "inherits the formula on line {origin}, which uses none of its figures"
      advice = "check that the formula is meant to carry on"
      problems.warn(row.source_line, "{subject} {fault}, so {advice}")
    }
  }
}

fn lost_figures(row: Row, precision: Precision) -> List<Text> {
  // Rounding is slow, and most rows have no decimals to lose.
  kept = min(precision.count, precision.dimension)
  if not row.figures.any(figure => figure is :given(stated) and stated.places > kept) { return [] }

  var lost = List<Text>()
  for at, rounded in row.rounded_figures(precision) {
    if row.figures[at] is :given(stated) and is_lost(stated, rounded) { lost.push(stated.text()) }
  }

  lost
}

// A formula that needs figures, on a row with none, only counts through the plain rows after it.
// If it's the only row, the line has a sheet but no measurement.
fn warn_of_untaken_formulas(line: Line, edit problems: Problems) {
  some(sheet) = line.sheet else return
  var is_taken = false
  for _, row in reverse sheet.rows {
    if row.kind is :plain and row.is_measure() { is_taken = true }
    if row.kind is not :formula { continue }

    if not is_taken and not row.comment.is_empty() and not row.is_measure() {
      fault = "counts as nothing, since no row with figures takes it"
      problems.warn(row.source_line, "a formula for {line.code} {fault}")
    }

    is_taken = false
  }
}

// The standard has the rows prevail over the record's total and the decomposition's yield.
fn check_measurement(line: Line, sheet: Sheet, tally: Tally, edit problems: Problems) {
  for at, outcome in tally.outcomes {
    row = sheet.rows[at]
    fault: formula.Fault = match outcome {
      :unsolved(found) => found
      :partial(none) if row.has_malformed_formula() => :malformed  // A figure is faulty too.
      else => continue
    }

    message = "a formula for {line.code} can't be worked out, since {fault.reason}"
    if tally.total is none {
      problems.error(row.source_line, message)
    } else {
      problems.warn(row.source_line, "{message}, so the stated total is used")
    }
  }

  total = tally.total else return
  for figure in [sheet.stated, line.yield] {
    if figure is :given(stated) and not stated.rounds_to(total) {
      return problems.warn(
        sheet.source_line,
        "{line.code} states a quantity of {stated.text()}, but measures {total.text()}, which is used",
      )
    }
  }
}
