// Checks measurement sheets: their rows, their formulas and their totals.
import ./budget { Line }
import ./formula { Fault }
import ./measurement { Row, Sheet, Tally }
import ./number { is_lost }
import ./problems { Problems }
import ./terms { Precision }

// A sheet isn't used if it's replaced, is a percentage's or fits no single line.
pub type Use = measures(code: Str, tally: read Tally) | unused

pub fn check(
  line: Line,
  sheet: Sheet,
  tally: Tally,
  precision: Precision,
  edit problems: Problems,
) {
  check_rows(line.code, sheet, tally, precision, edit problems)
  warn_of_untaken_formulas(line.code, sheet, tally, edit problems)
  report_unsolved(sheet, :measures(line.code, tally), edit problems)
  check_stated_quantities(line, tally, edit problems)
}

// Warns of each measured row whose result doesn't reflect its figures.
fn check_rows(
  code: Str,
  sheet: Sheet,
  tally: Tally,
  precision: Precision,
  edit problems: Problems,
) {
  subject = "a row that measures {code}"
  for at, row in sheet.rows {
    if tally.outcomes[at] is :comment | :subtotal(_) { continue }

    lost = lost_figures(row, precision)
    if not lost.is_empty() {
      advice = "check its units, and the decimals that ~K declares"
      problems.warn(row.source_line, "{subject} rounds {lost.join(" and ")} to zero, so {advice}")
    }

    origin = sheet.rows[tally.formula_rows[at] else continue]
    if row.kind is :plain and origin.formula()?.has_variables == false {
      fault = "inherits the formula on line {origin.source_line}, which uses none of its figures"
      advice = "check that the formula is meant to carry on"
      problems.warn(row.source_line, "{subject} {fault}, so {advice}")
    }
  }
}

fn lost_figures(row: Row, precision: Precision) -> List<Text> {
  // Rounding is slow, and most rows have no decimals to lose.
  kept = min(precision.count, precision.dimension)
  if not row.figures.any(figure => figure is :given(stated) and stated.places > kept) { return [] }

  var lost = List<Text>()
  for at, rounded in row.rounded_figures(precision) {
    if row.figures[at] is :given(stated) and is_lost(stated, rounded) { lost.push(stated.text()) }
  }

  lost
}

// A formula that needs figures, on a row with none, only counts through the plain rows after it.
// If it's the only row, the line has a sheet but no measurement.
fn warn_of_untaken_formulas(code: Str, sheet: Sheet, tally: Tally, edit problems: Problems) {
  var is_taken = List.filled(sheet.rows.size, false)
  for at, row in sheet.rows {
    origin = tally.formula_rows[at] else continue
    if row.kind is :plain | :formula(_) and row.is_measure() { is_taken[origin] = true }
  }

  for at, row in sheet.rows {
    if tally.formula_rows[at] == at and not is_taken[at] {
      fault = "counts as nothing, since no row with figures takes it"
      problems.warn(row.source_line, "a formula for {code} {fault}")
    }
  }
}

// Reports each formula that can't be worked out, whatever has become of its sheet.
pub fn report_unsolved(sheet: Sheet, use: Use, edit problems: Problems) {
  for at, row in sheet.rows {
    fault = fault_in(row, at, use) else continue
    message = "can't be worked out, since {fault.reason}"
    match use {
      :unused => problems.warn(row.source_line, "a formula in a sheet that isn't used {message}")
      :measures(code, tally) if tally.total is none =>
        problems.error(row.source_line, "a formula for {code} {message}")
      :measures(code, _) => problems.warn(
        row.source_line,
        "a formula for {code} {message}, so the stated total is used",
      )
    }
  }
}

// A malformed formula shows in its own row, even if the row is never worked out, as when its
// figures can't be read or its sheet isn't used. Any other fault only shows in the tally.
fn fault_in(row: Row, at: Size, use: Use) -> Fault? {
  if row.has_malformed_formula() { return :malformed }
  if use is :measures(_, tally) and tally.outcomes[at] is :unsolved(fault) { fault } else { none }
}

// The standard has the rows prevail over the record's total and the decomposition's yield.
fn check_stated_quantities(line: Line, tally: Tally, edit problems: Problems) {
  sheet = line.measurement() else return
  total = tally.total else return
  for figure in [sheet.stated, line.yield] {
    if figure is :given(stated) and not stated.rounds_to(total) {
      return problems.warn(
        sheet.source_line,
        "{line.code} states a quantity of {stated.text()}, but measures {total.text()}, which is used",
      )
    }
  }
}
