// Explains why concepts have no price, and warns of prices that look wrong.
import ./breakdown { Breakdown, covers }
import ./budget { Budget, Concept, Line }
import ./cycle_audit
import ./formula
import ./measurement { Row, Sheet, Tally }
import ./number { Number }
import ./price_audit
import ./pricing
import ./problems { Problems }
import ./terms { Precision }

// A quote doesn't mend the file, so the lines that it replaces are checked too.
pub fn check(
  budget: Budget,
  costs: [Breakdown],
  edit problems: Problems,
  has_quotes: Bool = false,
) {
  cycle_audit.check(budget, edit problems)
  roles = budget.roles()
  for id, concept in budget.concepts {
    price_audit.check(budget, concept, roles[id], costs[id], has_quotes, edit problems)
    check_lines(budget, costs, concept, costs[id], edit problems)
    if not concept.replaced_lines.is_empty() {
      unquoted = Concept { ..concept, lines: concept.replaced_lines, replaced_lines: [] }
      check_lines(budget, costs, unquoted, pricing.cost_of(budget, unquoted, costs), edit problems)
    }
  }
}

fn check_lines(
  budget: Budget,
  costs: [Breakdown],
  parent: Concept,
  cost: Breakdown,
  edit problems: Problems,
) {
  for at in 0..parent.lines.size { check_line(budget, costs, parent, cost, at, edit problems) }
}

fn check_line(
  budget: Budget,
  costs: [Breakdown],
  parent: Concept,
  cost: Breakdown,
  at: Size,
  edit problems: Problems,
) {
  line = parent.lines[at]
  rows = cost.rows
  check_rows(line, budget.terms.precision, edit problems)
  warn_of_untaken_formulas(line, edit problems)

  var yield = pricing.or_one(line.yield)
  if line.measurement() is some(sheet) {
    tally = sheet.tally(budget.terms.precision)
    check_measurement(line, sheet, tally, edit problems)
    yield = tally.total
  }

  part_id = line.concept else return  // The reader has reported it.
  part = budget.concepts[part_id]
  if budget.is_chapter_in_item(parent, line) {
    fault = "the item {parent.code} contains the chapter {line.code}"
    problems.error(line.source_line, "{fault}, so check whether {parent.code} should end with #")
  }

  subject = "{line.code} in {parent.code}"
  if part.kind is :percentage(mask) {
    if line.yield is :absent {
      problems.error(line.source_line, "the percentage {subject} has no rate")
    }

    if not rows[..at].any(row => covers(mask, row.code)) {
      problems.warn(line.source_line, "the percentage {subject} covers no earlier line")
    }

    if rows[at].quantity is some(rate) and rate.has_whole_part() {
      advice = "check its rate (0.03 is 3%), and that it isn't an item with % or & in its code"
      problems.warn(line.source_line, "the percentage {subject} is 100% or more, so {advice}")
    }
  } else if has_no_price(part) {
    problems.error(line.source_line, "{subject} has neither a price nor a decomposition")
  } else if is_lost(costs[part_id].total, rows[at].price) {
    problems.warn(line.source_line, "the price of {subject} rounds to zero")
  }

  if line.factor.number()?.is_zero() != true and is_lost(yield, rows[at].quantity) {
    problems.warn(line.source_line, "the quantity of {subject} rounds to zero")
  }
}

// The standard has the rows prevail over the record's total and the decomposition's yield.
fn check_measurement(line: Line, sheet: Sheet, tally: Tally, edit problems: Problems) {
  for at, outcome in tally.outcomes {
    row = sheet.rows[at]
    fault: formula.Fault = match outcome {
      :unsolved(found) => found
      :partial(none) if row.has_malformed_formula() => :malformed  // A figure is faulty too.
      else => continue
    }

    message = "a formula for {line.code} can't be worked out, since {fault.reason}"
    if tally.total is none {
      problems.error(row.source_line, message)
    } else {
      problems.warn(row.source_line, "{message}, so the stated total is used")
    }
  }

  total = tally.total else return
  for figure in [sheet.stated, line.yield] {
    if figure is :given(stated) and not stated.rounds_to(total) {
      return problems.warn(
        sheet.source_line,
        "{line.code} states a quantity of {stated.text()}, but measures {total.text()}, which is used",
      )
    }
  }
}

// Warns of each measured row whose result doesn't reflect its figures.
fn check_rows(line: Line, precision: Precision, edit problems: Problems) {
  sheet = line.measurement() else return
  subject = "a row that measures {line.code}"

  // The line of the formula in force, if that has no variables.
  var constant_line: Int? = none
  for row in sheet.rows {
    if row.kind is :formula {
      is_constant = not row.comment.is_empty() and not formula.has_variables(row.comment)
      constant_line = if is_constant { row.source_line } else { none }
    }

    if not row.is_measure() { continue }

    lost = lost_figures(row, precision)
    if not lost.is_empty() {
      advice = "check its units, and the decimals that ~K declares"
      problems.warn(row.source_line, "{subject} rounds {lost.join(" and ")} to zero, so {advice}")
    }

    if row.kind is :plain and constant_line is some(origin) {
      fault = "inherits the formula on line {origin}, which uses none of its figures"
      advice = "check that the formula is meant to carry on"
      problems.warn(row.source_line, "{subject} {fault}, so {advice}")
    }
  }
}

// A formula that needs figures, on a row with none, only counts through the plain rows after it.
// If it's the only row, the line has a sheet but no measurement.
fn warn_of_untaken_formulas(line: Line, edit problems: Problems) {
  some(sheet) = line.sheet else return
  var is_taken = false
  for _, row in reverse sheet.rows {
    if row.kind is :plain and row.is_measure() { is_taken = true }
    if row.kind is not :formula { continue }

    if not is_taken and not row.comment.is_empty() and not row.is_measure() {
      fault = "counts as nothing, since no row with figures takes it"
      problems.warn(row.source_line, "a formula for {line.code} {fault}")
    }

    is_taken = false
  }
}

fn lost_figures(row: Row, precision: Precision) -> List<Text> {
  // Rounding is slow, and most rows have no decimals to lose.
  kept = min(precision.count, precision.dimension)
  if not row.figures.any(figure => figure is :given(stated) and stated.places > kept) { return [] }

  var lost = List<Text>()
  for at, rounded in row.rounded_figures(precision) {
    if row.figures[at] is :given(stated) and is_lost(stated, rounded) { lost.push(stated.text()) }
  }

  lost
}

// A concept that no line uses needs no price, until a report asks for it.
pub fn require_price(concept: Concept, edit problems: Problems) {
  if has_no_price(concept) {
    problems.error(concept.source_line, "{concept.code} has neither a price nor a decomposition")
  }
}

fn has_no_price(concept: Concept) -> Bool {
  concept.lines.is_empty() and concept.price is :absent and not concept.is_damaged
}

fn is_lost(before: Number?, after: Number?) -> Bool {
  before?.is_zero() == false and after?.is_zero() == true
}
