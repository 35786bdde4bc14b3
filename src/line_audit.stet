// Checks the lines of a decomposition.
import ./breakdown { Breakdown, Row, covers }
import ./budget { Budget, Concept, Line }
import ./number { Number, is_lost }
import ./pricing
import ./problems { Problems }
import ./sheet_audit
import ./terms { Precision }

// `rows` has the figures of the parent's lines, and `costs` has the totals of their parts.
pub fn check(
  budget: Budget,
  costs: [Breakdown],
  parent: Concept,
  rows: [Row],
  edit problems: Problems,
) {
  for at, line in parent.lines {
    yield = checked_yield(line, budget.terms.precision, edit problems)
    id = line.concept else continue  // The reader has reported it.
    part = budget.concepts[id]
    check_nesting(budget, parent, line, edit problems)
    if part.kind is :percentage(mask) {
      check_percentage(parent, line, mask, rows[at], rows[..at], edit problems)
    } else {
      check_price(parent, line, part, costs[id].total, rows[at], edit problems)
    }

    check_quantity(parent, line, yield, rows[at], edit problems)
  }
}

// Checks the line's sheet, if it has one, and returns its measured total or else its own yield.
fn checked_yield(line: Line, precision: Precision, edit problems: Problems) -> Number? {
  if line.sheet is some(sheet) {
    tally = sheet.tally(precision)
    sheet_audit.check(line, sheet, tally, precision, edit problems)
    if line.measurement() is not none { return tally.total }
  }

  pricing.or_one(line.yield)
}

fn check_nesting(budget: Budget, parent: Concept, line: Line, edit problems: Problems) {
  if budget.is_chapter_in_item(parent, line) {
    fault = "the item {parent.code} contains the chapter {line.code}"
    problems.error(line.source_line, "{fault}, so check whether {parent.code} should end with #")
  }
}

fn check_percentage(
  parent: Concept,
  line: Line,
  mask: Str,
  row: Row,
  earlier: [Row],
  edit problems: Problems,
) {
  if line.yield is :absent {
    problems.error(line.source_line, "the percentage {name(parent, line)} has no rate")
  }

  if not earlier.any(other => covers(mask, other.code)) {
    problems.warn(line.source_line, "the percentage {name(parent, line)} covers no earlier line")
  }

  if row.quantity is some(rate) and rate.has_whole_part() {
    advice = "check its rate (0.03 is 3%), and that it isn't an item with % or & in its code"
    problems.warn(
      line.source_line,
      "the percentage {name(parent, line)} is 100% or more, so {advice}",
    )
  }
}

fn check_price(
  parent: Concept,
  line: Line,
  part: Concept,
  part_total: Number?,
  row: Row,
  edit problems: Problems,
) {
  if part.has_no_price() {
    problems.error(line.source_line, "{name(parent, line)} has neither a price nor a decomposition")
  } else if is_lost(part_total, row.price) {
    problems.warn(line.source_line, "the price of {name(parent, line)} rounds to zero")
  }
}

fn check_quantity(parent: Concept, line: Line, yield: Number?, row: Row, edit problems: Problems) {
  if line.factor.number()?.is_zero() != true and is_lost(yield, row.quantity) {
    problems.warn(line.source_line, "the quantity of {name(parent, line)} rounds to zero")
  }
}

fn name(parent: Concept, line: Line) -> Text { "{line.code} in {parent.code}" }
