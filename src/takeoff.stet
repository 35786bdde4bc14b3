// Shows how quantities arose: the measurement sheets of an item, or of a chapter's own items.
import ./budget { Budget, Id }
import ./layout { Table, figure, paragraph }
import ./measurement { Outcome, Row, Sheet }
import ./terms { Precision }

pub fn text(budget: Budget, wanted: Id) -> Text {
  var sections = List<Text>()
  for id, parent in budget.concepts {
    for at, line in parent.lines {
      if id != wanted and line.concept != wanted { continue }
      sheet = line.measurement() else continue
      title = paragraph("Measurement of {line.code}, line {at + 1} of {parent.code}")
      sections.push(title + sheet_table(sheet, budget.terms.precision))
    }
  }

  if sections.is_empty() {
    return paragraph("{budget.concepts[wanted].code} has no measurements.")
  }

  sections.join("\n")
}

fn sheet_table(sheet: Sheet, precision: Precision) -> Text {
  tally = sheet.tally(precision)
  var table = Table([], "Comment", ["Count", "Length", "Width", "Height", "Partial", "Total"])
  for at, row in sheet.rows {
    table.add([], label(row), cells(row, tally.outcomes[at], precision))
  }

  is_stated = tally.total is not none and tally.outcomes.any(outcome => outcome is :unsolved(_))
  table.add([], if is_stated { "Total, as stated" } else { "Total" }, [figure(tally.total)])
  table.text()
}

fn label(row: Row) -> Text {
  match row.kind {
    :plain => row.comment
    :formula(_) => "Formula: {row.comment}"
    :subtotal => "Subtotal {row.comment}"
    :running_total => "Running total {row.comment}"
    :lump(_) => "(stated with no rows)"
    :unreadable => "(unreadable) {row.comment}"
  }
}

fn cells(row: Row, outcome: Outcome, precision: Precision) -> List<Text> {
  partial = match outcome {
    :comment => return []
    :subtotal(sum) => return [figure(sum)]
    :partial(number) => figure(number)
    :unsolved(_) => "?"
  }

  var texts = List<Text>()
  for at, rounded in row.rounded_figures(precision) {
    texts.push(if row.figures[at] is :absent { "" } else { figure(rounded) })
  }

  texts.push(partial)
  texts.push("")
  texts
}
