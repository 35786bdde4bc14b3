// The labor, machines and materials that a job needs: a table for each, and then a summary.
import ./budget { Budget, Id }
import ./estimate { Estimate }
import ./layout { Table, figure, heading, paragraph, remarks_on_total, total_label }
import ./listing { Section }

pub fn text(estimate: Estimate, chapter: Id) -> Text {
  budget = estimate.budget
  var pieces: List<Text> = [heading("Resources for", budget.concepts[chapter])]
  var summary = Table([], "Description", ["Amount"])
  if listing.of(estimate, chapter) is some(listed) {
    for section in listed.sections {
      if not section.rows.is_empty() { pieces.push(section_text(budget, section)) }
      summary.add([], section.category.title, [section.total.text()])
    }

    summary.add([], "Percentages", [listed.percentages.text()])
    summary.add([], "Indirect costs", [listed.indirect_costs.text()])
    summary.add([], "Rounding", [listed.rounding.text()])
  }

  total = estimate.price_of(chapter, in_chapter: true)
  summary.add([], total_label(budget.terms), [figure(total)])
  pieces.push("Summary\n" + summary.text())
  pieces.append(remarks_on_total(estimate, chapter).map(remark => paragraph(remark)))
  pieces.join("\n")
}

fn section_text(budget: Budget, section: Section) -> Text {
  var table = Table(["Code", "Unit"], "Description", ["Quantity", "Price", "Amount"])
  for at, row in section.rows {
    resource = budget.concepts[section.ids[at]]
    figures = [figure(row.quantity), figure(row.price), figure(row.amount)]
    table.add([row.code, resource.unit], resource.summary, figures)
  }

  table.add([], "Total", [section.total.text()])
  "{section.category.title}\n" + table.text()
}
