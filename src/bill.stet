// The bill of quantities: a table for each chapter, and then the root's, which has the total.
import ./budget { Id }
import ./estimate { Estimate }
import ./job { Job }
import ./layout { figure, heading, lines_table, paragraph, remarks_on_total, total_label }
import ./problems { Problems }

pub fn text(estimate: Estimate, edit problems: Problems) -> Text {
  budget = estimate.budget
  Job { root, chapters } = job.find(estimate, edit problems)
  var sections: List<Text> = [heading("Bill of quantities for", budget.concepts[root])]
  for id in chapters[1..] {
    chapter = budget.concepts[id]
    sections.push(heading("Chapter", chapter) + totaled(estimate, id, "Total of {chapter.code}"))
  }

  sections.push("Summary\n" + totaled(estimate, root, total_label(budget.terms)))
  sections.append(remarks(estimate, root).map(remark => paragraph(remark)))
  sections.join("\n")
}

fn totaled(estimate: Estimate, id: Id, label: Str) -> Text {
  var table = lines_table(estimate, id)
  table.add([], label, [figure(estimate.price_of(id, in_chapter: true))])
  table.text()
}

fn remarks(estimate: Estimate, root: Id) -> List<Text> {
  terms = estimate.budget.terms
  var found = List<Text>()
  if not terms.indirect_percent.is_zero() {
    found.push("The items' prices include {terms.indirect_percent.text()}% of indirect costs.")
  }

  found + remarks_on_total(estimate, root)
}
