// The bill of quantities: a table for each chapter, and then the root's, which has the total.
import ./audit
import ./budget { Budget, Id }
import ./estimate { Estimate }
import ./layout { figure, heading, lines_table, paragraph }
import ./problems { Problems, Unreadable }
import ./terms { Terms }

pub fn text(estimate: Estimate, edit problems: Problems) -> Text {
  budget = estimate.budget
  (root, chapters) = whole_job(estimate, edit problems)
  var sections: List<Text> = [heading("Bill of quantities for", budget.concepts[root])]
  for id in chapters[1..] {
    chapter = budget.concepts[id]
    sections.push(heading("Chapter", chapter) + totaled(estimate, id, "Total of {chapter.code}"))
  }

  sections.push("Summary\n" + totaled(estimate, root, total_label(budget.terms)))
  sections.append(remarks(estimate, root).map(remark => paragraph(remark)))
  sections.join("\n")
}

// Returns the root and the chapters that it reaches, itself first, and reports their problems.
pub fn whole_job(estimate: Estimate, edit problems: Problems) -> (Id, List<Id>) {
  budget = estimate.budget
  root = find_root(budget)
  chapters = estimate.outline(root, (_, part) => part.is_chapter())
  audit.require_price(budget.concepts[root], edit problems)
  warn_of_strays(budget, Set.of(chapters), edit problems)
  (root, chapters)
}

fn find_root(budget: Budget) -> Id {
  root = budget.concepts.find_where(concept => concept.kind is :root) else fail Unreadable {
    line: 1,
    message: "there's no budget to bill, since no concept's code ends with ##",
  }

  if budget.concepts[root + 1..].first_where(concept => concept.kind is :root) is some(second) {
    fail Unreadable {
      line: second.source_line,
      message: "{second.code} is a second root, beside {budget.concepts[root].code}",
    }
  }

  root
}

fn warn_of_strays(budget: Budget, billed: Set<Id>, edit problems: Problems) {
  for id, concept in budget.concepts {
    if concept.is_chapter() and not billed.has(id) {
      problems.warn(concept.source_line, "no chapter of the bill contains chapter {concept.code}")
    }
  }
}

fn totaled(estimate: Estimate, id: Id, label: Str) -> Text {
  var table = lines_table(estimate, id)
  table.add([], label, [figure(estimate.price_of(id, in_chapter: true))])
  table.text()
}

pub fn total_label(terms: Terms) -> Text {
  if terms.currency.is_empty() { "TOTAL" } else { "TOTAL ({terms.currency})" }
}

fn remarks(estimate: Estimate, root: Id) -> List<Text> {
  terms = estimate.budget.terms
  var found = List<Text>()
  if not terms.indirect_percent.is_zero() {
    found.push("The items' prices include {terms.indirect_percent.text()}% of indirect costs.")
  }

  found + remarks_on_total(estimate, root)
}

pub fn remarks_on_total(estimate: Estimate, chapter: Id) -> List<Text> {
  var found = List<Text>()
  if estimate.budget.terms.has_markups {
    found.push(
      "The total leaves out the overheads, profit, discount and VAT that the file declares."
    )
  }

  if estimate.costs[chapter].total is none {
    found.push("NOT PRICED: each figure shown as ? depends on an error in the file.")
  }

  found
}
