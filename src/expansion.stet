// Shows how a price arose: a table for the concept, and then one for each part that's worked out
// from others. Tables follow each other and don't nest, so any depth fits the page, and a shared
// part appears once.
import ./audit
import ./budget { Concept, Id, Roles }
import ./estimate { Estimate }
import ./layout { Table, figure, heading, lines_table, paragraph }
import ./number { Number }
import ./pricing
import ./problems { Problems }

pub fn text(estimate: Estimate, start: Id, edit problems: Problems) -> Text {
  budget = estimate.budget
  if budget.concepts[start].kind is :percentage(_) {
    return heading("Percentage", budget.concepts[start])
      + "A percentage has no price of its own. Expand a concept that uses it.\n"
  }

  audit.require_price(budget.concepts[start], edit problems)
  roles = budget.roles()
  estimate.outline(start, needs_table).map(id => section(estimate, id, roles[id])).join("\n")
}

// An item with no lines still has indirect costs to explain.
fn needs_table(parent: Concept, part: Concept) -> Bool {
  part.kind is not :percentage(_) and (parent.is_chapter() or part.is_composite())
}

fn section(estimate: Estimate, id: Id, roles: Roles) -> Text {
  concept = estimate.budget.concepts[id]
  var table = lines_table(estimate, id, shows_factors: true)
  if concept.is_chapter() {
    table.add([], "Total", [figure(estimate.price_of(id, in_chapter: true))])
  } else {
    add_prices(edit table, estimate, id, roles)
  }

  title = if concept.is_chapter() { "Chapter" } else { "Price of" }
  description = if concept.description.is_empty() {
    ""
  } else {
    paragraph(concept.description) + "\n"
  }

  heading(title, concept) + description + table.text()
}

fn add_prices(edit table: Table, estimate: Estimate, id: Id, roles: Roles) {
  concept = estimate.budget.concepts[id]
  terms = estimate.budget.terms
  total = estimate.costs[id].total
  per_unit = if concept.unit.is_empty() { "" } else { " per {concept.unit}" }
  table.add([], if concept.is_composite() { "Sum" } else { "Stated price" }, [figure(total)])

  // Both prices of a decomposition start from its direct cost. A stated price only becomes one in a
  // chapter.
  item = total.map(known => pricing.item_price(concept, known, terms))
  if concept.is_composite() { add_direct_cost(edit table, item?.direct, total) }
  if roles.is_ingredient {
    price = estimate.price_of(id, in_chapter: false)
    table.add([], "Price{per_unit} as an ingredient", [figure(price)])
    if not roles.is_item { return }
  }

  // What nothing uses, as in a price book, is shown as it would be billed.
  if not concept.is_composite() { add_direct_cost(edit table, item?.direct, total) }
  if not terms.indirect_percent.is_zero() {
    rate = "{terms.indirect_percent.text()}%"
    table.add([], "Indirect costs", [rate, figure(item?.direct), figure(item?.indirect)])
  }

  table.add([], "Price{per_unit} in a chapter", [figure(item?.price)])
}

fn add_direct_cost(edit table: Table, direct: Number?, total: Number?) {
  if direct != total { table.add([], "Direct cost", [figure(direct)]) }
}
