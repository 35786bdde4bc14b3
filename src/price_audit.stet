// Checks the price that a concept states against the one that its lines give.
import ./breakdown { Breakdown }
import ./budget { Budget, Concept, Roles }
import ./number { Number }
import ./pricing
import ./problems { Problems }
import ./terms { Terms }

// The standard has a decomposition prevail, and the stated price is there to check it by.
pub fn check(
  budget: Budget,
  concept: Concept,
  roles: Roles,
  cost: Breakdown,
  edit problems: Problems,
) {
  :given(stated) = concept.price else return
  total = cost.total else return
  if stated.is_zero() { return }  // Some programs write 0 for any price that they don't work out.

  if concept.lines.is_empty() {
    if concept.is_chapter() {
      problems.warn(
        concept.source_line,
        "chapter {concept.code} has no lines, so its stated price is used",
      )
    }

    return
  }

  if budget.has_quotes { return }  // They put the file's stated prices out of date.

  taken = prices_taken(concept, roles, total, budget.terms)
  if taken.any(price => stated.rounds_to(price)) { return }

  problems.warn(
    concept.source_line,
    "{concept.code} states a price of {stated.text()}, but its lines give {taken[0].text()}, which is used",
  )
}

// The prices that a concept takes where it's used, or could take if nothing uses it. The first is
// the one that a warning gives.
fn prices_taken(concept: Concept, roles: Roles, total: Number, terms: Terms) -> List<Number> {
  as_part = pricing.unit_price(concept, total, false, terms)
  if concept.is_chapter() { return [as_part] }

  // Programs differ on whether a stated price includes indirect costs.
  as_item = pricing.item_price(concept, total, terms)
  match (roles.is_ingredient, roles.is_item) {
    (true, false) => [as_part]
    (false, true) => [as_item.direct, as_item.price]
    else => [as_part, as_item.direct, as_item.price]
  }
}
