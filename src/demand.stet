// What one of a chapter needs at every depth, before anything is rounded.
import ./budget { Id }
import ./estimate { Estimate }
import ./number { Number }
import ./ordering
import ./pricing

// A concept is an ingredient if anything that's covered uses it outside a chapter.
pub data Need { id: Id, quantity: Number, is_ingredient: Bool }

pub data Demand {
  // The concepts with no lines, other than percentages.
  resources: List<Need> = [],
  percentages: Number = Number.whole(0),
  indirect_costs: Number = Number.whole(0),
}

// Returns none if the chapter has no total, since any quantity might then be too low.
//
// There can be too many routes to follow one by one. So parents come first, and each concept is
// broken down just once, when all of its uses have been added up.
pub fn of(estimate: Estimate, chapter: Id) -> Demand? {
  require estimate.budget.concepts[chapter].is_chapter()
  claim (result is none) == (estimate.costs[chapter].total is none)

  if estimate.costs[chapter].total is none { return none }

  var demand = Demand {}, pending = Map<Id, Need>()
  add_use(edit pending, Need { id: chapter, quantity: Number.whole(1), is_ingredient: false })
  for _, id in reverse ordering.parts_first(estimate.budget).founded {
    need = pending.swap_remove(id) else continue
    if estimate.budget.concepts[id].lines.is_empty() {
      demand.resources.push(need)
    } else {
      // Without the trimming, even a yield of 1.000 would add three digits at each level.
      quantity = need.quantity.trimmed()
      break_down(estimate, id, quantity, edit pending)
      add_surcharges(estimate, id, quantity, edit demand)
    }
  }

  demand
}

fn break_down(estimate: Estimate, id: Id, quantity: Number, edit pending: Map<Id, Need>) {
  parent = estimate.budget.concepts[id]
  for at, line in parent.lines {
    part = ordering.needed_part(estimate.budget, line) else continue
    used = quantity.times(known(estimate.costs[id].rows[at].quantity))
    add_use(edit pending, Need { id: part, quantity: used, is_ingredient: not parent.is_chapter() })
  }
}

fn add_use(edit pending: Map<Id, Need>, take use: Need) {
  if edit pending.get(use.id) is some(need) {
    need.quantity = need.quantity.plus(use.quantity)
    need.is_ingredient = need.is_ingredient or use.is_ingredient
  } else {
    pending[use.id] = use
  }
}

// Adds the money in a concept's own lines that buys no resource.
fn add_surcharges(estimate: Estimate, id: Id, quantity: Number, edit demand: Demand) {
  budget = estimate.budget
  parent = budget.concepts[id]
  for at, line in parent.lines {
    row = estimate.costs[id].rows[at]
    part_id = line.concept else panic("a concept with a missing reference has no total")
    part = budget.concepts[part_id]
    if part.kind is :percentage(_) {
      demand.percentages = demand.percentages.plus(quantity.times(known(row.amount)))
    } else if parent.is_chapter() and not part.is_chapter() {
      item = pricing.item_price(part, known(estimate.costs[part_id].total), budget.terms)
      billed = quantity.times(known(row.quantity))
      demand.indirect_costs = demand.indirect_costs.plus(billed.times(item.indirect))
    }
  }
}

pub fn known(figure: Number?) -> Number { figure else panic("no figure below a total is unknown") }
