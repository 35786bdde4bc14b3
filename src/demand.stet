// What one of a chapter needs at every depth, before anything is rounded.
part demand_lemmas

import big { Integer }
import ./budget { Id }
import ./estimate { Estimate }
import ./number { Number, more_places, product_at }
import ./ordering
import ./pricing

// A concept is an ingredient if anything that's covered uses it outside a chapter.
pub data Need { id: Id, quantity: Number, is_ingredient: Bool }

pub data Demand {
  // The concepts that aren't composite, other than percentages.
  resources: List<Need> = [],
  percentages: Number = Number.whole(0),
  indirect_costs: Number = Number.whole(0),
}

// Returns none if the chapter has no total, since any quantity might then be too low.
//
// There can be too many routes to follow one by one. So parents come first, and each concept is
// broken down just once, when all of its uses have been added up.
pub fn of(estimate: Estimate, chapter: Id) -> Demand? {
  require estimate.budget.concepts[chapter].is_chapter()
  claim (result is none) == (estimate.costs[chapter].total is none)

  // No resource is composite, is a percentage or is listed twice.
  claim if result is some(demand) {
    demand.resources.all_distinct(need => need.id) and every need in demand.resources {
      pricing.takes_price(estimate.budget, need.id)
        and not estimate.budget.concepts[need.id].is_composite()
    }
  }

  // Every use counts exactly once. Give the resources any values, and work out the chapter's value
  // from its lines with no rounding. The resources that are listed are worth just that much. So
  // with 1 for one resource and 0 for the rest, its quantity is the sum over all its routes.
  claim if result is some(demand) {
    places = most_places(estimate) * estimate.costs.size
    demand.resources.all(need => need.quantity.places <= places) and every values: List<Integer> {
      if is_valuation(estimate, values) {
        demand.resources.sum(need => worth(need, values, places))
          == big.power(10, places) * value_of(values, chapter)
      }
    }
  }

  if estimate.costs[chapter].total is none { return none }

  var demand = Demand {}, pending = Map<Id, Need>()
  add_use(edit pending, Need { id: chapter, quantity: Number.whole(1), is_ingredient: false })
  order = ordering.parts_first(estimate.budget)
  spec step = most_places(estimate)
  spec places = step * estimate.costs.size
  prove pricing.is_unfounded(estimate.budget, order.circular)
  prove order.founded.size <= estimate.costs.size by {
    pigeonhole_in_range(order.founded, id => id, 0, estimate.costs.size)
  }

  for at, id in reverse order.founded {
    invariant every key, _ in pending { order.founded[..at].has(key) and is_priced(estimate, key) }
    invariant fits(pending, step * (order.founded.size - at))
    invariant demand.resources.all_distinct(need => need.id)
    invariant every need in demand.resources {
      not order.founded[..at].has(need.id)
        and need.quantity.places <= places
        and pricing.takes_price(estimate.budget, need.id)
        and not estimate.budget.concepts[need.id].is_composite()
    }

    invariant every values: List<Integer> {
      if is_valuation(estimate, values) {
        demand.resources.sum(need => worth(need, values, places))
            + pending_worth(pending, values, places)
          == big.power(10, places) * value_of(values, chapter)
      }
    }

    need = pending.swap_remove(id) else continue
    if not estimate.budget.concepts[id].is_composite() {
      demand.resources.push(need)
    } else {
      // Without the trimming, even a yield of 1.000 would add three digits at each level.
      quantity = need.quantity.trimmed()
      prove need.quantity.places + step <= places
      prove quantity.units_at(places) == need.quantity.units_at(places) by {
        more_places(quantity, need.quantity.places, places - need.quantity.places)
      }

      prove fits(pending, places)

      break_down(estimate, id, quantity, edit pending)
      add_surcharges(estimate, id, quantity, edit demand)
    }
  }

  demand
}

fn break_down(estimate: Estimate, id: Id, quantity: Number, edit pending: Map<Id, Need>) {
  proved require id < estimate.costs.size and estimate.costs[id].total is not none
  proved require estimate.budget.concepts[id].is_composite()
  claim every key, _ in pending {
    (old pending).has(key) or any line in estimate.budget.concepts[id].lines {
      ordering.needed_part(estimate.budget, line) == key and is_priced(estimate, key)
    }
  }

  claim every places: Int {
    if fits(old pending, places) and quantity.places + most_places(estimate) <= places {
      fits(pending, places)
    }
  }

  claim every places: Int, values: List<Integer> {
    if fits(old pending, places)
        and quantity.places + most_places(estimate) <= places
        and is_valuation(estimate, values) {
      pending_worth(pending, values, places)
        == pending_worth(old pending, values, places)
          + quantity.units_at(places) * value_of(values, id)
    }
  }

  parent = estimate.budget.concepts[id]
  spec step = most_places(estimate)
  for at, line in parent.lines {
    invariant every key, _ in pending {
      (old pending).has(key) or any done in parent.lines {
        ordering.needed_part(estimate.budget, done) == key and is_priced(estimate, key)
      }
    }

    invariant every places: Int {
      if fits(old pending, places) and quantity.places + step <= places { fits(pending, places) }
    }

    invariant every places: Int, values: List<Integer> {
      if fits(old pending, places) and quantity.places + step <= places {
        pending_worth(pending, values, places)
          == pending_worth(old pending, values, places)
            + scaled_lines(estimate, values, id, at, quantity, places)
      }
    }

    part = ordering.needed_part(estimate.budget, line) else continue
    use = Need {
      id: part,
      quantity: quantity.times(known(estimate.costs[id].rows[at].quantity)),
      is_ingredient: not parent.is_chapter(),
    }

    proof use_is_worth_its_line(estimate, id, at, quantity, use)
    add_use(edit pending, use)
  }

  proof lines_are_worth_their_parent(estimate, id, quantity)
}

fn add_use(edit pending: Map<Id, Need>, take use: Need) {
  claim every key: Id {
    pending.has(key) == ((old pending).has(key) or key == use.id)
  }

  claim every places: Int {
    if fits(old pending, places) and use.quantity.places <= places { fits(pending, places) }
  }

  claim every places: Int, values: List<Integer> {
    if fits(old pending, places) and use.quantity.places <= places {
      pending_worth(pending, values, places)
        == pending_worth(old pending, values, places) + worth(use, values, places)
    }
  }

  if edit pending.get(use.id) is some(need) {
    need.quantity = need.quantity.plus(use.quantity)
    need.is_ingredient = need.is_ingredient or use.is_ingredient
  } else {
    pending[use.id] = use
  }
}

// Adds the money in a concept's own lines that buys no resource.
fn add_surcharges(estimate: Estimate, id: Id, quantity: Number, edit demand: Demand) {
  budget = estimate.budget
  parent = budget.concepts[id]
  for at, line in parent.lines {
    row = estimate.costs[id].rows[at]
    part_id = line.concept else panic("a concept with a missing reference has no total")
    part = budget.concepts[part_id]
    if part.kind is :percentage(_) {
      demand.percentages = demand.percentages.plus(quantity.times(known(row.amount)))
    } else if parent.is_chapter() and not part.is_chapter() {
      item = pricing.item_price(part, known(estimate.costs[part_id].total), budget.terms)
      billed = quantity.times(known(row.quantity))
      demand.indirect_costs = demand.indirect_costs.plus(billed.times(item.indirect))
    }
  }
}

pub fn known(figure: Number?) -> Number { figure else panic("no figure below a total is unknown") }

// The terms of the claims.

// The most decimals that a line's quantity can have.
pub spec fn most_places(estimate: Estimate) -> Int {
  precision = estimate.budget.terms.precision
  max(precision.yield, max(precision.chapter_quantity, precision.measured))
}

pub spec fn value_of(values: [Integer], id: Id) -> Int {
  if id < values.size { values[id].value() } else { 0 }
}

// Whether each decomposition that has a total is worth exactly what its lines are, apart from its
// percentages. What isn't composite may have any value.
pub spec fn is_valuation(estimate: Estimate, values: [Integer]) -> Bool {
  every id, concept in estimate.budget.concepts {
    if concept.is_composite() and estimate.costs[id].total is not none {
      value_of(values, id) * big.power(10, most_places(estimate))
        == lines_worth(estimate, values, id, concept.lines.size)
    }
  }
}

// What a concept's first `count` lines are worth.
pub spec fn lines_worth(estimate: Estimate, values: [Integer], id: Id, count: Int) -> Int {
  if count <= 0 { return 0 }
  lines_worth(estimate, values, id, count - 1) + line_worth(estimate, values, id, count - 1)
}

pub spec fn line_worth(estimate: Estimate, values: [Integer], id: Id, at: Int) -> Int {
  part = estimate.budget.concepts.get(id)?.lines.get(at)?.concept else return 0
  quantity = estimate.costs.get(id)?.rows.get(at)?.quantity else return 0
  if not pricing.takes_price(estimate.budget, part) { return 0 }
  quantity.units_at(most_places(estimate)) * value_of(values, part)
}

// Figures have different decimals, so the claims count them all in 10^-`places`.
pub spec fn worth(need: Need, values: [Integer], places: Int) -> Int {
  need.quantity.units_at(places) * value_of(values, need.id)
}
