// The proof that breaking a concept down doesn't change what the pending needs are worth.
part of demand

spec fn pending_worth(pending: Map<Id, Need>, values: [Integer], places: Int) -> Int {
  pending.entry_list().sum(entry => worth(entry.value, values, places))
}

// Whether each need is under its own id, and has at most `places` decimals.
spec fn fits(pending: Map<Id, Need>, places: Int) -> Bool {
  every id, need in pending { need.id == id and need.quantity.places <= places }
}

spec fn is_priced(estimate: Estimate, id: Id) -> Bool {
  pricing.takes_price(estimate.budget, id) and estimate.costs[id].total is not none
}

// What the first `count` lines are worth in `quantity` of a concept.
spec fn scaled_lines(
  estimate: Estimate,
  values: [Integer],
  id: Id,
  count: Int,
  quantity: Number,
  places: Int,
) -> Int {
  opaque

  quantity.units_at(places - most_places(estimate)) * lines_worth(estimate, values, id, count)
}

proof fn use_is_worth_its_line(estimate: Estimate, id: Id, at: Size, quantity: Number, use: Need) {
  require id < estimate.costs.size, at < estimate.budget.concepts[id].lines.size
  require ordering.needed_part(estimate.budget, estimate.budget.concepts[id].lines[at]) == use.id
  require estimate.costs[id].rows[at].quantity is some(stated)
    and use.quantity.exact() == quantity.exact().times(stated.exact())
  claim use.quantity.places <= quantity.places + most_places(estimate)
  claim every places: Int, values: List<Integer> {
    if quantity.places + most_places(estimate) <= places {
      scaled_lines(estimate, values, id, at + 1, quantity, places)
        == scaled_lines(estimate, values, id, at, quantity, places) + worth(use, values, places)
    }
  } by {
    step = most_places(estimate)
    if quantity.places + step <= places and estimate.costs[id].rows[at].quantity is some(per_unit) {
      product_at(quantity, per_unit, use.quantity, places - step, step)
      prove worth(use, values, places)
        == quantity.units_at(places - step) * line_worth(estimate, values, id, at)
    }
  }
}

proof fn lines_are_worth_their_parent(estimate: Estimate, id: Id, quantity: Number) {
  require id < estimate.costs.size, estimate.costs[id].total is not none
  require estimate.budget.concepts[id].is_composite()
  claim every places: Int, values: List<Integer> {
    if quantity.places + most_places(estimate) <= places and is_valuation(estimate, values) {
      scaled_lines(estimate, values, id, estimate.budget.concepts[id].lines.size, quantity, places)
        == quantity.units_at(places) * value_of(values, id)
    }
  } by {
    step = most_places(estimate)
    if quantity.places + step <= places and is_valuation(estimate, values) {
      more_places(quantity, places - step, step)
    }
  }
}
