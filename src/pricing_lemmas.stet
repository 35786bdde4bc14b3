// What the proof of `price_all` needs, beside the terms of its claims.
part of pricing

// Whatever has no fault below it has a total, by induction over a group's concepts and then over a
// concept's rows.
proof fn sound_groups_have_totals(budget: Budget, costs: [Breakdown]) {
  require costs.size == budget.concepts.size
  require every id, concept in budget.concepts { is_cost_of(costs[id], budget, concept, costs) }
  claim every group: List<Id> {
    if is_sound(budget, group) {
      every id in group { costs[id].total is not none }
    }
  } by {
    sound_has_totals(budget, costs, group, group.size)
  }
}

proof fn sound_has_totals(budget: Budget, costs: [Breakdown], group: [Id], count: Int) {
  require is_sound(budget, group), 0 <= count <= group.size, costs.size == budget.concepts.size
  require every id, concept in budget.concepts { is_cost_of(costs[id], budget, concept, costs) }
  claim every id in group[..count] { costs[id].total is not none }

  if count == 0 { return }
  sound_has_totals(budget, costs, group, count - 1)
  id = group[count - 1]
  if budget.concepts[id].quote is none {
    sound_has_amounts(budget, costs, id, group[..count - 1], costs[id].rows.size)
  }
}

proof fn sound_has_amounts(budget: Budget, costs: [Breakdown], id: Id, parts: [Id], count: Int) {
  require id < budget.concepts.size, costs.size == budget.concepts.size
  require is_sound_given(budget, budget.concepts[id], parts), budget.concepts[id].quote is none
  require is_cost_of(costs[id], budget, budget.concepts[id], costs)
  require every part in parts { part < costs.size and costs[part].total is not none }
  require 0 <= count <= costs[id].rows.size
  claim every row in costs[id].rows[..count] { row.amount is not none }

  if count > 0 { sound_has_amounts(budget, costs, id, parts, count - 1) }
}

// The terms of `price_all`'s invariants.

spec fn has_quoted_totals(budget: Budget, costs: [Breakdown]) -> Bool {
  costs.size == budget.concepts.size and every id, concept in budget.concepts {
    concept.quote is none or costs[id].total == concept.quote
  }
}

// Whether a concept has its right breakdown, unless it's quoted and so may still lack its rows.
spec fn is_settled(budget: Budget, id: Id, costs: [Breakdown]) -> Bool {
  concept = budget.concepts.get(id) else return false
  concept.quote is not none or (id < costs.size and is_cost_of(costs[id], budget, concept, costs))
}
