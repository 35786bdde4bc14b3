// The proof that a quote changes no figure that doesn't depend on the quoted concept.
part of estimate

// `quoting.apply` claims what's required of the two budgets.
pub proof fn quotes_change_nothing_else(
  before: Estimate,
  after: Estimate,
  quotes: [Quote],
  group: [Id],
) {
  require differs_only_by(before.budget, after.budget, quotes)
  require is_independent(before.budget, quotes, group)
  require ordering.parts_first(before.budget) returns _  // It did when `before` was priced.
  claim every id in group { has_same_total(before, after, id) }

  // Even a chapter or an item that does depend on a quote keeps the rows that don't.
  claim every id: Id, positions: List<Size> {
    if id < before.costs.size
        and not is_quoted(before.budget, id, quotes)
        and are_independent(before.budget, before.budget.concepts[id].lines, positions, group) {
      every at in positions {
        is_same_row(before.costs[id].rows[at], after.costs[id].rows[at])
      }
    }
  } by {
    same_rows(before, after, quotes, id, positions, group, before.costs[id].rows.size)
  }

  order = ordering.parts_first(before.budget)
  same_totals(before, after, quotes, group, order.founded, order.founded.size)

  // The rest are on a cycle that no quote breaks, or above one, so they have no total in either.
  circular = order.circular.filter(id => group.has(id))
  prove pricing.is_unfounded(before.budget, circular)
  prove pricing.is_unfounded(after.budget, circular)
}

// The terms of the claims.

// Whether no concept in `group` is quoted, and each takes prices only from others in it. Whatever
// has no quote at or below it is in such a group, with its parts.
pub spec fn is_independent(budget: Budget, quotes: [Quote], group: [Id]) -> Bool {
  every id in group {
    id < budget.concepts.size
      and not is_quoted(budget, id, quotes)
      and ordering.needs_only(budget, id, group)
  }
}

// Whether the lines at `positions` take prices only from `parts`, and their percentages cover only
// each other.
pub spec fn are_independent(budget: Budget, lines: [Line], positions: [Int], parts: [Id]) -> Bool {
  every at in positions {
    0 <= at < lines.size
      and if pricing.mask_of(budget, lines[at]) is some(mask) {
        every earlier in 0..at {
          not lines[earlier].code.starts_with(mask) or positions.has(earlier)
        }
      } else if ordering.needed_part(budget, lines[at]) is some(part) {
        parts.has(part)
      } else {
        true
      }
  }
}

// The concept itself is the same too, so the prices that follow from its total are.
pub spec fn has_same_total(before: Estimate, after: Estimate, id: Id) -> Bool {
  id < before.costs.size
    and id < after.costs.size
    and identical(before.budget.concepts[id], after.budget.concepts[id])
    and exact(before.costs[id].total) == exact(after.costs[id].total)
}

pub spec fn is_same_row(before: Row, after: Row) -> Bool {
  before.code == after.code
    and exact(before.quantity) == exact(after.quantity)
    and exact(before.price) == exact(after.price)
    and exact(before.amount) == exact(after.amount)
}

// The lemmas, by induction over the concepts, parts first, and then over a concept's rows.

proof fn same_totals(
  before: Estimate,
  after: Estimate,
  quotes: [Quote],
  group: [Id],
  order: [Id],
  count: Int,
) {
  require differs_only_by(before.budget, after.budget, quotes)
  require is_independent(before.budget, quotes, group), 0 <= count <= order.size
  require every at, id in order { ordering.needs_only(before.budget, id, order[..at]) }
  claim every id in order[..count] {
    if group.has(id) { has_same_total(before, after, id) }
  }

  if count == 0 { return }
  same_totals(before, after, quotes, group, order, count - 1)
  id = order[count - 1]
  if group.has(id) {
    same_total(before, after, quotes, id, order[..count - 1].filter(part => group.has(part)))
  }
}

proof fn same_total(before: Estimate, after: Estimate, quotes: [Quote], id: Id, parts: [Id]) {
  require differs_only_by(before.budget, after.budget, quotes)
  require ordering.needs_only(before.budget, id, parts), not is_quoted(before.budget, id, quotes)
  require every part in parts { has_same_total(before, after, part) }
  claim has_same_total(before, after, id)

  if before.budget.concepts[id].quote is not none { return }

  count = before.costs[id].rows.size
  same_rows(before, after, quotes, id, range_list(0, count), parts, count)
  same_shares(before.costs[id].rows, after.costs[id].rows, "")
}

proof fn same_rows(
  before: Estimate,
  after: Estimate,
  quotes: [Quote],
  id: Id,
  positions: [Int],
  parts: [Id],
  count: Int,
) {
  require differs_only_by(before.budget, after.budget, quotes)
  require id < before.costs.size, not is_quoted(before.budget, id, quotes)
  require are_independent(before.budget, before.budget.concepts[id].lines, positions, parts)
  require every part in parts { has_same_total(before, after, part) }
  require 0 <= count <= before.costs[id].rows.size
  claim every at in 0..count {
    if positions.has(at) {
      is_same_row(before.costs[id].rows[at], after.costs[id].rows[at])
    }
  }

  if count == 0 { return }
  at = count - 1
  same_rows(before, after, quotes, id, positions, parts, at)
  if not positions.has(at) { return }

  left = before.costs[id].rows
  right = after.costs[id].rows
  if pricing.mask_of(before.budget, before.budget.concepts[id].lines[at]) is some(mask) {
    same_shares(left[..at], right[..at], mask)
  }

  precision = before.budget.terms.precision
  in_chapter = before.budget.concepts[id].kind is :root | :chapter
  same_amount(
    left[at],
    right[at],
    if in_chapter { precision.chapter_amount } else { precision.line_amount },
  )
}

proof fn same_shares(left: [Row], right: [Row], mask: Str) {
  require left.size == right.size
  require every at, row in left {
    row.code == right[at].code and (not row.code.starts_with(mask) or is_same_row(row, right[at]))
  }

  claim left.sum(row => breakdown.share(row, mask)) == right.sum(row => breakdown.share(row, mask))

  if left.size > 0 {
    same_shares(left[..left.size - 1], right[..left.size - 1], mask)
  }
}

proof fn same_amount(left: Row, right: Row, places: Int) {
  require exact(left.quantity) == exact(right.quantity), exact(left.price) == exact(right.price)
  require breakdown.is_product(left.amount, left.quantity, left.price, places)
  require breakdown.is_product(right.amount, right.quantity, right.price, places)
  claim exact(left.amount) == exact(right.amount)

  quantity = left.quantity else return
  price = left.price else return
  product = quantity.scaled() * price.scaled() * big.power(10, places)
  scale = big.power(10, quantity.places + price.places)
  if left.amount is some(amount) { number.only_one_is_nearest(amount.scaled(), product, scale) }
  if right.amount is some(amount) { number.only_one_is_nearest(amount.scaled(), product, scale) }
}
