// Prices every concept once, parts first, and chooses the precision of each stage.
part pricing_spec, pricing_lemmas

import ./breakdown { Breakdown, Entry, Row, is_product, is_sum_of }
import ./budget { Budget, Concept, Figure, Id, Line }
import ./number { Exact, Number, exact }
import ./ordering { Order, needs_only }
import ./terms { Precision, Terms }

// Returns each concept's breakdown, by its id. A concept with no lines has no rows, and its total
// is the price that the file states. A quoted concept's total is its quote, and its rows are only
// there to be checked.
pub fn price_all(budget: Budget) -> List<Breakdown> {
  claim result.size == budget.concepts.size
  claim every id, concept in budget.concepts { is_cost_of(result[id], budget, concept, result) }
  claim every group: List<Id> {
    if is_unfounded(budget, group) {
      every id in group { result[id].total is none }
    }
  }

  claim every group: List<Id> {
    if is_sound(budget, group) {
      every id in group { result[id].total is not none }
    }
  }

  var costs = budget.concepts.map(concept => Breakdown { rows: [], total: concept.quote })
  Order { founded, circular } = ordering.parts_first(budget)
  for at, id in founded {
    invariant every done in founded[..at] {
      is_settled(budget, done, costs) and needs_only(budget, done, founded[..at])
    }

    // The next loop relies on these still having no total.
    invariant every other in circular { costs[other].total is none }

    // No concept on a cycle or above a missing reference can be the first of them to get a total.
    invariant every group: List<Id> {
      if is_unfounded(budget, group) {
        every member in group { costs[member].total is none }
      }
    }

    if budget.concepts[id].quote is none { costs[id] = cost_of(budget, budget.concepts[id], costs) }
  }

  // Each of these finds a part with no total, and so has none itself. It still has rows to show.
  for at, id in circular {
    invariant every done in founded { is_settled(budget, done, costs) }
    invariant every done in circular[..at] { is_settled(budget, done, costs) }
    invariant every other in circular { costs[other].total is none }

    costs[id] = cost_of(budget, budget.concepts[id], costs)
  }

  // A quoted concept's rows come last, since its parts may depend on it. No total changes here.
  for id, concept in budget.concepts {
    invariant has_quoted_totals(budget, costs)
    invariant every other in 0..costs.size { is_settled(budget, other, costs) }
    invariant every done in 0..id {
      is_cost_of(costs[done], budget, budget.concepts[done], costs)
    }

    if concept.quote is not none { costs[id].rows = cost_of(budget, concept, costs).rows }
  }

  proof sound_groups_have_totals(budget, costs)
  costs
}

fn cost_of(budget: Budget, concept: Concept, costs: [Breakdown]) -> Breakdown {
  claim is_cost_of(result, budget, concept, costs)
  claim every line in concept.lines {
    if concept.quote is none and lacks_price(budget, line, costs) { result.total is none }
  }

  precision = budget.terms.precision
  places = if concept.is_chapter() { precision.chapter_amount } else { precision.line_amount }
  entries = concept.lines.map(line => entry_for(budget, concept, line, costs))
  var cost = breakdown.work_out(entries, places)
  if concept.quote is not none {
    cost.total = concept.quote
  } else if concept.is_damaged
      or concept.lines.any(line => budget.is_chapter_in_item(concept, line)) {
    cost.total = none
  } else if concept.lines.is_empty() {
    cost.total = concept.price.number()
  }

  cost
}

fn entry_for(budget: Budget, parent: Concept, line: Line, costs: [Breakdown]) -> Entry {
  claim if lacks_price(budget, line, costs) { result.basis == :unit_price(none) }

  precision = budget.terms.precision
  id = line.concept else return Entry {
    code: line.code,
    quantity: quantity(line, parent, precision),
    basis: :unit_price(none),
  }

  part = budget.concepts[id]
  if part.kind is :percentage(mask) {
    return Entry {
      code: line.code,
      quantity: rate(line, parent, precision),
      basis: :share_of(mask),
    }
  }

  price = costs[id].total.map(total => unit_price(part, total, parent.is_chapter(), budget.terms))
  Entry { code: line.code, quantity: quantity(line, parent, precision), basis: :unit_price(price) }
}

fn factor_and_yield_places(parent: Concept, precision: Precision) -> (Size, Size) {
  if parent.is_chapter() {
    return (precision.chapter_quantity, precision.chapter_quantity)
  }

  (precision.factor, precision.yield)
}

fn quantity(line: Line, parent: Concept, precision: Precision) -> Number? {
  claim exact(result) == exact_quantity(line, parent.is_chapter(), precision)

  (factor_places, places) = factor_and_yield_places(parent, precision)
  yield = if line.measurement() is some(sheet) {
    // A measured total has had its own rounding, which a coarser one for yields mustn't undo.
    (try sheet.tally(precision).total).rounded(max(places, precision.measured))
  } else {
    (try or_one(line.yield)).rounded(places)
  }

  with_factor(yield, line.factor, factor_places)
}

// The declared decimals apply to a rate as a percent, so that 2.75% doesn't become 2.8%. A rate
// has no default, since a yield's would make it 100%.
fn rate(line: Line, parent: Concept, precision: Precision) -> Number? {
  claim exact(result) == exact_rate(line, parent.is_chapter(), precision)

  (factor_places, places) = factor_and_yield_places(parent, precision)
  yield = (try line.yield.number()).rounded(places + 2)
  with_factor(yield, line.factor, factor_places)
}

// The product keeps as many decimals as the yield has.
fn with_factor(yield: Number, factor: Figure, factor_places: Size) -> Number? {
  yield.times((try or_one(factor)).rounded(factor_places)).rounded(yield.places)
}

pub fn or_one(figure: Figure) -> Number? {
  if figure is :absent { Number.whole(1) } else { figure.number() }
}

// The price of one unit of a concept, given its breakdown's total. The same concept can be an item
// of a chapter and an ingredient of another item, and only the first takes indirect costs.
pub fn unit_price(concept: Concept, total: Number, in_chapter: Bool, terms: Terms) -> Number {
  claim result.exact() == exact_price(concept, total.exact(), in_chapter, terms)
  claim if concept.is_chapter() and total.places == terms.precision.chapter_amount {
    result.exact() == total.exact()
  }

  precision = terms.precision
  if concept.is_chapter() { return total.rounded(precision.chapter_amount) }
  if in_chapter { return item_price(concept, total, terms).price }
  if not concept.is_composite() { return total.rounded(precision.simple_price) }
  total.rounded(precision.direct_cost).rounded(precision.compound_price)
}

pub data ItemPrice { direct: Number, indirect: Number, price: Number }

pub fn item_price(concept: Concept, total: Number, terms: Terms) -> ItemPrice {
  claim result.direct.exact() == exact_direct_cost(concept, total.exact(), terms.precision)
  claim result.indirect.exact() == exact_indirect_cost(result.direct.exact(), terms)
  claim result.price.exact()
    == result.direct.exact().plus(result.indirect.exact()).rounded(terms.precision.item_price)

  precision = terms.precision
  direct =
    total.rounded(if concept.is_composite() { precision.direct_cost } else { precision.item_price })
  indirect = direct.times(terms.indirect_percent.hundredth()).rounded(precision.line_amount)
  ItemPrice { direct, indirect, price: direct.plus(indirect).rounded(precision.item_price) }
}
