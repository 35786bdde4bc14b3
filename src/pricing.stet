// Prices every concept once, parts first, and chooses the precision of each stage.
import ./breakdown { Breakdown, Entry, Row, is_product, is_sum_of }
import ./budget { Budget, Concept, Figure, Id, Line }
import ./number { Exact, Number, exact }
import ./ordering { Order, needs_only }
import ./terms { Precision, Terms }

// Returns each concept's breakdown, by its id. A concept with no lines has no rows, and its total
// is the price that the file states.
pub fn price_all(budget: Budget) -> List<Breakdown> {
  claim result.size == budget.concepts.size
  claim every id, concept in budget.concepts { is_cost_of(result[id], budget, concept, result) }
  claim every id in 0..result.size { adds_up(budget.concepts[id], result[id]) }
  claim every group: List<Id> {
    if is_unfounded(budget, group) {
      every id in group { result[id].total is none }
    }
  }

  claim every group: List<Id> {
    if is_sound(budget, group) {
      every id in group { result[id].total is not none }
    }
  }

  var costs = List.filled(budget.concepts.size, Breakdown { rows: [], total: none })
  Order { founded, circular } = ordering.parts_first(budget)
  for at, id in founded {
    invariant every done in founded[..at] {
      is_cost_of(costs[done], budget, budget.concepts[done], costs)
        and needs_only(budget, done, founded[..at])
    }

    // The next loop relies on these still having no total.
    invariant every other in circular { costs[other].total is none }

    // No concept on a cycle or above a missing reference can be the first of them to get a total.
    invariant every group: List<Id> {
      if is_unfounded(budget, group) {
        every member in group { costs[member].total is none }
      }
    }

    costs[id] = cost_of(budget, budget.concepts[id], costs)
  }

  // Each of these finds a part with no total, and so has none itself. It still has rows to show.
  for at, id in circular {
    invariant every done in founded {
      is_cost_of(costs[done], budget, budget.concepts[done], costs)
    }

    invariant every done in circular[..at] {
      is_cost_of(costs[done], budget, budget.concepts[done], costs)
    }

    invariant every other in circular { costs[other].total is none }
    invariant every group: List<Id> {
      if is_unfounded(budget, group) {
        every member in group { costs[member].total is none }
      }
    }

    costs[id] = cost_of(budget, budget.concepts[id], costs)
  }

  proof sound_groups_have_totals(budget, costs)
  costs
}

pub fn cost_of(budget: Budget, concept: Concept, costs: [Breakdown]) -> Breakdown {
  claim is_cost_of(result, budget, concept, costs)
  claim adds_up(concept, result)
  claim every line in concept.lines {
    if lacks_price(budget, line, costs) { result.total is none }
  }

  precision = budget.terms.precision
  places = if concept.is_chapter() { precision.chapter_amount } else { precision.line_amount }
  entries = concept.lines.map(line => entry_for(budget, concept, line, costs))
  var cost = breakdown.work_out(entries, places)
  if concept.lines.is_empty() { cost.total = concept.price.number() }
  if concept.is_damaged or concept.lines.any(line => budget.is_chapter_in_item(concept, line)) {
    cost.total = none
  }

  cost
}

fn entry_for(budget: Budget, parent: Concept, line: Line, costs: [Breakdown]) -> Entry {
  claim if lacks_price(budget, line, costs) { result.basis == :unit_price(none) }

  precision = budget.terms.precision
  id = line.concept else return Entry {
    code: line.code,
    quantity: quantity(line, parent, precision),
    basis: :unit_price(none),
  }

  part = budget.concepts[id]
  if part.kind is :percentage(mask) {
    return Entry {
      code: line.code,
      quantity: rate(line, parent, precision),
      basis: :share_of(mask),
    }
  }

  price = costs[id].total.map(total => unit_price(part, total, parent.is_chapter(), budget.terms))
  Entry { code: line.code, quantity: quantity(line, parent, precision), basis: :unit_price(price) }
}

// The decimals of a line's factor and of its yield.
fn line_places(parent: Concept, precision: Precision) -> (Size, Size) {
  if parent.is_chapter() {
    return (precision.chapter_quantity, precision.chapter_quantity)
  }

  (precision.factor, precision.yield)
}

fn quantity(line: Line, parent: Concept, precision: Precision) -> Number? {
  claim exact(result) == exact_quantity(line, parent.is_chapter(), precision)

  (factor_places, places) = line_places(parent, precision)
  yield = if line.measurement() is some(sheet) {
    // A measured total has had its own rounding, which a coarser one for yields mustn't undo.
    (try sheet.tally(precision).total).rounded(max(places, precision.measured))
  } else {
    (try or_one(line.yield)).rounded(places)
  }

  with_factor(yield, line.factor, factor_places)
}

// The declared decimals apply to a rate as a percent, so that 2.75% doesn't become 2.8%. A rate
// has no default, since a yield's would make it 100%.
fn rate(line: Line, parent: Concept, precision: Precision) -> Number? {
  claim exact(result) == exact_rate(line, parent.is_chapter(), precision)

  (factor_places, places) = line_places(parent, precision)
  yield = (try line.yield.number()).rounded(places + 2)
  with_factor(yield, line.factor, factor_places)
}

// The product keeps as many decimals as the yield has.
fn with_factor(yield: Number, factor: Figure, factor_places: Size) -> Number? {
  yield.times((try or_one(factor)).rounded(factor_places)).rounded(yield.places)
}

pub fn or_one(figure: Figure) -> Number? {
  if figure is :absent { Number.whole(1) } else { figure.number() }
}

// The price of one unit of a concept, given its breakdown's total. The same concept can be an item
// of a chapter and an ingredient of another item, and only the first takes indirect costs.
pub fn unit_price(concept: Concept, total: Number, in_chapter: Bool, terms: Terms) -> Number {
  claim result.exact() == exact_price(concept, total.exact(), in_chapter, terms)
  claim if concept.is_chapter() and total.places == terms.precision.chapter_amount {
    result.exact() == total.exact()
  }

  precision = terms.precision
  if concept.is_chapter() { return total.rounded(precision.chapter_amount) }
  if in_chapter { return item_price(concept, total, terms).price }
  if concept.lines.is_empty() { return total.rounded(precision.simple_price) }
  total.rounded(precision.direct_cost).rounded(precision.compound_price)
}

pub data ItemPrice { direct: Number, indirect: Number, price: Number }

pub fn item_price(concept: Concept, total: Number, terms: Terms) -> ItemPrice {
  claim result.direct.exact() == exact_direct_cost(concept, total.exact(), terms.precision)
  claim result.indirect.exact() == exact_indirect_cost(result.direct.exact(), terms)
  claim result.price.exact()
    == result.direct.exact().plus(result.indirect.exact()).rounded(terms.precision.item_price)

  precision = terms.precision
  direct = total.rounded(
    if concept.lines.is_empty() { precision.item_price } else { precision.direct_cost }
  )
  indirect = direct.times(terms.indirect_percent.hundredth()).rounded(precision.line_amount)
  ItemPrice { direct, indirect, price: direct.plus(indirect).rounded(precision.item_price) }
}

// The terms of the claims. The first few are README.md's table of stages.

pub spec fn exact_quantity(line: Line, in_chapter: Bool, precision: Precision) -> Exact? {
  places = if in_chapter { precision.chapter_quantity } else { precision.yield }
  if line.measurement() is some(sheet) {
    measured = exact(sheet.tally(precision).total)
    return exact_product(line, measured, max(places, precision.measured), in_chapter, precision)
  }

  exact_product(line, exact_or_one(line.yield), places, in_chapter, precision)
}

pub spec fn exact_rate(line: Line, in_chapter: Bool, precision: Precision) -> Exact? {
  :given(stated) = line.yield else return none
  places = if in_chapter { precision.chapter_quantity } else { precision.yield }
  exact_product(line, stated.exact(), places + 2, in_chapter, precision)
}

// The line's factor × `yield`, where the yield and the product are both rounded to `places`.
pub spec fn exact_product(
  line: Line,
  yield: Exact?,
  places: Int,
  in_chapter: Bool,
  precision: Precision,
) -> Exact? {
  factor_places = if in_chapter { precision.chapter_quantity } else { precision.factor }
  factor = (try exact_or_one(line.factor)).rounded(factor_places)
  (try yield).rounded(places).times(factor).rounded(places)
}

pub spec fn exact_or_one(figure: Figure) -> Exact? {
  match figure {
    :absent => Exact { units: 1, places: 0 }
    :invalid => none
    :given(stated) => stated.exact()
  }
}

pub spec fn exact_price(part: Concept, total: Exact, in_chapter: Bool, terms: Terms) -> Exact {
  precision = terms.precision
  direct = exact_direct_cost(part, total, precision)
  if part.kind is :root | :chapter {
    total.rounded(precision.chapter_amount)
  } else if in_chapter {
    direct.plus(exact_indirect_cost(direct, terms)).rounded(precision.item_price)
  } else if part.lines.is_empty() {
    total.rounded(precision.simple_price)
  } else {
    direct.rounded(precision.compound_price)
  }
}

pub spec fn exact_direct_cost(item: Concept, total: Exact, precision: Precision) -> Exact {
  total.rounded(if item.lines.is_empty() { precision.item_price } else { precision.direct_cost })
}

pub spec fn exact_indirect_cost(direct: Exact, terms: Terms) -> Exact {
  one_percent = Exact { units: 1, places: 2 }
  direct.times(terms.indirect_percent.exact().times(one_percent))
    .rounded(terms.precision.line_amount)
}

// Whether `cost` has the right row for each of the concept's lines, given the totals of its parts
// in `costs`, and the right total.
pub spec fn is_cost_of(
  cost: Breakdown,
  budget: Budget,
  concept: Concept,
  costs: [Breakdown],
) -> Bool {
  precision = budget.terms.precision
  in_chapter = concept.kind is :root | :chapter
  places = if in_chapter { precision.chapter_amount } else { precision.line_amount }
  has_rows = cost.rows.size == concept.lines.size and every at, line in concept.lines {
    row = cost.rows[at]
    row.code == line.code
      and is_product(row.amount, row.quantity, row.price, places)
      and if mask_of(budget, line) is some(mask) {
        exact(row.quantity) == exact_rate(line, in_chapter, precision)
          and is_sum_of(row.price, cost.rows[..at], mask, places)
      } else {
        exact(row.quantity) == exact_quantity(line, in_chapter, precision)
          and exact(row.price) == part_price(budget, line, in_chapter, costs)
      }
  }

  has_rows
    and if concept.is_damaged or (not in_chapter and holds_chapter(budget, concept)) {
      cost.total is none
    } else if not concept.lines.is_empty() {
      is_sum_of(cost.total, cost.rows, "", places)
    } else if concept.price is :given(stated) {
      cost.total == stated
    } else {
      cost.total is none
    }
}

pub spec fn holds_chapter(budget: Budget, concept: Concept) -> Bool {
  any line in concept.lines {
    line.concept is some(part) and budget.concepts.get(part)?.kind is some(:root | :chapter)
  }
}

pub spec fn mask_of(budget: Budget, line: Line) -> Text? {
  part = try budget.concepts.get(try line.concept)
  if part.kind is :percentage(mask) { mask } else { none }
}

pub spec fn part_price(budget: Budget, line: Line, in_chapter: Bool, costs: [Breakdown]) -> Exact? {
  id = try line.concept
  total = try (try costs.get(id)).total
  exact_price(try budget.concepts.get(id), total.exact(), in_chapter, budget.terms)
}

// Whether each concept in `group` uses a code that isn't defined, or another concept in the group.
// Any cycle is such a group, as is a concept with a missing reference, and they still are with all
// that depends on them added.
pub spec fn is_unfounded(budget: Budget, group: [Id]) -> Bool {
  every id in group {
    id < budget.concepts.size and any line in budget.concepts[id].lines {
      if line.concept is some(part) { group.has(part) and takes_price(budget, part) } else { true }
    }
  }
}

// Whether no concept in `group` has a fault, and each uses only percentages and concepts that come
// before it. Whatever has no fault or cycle below it is in such a group, with its parts.
pub spec fn is_sound(budget: Budget, group: [Id]) -> Bool {
  every at, id in group {
    id < budget.concepts.size and is_sound_given(budget, budget.concepts[id], group[..at])
  }
}

pub spec fn is_sound_given(budget: Budget, concept: Concept, parts: [Id]) -> Bool {
  not concept.is_damaged
    and (concept.kind is :root | :chapter or not holds_chapter(budget, concept))
    and (concept.price is :given(_) or not concept.lines.is_empty())
    and every line in concept.lines {
      line.factor is not :invalid
        and line.concept is some(part)
        and if mask_of(budget, line) is not none {
          line.yield is :given(_)
        } else if line.measurement() is some(sheet) {
          parts.has(part) and sheet.tally(budget.terms.precision).total is not none
        } else {
          parts.has(part) and line.yield is not :invalid
        }
    }
}

// A percentage has no lines and no price of its own, so no cycle goes through one.
pub spec fn takes_price(budget: Budget, id: Id) -> Bool {
  id < budget.concepts.size and budget.concepts[id].kind is not :percentage(_)
}

spec fn lacks_price(budget: Budget, line: Line, costs: [Breakdown]) -> Bool {
  if line.concept is some(part) {
    takes_price(budget, part) and part < costs.size and costs[part].total is none
  } else {
    true
  }
}

// Whether a decomposition's total, if it has one, is the sum of an amount for each of its lines.
pub spec fn adds_up(concept: Concept, cost: Breakdown) -> Bool {
  concept.lines.is_empty()
    or if cost.total is some(total) {
      cost.rows.size == concept.lines.size and is_sum_of(total, cost.rows, "", total.places)
    } else {
      true
    }
}

// The lemmas, by induction over a group's concepts and then over a concept's rows.

proof fn sound_groups_have_totals(budget: Budget, costs: [Breakdown]) {
  require costs.size == budget.concepts.size
  require every id, concept in budget.concepts { is_cost_of(costs[id], budget, concept, costs) }
  claim every group: List<Id> {
    if is_sound(budget, group) {
      every id in group { costs[id].total is not none }
    }
  } by {
    sound_has_totals(budget, costs, group, group.size)
  }
}

proof fn sound_has_totals(budget: Budget, costs: [Breakdown], group: [Id], count: Int) {
  require is_sound(budget, group), 0 <= count <= group.size, costs.size == budget.concepts.size
  require every id, concept in budget.concepts { is_cost_of(costs[id], budget, concept, costs) }
  claim every id in group[..count] { costs[id].total is not none }

  if count == 0 { return }
  sound_has_totals(budget, costs, group, count - 1)
  id = group[count - 1]
  sound_has_amounts(budget, costs, id, group[..count - 1], costs[id].rows.size)
}

proof fn sound_has_amounts(budget: Budget, costs: [Breakdown], id: Id, parts: [Id], count: Int) {
  require id < budget.concepts.size, costs.size == budget.concepts.size
  require is_sound_given(budget, budget.concepts[id], parts)
  require is_cost_of(costs[id], budget, budget.concepts[id], costs)
  require every part in parts { part < costs.size and costs[part].total is not none }
  require 0 <= count <= costs[id].rows.size
  claim every row in costs[id].rows[..count] { row.amount is not none }

  if count > 0 { sound_has_amounts(budget, costs, id, parts, count - 1) }
}
