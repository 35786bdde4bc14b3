// The terms of pricing's claims. The first few are README.md's table of stages.
part of pricing

pub spec fn exact_quantity(line: Line, in_chapter: Bool, precision: Precision) -> Exact? {
  places = if in_chapter { precision.chapter_quantity } else { precision.yield }
  if line.measurement() is some(sheet) {
    measured = exact(sheet.tally(precision).total)
    return exact_product(line, measured, max(places, precision.measured), in_chapter, precision)
  }

  exact_product(line, exact_or_one(line.yield), places, in_chapter, precision)
}

pub spec fn exact_rate(line: Line, in_chapter: Bool, precision: Precision) -> Exact? {
  :given(stated) = line.yield else return none
  places = if in_chapter { precision.chapter_quantity } else { precision.yield }
  exact_product(line, stated.exact(), places + 2, in_chapter, precision)
}

// The line's factor × `yield`, where the yield and the product are both rounded to `places`.
pub spec fn exact_product(
  line: Line,
  yield: Exact?,
  places: Int,
  in_chapter: Bool,
  precision: Precision,
) -> Exact? {
  factor_places = if in_chapter { precision.chapter_quantity } else { precision.factor }
  factor = (try exact_or_one(line.factor)).rounded(factor_places)
  (try yield).rounded(places).times(factor).rounded(places)
}

pub spec fn exact_or_one(figure: Figure) -> Exact? {
  match figure {
    :absent => Exact { units: 1, places: 0 }
    :invalid => none
    :given(stated) => stated.exact()
  }
}

// A quote is rounded as a stated price is.
pub spec fn has_own_price(concept: Concept) -> Bool {
  concept.quote is not none or concept.lines.is_empty()
}

pub spec fn exact_price(part: Concept, total: Exact, in_chapter: Bool, terms: Terms) -> Exact {
  precision = terms.precision
  direct = exact_direct_cost(part, total, precision)
  if part.kind is :root | :chapter {
    total.rounded(precision.chapter_amount)
  } else if in_chapter {
    direct.plus(exact_indirect_cost(direct, terms)).rounded(precision.item_price)
  } else if has_own_price(part) {
    total.rounded(precision.simple_price)
  } else {
    direct.rounded(precision.compound_price)
  }
}

pub spec fn exact_direct_cost(item: Concept, total: Exact, precision: Precision) -> Exact {
  total.rounded(if has_own_price(item) { precision.item_price } else { precision.direct_cost })
}

pub spec fn exact_indirect_cost(direct: Exact, terms: Terms) -> Exact {
  one_percent = Exact { units: 1, places: 2 }
  direct.times(terms.indirect_percent.exact().times(one_percent))
    .rounded(terms.precision.line_amount)
}

// Whether `cost` has the right row for each of the concept's lines, given the totals of its parts
// in `costs`, and the right total.
pub spec fn is_cost_of(
  cost: Breakdown,
  budget: Budget,
  concept: Concept,
  costs: [Breakdown],
) -> Bool {
  precision = budget.terms.precision
  in_chapter = concept.kind is :root | :chapter
  places = if in_chapter { precision.chapter_amount } else { precision.line_amount }
  has_rows = cost.rows.size == concept.lines.size and every at, line in concept.lines {
    row = cost.rows[at]
    row.code == line.code
      and is_product(row.amount, row.quantity, row.price, places)
      and if mask_of(budget, line) is some(mask) {
        exact(row.quantity) == exact_rate(line, in_chapter, precision)
          and is_sum_of(row.price, cost.rows[..at], mask, places)
      } else {
        exact(row.quantity) == exact_quantity(line, in_chapter, precision)
          and exact(row.price) == part_price(budget, line, in_chapter, costs)
      }
  }

  has_rows
    and if concept.quote is some(quoted) {
      cost.total == quoted
    } else if concept.is_damaged or (not in_chapter and holds_chapter(budget, concept)) {
      cost.total is none
    } else if not concept.lines.is_empty() {
      is_sum_of(cost.total, cost.rows, "", places)
    } else if concept.price is :given(stated) {
      cost.total == stated
    } else {
      cost.total is none
    }
}

pub spec fn holds_chapter(budget: Budget, concept: Concept) -> Bool {
  any line in concept.lines {
    line.concept is some(part) and budget.concepts.get(part)?.kind is some(:root | :chapter)
  }
}

pub spec fn mask_of(budget: Budget, line: Line) -> Text? {
  part = try budget.concepts.get(try line.concept)
  if part.kind is :percentage(mask) { mask } else { none }
}

pub spec fn part_price(budget: Budget, line: Line, in_chapter: Bool, costs: [Breakdown]) -> Exact? {
  id = try line.concept
  total = try (try costs.get(id)).total
  exact_price(try budget.concepts.get(id), total.exact(), in_chapter, budget.terms)
}

// Whether each concept in `group` has no quote, and uses an undefined code or another in the group.
// Any cycle is such a group, as is a concept with a missing reference, and they still are with all
// that depends on them added.
pub spec fn is_unfounded(budget: Budget, group: [Id]) -> Bool {
  every id in group {
    budget.concepts.get(id) is some(concept)
      and concept.quote is none
      and any line in concept.lines {
        if line.concept is some(part) {
          group.has(part) and takes_price(budget, part)
        } else {
          true
        }
      }
  }
}

// Whether each concept in `group` is quoted, or has no fault and uses only percentages and concepts
// before it. Whatever has no fault or cycle below it is in such a group, with its parts.
pub spec fn is_sound(budget: Budget, group: [Id]) -> Bool {
  every at, id in group {
    id < budget.concepts.size and is_sound_given(budget, budget.concepts[id], group[..at])
  }
}

pub spec fn is_sound_given(budget: Budget, concept: Concept, parts: [Id]) -> Bool {
  if concept.quote is not none { return true }

  not concept.is_damaged
    and (concept.kind is :root | :chapter or not holds_chapter(budget, concept))
    and (concept.price is :given(_) or not concept.lines.is_empty())
    and every line in concept.lines {
      line.factor is not :invalid
        and line.concept is some(part)
        and if mask_of(budget, line) is not none {
          line.yield is :given(_)
        } else if line.measurement() is some(sheet) {
          parts.has(part) and sheet.tally(budget.terms.precision).total is not none
        } else {
          parts.has(part) and line.yield is not :invalid
        }
    }
}

// A percentage has no lines and no price of its own, so no cycle goes through one.
pub spec fn takes_price(budget: Budget, id: Id) -> Bool {
  id < budget.concepts.size and budget.concepts[id].kind is not :percentage(_)
}

spec fn lacks_price(budget: Budget, line: Line, costs: [Breakdown]) -> Bool {
  if line.concept is some(part) {
    takes_price(budget, part) and part < costs.size and costs[part].total is none
  } else {
    true
  }
}
