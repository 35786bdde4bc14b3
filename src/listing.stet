// The figures in a list of resources: each table's rows, and the summary that accounts for the rest
// of the money.
import ./breakdown { Entry, Row, is_product, is_sum_of }
import ./budget { Category, Id }
import ./demand { Need, known }
import ./estimate { Estimate }
import ./number { Number }
import ./pricing
import ./terms { Precision }

// One table. `ids` has the concept of each row.
pub data Section { category: Category, ids: List<Id>, rows: List<Row>, total: Number }

pub data Listing {
  // One for each category, even if it has no rows.
  sections: List<Section>,
  percentages: Number,
  indirect_costs: Number,
  rounding: Number,
}

// Returns none if the chapter has no total.
pub fn of(estimate: Estimate, chapter: Id) -> Listing? {
  require estimate.budget.concepts[chapter].is_chapter()
  claim (result is none) == (estimate.costs[chapter].total is none)

  // No quantity is given if there's a missing or circular reference anywhere below the chapter.
  claim every group: List<Id> {
    if pricing.is_unfounded(estimate.budget, group) and group.has(chapter) { result is none }
  }

  // The summary adds up to the total that the bill prints, and each table to its own.
  claim if result is some(listed) {
    estimate.price_of(chapter, in_chapter: true) is some(total)
      and total.places == estimate.budget.terms.precision.chapter_amount
      and listed.accounts_for(total)
      and every each_section in listed.sections { each_section.adds_up(total.places) }
  }

  needed = try demand.of(estimate, chapter)
  places = estimate.budget.terms.precision.chapter_amount
  sections = Category.all.map(category => section(estimate, needed.resources, category))
  percentages = needed.percentages.rounded(places)
  indirect_costs = needed.indirect_costs.rounded(places)

  total = known(estimate.price_of(chapter, in_chapter: true))
  var rounding = total.minus(percentages).minus(indirect_costs)
  for at, each_section in sections {
    invariant rounding.places == places
    invariant total.scaled()
      == sections[..at].sum(done => done.total.scaled())
        + percentages.scaled()
        + indirect_costs.scaled()
        + rounding.scaled()

    rounding = rounding.minus(each_section.total)
  }

  Listing { sections, percentages, indirect_costs, rounding }
}

fn section(estimate: Estimate, resources: [Need], category: Category) -> Section {
  claim result.adds_up(estimate.budget.terms.precision.chapter_amount)

  budget = estimate.budget
  var needs = resources.filter(need => budget.concepts[need.id].category == category)
  needs.sort_by(need => budget.concepts[need.id].code[..])

  entries = needs.map(need => entry_for(estimate, need))
  cost = breakdown.work_out(entries, budget.terms.precision.chapter_amount)
  Section { category, ids: needs.map(need => need.id), rows: cost.rows, total: known(cost.total) }
}

fn entry_for(estimate: Estimate, need: Need) -> Entry {
  concept = estimate.budget.concepts[need.id]
  terms = estimate.budget.terms
  stated = known(estimate.costs[need.id].total)
  price = if need.is_ingredient or concept.is_chapter() {
    pricing.unit_price(concept, stated, in_chapter: false, terms)
  } else {
    pricing.item_price(concept, stated, terms).direct
  }

  quantity = need.quantity.rounded(quantity_places(terms.precision))
  Entry { code: concept.code, quantity, basis: :unit_price(price) }
}

fn quantity_places(precision: Precision) -> Size {
  max(precision.yield, max(precision.chapter_quantity, precision.measured))
}

// The terms of the claims.

pub spec fn Section.adds_up(self, places: Int) -> Bool {
  is_sum_of(@total, @rows, "", places)
    and every row in @rows { is_product(row.amount, row.quantity, row.price, places) }
}

pub spec fn Listing.accounts_for(self, total: Number) -> Bool {
  @percentages.places == total.places
    and @indirect_costs.places == total.places
    and @rounding.places == total.places
    and total.scaled()
      == @sections.sum(each_section => each_section.total.scaled())
        + @percentages.scaled()
        + @indirect_costs.scaled()
        + @rounding.scaled()
}
