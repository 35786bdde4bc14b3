// A budget that has been read, priced and checked. Every report prints from one of these, and so
// they all show the same figures.
part independence

import big
import ./audit
import ./breakdown { Breakdown, Row, is_sum_of }
import ./budget { Budget, Concept, Id, Line }
import ./number { Number, exact }
import ./ordering
import ./pricing
import ./problems { Problems }
import ./quoting { Quote, differs_only_by, is_quoted }
import ./reader

pub type Estimate { pub readonly budget: Budget, pub readonly costs: List<Breakdown> }
  // Nothing comes between the pricing of a budget and the figures that a report is given.
  claim @costs.size == @budget.concepts.size and every id, concept in @budget.concepts {
    pricing.is_cost_of(@costs[id], @budget, concept, @costs)
  }
  claim every group: List<Id> {
    if pricing.is_unfounded(@budget, group) {
      every id in group { @costs[id].total is none }
    }
  }
  claim every group: List<Id> {
    if pricing.is_sound(@budget, group) {
      every id in group { @costs[id].total is not none }
    }
  }
  // No work takes indirect costs twice. Only a chapter adds them, and an item whose lines give it a
  // total is made of percentages and of other items that have one, so no chapter adds to its price.
  claim every id, item in @budget.concepts {
    if item.kind is :cost and item.is_composite() and @costs[id].total is not none {
      every line in item.lines {
        line.concept is some(part) and part < @costs.size and match @budget.concepts[part].kind {
          :root | :chapter => false
          :percentage(_) => true
          :cost => @costs[part].total is not none
        }
      }
    }
  }

pub fn Estimate.read(bytes: [u8], edit problems: Problems, quotes: [Quote] = []) -> Estimate {
  // Each quote is its concept's total. It isn't composite, so that's rounded as a stated price is.
  claim if succeeds {
    every quote in quotes {
      result.budget.find(quote.code) is some(id)
        and id < result.costs.size
        and result.costs[id].total == quote.price
        and not result.budget.concepts[id].is_composite()
    }
  }

  var budget = reader.read(bytes, edit problems)
  refused = quoting.apply(edit budget, quotes)
  costs = pricing.price_all(budget)
  audit.check(budget, costs, edit problems)

  // A refusal waits until here, because the file's problems are printed with it and may explain it.
  // The other quotes were applied, so that no price that they fill is called missing.
  if refused.first() is some(bad) { fail bad }
  Estimate { budget, costs }
}

pub fn Estimate.price_of(self, id: Id, in_chapter: Bool) -> Number? {
  // It's the price in every row that uses the concept in that way.
  claim every parent, concept in @budget.concepts {
    every at, line in concept.lines {
      if line.concept == id
          and pricing.takes_price(@budget, id)
          and concept.is_chapter() == in_chapter {
        exact(result) == exact(@costs[parent].rows[at].price)
      }
    }
  }

  // No row uses the root, so this is what makes the bill's total the sum of its amounts.
  claim if @budget.concepts[id] is Concept { kind: :root | :chapter, is_damaged: false, .. }
      and @budget.concepts[id].is_composite() {
    is_sum_of(result, @costs[id].rows, "", @budget.terms.precision.chapter_amount)
  }

  // It follows from the concept's own total, whether or not any row uses it.
  claim exact(result)
    == if @costs[id].total is some(total) {
      pricing.exact_price(@budget.concepts[id], total.exact(), in_chapter, @budget.terms)
    } else {
      none
    }

  pricing.unit_price(@budget.concepts[id], try @costs[id].total, in_chapter, @budget.terms)
}

// Lists `start` and what it's priced from, parents first, by the lines for which
// `follows(parent, part)` is true. Each concept is listed once, so neither sharing nor a cycle
// makes the list grow.
pub fn Estimate.outline(self, start: Id, follows: fn(Concept, Concept) -> Bool) -> List<Id> {
  var listed = Set<Id>(), pending: List<Id> = [start]
  while pending.pop() is some(id) {
    if listed.has(id) { continue }
    listed.add(id)
    parent = @budget.concepts[id]
    if not parent.is_composite() { continue }
    for _, line in reverse parent.lines {
      if line.concept is some(part) and follows(parent, @budget.concepts[part]) {
        pending.push(part)
      }
    }
  }

  listed.keys()
}
