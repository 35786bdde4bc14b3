// Explains why concepts have no price, and warns of figures that look wrong. Each kind of check has
// a module of its own, and this runs them.
import ./breakdown { Breakdown }
import ./budget { Budget, Concept }
import ./cycle_audit
import ./line_audit
import ./price_audit
import ./problems { Problems }

// A quote doesn't mend the file, so a quoted concept's lines are checked like any others.
pub fn check(budget: Budget, costs: [Breakdown], edit problems: Problems) {
  cycle_audit.check(budget, edit problems)
  roles = budget.roles()
  for id, concept in budget.concepts {
    price_audit.check(budget, concept, roles[id], costs[id], edit problems)
    line_audit.check(budget, costs, concept, costs[id].rows, edit problems)
  }
}

// A concept that no line uses needs no price, until a report asks for it.
pub fn require_price(concept: Concept, edit problems: Problems) {
  if concept.has_no_price() {
    problems.error(concept.source_line, "{concept.code} has neither a price nor a decomposition")
  }
}
