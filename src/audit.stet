// Explains why concepts have no price, and warns of figures that look wrong. Each kind of check has
// a module of its own, and this runs them.
import ./breakdown { Breakdown }
import ./budget { Budget, Concept }
import ./cycle_audit
import ./line_audit
import ./price_audit
import ./pricing
import ./problems { Problems }

// A quote doesn't mend the file, so the lines that it replaces are checked too.
pub fn check(
  budget: Budget,
  costs: [Breakdown],
  edit problems: Problems,
  has_quotes: Bool = false,
) {
  cycle_audit.check(budget, edit problems)
  roles = budget.roles()
  for id, concept in budget.concepts {
    price_audit.check(budget, concept, roles[id], costs[id], has_quotes, edit problems)
    line_audit.check(budget, costs, concept, costs[id].rows, edit problems)
    if not concept.replaced_lines.is_empty() {
      unquoted = Concept { ..concept, lines: concept.replaced_lines, replaced_lines: [] }
      rows = pricing.cost_of(budget, unquoted, costs).rows
      line_audit.check(budget, costs, unquoted, rows, edit problems)
    }
  }
}

// A concept that no line uses needs no price, until a report asks for it.
pub fn require_price(concept: Concept, edit problems: Problems) {
  if concept.has_no_price() {
    problems.error(concept.source_line, "{concept.code} has neither a price nor a decomposition")
  }
}
