// The whole job, which is what `bill` covers, and `resources` too unless it's given a chapter.
import ./audit
import ./budget { Budget, Id }
import ./estimate { Estimate }
import ./problems { Problems, Unreadable }

// `chapters` has the root, and then the chapters that it reaches.
pub data Job { root: Id, chapters: List<Id> }

// Also reports a root that has no price, and any chapter that it doesn't reach.
pub fn find(estimate: Estimate, edit problems: Problems) -> Job {
  budget = estimate.budget
  root = find_root(budget)
  chapters = estimate.outline(root, (_, part) => part.is_chapter())
  audit.require_price(budget.concepts[root], edit problems)
  warn_of_strays(budget, Set.of(chapters), edit problems)
  Job { root, chapters }
}

fn find_root(budget: Budget) -> Id {
  root = budget.concepts.find_where(concept => concept.kind is :root) else fail Unreadable {
    line: 1,
    message: "there's no budget to bill, since no concept's code ends with ##",
  }

  if budget.concepts[root + 1..].first_where(concept => concept.kind is :root) is some(second) {
    fail Unreadable {
      line: second.source_line,
      message: "{second.code} is a second root, beside {budget.concepts[root].code}",
    }
  }

  root
}

fn warn_of_strays(budget: Budget, billed: Set<Id>, edit problems: Problems) {
  for id, concept in budget.concepts {
    if concept.is_chapter() and not billed.has(id) {
      problems.warn(concept.source_line, "no chapter of the bill contains chapter {concept.code}")
    }
  }
}
