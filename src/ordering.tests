import ./helpers { budget_of }

// The codes of the founded concepts, and then of the circular ones.
fn order_of(text: Str) -> (Text, Text) {
  budget = budget_of(text)
  order = parts_first(budget)
  (codes(budget, order.founded), codes(budget, order.circular))
}

fn codes(budget: Budget, ids: [Id]) -> Text { ids.map(id => budget.concepts[id].code).join(" ") }

test "parts come first, however the file lists them" {
  concepts = each(`~C|A|~C|B|~C|C|`, `~C|C|~C|B|~C|A|`, `~C|B|~C|A|~C|C|`)
  expect order_of(concepts + `~D|A|C\\\B\\\C|~D|B|C\\\NOWHERE|`) == ("C B A", "")
}

test "a cycle is set apart with what depends on it, and without what it depends on" {
  expect order_of(`~C|R|~C|A|~C|B|~C|OK|~D|R|A|~D|A|OK\\\B|~D|B|A\\\OK|`) == ("OK", "R A B")
}
