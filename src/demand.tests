import ./helpers { Priced, priced }

// Each resource's code and exact quantity, in the order of their codes.
fn quantities(text: Str) -> List<Text>? {
  Priced { estimate, r, .. } = priced(text)
  rows = (try of(estimate, r)).resources.map(need => {
    "{estimate.budget.concepts[need.id].code} {need.quantity.trimmed().text()}"
  })

  rows.sorted()
}

test "quantities are multiplied along each route and added, with nothing rounded" {
  text = `~C|R##|~C|A|~C|B|~C|MIX|~C|P\OLD|||9|`
    + `~D|R|A\\1.001\B\2\3\OLD\\7|~D|A|MIX\\0.001|~D|B|MIX\\0.5\P\\-1|~D|MIX|P\\0.003|`
  expect quantities(text) == ["P 1.009003003"]
}

test "a resource is whatever is reached and has no lines, even if none of it is needed" {
  text = `~C|R##|~C|S#|||5|~C|A|||9||3|~C|P|||1|~C|Q|||1|~C|UNUSED|||1|~C|%|||4|`
    + `~D|R|S\\2\A\\0\Q\\1\Q\\-1\%\\0.1|~D|A|P|`
  expect quantities(text) == ["P 0", "Q 0", "S 2"]
  expect quantities(`~C|R#|||5|`) == ["R 1"]
}

test "what's outside the chapter adds nothing, even if it's faulty" {
  text = `~C|TOP##|~C|R#|~C|A|~C|P|||1|~D|TOP|R\\5\A|~D|R|P\\2|~D|A|P\\3\` + each("P|", "Z|", "A|")
  file = priced(text)
  demand = of(file.estimate, file.r) else panic("R has a total")
  expect demand.resources.map(need => (need.quantity.text(), need.is_ingredient))
    == [("2.000", false)]
}

test "there are no quantities if a fault could have left one short" {
  fault = each(`~Y|A|Z\\0|`, `~Y|A|A\\0|`, `~Y|A|P\\x|`, `~D|Z|P|`, `~M|A\Z||2|`, `~Y|A|P\\2`)
  expect quantities(`~C|R##|~C|A|~C|P|||1|~D|R|A\\\P|~D|A|P|` + fault) is none
}

test "percentages count wherever they're needed, and indirect costs only in chapters" {
  text = `~K||10|~C|R##|~C|CH#|~C|A|~C|B|~C|P|||100|~C|%|`
    + `~D|R|CH\\2|~D|CH|A\\0.003\B\\1\%\\0.5|~D|A|B\\5|~D|B|P\\\%\\0.01|`
  file = priced(text)
  demand = of(file.estimate, file.r) else panic("R has a total")

  // Each of 2.03 B has 1.00 and each of 2 CH has 56.39. 0.006 A take 50.50, and 2 B take 10.10.
  expect demand.percentages.trimmed().text() == "114.81"
  expect demand.indirect_costs.trimmed().text() == "20.503"
}
