import ./helpers { budget_of, shown }

fn total_of(code: Str, text: Str) -> Text {
  budget = budget_of(text)
  shown(price_all(budget)[budget.find(code) else panic("no such code")].total)
}

const wall = `~C|R##|~C|WALL|m2||999|~C|GROUT|~C|SAND|||10.005|~C|MO1|||15.55|~C|MO%|`
  + `~D|R|WALL\\10.5\|~D|WALL|GROUT\1\0.5\MO1\1.5\0.3335\MO%\\0.0275\|~D|GROUT|SAND\\1.5\|`

test "nested costs are rounded at each stage, and override a stated price" {
  expect total_of("GROUT", wall) == "15.02"  // 1.5 × 10.01
  expect total_of("WALL", wall) == "15.51"   // 7.51, 0.501 × 15.55 = 7.79, and 2.75% of that
  expect total_of("R", wall) == "162.86"
}

test "the declared precisions are used" {
  declared = `~K|||1\0\\0\2\\1\3\3\2\2\2\2\4\EUR\|` + wall
  expect total_of("GROUT", declared) == "15.008"
  expect total_of("WALL", declared) == "18.049"  // 7.504, 2 × 0.33 × 15.55 = 10.263, and 0.282
  expect total_of("R", declared) == "189"        // 10.5 × 18.0
}

test "a decomposition's sum is rounded to DP, and its indirect costs to DI" {
  start = `~K|2\2\2\3\4\2\4\2\EUR\|3|~C|R##|~C|A|~C|B|||1.2345|~D|A|B\1\1|`
  expect total_of("R", start + `~D|R|A\1\1000|`) == "1,266.90"  // 1000 × (1.23 + 0.0369)
  expect total_of("C", start + `~C|C|~D|C|A\1\1000|`) == "1,230.0000"
}

test "indirect costs are added once, to the items of a chapter" {
  text = `~K||10|~C|R##|~C|CH#|~C|A|~C|B|||100|~D|R|CH|~D|CH|A\\1\B\\1\|~D|A|B\\2\|`
  expect total_of("A", text) == "200.00"
  expect total_of("R", text) == "330.00"
}

// R, A, B and C each hold work of 100.00, and may use any of those after them.
test "however chapters and items nest, no work takes indirect costs twice" {
  codes = ["R", "A", "B", "C"]
  marks = ["##", each("", "#"), each("", "#"), each("", "#")]
  var text = "~K||10|~C|WORK|||100|", work = [1; 4], is_misnested = [false; 4]
  for parent in reverse 0..4 {
    text.add("~C|{codes[parent]}{marks[parent]}|~Y|{codes[parent]}|WORK|")
    for part in parent + 1..4 {
      if each(true, false) { continue }
      text.add("~Y|{codes[parent]}|{codes[part]}|")
      work[parent] += work[part]
      if is_misnested[part] or (marks[parent] == "" and marks[part] != "") {
        is_misnested[parent] = true
      }
    }
  }

  for at, code in codes {
    once = work[at] * if marks[at] == "" { 100 } else { 110 }
    expect total_of(code, text) == if is_misnested[at] { "?" } else { "{once}.00" }
  }
}

test "a percentage in a chapter covers the items before it" {
  expect total_of("R", `~K||10|~C|R##|~C|A|||100|~C|%|||7|~D|R|A\\2\%\\0.05\|`) == "231.00"
}

test "a rate keeps its decimals as a percent" {
  expect total_of("A", `~C|A|~C|B|||1000|~C|%|~D|A|B\\\%\\0.0275\|`) == "1,027.50"
}

test "a fault leaves no total above it, even where a price is stated" {
  fault = each(
    `~D|A|NOWHERE\\0\|`,
    `~D|A|NOWHERE%\\0.1\|`,
    `~D|A|A\\1\|`,
    `~D|A|B\\1\|~C|B|||5|~D|B|A\\1\|`,
    `~D|A|B\\1\|~C|B|`,
    `~D|A|B\\1\|~C|B|||x|`,
    `~D|A|OK\x\1\|`,
    `~D|A|OK\\x\|`,
    `~D|A|OK\\1\%\\\|~C|%|`,
    `~D|A|OK\\1\|~Y|A|OK\\1`,
  )
  text = `~C|R##|||5|~C|A|||5|~C|OK|||1|~C|SOUND|~D|SOUND|OK\\2\|~D|R|SOUND\\1\A\\1\|` + fault
  expect total_of("A", text) == "?" and total_of("R", text) == "?"
  expect total_of("SOUND", text) == "2.00"
}

test "a price of zero is a price" { expect total_of("A", `~C|A|~C|B|||0|~D|A|B\\3\|`) == "0.00" }

test "a shared part is priced once, however many paths lead to it" {
  var text = "~C|P100|||1|"
  for level in 0..100 {
    text.add("~C|P{level}|~D|P{level}|P{level + 1}\\\\\\P{level + 1}|")
  }

  expect total_of("P0", text) == "1,267,650,600,228,229,401,496,703,205,376.00"  // 2^100
}
