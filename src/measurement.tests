import ./helpers { outcome_of }

pub const one_item = `~C|R##|~C|A|||100|~D|R|A|`

test "each row is rounded, and empty dimensions are left out of its product" {
  expect outcome_of(one_item + `~M|R\A|||\Note\\\\\\\2\1.255\\0.25\\\\0.5\0.01\\\\-1\0.1|`)
    == ["0.540 cost 54.00"]  // 2 × 1.26 × 0.25, then 0.005 rounded up, then -0.1
  expect outcome_of(one_item + `~M|R\A|||\\2\3\0\4|`) == ["0.000 cost 0.00"]
}

test "counts, dimensions, rows and the total each have their own precision" {
  declared = `~K|||0\2\\\\\\\\0\3\1\2\2\EUR|`
  expect outcome_of(declared + one_item + `~M|R\A|||\\1.5\0.1224\\\\\1\0.005|`)
    == ["0.3 cost 30.00"]
}

test "a formula's row is rounded like any other, and a bare total like a sheet's" {
  declared = `~K|||1\2\\\1\\\\\0\1\4\3\2\EUR|`
  expect outcome_of(declared + one_item + `~M|R\A|||3\a/3\2|`) == ["0.6670 cost 66.70"]
  expect outcome_of(declared + one_item + `~M|R\A||0.66666|`) == ["0.6667 cost 66.67"]
}

test "subtotals aren't counted again" {
  expect outcome_of(one_item + `~M|R\A|||\\2\\\\1\\2\\\\\\3\\\\2\\5|`) == ["5.000 cost 500.00"]
}

test "a record with no figures gives its total, or else nothing" {
  expect outcome_of(one_item + `~M|R\A||7.125|\Note|`) == ["7.130 cost 713.00"]
  expect outcome_of(one_item + `~M|R\A|||\Note|`) == ["1.000 cost 100.00"]
}

test "the rows prevail over a stated quantity, with a warning" {
  stated = each(`~D|R|A\2\9|~M|R\A||3|`, `~D|R|A\2\3|~M|R\A||9|`)
  expect outcome_of(`~C|R##|~C|A|||100|` + stated + `\\3|`) == [
    "6.000 cost 600.00",
    "1: warning: A states a quantity of 9, but measures 3.00, which is used",
  ]
}

test "a row that can't be read leaves no quantity" {
  outcome = outcome_of(one_item + `~M|R\A||5|` + each(`\\2\x|`, `9\\5|`, `\\2\2.`))
  expect outcome[0] == "? cost ?" and outcome[1].starts_with("1: error")
}

test "a formula holds until the next one, and isn't multiplied by the count" {
  rows = `\\2\3\\\3\a+b\2\3\\\\Note\\\\\\\4\3\\\3\a/b\\\\\\\1\4\\\3\0.5*3\\\\\3\\2\2\\\`
  expect outcome_of(one_item + `~M|R\A|||` + rows + "|")
    == ["23.750 cost 2,375.00"]  // 6 + 5 + 7 + 0.25 + 1.5 + 4
}

test "a formula uses each of its row's figures as rounded" {
  (variable, outcome) = each(
    ("a", "1,000.000 cost 100,000.00"),
    ("b", "2,400.000 cost 240,000.00"),
    ("c", "3,500.000 cost 350,000.00"),
    ("d", "4,600.000 cost 460,000.00"),
  )
  row = "3\\1000*{variable}\\" + each("", `\\\\\\`) + `1.4\2.44\3.45\4.56|`
  expect outcome_of(`~K|0\1|` + one_item + `~M|R\A|||` + row) == [outcome]
}

test "a formula carries on past a subtotal, a running total, a comment and the start of a ~N" {
  between = each(`1\\\\\\`, `2\\\\\\`, `\Note\\\\\`, `|~N|R\A|||`)
  expect outcome_of(one_item + `~M|R\A|||3\a+b\2\3\\\` + between + `\\4\5|`)
    == ["14.000 cost 1,400.00"]
}

test "a row of kind 0 is a plain row, with or without a formula" {
  kind = each("", "0")
  expect outcome_of(one_item + "~M|R\\A|||{kind}\\\\2\\3\\\\\\3\\a+b\\\\\\\\\\{kind}\\\\4\\5|")
    == ["15.000 cost 1,500.00"]
}

test "a formula that can't be worked out gives way to the stated total, and never to zero" {
  fault = "a formula for A can't be worked out, since a fractional power has no exact value"
  expect outcome_of(one_item + `~M|R\A||2.41|\\1\\\\3\a^0.5\2|`)
    == ["2.410 cost 241.00", "1: warning: {fault}, so the stated total is used"]
  expect outcome_of(one_item + `~M|R\A|||\\1\\\\3\a^0.5\2|`) == ["? cost ?", "1: error: {fault}"]
}

test "a well-formed formula with no figures is an error if it fails before it needs any" {
  expect outcome_of(one_item + `~M|R\A|||3\1/0+a|`)
    == ["? cost ?", "1: error: a formula for A can't be worked out, since it divides by zero"]
  expect outcome_of(one_item + `~M|R\A|||3\a+1/0|`)[0] == "1.000 cost 100.00"
}
