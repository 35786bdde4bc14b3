import ./helpers { budget_of, findings }

test "a missing price or rate is an error where it's used" {
  expect findings([`~C|A|~C|B|~C|UNUSED|~C|%|`, `~D|A|B\\1\`, `%|`]) == [
    "2: error: B in A has neither a price nor a decomposition",
    "3: error: the percentage % in A has no rate",
  ]
}

test "each line that puts a chapter in an item is an error, even if nothing uses the item" {
  fault = "error: the item A contains the chapter CH, so check whether A should end with #"
  defined = "~C|A|~C|B|||1|~C|CH{each("#", "##")}\\OLD|||0|" + each("", "~D|CH|B|")
  expect findings([defined, `~D|A|B\\\`, `CH\\0|`, `~Y|A|OLD|`]) == ["3: {fault}", "4: {fault}"]
  expect findings([defined, `~D|A|CH|~D|A|B|`]).is_empty()
}

test "a line that comes to nothing by accident gets a warning" {
  expect findings([
    `~C|A|~C|B|||0.004|~C|C|||5|~C|MO%|`,
    `~D|A|B\\1000\`,
    `C\\0.0004\C\0\1\C\\0\`,
    `MO%\\0.1|`,
  ])
    == [
      "2: warning: the price of B in A rounds to zero",
      "3: warning: the quantity of C in A rounds to zero",
      "4: warning: the percentage MO% in A covers no earlier line",
    ]
}

test "a factor that wipes out a quantity gets a warning, even with no yield" {
  expect findings([`~C|R##|~C|A|||1000|~D|R|A\0.0004|`, each("", `~M|R\A||5000|`)])
    == ["1: warning: the quantity of A in R rounds to zero"]
}

test "a yield or a measured total is warned of just when its line rounds it to zero" {
  (factor, amount) = (each("", "0", "0.0004", "0.01", "-2"), each("", "0", "0.01", "-0.01", "5000"))
  line = each(
    "A\\{factor}\\{amount}|",
    "A\\{factor}|~M|R\\A||{amount}|",
    "A\\{factor}|~M|R\\A|||\\\\{amount}|",
  )
  file = "~C|R{each("##", "")}|~C|A|||1000|~D|R|" + line
  quantity = pricing.price_all(budget_of(file))[0].rows[0].quantity else panic("it has no fault")
  is_wiped_out = quantity.is_zero() and factor != "0" and amount != "0"
  expect findings([file]).has("1: warning: the quantity of A in R rounds to zero") == is_wiped_out
}

test "a percentage is warned of just when its quantity is 100% or more, of either sign" {
  // The quantity is the factor × the rate, as rounded.
  (factor, rate, is_large) = each(
    ("", "1", true),
    ("1", "1.0", true),
    ("", "3", true),
    ("", "0.999995", true),
    ("", "0.999994", false),
    ("", "0.03", false),
    ("", "0", false),
    ("4", "0.25", true),
    ("-4", "0.25", true),
    ("4", "0.24999", false),
    ("0.5", "1", false),
    ("0", "7", false),
  )
  code = each("%", "S&S", "S%")
  found = findings([
    "~C|R{each("##", "")}|~C|SLAB|||20|~C|{code}|u||{each("", "1500")}|~D|R|SLAB\\1\\100\\",
    "{code}\\{factor}\\{each("", "-")}{rate}|",
  ])
  expect found.size == if is_large { 1 } else { 0 }
  expect found.all(text => text.starts_with("2: warning: the percentage {code} in R is 100% or"))
}

test "a large percentage is warned of even if what it covers has no price" {
  expect findings([`~C|A|~C|%|~D|A|GONE\\\%\\1|`])[0].contains("is 100% or more")
}
