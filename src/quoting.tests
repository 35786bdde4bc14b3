import ./helpers { budget_of, number, outcome_of, quotes_in }

test "a quote's code ends at the last =, and its price is kept as typed" {
  (code, written) = (each("A", "PIPE=20", "A B", "="), each("0", "-1.50", "+007", ".5", "1200."))
  expect Quote.read("{code}={written}") == Quote { code, price: number(written), written }
}

test "a quote needs an = and then a number" {
  expect Quote.read(each("", "A", "12")) fails BadQuote { fault: :no_equals, .. }

  price = each("", "1,5", "1e3", "1_000", "-", ".", "1.2.3", " 1", "1 ", "5=", ".-5")
  expect Quote.read("A={price}") fails BadQuote { fault: :not_a_number, .. }
}

test "only a cost that the file defines can be quoted, and only once" {
  (text, fault) = each(
    ("Z=1", Fault.undefined),
    ("a=1", Fault.undefined),
    ("=1", Fault.undefined),
    ("R=1", Fault.not_a_cost),
    ("C#=1", Fault.not_a_cost),
    ("TOOLS=1", Fault.not_a_cost),
    ("A=1", Fault.repeated("A")),
    ("ALIAS=2", Fault.repeated("A")),
  )
  var budget = budget_of(`~C|R##|~C|C#|||5|~C|%\TOOLS|~C|A\ALIAS|~D|R|Z|`)
  expect apply(edit budget, quotes_in("A=1 {text}")) == [BadQuote { text, fault }]
}

test "a quote takes the place of a price, of lines or of nothing, and takes indirect costs" {
  item = each("~C|A|||5|", "~C|A|", "~C|A|||5|~C|B|||5|~D|A|B|")
  expect outcome_of(`~K||10|~C|R##|~D|R|A\1\2|` + item, "A=9.995") == ["2.000 cost 22.00"]
}

test "a quoted item keeps its quote, even if one of its parts is quoted too" {
  file = `~C|R##|~C|A|~C|B|||5|~D|A|B|~D|R|A\\\B|`
  expect outcome_of(file, each("A=100 B=7", "B=7 A=100")) == ["1.000 1.000 cost 107.00"]
}

test "a quote prices a faulty item, and every message about the item stays" {
  fault = each(
    `~D|A|Z|`,
    `~D|A|A|`,
    `~C|B|~D|A|B|~D|B|A|`,
    `~D|A|R|`,
    `~C|B|~D|A|B|`,
    `~C|%|~D|A|%|`,
    `~C|A|||x|`,
    `~D|A|OK\1\2`,
    `~D|A|OK|~M|A\OK|||3\1/0\2|`,
    `~C|B|||0.001|~D|A|B\1\0.0001\Z|`,
  )
  file = "~C|R##|~C|A|~C|OK|||1|~D|R|A|\n" + fault
  before = outcome_of(file)
  after = outcome_of(file, "A=7")
  expect before[0] == "1.000 cost ?" and after[0] == "1.000 cost 7.00" and after[1..] == before[1..]
}

test "a quote prices nothing that still depends on a fault" {
  fault = each(`~Y|B|Z|`, `~Y|B|B|`, `~Y|R|Z|`, `~D|LOST|A|`, `~M|B\A|||\\x|`, `~M|Z\B||1|`)
  file = "~C|R##|~C|A|||1|~C|B|~D|R|B|~D|B|A|\n" + fault
  after = outcome_of(file, "A=7")
  expect after[0].ends_with(" cost ?") and after == outcome_of(file)
}

test "any quote stops stated prices being compared with their lines" {
  file = `~C|R##|||9|~C|C#|||2|~C|A|||9|~C|B|||1|~C|UNUSED|~D|R|A\\\C|~D|A|B|`
  expect outcome_of(file).count(message => message.contains("but its lines give")) == 2
  expect outcome_of(file, "UNUSED=1")
    == ["1.000 1.000 cost 3.00", "1: warning: chapter C has no lines, so its stated price is used"]
}

test "the warning that a price rounds to zero goes by the quote" {
  expect outcome_of("~C|R##|~C|A|||0.001|~D|R|A|", "A=0") == ["1.000 cost 0.00"]
  expect outcome_of("~C|R##|~C|A|||5|~D|R|A|", "A=0.001")
    == ["1.000 cost 0.00", "1: warning: the price of A in R rounds to zero"]
}
