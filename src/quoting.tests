import ./estimate { Estimate }
import ./helpers { budget_of, number, shown }
import ./problems { Problems }

test "a quote's code ends at the last =, and its price is kept as typed" {
  (code, written) = (each("A", "PIPE=20", "A B", "="), each("0", "-1.50", "+007", ".5", "1200."))
  expect Quote.read("{code}={written}") == Quote { code, price: number(written), written }
}

test "a quote needs an = and then a number" {
  expect Quote.read(each("", "A", "12")) fails BadQuote { fault: :no_equals, .. }

  price = each("", "1,5", "1e3", "1_000", "-", ".", "1.2.3", " 1", "1 ", "5=", ".-5")
  expect Quote.read("A={price}") fails BadQuote { fault: :not_a_number, .. }
}

fn quotes_in(words: Str) -> List<Quote> { words.words().map(word => Quote.read(word)) }

test "only a cost that the file defines can be quoted, and only once" {
  (text, fault) = each(
    ("Z=1", Fault.undefined),
    ("a=1", Fault.undefined),
    ("=1", Fault.undefined),
    ("R=1", Fault.not_a_cost),
    ("C#=1", Fault.not_a_cost),
    ("TOOLS=1", Fault.not_a_cost),
    ("A=1", Fault.repeated("A")),
    ("ALIAS=2", Fault.repeated("A")),
  )
  var budget = budget_of(`~C|R##|~C|C#|||5|~C|%\TOOLS|~C|A\ALIAS|~D|R|Z|`)
  expect apply(edit budget, quotes_in("A=1 {text}")) == [BadQuote { text, fault }]
}

// The total of the concept R, and then the file's problems.
fn outcome_with(quotes: Str, file: Str) -> List<Text> {
  var problems = Problems()
  estimate = Estimate.read(file, edit problems, quotes_in(quotes))
  root = estimate.budget.find("R") else panic("there's no R")
  var outcome: List<Text> = [shown(estimate.costs[root].total)]
  outcome + problems.messages()
}

test "a quote takes the place of a price, of lines or of nothing, and takes indirect costs" {
  item = each("~C|A|||5|", "~C|A|", "~C|A|||5|~C|B|||5|~D|A|B|")
  expect outcome_with("A=9.995", `~K||10|~C|R##|~D|R|A\1\2|` + item) == ["22.00"]
}

test "a quoted item keeps its quote, even if one of its parts is quoted too" {
  file = `~C|R##|~C|A|~C|B|||5|~D|A|B|~D|R|A\\\B|`
  expect outcome_with(each("A=100 B=7", "B=7 A=100"), file) == ["107.00"]
}

test "a quote prices a faulty item, and every message about the item stays" {
  fault = each(
    `~D|A|Z|`,
    `~D|A|A|`,
    `~C|B|~D|A|B|~D|B|A|`,
    `~D|A|R|`,
    `~C|B|~D|A|B|`,
    `~C|%|~D|A|%|`,
    `~C|A|||x|`,
    `~D|A|OK\1\2`,
    `~D|A|OK|~M|A\OK|||3\1/0\2|`,
    `~C|B|||0.001|~D|A|B\1\0.0001\Z|`,
  )
  file = "~C|R##|~C|A|~C|OK|||1|~D|R|A|\n" + fault
  before = outcome_with("", file)
  after = outcome_with("A=7", file)
  expect before[0] == "?" and after[0] == "7.00" and after[1..] == before[1..]
}

test "a quote prices nothing that still depends on a fault" {
  fault = each(`~Y|B|Z|`, `~Y|B|B|`, `~Y|R|Z|`, `~D|LOST|A|`, `~M|B\A|||\\x|`, `~M|Z\B||1|`)
  file = "~C|R##|~C|A|||1|~C|B|~D|R|B|~D|B|A|\n" + fault
  after = outcome_with("A=7", file)
  expect after[0] == "?" and after == outcome_with("", file)
}

test "any quote stops stated prices being compared with their lines" {
  file = `~C|R##|||9|~C|C#|||2|~C|A|||9|~C|B|||1|~C|UNUSED|~D|R|A\\\C|~D|A|B|`
  expect outcome_with("", file).count(message => message.contains("but its lines give")) == 2
  expect outcome_with("UNUSED=1", file)
    == ["3.00", "1: warning: chapter C has no lines, so its stated price is used"]
}

test "the warning that a price rounds to zero goes by the quote" {
  expect outcome_with("A=0", "~C|R##|~C|A|||0.001|~D|R|A|") == ["0.00"]
  expect outcome_with("A=0.001", "~C|R##|~C|A|||5|~D|R|A|")
    == ["0.00", "1: warning: the price of A in R rounds to zero"]
}
