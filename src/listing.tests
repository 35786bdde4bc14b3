import ./helpers { Priced, priced, shown }

fn Priced.listing(self) -> Listing { of(@estimate, @r) else panic("R has no total") }

fn rows_in(text: Str, category: Category = :other) -> List<Text> {
  priced(text).listing().sections[Int(category)].rows.map(row => {
    "{row.code} {shown(row.quantity)} {shown(row.price)} {shown(row.amount)}"
  })
}

test "rows are sorted by code point, within the table of their type" {
  var text = `~C|R##|~C|MO|||2||1|~D|R|MO|`
  for code in ["𝐀", "Ñ", "a", "Ａ", "P2", "Z", "P10", "P"] {
    text.add("~C|{code}|||1||3|~Y|R|{code}|")
  }

  expect rows_in(text, :materials).map(row => row.trim_suffix(" 1.000 1.00 1.00")).join(" ")
    == "P P10 P2 Z a Ñ Ａ 𝐀"
  expect rows_in(text, :labor) == ["MO 1.000 2.00 2.00"] and rows_in(text).is_empty()
}

test "a quantity has the most decimals of DRC, DRS and DS, and the amount follows from it" {
  (drc, drs, ds) = each((2, 1, 1), (1, 2, 1), (1, 1, 2))
  text = "~K|||{drc}\\2\\\\5\\{drs}\\\\2\\2\\2\\5\\5\\{ds}\\5\\2|"
    + `~C|R##|~C|A|~C|B|~C|P|||1000|~D|R|A\\-0.5|~D|A|B\\0.5|~D|B|P\\0.5|`
  expect rows_in(text) == ["P -0.13 1,000.00 -130.00"]
  expect priced(text).listing().rounding.text() == "5.00"
}

test "a price is an ingredient's, unless only the chapters that are covered use it" {
  (lines, row) = each(
    (`~D|R|P|~D|A|P|`, "P 1.000 1.235 1.2"),
    (`~D|R|A|~D|A|P|`, "P 1.000 1.2346 1.2"),
    (`~D|R|P\\\A\\0|~D|A|P|`, "P 1.000 1.2346 1.2"),
    (`~D|R|S|`, "S 1.000 1.2 1.2"),
  )
  text = `~K||10|3\1\\3\3\\3\2\4|~C|R##|~C|A|~C|P|||1.23456|~C|S#|||1.23456|` + lines
  expect rows_in(text) == [row]
}

test "percentages and indirect costs are each rounded once" {
  listing = priced(
    `~K||1|~C|R##|~C|A|~C|B|~C|P|||1|~C|%|~D|R|A\\0.4\B\\0.4|~D|A|P\\\%\\0.01|~D|B|P\\\%\\0.01|`
  ).listing()
  expect listing.percentages.text() == "0.01" and listing.indirect_costs.text() == "0.01"
  expect listing.rounding.text() == "0.00"
}
