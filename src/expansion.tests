import ./helpers { number, rows_of }

// The figures under a table are read as an estimator would, with no knowledge of the stages.
test "each price in an expansion follows from the figures above it by one rounding" {
  (di, dp, dc) = (each(0..5), each(0..5), each(0..5))
  made_of = each(`~C|A|||1.4449|`, `~C|A|~C|B|||1|~D|A|B\\1.4449|`)
  uses = each("", `~D|R|A|`, `~D|P|A|`, `~D|R|A|~D|P|A|`)
  declared = "~K|2\\2\\2\\4\\{di}\\{dp}\\{dc}\\2|{each("0", "7")}|"
  var problems = Problems()
  estimate = Estimate.read(declared + "~C|R##|~C|P|" + made_of + uses, edit problems)
  id = estimate.budget.find("A") else panic("it's defined")

  var cost = number("0")
  for row in rows_of(text(estimate, id, edit problems))[2..] {
    shown = number(row.words().last() else panic("no row is blank"))
    match row.cut(' ').0 {
      "Sum" | "Stated" => cost = shown
      "Indirect" => cost = cost.plus(shown)
      "Direct" => {
        expect shown == cost.rounded(shown.places)
        cost = shown
      }
      "Price" => expect shown == cost.rounded(shown.places)
      else => expect row.starts_with("B ")
    }
  }
}
