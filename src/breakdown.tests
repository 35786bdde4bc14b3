import ./helpers { number, shown }

fn item(code: Str, quantity: Str, price: Str) -> Entry {
  Entry { code, quantity: number(quantity), basis: :unit_price(Number.read(price)) }
}

fn percentage(mask: Str, rate: Str) -> Entry {
  Entry { code: "{mask}%", quantity: number(rate), basis: :share_of(mask) }
}

fn amounts(entries: [Entry]) -> Text {
  worked = work_out(entries, 2)
  worked.rows.map(row => shown(row.amount)).join(" + ") + " = {shown(worked.total)}"
}

test "each amount is rounded before it's added" {
  expect amounts([item("A", "0.5", "0.01"), item("B", "0.5", "0.01")]) == "0.01 + 0.01 = 0.02"
}

test "a percentage covers only earlier lines that begin with its mask" {
  expect amounts([
    item("MO1", "1", "100"),
    item("XMO", "1", "20"),
    item("M", "1", "3"),
    percentage("MO", "0.1"),
    item("MO2", "1", "4000"),
  ]) == "100.00 + 20.00 + 3.00 + 10.00 + 4,000.00 = 4,133.00"
}

test "a percentage covers earlier percentages too" {
  expect amounts([item("A", "1", "100"), percentage("", "0.1"), percentage("", "-0.1")])
    == "100.00 + 10.00 + -11.00 = 99.00"
}

test "an unknown price spoils the total and what covers it, even with a quantity of zero" {
  expect amounts([
    item("A", "0", "?"),
    item("B", "1", "10"),
    percentage("B", "0.1"),
    percentage("", "0.1"),
  ]) == "? + 10.00 + 1.00 + ? = ?"
}
