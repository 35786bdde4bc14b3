// The arithmetic of one decomposition. A figure that isn't known is none, and so is every figure
// that depends on it.
import big
import ./number { Number }

pub type Basis =
  | unit_price(Number?)
  | share_of(mask: Text)  // the earlier lines whose codes begin with the mask

// A line that's ready to be priced. A percentage's quantity is its rate, such as 0.03 for 3%.
pub data Entry { code: Text, quantity: Number?, basis: Basis }

// A percentage's price is the sum that it applies to.
pub data Row { code: Text, quantity: Number?, price: Number?, amount: Number? }

pub data Breakdown { rows: List<Row>, total: Number? }

// Every amount is rounded to `places`, and the total is the exact sum of those amounts.
pub fn work_out(entries: [Entry], places: Size) -> Breakdown {
  claim result.rows.size == entries.size
  claim every at, entry in entries {
    is_row_for(result.rows[at], entry, result.rows[..at], places)
  }

  claim is_sum_of(result.total, result.rows, "", places)

  var rows = List<Row>()
  for entry in entries {
    price = match entry.basis {
      :unit_price(given) => given
      :share_of(mask) => sum_covered(rows, mask, places)
    }

    amount = amount_of(entry.quantity, price, places)
    rows.push(Row { code: entry.code, quantity: entry.quantity, price, amount })
  }

  total = sum_covered(rows, "", places)
  Breakdown { rows, total }
}

pub fn covers(mask: Str, code: Str) -> Bool { code.starts_with(mask) }

fn sum_covered(rows: [Row], mask: Str, places: Size) -> Number? {
  proved require every row in rows { has_places(row.amount, places) }
  claim is_sum_of(result, rows, mask, places)

  var sum = Number.zero(places)
  for row in rows {
    if covers(mask, row.code) { sum = sum.plus(try row.amount) }
  }

  sum
}

fn amount_of(quantity: Number?, price: Number?, places: Size) -> Number? {
  claim is_product(result, quantity, price, places)

  (try quantity).times(try price).rounded(places)
}

// The terms of the claims.

pub spec fn has_places(amount: Number?, places: Int) -> Bool {
  if amount is some(known) { known.places == places } else { true }
}

pub spec fn is_row_for(row: Row, entry: Entry, earlier: [Row], places: Int) -> Bool {
  row.code == entry.code
    and row.quantity == entry.quantity
    and is_product(row.amount, row.quantity, row.price, places)
    and match entry.basis {
      :unit_price(given) => row.price == given
      :share_of(mask) => is_sum_of(row.price, earlier, mask, places)
    }
}

// Whether `amount` is quantity × price rounded once, or is none because one of those is.
pub spec fn is_product(amount: Number?, quantity: Number?, price: Number?, places: Int) -> Bool {
  if quantity is some(q) and price is some(p) {
    amount is some(known)
      and known.is_rounding_of(q.scaled() * p.scaled(), big.power(10, q.places + p.places), places)
  } else {
    amount is none
  }
}

// Whether `sum` is the total of the rows whose codes begin with `mask`, or is none because one of
// their amounts is.
pub spec fn is_sum_of(sum: Number?, rows: [Row], mask: Str, places: Int) -> Bool {
  if sum is some(known) {
    known.places == places
      and known.scaled() == rows.sum(row => share(row, mask))
      and every row in rows { not row.code.starts_with(mask) or row.amount is not none }
  } else {
    any row in rows { row.code.starts_with(mask) and row.amount is none }
  }
}

pub spec fn share(row: Row, mask: Str) -> Int {
  if row.code.starts_with(mask) and row.amount is some(amount) { amount.scaled() } else { 0 }
}
