// Compares whole files with a slow model, which shares no code with the program.
import big { Integer }
import decimal
import ./bill
import ./helpers { shown }

// A line normally uses a code further down this table than its parent, so that there's no cycle.
table Code  | text: Str | mask: Str? {
  root      | "R"       | none
  chapter   | "CH"      | none
  item      | "A"       | none
  crew      | "MO1"     | none
  mix       | "XMO"     | none
  labor     | "MO2"     | none
  on_labor  | "MO%"     | "MO"
  on_all    | "&"       | ""
  undefined | "Z"       | none
}

type Decimals = Int where 0 <= it <= 4
type Stated = Int where -20_000 <= it <= 300_000  // in ten-thousandths
type Parent = Int where 0 <= it <= 4

// `sheet` has each row's count and length.
data Use {
  parent: Parent,
  child: Code,
  factor: Stated?,
  yield: Stated,
  sheet: [(Stated, Stated); 2]?,
}

// `places` is the third field of ~K.
data Job { places: [Decimals; 14], indirect: Stated, prices: [Stated; 6], lines: List<Use> }

fn written(value: Stated) -> Text { decimal.text(value, 4) }

fn Job.file(self) -> Text {
  var text = "~K||{written(@indirect)}|{@places.map(count => "{count}").join("\\")}|~C|MO%|~C|&|"
  for at, code in ["R##", "CH#", "A", "MO1", "XMO", "MO2"] {
    text.add("~C|{code}|||{written(@prices[at])}|")
  }

  for at, line in @lines {
    parent = Code.all[line.parent].text
    factor = line.factor.map(value => written(value)) else ""
    text.add("~Y|{parent}|{line.child.text}\\{factor}\\{written(line.yield)}|")
    sheet = line.sheet else continue

    position = @lines[..=at].count(other => other.parent == line.parent)
    rows = sheet.map(((count, length)) => "\\\\{written(count)}\\{written(length)}\\\\\\").join("")
    text.add("~M|{parent}\\{line.child.text}|{position}||{rows}|")
  }

  text
}

// The model counts in millionths.
fn millionths(value: Stated) -> Integer { Integer.from_int(value * 100) }

// Rounds a product of two values, which is in millionths of millionths.
fn product(left: Integer, right: Integer, places: Int) -> Integer {
  step = Int(10).pow(12 - places)
  exact = left.mul(right)
  steps = divided(exact.abs().add_int(step / 2), step)
  divided(steps.mul_int(step * exact.sign()), 1_000_000)
}

fn divided(value: Integer, divisor: Int) -> Integer {
  value.div_rem_truncated(Integer.from_int(divisor))?.quotient else panic("the divisor isn't zero")
}

fn round(value: Integer, places: Int) -> Integer {
  product(value, Integer.from_int(1_000_000), places)
}

fn Job.quantity(self, line: Use) -> Integer {
  [drc, _, _, dfs, drs, _, _, _, _, dn, dd, ds, dsp, _] = @places
  in_chapter = line.parent <= 1
  var places: Int = if in_chapter { drc } else { drs }
  var yield = millionths(line.yield)
  if line.child.mask is not none {
    places += 2
  } else if line.sheet is some(rows) {
    var sum = Integer.from_int(0)
    for (count, length) in rows {
      sum = sum.add(product(round(millionths(count), dn), round(millionths(length), dd), dsp))
    }

    yield = round(sum, ds)
    places = max(places, ds)
  }

  factor = round(millionths(line.factor else 10_000), if in_chapter { drc } else { dfs })
  product(factor, round(yield, places), places)
}

fn Job.price(self, code: Code, in_chapter: Bool, above: [Code]) -> Integer? {
  if code is :undefined or above.has(code) { return none }

  [_, dc, _, _, _, _, duo, di, des, _, _, _, _, dec] = @places
  is_chapter = code is :root | :chapter
  var amounts = List<(Code, Integer)>()
  for line in @lines.filter(line => line.parent == Int(code)) {
    price = if line.child.mask is some(mask) {
      total(amounts.filter(((earlier, _)) => earlier.text.starts_with(mask)))
    } else {
      try @price(line.child, is_chapter, above + [code])
    }

    amounts.push((line.child, product(@quantity(line), price, if is_chapter { dc } else { di })))
  }

  is_simple = amounts.is_empty()
  cost = if is_simple { millionths(@prices[Int(code)]) } else { total(amounts) }
  if is_chapter { return round(cost, dc) }
  if not in_chapter {
    return round(cost, if is_simple { des } else { dec })
  }

  direct = if is_simple { round(cost, duo) } else { cost }
  round(direct.add(product(direct, Integer.from_int(@indirect), di)), duo)
}

fn total(amounts: [(Code, Integer)]) -> Integer {
  var sum = Integer.from_int(0)
  for (_, amount) in amounts { sum = sum.add(amount) }
  sum
}

fn modeled(price: Integer?, places: Decimals) -> Text {
  known = price else return "?"
  digits = divided(known.abs(), Int(10).pow(6 - places)).decimal().pad_start(places + 1, '0')
  point = digits.size - places
  sign = if known.negative { "-" } else { "" }
  "{sign}{digits[..point].with_commas()}.{digits[point..]}".trim_suffix(".")
}

// Random lines seldom nest, so `spine` gives the yields of a chain down from the root. `wild` may
// be a missing reference, or close a cycle. Twelve more lines keep the model quick.
test "prices agree with the model" (generated: Job, spine: [Stated?; 5], wild: Use?) {
  var lines = generated.lines.filter(line => line.parent < Int(line.child) < Int(Code.undefined))
  lines.truncate(12)
  for parent, link in spine {
    yield = link else continue
    lines.insert(0, Use { parent, child: Code.all[parent + 1], factor: none, yield, sheet: none })
  }

  if wild is some(line) { lines.push(line) }
  job = Job { ..generated, lines }

  var problems = Problems()
  estimate = Estimate.read(job.file(), edit problems)
  var is_all_priced = true
  for code in Code.all[..6] {
    id = estimate.budget.find(code.text) else panic("it's defined")
    expected = job.price(code, true, [])
    places = job.places[if code is :root | :chapter { 1 } else { 6 }]
    expect shown(estimate.price_of(id, in_chapter: true)) == modeled(expected, places)
    if expected is none { is_all_priced = false }
  }

  expect problems.has_errors() == not is_all_priced
  printed = bill.text(estimate, edit problems)
    .lines()
    .first_where(row => row.contains("TOTAL"))
    ?.words()
    .last()
  expect printed == modeled(job.price(:root, true, []), job.places[1])
}
