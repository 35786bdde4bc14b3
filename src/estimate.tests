// Compares whole files with a slow model, which shares no code with the program.
import big { Integer }
import decimal
import ./bill
import ./helpers { shown }

// A line normally uses a code further down this table than its parent, so that there's no cycle.
table Code  | text: Str | mask: Str? {
  root      | "R"       | none
  chapter   | "CH"      | none
  item      | "A"       | none
  crew      | "MO1"     | none
  mix       | "XMO"     | none
  labor     | "MO2"     | none
  on_labor  | "MO%"     | "MO"
  on_all    | "&"       | ""
  undefined | "Z"       | none
}

type Decimals = Int where 0 <= it <= 4
type Stated = Int where -20_000 <= it <= 300_000  // in ten-thousandths
type Parent = Int where 0 <= it <= 4

// `sheet` has each row's count and length.
data Use {
  parent: Parent,
  child: Code,
  factor: Stated?,
  yield: Stated,
  sheet: [(Stated, Stated); 2]?,
}

// The field of ~K that declares the precisions. Only the first has DP apart from DI.
type Declared = first([Decimals; 8]) | third([Decimals; 14])

data Job { declared: Declared, indirect: Stated, prices: [Stated; 6], lines: List<Use> }

// The decimals of each stage, by the standard's names.
data Stages {
  dn: Int,
  dd: Int,
  dsp: Int,
  ds: Int,
  dfs: Int,
  drs: Int,
  drc: Int,
  di: Int,
  dp: Int,
  des: Int,
  dec: Int,
  duo: Int,
  dm: Int,
}

fn Job.stages(self) -> Stages {
  match @declared {
    :first([dn, dd, ds, dr, di, dp, dc, dm]) => Stages {
      dn,
      dd,
      dsp: ds,
      ds,
      dfs: dr,
      drs: dr,
      drc: dr,
      di,
      dp,
      des: dc,
      dec: dc,
      duo: dc,
      dm,
    }
    :third([drc, dc, _, dfs, drs, _, duo, di, des, dn, dd, ds, dsp, dec]) => Stages {
      dn,
      dd,
      dsp,
      ds,
      dfs,
      drs,
      drc,
      di,
      dp: di,
      des,
      dec,
      duo,
      dm: dc,
    }
  }
}

fn written(value: Stated) -> Text { decimal.text(value, 4) }

fn field(places: [Decimals]) -> Text { places.map(count => "{count}").join("\\") }

fn Job.file(self) -> Text {
  var text = match @declared {
    :first(places) => "~K|{field(places)}|{written(@indirect)}|"
    :third(places) => "~K||{written(@indirect)}|{field(places)}|"
  }

  text.add("~C|MO%|~C|&|")
  for at, code in ["R##", "CH#", "A", "MO1", "XMO", "MO2"] {
    text.add("~C|{code}|||{written(@prices[at])}|")
  }

  for at, line in @lines {
    parent = Code.all[line.parent].text
    factor = line.factor.map(value => written(value)) else ""
    text.add("~Y|{parent}|{line.child.text}\\{factor}\\{written(line.yield)}|")
    sheet = line.sheet else continue

    position = @lines[..=at].count(other => other.parent == line.parent)
    rows = sheet.map(((count, length)) => "\\\\{written(count)}\\{written(length)}\\\\\\").join("")
    text.add("~M|{parent}\\{line.child.text}|{position}||{rows}|")
  }

  text
}

// The model counts in millionths.
fn millionths(value: Stated) -> Integer { Integer.from_int(value * 100) }

// Rounds a product of two values, which is in millionths of millionths.
fn product(left: Integer, right: Integer, places: Int) -> Integer {
  step = Int(10).pow(12 - places)
  exact = left.mul(right)
  steps = divided(exact.abs().add_int(step / 2), step)
  divided(steps.mul_int(step * exact.sign()), 1_000_000)
}

fn divided(value: Integer, divisor: Int) -> Integer {
  value.div_rem_truncated(Integer.from_int(divisor))?.quotient else panic("the divisor isn't zero")
}

fn round(value: Integer, places: Int) -> Integer {
  product(value, Integer.from_int(1_000_000), places)
}

fn Job.quantity(self, line: Use) -> Integer {
  Stages { dn, dd, dsp, ds, dfs, drs, drc, .. } = @stages()
  in_chapter = line.parent <= 1
  var places: Int = if in_chapter { drc } else { drs }
  var yield = millionths(line.yield)
  if line.child.mask is not none {
    places += 2
  } else if line.sheet is some(rows) {
    var sum = Integer.from_int(0)
    for (count, length) in rows {
      sum = sum.add(product(round(millionths(count), dn), round(millionths(length), dd), dsp))
    }

    yield = round(sum, ds)
    places = max(places, ds)
  }

  factor = round(millionths(line.factor else 10_000), if in_chapter { drc } else { dfs })
  product(factor, round(yield, places), places)
}

fn Job.price(self, code: Code, in_chapter: Bool, above: [Code]) -> Integer? {
  if code is :undefined or above.has(code) { return none }

  Stages { di, dp, des, dec, duo, dm, .. } = @stages()
  is_chapter = code is :root | :chapter
  var amounts = List<(Code, Integer)>()
  for line in @lines.filter(line => line.parent == Int(code)) {
    price = if line.child.mask is some(mask) {
      total(amounts.filter(((earlier, _)) => earlier.text.starts_with(mask)))
    } else {
      try @price(line.child, is_chapter, above + [code])
    }

    amounts.push((line.child, product(@quantity(line), price, if is_chapter { dm } else { di })))
  }

  is_simple = amounts.is_empty()
  cost = if is_simple { millionths(@prices[Int(code)]) } else { total(amounts) }
  if is_chapter { return round(cost, dm) }
  if not in_chapter {
    return if is_simple { round(cost, des) } else { round(round(cost, dp), dec) }
  }

  direct = round(cost, if is_simple { duo } else { dp })
  round(direct.add(product(direct, Integer.from_int(@indirect), di)), duo)
}

fn total(amounts: [(Code, Integer)]) -> Integer {
  var sum = Integer.from_int(0)
  for (_, amount) in amounts { sum = sum.add(amount) }
  sum
}

fn modeled(price: Integer?, places: Int) -> Text {
  known = price else return "?"
  digits = divided(known.abs(), Int(10).pow(6 - places)).decimal().pad_start(places + 1, '0')
  point = digits.size - places
  sign = if known.negative { "-" } else { "" }
  "{sign}{digits[..point].with_commas()}.{digits[point..]}".trim_suffix(".")
}

// Random lines seldom nest, so `spine` gives the yields of a chain down from the root. `wild` may
// be a missing reference, or close a cycle. Twelve more lines keep the model quick.
test "prices agree with the model" (generated: Job, spine: [Stated?; 5], wild: Use?) {
  var lines = generated.lines.filter(line => line.parent < Int(line.child) < Int(Code.undefined))
  lines.truncate(12)
  for parent, link in spine {
    yield = link else continue
    lines.insert(0, Use { parent, child: Code.all[parent + 1], factor: none, yield, sheet: none })
  }

  if wild is some(line) { lines.push(line) }
  expect_as_modeled(Job { ..generated, lines })
}

fn plain_use(parent: Code, child: Code, yield: Stated) -> Use {
  Use { parent: Int(parent), child, factor: none, yield, sheet: none }
}

// Generated figures are often too round to tell one precision from another. None of these is, and
// both the crew and the labor are items and ingredients at once.
fn awkward_job(declared: Declared) -> Job {
  lines: List<Use> = [
    plain_use(:root, :chapter, 10_000),
    plain_use(:chapter, :item, 273_456),
    plain_use(:chapter, :crew, 194_567),
    plain_use(:chapter, :labor, 35_678),
    plain_use(:chapter, :on_all, 275),
    Use { ..plain_use(:item, :crew, 23_456), factor: 10_549 },
    Use { ..plain_use(:item, :mix, 0), sheet: [(25_549, 14_449), (-4_551, 7_777)] },
    plain_use(:item, :on_labor, 349),
    plain_use(:crew, :mix, 17_891),
    plain_use(:crew, :labor, 4_567),
    plain_use(:mix, :labor, 12_345),
  ]
  Job { declared, indirect: 67_891, prices: [0, 0, 0, 0, 0, 184_449], lines }
}

test "an amount, a sum and a price each keep their own decimals, whichever has more" {
  (di, dp, dc) = (each(0..5), each(0..5), each(0..5))
  expect_as_modeled(awkward_job(:first([2, 2, 2, 3, di, dp, dc, 2])))
}

test "each precision of the third field applies to its own stages alone" {
  var places: [Decimals; 14] = [each(2, 3); 14]
  places[each(0..14)] = each(0, 1, 4)
  expect_as_modeled(awkward_job(:third(places)))
}

fn expect_as_modeled(job: Job) {
  stages = job.stages()
  var problems = Problems()
  estimate = Estimate.read(job.file(), edit problems)
  var is_all_priced = true
  for code in Code.all[..6] {
    id = estimate.budget.find(code.text) else panic("it's defined")
    expected = job.price(code, true, [])
    places = if code is :root | :chapter { stages.dm } else { stages.duo }
    expect shown(estimate.price_of(id, in_chapter: true)) == modeled(expected, places)
    if expected is none { is_all_priced = false }
  }

  expect problems.has_errors() == not is_all_priced
  printed = bill.text(estimate, edit problems)
    .lines()
    .first_where(row => row.contains("TOTAL"))
    ?.words()
    .last()
  expect printed == modeled(job.price(:root, true, []), stages.dm)
}
