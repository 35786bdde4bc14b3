// A slow model of whole files and their reports, which shares no code with the program.
// estimate.tests compares the two.
import big { Integer }
import decimal

// A line normally uses a code further down this table than its parent, so that there's no cycle.
pub table Code | text: Str | mask: Str? {
  root         | "R"       | none
  chapter      | "CH"      | none
  item         | "A"       | none
  crew         | "MO1"     | none
  mix          | "XMO"     | none
  labor        | "MO2"     | none
  on_labor     | "MO%"     | "MO"
  on_all       | "&"       | ""
  undefined    | "Z"       | none
}

pub type Decimals = Int where 0 <= it <= 4
pub type Stated = Int where -20_000 <= it <= 300_000  // in ten-thousandths
pub type Parent = Int where 0 <= it <= 4
pub type ConceptType = Int where 0 <= it <= 4

// `sheet` has each row's count and length.
pub data Use {
  parent: Parent,
  child: Code,
  factor: Stated?,
  yield: Stated,
  sheet: [(Stated, Stated); 2]?,
}

// The field of ~K that declares the precisions. Only the first has DP apart from DI.
pub type Declared = first([Decimals; 8]) | third([Decimals; 14])

pub data Job {
  declared: Declared,
  indirect: Stated,
  prices: [Stated; 6],
  types: [ConceptType; 6],
  lines: List<Use>,
  quotes: [Stated?; 4] = [none; 4],  // for the item, the crew, the mix and the labor
}

// The decimals of each stage, by the standard's names.
data Stages {
  dn: Int,
  dd: Int,
  dsp: Int,
  ds: Int,
  dfs: Int,
  drs: Int,
  drc: Int,
  di: Int,
  dp: Int,
  des: Int,
  dec: Int,
  duo: Int,
  dm: Int,
}

fn Job.stages(self) -> Stages {
  match @declared {
    :first([dn, dd, ds, dr, di, dp, dc, dm]) => Stages {
      dn,
      dd,
      dsp: ds,
      ds,
      dfs: dr,
      drs: dr,
      drc: dr,
      di,
      dp,
      des: dc,
      dec: dc,
      duo: dc,
      dm,
    }
    :third([drc, dc, _, dfs, drs, _, duo, di, des, dn, dd, ds, dsp, dec]) => Stages {
      dn,
      dd,
      dsp,
      ds,
      dfs,
      drs,
      drc,
      di,
      dp: di,
      des,
      dec,
      duo,
      dm: dc,
    }
  }
}

pub fn written(value: Stated) -> Text { decimal.text(value, 4) }

fn field(places: [Decimals]) -> Text { places.map(count => "{count}").join("\\") }

pub fn Job.file(self) -> Text {
  var text = match @declared {
    :first(places) => "~K|{field(places)}|{written(@indirect)}|"
    :third(places) => "~K||{written(@indirect)}|{field(places)}|"
  }

  text.add("~C|MO%|~C|&|")
  for at, code in ["R##", "CH#", "A", "MO1", "XMO", "MO2"] {
    text.add("~C|{code}|||{written(@prices[at])}||{@types[at]}|")
  }

  for at, line in @lines {
    parent = Code.all[line.parent].text
    factor = line.factor.map(value => written(value)) else ""
    text.add("~Y|{parent}|{line.child.text}\\{factor}\\{written(line.yield)}|")
    sheet = line.sheet else continue

    position = @lines[..=at].count(other => other.parent == line.parent)
    rows = sheet.map(((count, length)) => "\\\\{written(count)}\\{written(length)}\\\\\\").join("")
    text.add("~M|{parent}\\{line.child.text}|{position}||{rows}|")
  }

  text
}

// The model counts in millionths.
fn millionths(value: Stated) -> Integer { Integer.from_int(value * 100) }

// Rounds a product of two values, which is in millionths of millionths.
fn product(left: Integer, right: Integer, places: Int) -> Integer {
  step = Int(10).pow(12 - places)
  exact = left.mul(right)
  steps = divided(exact.abs().add_int(step / 2), step)
  divided(steps.mul_int(step * exact.sign()), 1_000_000)
}

pub fn divided(value: Integer, divisor: Int) -> Integer {
  value.div_rem_truncated(Integer.from_int(divisor))?.quotient else panic("the divisor isn't zero")
}

fn round(value: Integer, places: Int) -> Integer {
  product(value, Integer.from_int(1_000_000), places)
}

pub fn Code.is_chapter(self) -> Bool { self is :root | :chapter }

pub fn Job.quote(self, code: Code) -> Stated? { try @quotes.get(Int(code) - Int(Code.item)) }

pub fn Job.unquoted(self) -> Job { Job { ..self, quotes: [none; 4] } }

fn Job.own_price(self, code: Code) -> Integer { millionths(@quote(code) else @prices[Int(code)]) }

fn Job.lines_of(self, code: Code) -> List<Use> {
  @lines.filter(line => line.parent == Int(code) and @quote(code) is none)
}

fn Job.measured(self, line: Use) -> Integer? {
  if line.child.mask is not none { return none }

  Stages { dn, dd, dsp, ds, .. } = @stages()
  var sum = Integer.from_int(0)
  for (count, length) in try line.sheet {
    sum = sum.add(product(round(millionths(count), dn), round(millionths(length), dd), dsp))
  }

  round(sum, ds)
}

// The line's quantity, and its decimals.
fn Job.quantity(self, line: Use) -> (Integer, Int) {
  Stages { ds, dfs, drs, drc, .. } = @stages()
  in_chapter = Code.all[line.parent].is_chapter()
  var places = if in_chapter { drc } else { drs }
  if line.child.mask is not none { places += 2 }
  if @measured(line) is not none { places = max(places, ds) }

  yield = round(@measured(line) else millionths(line.yield), places)
  factor = round(millionths(line.factor else 10_000), if in_chapter { drc } else { dfs })
  (product(factor, yield, places), places)
}

data PricedLine { line: Use, price: Integer?, amount: Integer? }

fn Job.amount_places(self, code: Code) -> Int {
  if code.is_chapter() { @stages().dm } else { @stages().di }
}

fn Job.priced_lines(self, code: Code, above: [Code]) -> List<PricedLine> {
  var priced = List<PricedLine>()
  for line in @lines_of(code) {
    price = if line.child.mask is some(mask) {
      total(priced.filter(earlier => earlier.line.child.text.starts_with(mask)))
    } else {
      @price(line.child, code.is_chapter(), above + [code])
    }

    amount = price.map(known => product(@quantity(line).0, known, @amount_places(code)))
    priced.push(PricedLine { line, price, amount })
  }

  priced
}

fn total(priced: [PricedLine]) -> Integer? {
  var sum = Integer.from_int(0)
  for each_line in priced { sum = sum.add(try each_line.amount) }
  sum
}

pub fn Job.cost(self, code: Code, above: [Code]) -> Integer? {
  if code is :undefined or above.has(code) { return none }
  if @lines_of(code).is_empty() { return @own_price(code) }
  if not code.is_chapter() and @lines_of(code).any(line => line.child.is_chapter()) { return none }
  total(@priced_lines(code, above))
}

fn Job.direct_places(self, code: Code) -> Int {
  if @lines_of(code).is_empty() { @stages().duo } else { @stages().dp }
}

fn Job.indirect_costs(self, direct: Integer) -> Integer {
  product(direct, Integer.from_int(@indirect), @stages().di)
}

fn Job.price_places(self, code: Code, in_chapter: Bool) -> Int {
  Stages { des, dec, duo, dm, .. } = @stages()
  if code.is_chapter() { return dm }
  if in_chapter { return duo }
  if @lines_of(code).is_empty() { des } else { dec }
}

fn Job.price(self, code: Code, in_chapter: Bool, above: [Code]) -> Integer? {
  cost = try @cost(code, above)
  places = @price_places(code, in_chapter)
  if code.is_chapter() or (not in_chapter and @lines_of(code).is_empty()) {
    return round(cost, places)
  }

  direct = round(cost, @direct_places(code))
  round(if in_chapter { direct.add(@indirect_costs(direct)) } else { direct }, places)
}

fn modeled(price: Integer?, places: Int) -> Text {
  known = price else return "?"
  digits = divided(known.abs(), Int(10).pow(6 - places)).decimal().pad_start(places + 1, '0')
  point = digits.size - places
  sign = if known.negative { "-" } else { "" }
  "{sign}{digits[..point].with_commas()}.{digits[point..]}".trim_suffix(".")
}

// The model's reports. Each is a list of rows, with no blank ones and no padding.

pub fn Job.price_text(self, code: Code, in_chapter: Bool) -> Text {
  modeled(@price(code, in_chapter, []), @price_places(code, in_chapter))
}

fn Job.table(self, code: Code, shows_factors: Bool) -> List<Text> {
  var rows: List<Text> = ["Code Unit Description Quantity Price Amount"]
  for PricedLine { line, price, amount } in @priced_lines(code, []) {
    (quantity, places) = @quantity(line)
    amount_text = modeled(amount, @amount_places(code))
    if line.child.mask is some(mask) {
      percent = modeled(quantity.mul_int(100), places - 2)
      rows.push("{line.child.text} {percent}% {modeled(price, @amount_places(code))} {amount_text}")
      rows.push(
        if mask == "" {
          "(of all the lines above)"
        } else {
          "(of the lines above that begin with MO)"
        }
      )
    } else {
      name = if line.child is :undefined { "Z (not defined)" } else { line.child.text }
      price_text = modeled(price, @price_places(line.child, code.is_chapter()))
      rows.push("{name} {modeled(quantity, places)} {price_text} {amount_text}")
    }

    if shows_factors and line.factor is some(factor) and factor != 10_000 {
      source = @measured(line).map(sum => "measured {modeled(sum, @stages().ds)}")
      rows.push("({source else "yield {written(line.yield)}"} × factor {written(factor)})")
    }
  }

  rows
}

pub fn Job.bill(self) -> List<Text> {
  var rows: List<Text> = ["Bill of quantities for R"]
  if @lines_of(:root).any(line => line.child is :chapter) {
    rows.push("Chapter CH")
    rows.append(@table(:chapter, shows_factors: false))
    rows.push("Total of CH {@price_text(:chapter, true)}")
  }

  rows.push("Summary")
  rows.append(@table(:root, shows_factors: false))
  rows.push("TOTAL {@price_text(:root, true)}")
  if @indirect != 0 {
    rows.push("The items' prices include {written(@indirect)}% of indirect costs.")
  }

  if @cost(:root, []) is none {
    rows.push("NOT PRICED: each figure shown as ? depends on an error in the file.")
  }

  rows
}

pub fn Job.expansion(self, code: Code, edit seen: List<Code>) -> List<Text> {
  seen.push(code)
  var rows: List<Text> = ["{if code.is_chapter() { "Chapter" } else { "Price of" }} {code.text}"]
  rows.append(@table(code, shows_factors: true))
  if code.is_chapter() {
    rows.push("Total {@price_text(code, true)}")
  } else {
    rows.append(@footing(code))
  }

  for line in @lines_of(code) {
    part = line.child
    if part.mask is not none or part is :undefined or seen.has(part) { continue }
    if code.is_chapter() or not @lines_of(part).is_empty() {
      rows.append(@expansion(part, edit seen))
    }
  }

  rows
}

// The steps from a sum to the prices that other tables use.
fn Job.footing(self, code: Code) -> List<Text> {
  cost = @cost(code, [])
  is_simple = @lines_of(code).is_empty()
  sum = modeled(cost, if is_simple { 4 } else { @stages().di })
  var rows: List<Text> = [if is_simple { "Stated price {sum}" } else { "Sum {sum}" }]
  direct = cost.map(known => round(known, @direct_places(code)))
  direct_text = modeled(direct, @direct_places(code))
  if not is_simple and direct_text != sum { rows.push("Direct cost {direct_text}") }

  users = @lines.filter(line => line.child == code).map(line => Code.all[line.parent])
  if users.any(user => not user.is_chapter()) {
    rows.push("Price as an ingredient {@price_text(code, false)}")
    if not users.any(user => user.is_chapter()) { return rows }
  }

  if is_simple and direct_text != sum { rows.push("Direct cost {direct_text}") }
  if @indirect != 0 {
    indirect = modeled(direct.map(known => @indirect_costs(known)), @stages().di)
    rows.push("Indirect costs {written(@indirect)}% {direct_text} {indirect}")
  }

  rows + ["Price in a chapter {@price_text(code, true)}"]
}

// As an ingredient, and in a chapter without and with indirect costs. Each has its decimals.
pub fn Job.possible_prices(self, code: Code) -> List<(Integer, Int)> {
  cost = @cost(code, []) else return []
  direct_places = if code.is_chapter() { @stages().dm } else { @direct_places(code) }
  [
    (@price(code, false, []) else panic("it has a cost"), @price_places(code, false)),
    (round(cost, direct_places), direct_places),
    (@price(code, true, []) else panic("it has a cost"), @price_places(code, true)),
  ]
}

pub fn Job.stated_price_warnings(self) -> List<Text> {
  if @quotes.any(quote => quote is not none) { return [] }

  var warnings = List<Text>()
  for code in Code.all[..6] {
    stated = @prices[Int(code)]
    var taken = @possible_prices(code)
    if stated == 0 or @lines_of(code).is_empty() or taken.is_empty() { continue }

    users = @lines.filter(line => line.child == code).map(line => Code.all[line.parent])
    if not users.is_empty() {
      if users.all(user => user.is_chapter()) { _ = taken.remove(0) }
      if not users.any(user => user.is_chapter()) { taken.truncate(1) }
    }

    if taken.any(((price, places)) => round(millionths(stated), places) == price) { continue }
    used = modeled(taken[0].0, taken[0].1)
    fault = "{code.text} states a price of {written(stated)}, but its lines give {used}"
    warnings.push("1: warning: {fault}, which is used")
  }

  warnings
}

// A route down to a line, and the quantity that it needs of the line's parent. That's a product of
// up to four quantities, so it's counted in 10^-24ths.
data Route { parents: Integer, last: PricedLine }

fn Job.routes(self, code: Code, needed: Integer) -> List<Route> {
  @priced_lines(code, []).flat_map(last => {
    var found: List<Route> = [Route { parents: needed, last }]
    if last.line.child.mask is none {
      below = divided(needed.mul(@quantity(last.line).0), 1_000_000)
      found.append(@routes(last.line.child, below))
    }

    found
  })
}

fn Route.is_in_chapter(self) -> Bool { Code.all[@last.line.parent].is_chapter() }

// Adds up a figure × its parent's quantity over the routes, and rounds the sum once.
fn sum_over(routes: [Route], places: Int, figure: fn(PricedLine) -> Integer) -> Integer {
  var sum = Integer.from_int(0)
  for route in routes { sum = sum.add(route.parents.mul(figure(route.last))) }

  // Digits after the twelfth decimal can't decide which way a half goes.
  product(divided(divided(sum, Int(10).pow(12)), Int(10).pow(12)), Integer.from_int(1), places)
}

// A resource's row and its amount.
fn Job.resource(self, code: Code, uses: [Route]) -> (Text, Integer) {
  Stages { drs, drc, ds, duo, des, dm, .. } = @stages()
  places = max(drs, max(drc, ds))
  quantity = if uses.is_empty() {
    millionths(10_000)
  } else {
    sum_over(uses, places, last => @quantity(last.line).0.mul_int(1_000_000))
  }

  is_item = uses.all(route => route.is_in_chapter())
  price_places = if code.is_chapter() { dm } else if is_item { duo } else { des }
  price = round(@own_price(code), price_places)
  amount = product(quantity, price, dm)
  figures = "{modeled(quantity, places)} {modeled(price, price_places)} {modeled(amount, dm)}"
  ("{code.text} {figures}", amount)
}

pub fn Job.resources(self, chapter: Code) -> List<Text> {
  var rows: List<Text> = ["Resources for {chapter.text}"]
  var left = @price(chapter, true, [])
    else return rows + [
      "Summary",
      "Description Amount",
      "TOTAL ?",
      "NOT PRICED: each figure shown as ? depends on an error in the file.",
    ]

  dm = @stages().dm
  routes = @routes(chapter, Integer.from_int(10).pow(24))
  var summary = List<(Text, Integer)>()
  for (title, types) in [("Labor", "1"), ("Machinery", "2"), ("Materials", "3"), ("Other", "04")] {
    var listed = List<Text>(), sum = Integer.from_int(0)
    for code in [Code.item, Code.chapter, Code.crew, Code.labor, Code.root, Code.mix] {
      uses = routes.filter(route => route.last.line.child == code)
      if not types.contains("{@types[Int(code)]}") or not @lines_of(code).is_empty() { continue }
      if uses.is_empty() and code != chapter { continue }

      (row, amount) = @resource(code, uses)
      listed.push(row)
      sum = sum.add(amount)
    }

    summary.push((title, sum))
    if listed.is_empty() { continue }

    rows.extend([title, "Code Unit Description Quantity Price Amount"])
    rows.append(listed)
    rows.push("Total {modeled(sum, dm)}")
  }

  summary.push(("Percentages", sum_over(routes, dm, last => percentage_in(last))))
  billed = routes.filter(route => route.is_in_chapter())
  summary.push(("Indirect costs", sum_over(billed, dm, last => @indirect_costs_in(last.line))))
  rows.extend(["Summary", "Description Amount"])
  for (title, amount) in summary {
    rows.push("{title} {modeled(amount, dm)}")
    left = left.sub(amount)
  }

  rows + ["Rounding {modeled(left, dm)}", "TOTAL {@price_text(chapter, true)}"]
}

// These two are in millionths of millionths, as `sum_over` needs.
fn percentage_in(priced: PricedLine) -> Integer {
  if priced.line.child.mask is none { return Integer.from_int(0) }
  (priced.amount else panic("the chapter has a total")).mul_int(1_000_000)
}

fn Job.indirect_costs_in(self, line: Use) -> Integer {
  if line.child.mask is not none or line.child.is_chapter() { return Integer.from_int(0) }
  cost = @cost(line.child, []) else panic("the chapter has a total")
  @indirect_costs(round(cost, @direct_places(line.child))).mul(@quantity(line).0)
}
