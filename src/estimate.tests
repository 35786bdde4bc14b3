// Compares whole files with the slow model in model.tests.
import ./bill
import ./expansion
import ./helpers { rows_of, shown }
import ./model { Code, Decimals, Declared, Job, Stated, Use, divided, written }
import ./resources

// Keeps up to `count` lines that can't close a cycle. Random lines seldom nest, so `spine` gives
// the yields of a chain down from the root.
fn Job.nested(self, count: Size, spine: [Stated?]) -> Job {
  var lines = @lines.filter(line => line.parent < Int(line.child) < Int(Code.undefined))
  lines.truncate(count)
  for parent, link in spine {
    yield = link else continue
    lines.insert(0, Use { parent, child: Code.all[parent + 1], factor: none, yield, sheet: none })
  }

  Job { ..self, lines }
}

fn plain_use(parent: Code, child: Code, yield: Stated) -> Use {
  Use { parent: Int(parent), child, factor: none, yield, sheet: none }
}

// Generated figures are often too round to tell one precision from another. None of these is, and
// both the crew and the labor are items and ingredients at once.
fn awkward_job(declared: Declared) -> Job {
  lines: List<Use> = [
    plain_use(:root, :chapter, 10_000),
    plain_use(:chapter, :item, 273_456),
    plain_use(:chapter, :crew, 194_567),
    plain_use(:chapter, :labor, 35_678),
    plain_use(:chapter, :on_all, 275),
    Use { ..plain_use(:item, :crew, 23_456), factor: 10_549 },
    Use { ..plain_use(:item, :mix, 0), sheet: [(25_549, 14_449), (-4_551, 7_777)] },
    plain_use(:item, :on_labor, 349),
    plain_use(:crew, :mix, 17_891),
    plain_use(:crew, :labor, 4_567),
    plain_use(:mix, :labor, 12_345),
  ]
  Job {
    declared,
    indirect: 67_891,
    prices: [0, 0, 0, 0, 0, 184_449],
    types: [0, 0, 0, 1, 3, 1],
    lines,
  }
}

fn typed_quotes(job: Job) -> List<Quote> {
  Code.all.filter_map(code => Quote.read("{code.text}={written(try job.quote(code))}"))
}

fn stated_price_warnings(problems: Problems) -> List<Text> {
  problems.messages().filter(message => message.contains("states a price"))
}

// Compares each concept's price, the warnings of stated prices, the whole bill, and the whole of
// each expansion and resource list.
fn expect_as_modeled(job: Job) {
  var problems = Problems()
  estimate = Estimate.read(job.file(), edit problems, typed_quotes(job))
  defined = Code.all[..6]
  expect problems.has_errors() == defined.any(code => job.unquoted().cost(code, []) is none)
  expect stated_price_warnings(problems) == job.stated_price_warnings()
  expect rows_of(bill.text(estimate, edit problems)) == job.bill()

  for code in defined {
    id = estimate.budget.find(code.text) else panic("it's defined")
    expect shown(estimate.price_of(id, in_chapter: true)) == job.price_text(code, true)

    var seen = List<Code>()
    expect rows_of(expansion.text(estimate, id, edit problems)) == job.expansion(code, edit seen)
    if code.is_chapter() {
      expect rows_of(resources.text(estimate, id)) == job.resources(code)
    }
  }
}

// `wild` may be a missing reference, close a cycle or put a chapter in an item. Twelve lines beside
// the spine keep the model quick.
test "prices and reports agree with the model" (generated: Job, spine: [Stated?; 5], wild: Use?) {
  var job = generated.nested(12, spine)
  if wild is some(line) { job.lines.push(line) }
  expect_as_modeled(job.unquoted())
  expect_as_modeled(job)
}

// A price and its indirect costs have 10 decimals, the spine adds 20, and each other line up to 8.
// So with eight lines, no figure needs more than 99.
test "Rounding is 0 if no figure had to be rounded" (generated: Job, spine: [Stated?; 5]) {
  job = generated.nested(8, spine)
  exact_terms = "~K||{written(job.indirect)}|{`99\`.repeat(14)}|"
  var problems = Problems()
  for quotes in [List<Quote>(), typed_quotes(job)] {
    estimate = Estimate.read(job.file() + exact_terms, edit problems, quotes)
    for chapter in [Code.root, Code.chapter] {
      id = estimate.budget.find(chapter.text) else panic("it's defined")
      expect rows_of(resources.text(estimate, id)).has("Rounding 0." + "0".repeat(99))
    }
  }
}

test "an amount, a sum and a price each keep their own decimals, whichever has more" {
  (di, dp, dc) = (each(0..5), each(0..5), each(0..5))
  expect_as_modeled(awkward_job(:first([2, 2, 2, 3, di, dp, dc, 2])))
}

test "each precision of the third field applies to its own stages alone" {
  var places: [Decimals; 14] = [each(2, 3); 14]
  places[each(0..14)] = each(0, 1, 4)
  expect_as_modeled(awkward_job(:third(places)))
}

test "any mix of quotes is rounded as stated prices are, even where they replace lines" {
  job = awkward_job(
    each(
      Declared.first([2, 2, 2, 3, 4, 1, 3, 2]),
      Declared.third([3, 2, 0, 3, 3, 0, 2, 1, 3, 2, 2, 2, 2, 0]),
    )
  )
  quotes: [Stated?; 4] = [
    each(none, 273_456),
    each(none, -14_565),
    each(none, 98_765),
    each(none, 123_455),
  ]
  expect_as_modeled(Job { ..job, quotes })
}

// The mix is an item, an ingredient, both or neither. It states each price that it could take, and
// one that's a little off.
test "a stated price is checked against the prices that its uses take" {
  (duo, di, dec) = (each(0, 2, 3), each(1, 3), each(0, 2, 4))
  var job = awkward_job(:third([3, 2, 0, 3, 3, 0, duo, di, 2, 2, 2, 2, 2, dec]))
  if each(false, true) { job.lines.retain(line => line.child != :mix) }
  if each(false, true) { job.lines.push(plain_use(:chapter, :mix, 10_000)) }

  for (price, _) in job.possible_prices(:mix) {
    for offset in [0, 30] {
      stated = divided(price, 100).to_int() else panic("it's small")
      job.prices[Int(Code.mix)] = Stated(stated + offset)
      var problems = Problems()
      _ = Estimate.read(job.file(), edit problems)
      expect stated_price_warnings(problems) == job.stated_price_warnings()
    }
  }
}

// In a generated job, a chapter inside an item nearly always closes a cycle too.
test "the reports on an item that contains a chapter agree with the model" {
  lines: List<Use> = [
    plain_use(:root, :item, 20_000),
    plain_use(:item, :crew, 30_000),
    plain_use(each(Code.item, Code.crew), :chapter, 10_000),
    plain_use(:chapter, :labor, 40_000),
  ]
  expect_as_modeled(Job { ..awkward_job(:first([2; 8])), lines })
}
