// Helpers that the tests of several modules share.
import ./audit
import ./budget { Budget, Concept, Id }
import ./estimate { Estimate }
import ./number { Number }
import ./pricing
import ./problems { Problems }
import ./quoting { Quote }
import ./reader

pub fn number(text: Str) -> Number { Number.read(text) else panic("not a number") }

pub fn shown(value: Number?) -> Text { value?.text() else "?" }

pub fn budget_of(text: Str) -> Budget {
  var problems = Problems()
  reader.read(text, edit problems)
}

pub fn problems_reading(text: Str) -> List<Text> {
  var problems = Problems()
  _ = reader.read(text, edit problems)
  problems.messages()
}

// What the audit finds in a file of these lines, without the problems of reading it.
pub fn findings(lines: [Str]) -> List<Text> {
  budget = budget_of(lines.join("\n"))
  var problems = Problems()
  audit.check(budget, pricing.price_all(budget), edit problems)
  problems.messages()
}

// Takes quotes as they're typed, with blanks between them.
pub fn quotes_in(words: Str) -> List<Quote> { words.words().map(word => Quote.read(word)) }

// A file that has been read and priced. `r` is its concept R, which is the one that tests look at.
pub data Priced { estimate: Estimate, r: Id, messages: List<Text> }

pub fn priced(text: Str, quotes: Str = "") -> Priced {
  var problems = Problems()
  estimate = Estimate.read(text, edit problems, quotes_in(quotes))
  r = estimate.budget.find("R") else panic("there's no R")
  Priced { estimate, r, messages: problems.messages() }
}

// The quantities of the lines of the concept R, its total, and then the file's problems.
pub fn outcome_of(text: Str, quotes: Str = "") -> List<Text> {
  file = priced(text, quotes)
  cost = file.estimate.costs[file.r]
  quantities = cost.rows.map(row => shown(row.quantity)).join(" ")
  var outcome: List<Text> = ["{quantities} cost {shown(cost.total)}"]
  outcome + file.messages
}

// The lines of the problems that have `words` in their messages.
pub fn lines_with(messages: [Text], words: Str) -> List<Int> {
  messages
    .filter(message => message.contains(words))
    .map(message => message.cut(':').0.to_int() else panic("a message begins with its line"))
}

pub fn concept_in(budget: Budget, code: Str) -> Concept {
  budget.concepts[budget.find(code) else panic("no such code")]
}

// A report's lines, without the blank ones or any padding.
pub fn rows_of(report: Str) -> List<Text> {
  report.lines().map(line => line.words().list().join(" ")).filter(row => not row.is_empty())
}
