// Prices from the command line, which take the place of the file's for one run.
import printf
import ./budget { Budget, Id }
import ./number { Number }

// `code` may be a synonym, and `written` is the price as it was typed.
pub data Quote { code: Text, price: Number, written: Text }

pub type Fault = no_equals | not_a_number | undefined | not_a_cost | repeated(main_code: Text)

// `text` is the whole quote, as it was typed.
pub data BadQuote { text: Text, fault: Fault }

// Reads CODE=PRICE. A code may have an = of its own.
pub fn Quote.read(text: Str) -> Quote {
  (code, some(written)) = text.cut_last('=') else fail BadQuote { text, fault: :no_equals }
  price = Number.read(written) else fail BadQuote { text, fault: :not_a_number }
  Quote { code, price, written }
}

// Returns the quotes that were refused, and applies the rest even so.
pub fn apply(edit budget: Budget, quotes: [Quote]) -> List<BadQuote> {
  claim result.is_empty() == are_acceptable(old budget, quotes)
  claim if result.is_empty() {
    every quote in quotes { is_applied(budget, quote) }
  }

  claim differs_only_by(old budget, budget, quotes)

  budget.has_quotes = not quotes.is_empty()
  var quoted = Set<Id>(), refused = List<BadQuote>()
  for at, quote in quotes {
    invariant differs_only_by(old budget, budget, quotes)
    invariant refused.is_empty() == are_acceptable(old budget, quotes[..at])
    invariant if refused.is_empty() {
      every id: Id { quoted.has(id) == is_quoted(old budget, id, quotes[..at]) }
    }

    invariant if refused.is_empty() {
      every done in quotes[..at] { is_applied(budget, done) }
    }

    id = target(budget, quote.code, quoted) catch fault {
      refused.push(BadQuote { text: "{quote.code}={quote.written}", fault })
      continue
    }

    quoted.add(id)
    budget.concepts[id].quote = quote.price
  }

  refused
}

fn target(budget: Budget, code: Str, quoted: Set<Id>) -> Id {
  id = budget.find(code) else fail Fault.undefined
  concept = budget.concepts[id]
  if concept.kind is not :cost { fail Fault.not_a_cost }
  if quoted.has(id) { fail Fault.repeated(concept.code) }
  id
}

// What a report ends with. A `layout.paragraph` could wrap a quote's line.
pub fn footer(budget: Budget, quotes: [Quote]) -> Text {
  if quotes.is_empty() { return "" }
  "\n" + quotes.map(quote => footer_line(budget, quote)).join("")
}

fn footer_line(budget: Budget, quote: Quote) -> Text {
  code = printf.replace_control_chars(budget.main_code(quote.code))
  "Quoted price: {code} at {quote.written}\n"
}

// The terms of the claims.

pub spec fn is_quoted(budget: Budget, id: Id, quotes: [Quote]) -> Bool {
  any quote in quotes { budget.find(quote.code) == id }
}

// Whether each quote names a cost, and no two name the same one.
pub spec fn are_acceptable(budget: Budget, quotes: [Quote]) -> Bool {
  every at, quote in quotes {
    budget.find(quote.code) is some(id)
      and budget.concepts.get(id)?.kind is some(:cost)
      and not is_quoted(budget, id, quotes[..at])
  }
}

pub spec fn is_applied(budget: Budget, quote: Quote) -> Bool {
  budget.find(quote.code) is some(id)
    and budget.concepts.get(id) is some(concept)
    and concept.quote == quote.price
}

pub spec fn differs_only_by(before: Budget, after: Budget, quotes: [Quote]) -> Bool {
  identical(after.terms, before.terms)
    and identical(after.ids, before.ids)
    and after.concepts.size == before.concepts.size
    and every id, concept in before.concepts {
      after.concepts[id].kind == concept.kind
        and (is_quoted(before, id, quotes) or identical(after.concepts[id], concept))
    }
}
