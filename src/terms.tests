fn terms_of(text: Str) -> Terms { read(records.split(text)[0]) }

test "what isn't declared has its default" {
  expect terms_of(each("~K|", `~K|\\\|\|\\|`)) == Terms {}
}

test "the first field sets every stage" {
  terms = terms_of(`~K|10\11\12\13\14\15\16\17\EUR\1\1\1\1\1\1\1\1\USD\|`)
  expect terms.currency == "EUR"
  expect terms.precision == Precision {
    count: 10,
    dimension: 11,
    partial: 12,
    measured: 12,
    factor: 13,
    yield: 13,
    line_amount: 14,
    direct_cost: 15,
    simple_price: 16,
    compound_price: 16,
    item_price: 16,
    chapter_quantity: 13,
    chapter_amount: 17,
  }
}

test "the third field overrides the first, and a minus sign is ignored" {
  terms = terms_of(`~K|1\1\1\1\1\1\1\1\ESP\||20\21\\-23\24\\26\27\28\29\30\31\32\33\EUR\|`)
  expect terms.currency == "EUR"
  expect terms.precision == Precision {
    count: 29,
    dimension: 30,
    partial: 32,
    measured: 31,
    factor: 23,
    yield: 24,
    line_amount: 27,
    direct_cost: 27,
    simple_price: 28,
    compound_price: 33,
    item_price: 26,
    chapter_quantity: 20,
    chapter_amount: 21,
  }
}

test "each precision that the third field leaves empty comes from the first" {
  older = `~K|10\11\12\13\14\15\16\99\EUR\|`
  expect terms_of(older + `|\\\\\\\\\\\\\\|`) == terms_of(older)
  expect terms_of(older + `|\\\\\\\\\\\\\5\USD|`).precision
    == Precision { ..terms_of(older).precision, compound_price: 5 }
}

test "a shorter third field ends at its currency" {
  terms = terms_of(`~K|||3\2\\3\3\\2\2\2\2\2\4\EUR\0\0\|`)
  expect terms.precision == Precision { partial: 4, measured: 4 }
}

// A third field's first `count` precisions. Each differs from the rest, and from its default.
fn counts(count: Size) -> List<Text> { List.filled_by(count, at => "{20 + at}") }

fn with_third_field(subfields: [Text]) -> Terms {
  terms_of(`~K|10\11\12\13\14\15\16\17\ESP||` + subfields.join("\\") + "|")
}

test "any currency may follow 12, 13 or 14 precisions, and the missing ones count as empty" {
  currency: Text = each("EUR", "Pts.", "US$", "$", "€", "£", "₧", "zł", "円")
  var given = counts(each(12, 13, 14))
  if each(false, true) { given[given.size - 1] = "" }
  following: List<Text> = each([], [""], counts(given.size) + ["USD"])

  var padded = copy given
  padded.grow_to(14, "")
  expect with_third_field(given + [currency] + following)
    == Terms { precision: with_third_field(padded).precision, currency }
}

test "a malformed count is refused wherever it is, and isn't taken for a currency" {
  var given = counts(each(12, 13, 14))
  at = each(0..given.size)
  given[at] = each("2.5", "2,5", "100", "+2", "-", "?", "2x", "1e1", "2€", "²")
  expect with_third_field(given + [each("", "EUR", "€")]) fails Unreadable { .. }

  // A word can only be told from a currency by the real one after it.
  given[at] = "two"
  expect with_third_field(given + ["EUR"]) fails Unreadable { .. }
}

test "a digit where the first currency belongs is refused, whatever is around it" {
  (start, size, end) = each(
    ("~K|", 8, "|"),
    ("~K|", 8, `||3\2\\3\3\\2\2\2\2\2\2\2\2\EUR|`),
    ("~K|||", 14, "|"),
    (`~K|2\2\2\3\2\2\2\2\EUR||`, 14, "|"),
  )
  given: List<Text> = each(counts(size), List.filled(size, ""))
  (currency, is_fault) = each(
    ("2", true),
    ("-2", true),
    ("0", true),
    ("2.5", true),
    ("100", true),
    ("2EUR", true),
    ("€2", true),
    ("", false),
    ("EUR", false),
    ("?", false),
  )
  following = each("", `\`, `\EUR\`, `\2\2\2`, `\2\2\2\2\2\2\2\2\7`)
  record = "{start}{given.join("\\")}\\\n{currency}{following}{end}"
  if is_fault {
    expect terms_of(record) fails Unreadable { line: 2, .. }
  } else {
    expect terms_of(record).precision == terms_of(start + given.join("\\") + end).precision
  }
}

test "indirect costs are read, and other markups are noticed" {
  expect terms_of(`~K||3.5\0\0|`).indirect_percent.text() == "3.5"
  expect not terms_of(`~K||3.5\0\0|`).has_markups and terms_of(`~K||\13\6\\21|`).has_markups
}

test "a damaged record isn't guessed at" {
  damaged = each(
    `~K|2\x\|`,
    `~K|2\2.5\|`,
    `~K|100|`,
    `~K||3,5|`,
    `~K|2\2\2`,
    `~K||3`,
    `~K|||2`,
    `~K|2\two\2\2\|`,
  )
  expect terms_of(damaged) fails Unreadable { line: 1, .. }
}
