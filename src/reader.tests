import ./helpers { budget_of, concept_in, number, problems_reading }

fn child_codes(text: Str) -> List<Text> {
  concept_in(budget_of(text), "A").lines.map(line => line.code)
}

test "records come in any order, and refer to codes with or without their marks" {
  text = `~D|R|01#\\2\|~T|01|Long text|~C|R##||Job|~C|01#|u|Walls|12.5|`
  budget = budget_of(text)
  expect problems_reading(text).is_empty()
  expect concept_in(budget, "R").lines == [
    Line { code: "01", concept: 1, factor: :absent, yield: :given(number("2")), source_line: 1 },
  ]

  walls = concept_in(budget, "01#")
  expect walls.kind == :chapter and walls.unit == "u" and walls.summary == "Walls"
  expect walls.description == "Long text" and walls.price == :given(number("12.5"))
}

test "a synonym stands for the main code" {
  expect child_codes(`~C|A|~C|B\OLD|~D|A|OLD\1\1\|`) == ["B"]
  expect problems_reading(`~C|A|~C|B\A|`)
    == ["1: error: the synonym A already names another concept"]
}

test "a later ~C changes only the fields that it fills" {
  text = "~C|A#|m|Wall|5|\n~C|A|NUL||6|"
  wall = concept_in(budget_of(text), "A")
  expect wall.kind == :chapter and wall.unit == "" and wall.summary == "Wall"
  expect wall.price == :given(number("6"))
  expect problems_reading(text) == ["2: warning: this record updates A, which line 1 defines"]
}

test "~Y adds lines, and a second ~D replaces them" {
  start = `~C|A|~C|B|~C|C|~D|A|B\1\1\|`
  expect child_codes(start + `~Y|A|C\1\1\B|~D|A||`) == ["B", "C", "B"]
  expect child_codes(start + `~D|A|C\1\1\|`) == ["C"]
  expect problems_reading(start + `~D|A|C\1\1\|`)
    == ["1: warning: this record replaces an earlier decomposition of A"]
}

test "missing references and invalid numbers are reported at their own lines" {
  expect problems_reading("~C|A|||1,5|\n~D|A|A\\x\\1\\\nB\\1\\1|\n~D|Z|A|") == [
    `1: error: the price "1,5" isn't a number`,
    `2: error: the factor "x" isn't a number`,
    `3: error: missing reference: A uses "B", which isn't defined`,
    `4: error: missing reference: "Z" is decomposed but not defined`,
  ]
}

test "a decomposition that can't be read in full is marked" {
  text = `~C|A|||5|~C|B|||1|` + each(`~D|A|B\1\1`, `~D|A||B\1\1\%\|`)
  expect concept_in(budget_of(text), "A").is_damaged
  expect problems_reading(text)[0].starts_with("1: error")
}

test "whatever is skipped gets a warning" {
  text = "~C|%|||1\\2|\n~X|a|\n~L|b|\n~X|c|\n~T|Z|text|\n~D|%|%|\n~K|\n~K|\n~C|A|~D|A|%|%|"
  expect problems_reading(text) == [
    "1: warning: this file has alternative prices, and only the first set is used",
    "2: warning: skipped an unsupported ~X record, and 1 more like it",
    "3: warning: skipped an unsupported ~L record",
    `5: warning: skipped the text of "Z", which isn't defined`,
    "6: warning: skipped the decomposition of the percentage %",
    "8: warning: this record replaces an earlier ~K record",
    "9: warning: skipped the third field of A's decomposition",
  ]
}

test "a file with no concepts is refused" {
  expect budget_of(each("", "hello", "~V|a|")) fails Unreadable { .. }
}
