import ./budget { Category, Kind }
import ./helpers { budget_of, concept_in, lines_with, number, outcome_of, problems_reading, shown }
import ./pricing

fn child_codes(text: Str) -> List<Text> {
  concept_in(budget_of(text), "A").lines.map(line => line.code)
}

test "records come in any order, and refer to codes with or without their marks" {
  text = `~D|R|01#\\2\|~T|01|Long text|~C|R##||Job|~C|01#|u|Walls|12.5|`
  budget = budget_of(text)
  expect problems_reading(text).is_empty()
  expect concept_in(budget, "R").lines == [
    Line { code: "01", concept: 1, factor: :absent, yield: :given(number("2")), source_line: 1 },
  ]

  walls = concept_in(budget, "01#")
  expect walls.kind == :chapter and walls.unit == "u" and walls.summary == "Walls"
  expect walls.description == "Long text" and walls.price == :given(number("12.5"))
}

test "a synonym stands for the main code" {
  expect child_codes(`~C|A|~C|B\OLD|~D|A|OLD\1\1\|`) == ["B"]
  expect problems_reading(`~C|A|~C|B\A|`)
    == ["1: error: the synonym A already names another concept"]
}

table Name  | text: Str | has_sign: Bool {
  plain     | "A"       | false
  other     | "B"       | false
  chapter   | "A#"      | false
  root      | "B##"     | false
  percent   | "%X"      | true
  ampersand | "M&O"     | true
  marked    | "M&O#"    | true
}

// Each record is a code and two synonyms, on two lines. Later ones may update earlier ones.
test "each synonym that only looks like a percentage is warned of" (drawn: List<[Name; 3]>) {
  var text = "~C|Z|", expected = List<Text>()
  for [code, first, second] in drawn {
    text.add("\n~C|{code.text}\\\n{first.text}\\{second.text}|")
  }

  budget = budget_of(text)
  for at, names in drawn {
    concept = concept_in(budget, names[0].text)
    for synonym in names[1..] {
      if synonym.has_sign
          and concept.kind is :cost
          and concept_in(budget, synonym.text) == concept {
        expected.push("{2 * at + 2}: warning: the synonym {synonym.text}")
      }
    }
  }

  warned = problems_reading(text).filter(message => message.contains("warning: the synonym"))
  expect warned.map(message => "{message.cut_text(" doesn't make").0}") == expected
}

test "a later ~C changes only the fields that it fills" {
  text = "~C|A#|m|Wall|5|\n~C|A|NUL||6|"
  wall = concept_in(budget_of(text), "A")
  expect wall.kind == :chapter and wall.unit == "" and wall.summary == "Wall"
  expect wall.price == :given(number("6"))
  expect problems_reading(text) == ["2: warning: this record updates A, which line 1 defines"]
}

test "a later ~C can make a concept a chapter or the root, and the root stays the root" {
  (records, kind) = each(
    (`~C|A|~C|A#|`, Kind.chapter),
    (`~C|A#|~C|A##|`, Kind.root),
    (`~C|A##|~C|A#|`, Kind.root),
    (`~C|A#\B#2|~C|B#2|`, Kind.chapter),
  )
  expect concept_in(budget_of(records), "A").kind == kind
}

test "a concept's type is in the sixth field, and a later ~C that fills it updates it" {
  (records, category) = each(
    (`~C|A|||5||1|`, Category.labor),
    (`~C|A|||5|010127| 2 |`, Category.machinery),
    (`~C|A|||5||3|1|`, Category.materials),
    (`~C|A|||5|1|`, Category.other),
    ("~C|A|||5||{each("", "0", "4", "13", "1.0", "x")}|", Category.other),
    (`~C|A\B|||5||3|~C|B|||||1|`, Category.labor),
    (`~C|A|||5||3|~C|A|||6|||`, Category.materials),
    ("~C|A|||5||3|~C|A|||||{each("0", "NUL")}|", Category.other),
  )
  expect concept_in(budget_of(records), "A").category == category
}

const may_be_cut = "1: warning: the file doesn't end with |, so it may be cut short"

test "a ~C that's cut in its type keeps its price, and has no type" {
  text = `~C|R##|~D|R|A|~C|A|||5||1`
  expect outcome_of(text) == ["1.000 cost 5.00", may_be_cut]
  expect concept_in(budget_of(text), "A").category == :other
}

test "of several prices, the first is used" {
  expect outcome_of(`~C|R##|~C|A|||5\7|~D|R|A|`)[0] == "1.000 cost 5.00"
}

test "~Y adds lines, and a second ~D replaces them" {
  start = `~C|A|~C|B|~C|C|~D|A|B\1\1\|`
  expect child_codes(start + `~Y|A|C\1\1\B|~D|A||`) == ["B", "C", "B"]
  expect child_codes(start + `~D|A|C\1\1\|`) == ["C"]
  expect problems_reading(start + `~D|A|C\1\1\|`)
    == ["1: warning: this record replaces an earlier decomposition of A"]
}

test "missing references and invalid numbers are reported at their own lines" {
  expect problems_reading("~C|A|||1,5|\n~D|A|A\\x\\1\\\nB\\1\\1|\n~D|Z|A|") == [
    `1: error: the price "1,5" isn't a number`,
    `2: error: the factor "x" isn't a number`,
    `3: error: missing reference: A uses "B", which isn't defined`,
    `4: error: missing reference: "Z" is decomposed but not defined`,
  ]
}

test "a decomposition that can't be read in full is marked" {
  text = `~C|A|||5|~C|B|||1|` + each(`~D|A|B\1\1`, `~D|A||B\1\1\%\|`)
  expect concept_in(budget_of(text), "A").is_damaged
  expect problems_reading(text)[0].starts_with("1: error")
}

test "a ~C that's cut short has no price, and doesn't keep an earlier one" {
  start = "~C|R##|~D|R|A\\1\\2|\n"
  fault = "2: error: the ~C record breaks off without a closing |"
  expect outcome_of(start + "~C|A|u|Wall|12") == ["2.000 cost ?", fault]
  expect outcome_of("~C|A|||5|" + start + "~C|A|u|Wall|12")
    == ["2.000 cost ?", fault, "2: warning: this record updates A, which line 1 defines"]
}

// A cut just after a | leaves a whole record, and one inside the code leaves it with no owner.
test "a record that's cut inside any later field leaves no total, and is located" {
  (start, rest) = each(
    (`~C|A|`, `m2|Wall|12.5|`),
    (`~D|R|`, `A\1.5\25\A\1\3|`),
    (`~Y|R|`, `A\1.5\25\A\1\3|`),
    (`~M|R\A|`, `1\1|24|\Side\2\12|`),
    (`~N|R\A|`, `1\1|24|\Side\2\12|`),
  )
  following = each("", "\r\n~C|B|")
  for size in 1..rest.size {
    kept = rest.first_bytes(size)
    if kept.ends_with("|") { continue }

    outcome = outcome_of("~C|R##|||7|~C|A|||5|~D|R|A|\n" + start + kept + following)
    expect outcome[0].ends_with("cost ?")
    expect outcome.has("2: error: the {start[..2]} record breaks off without a closing |")
  }
}

// Every field of each record is filled or empty, in every combination, so this doesn't depend on
// which of them the reader thinks important.
test "a cut inside any field either changes no figure or is an error" {
  (start, filled): (Str, List<Str>) = each(
    (`~K|`, [`2\2\2\0\2\2\2\2\EUR`, `10\13`, `3\0`, `1`]),
    (`~C|B|`, [`m2`, `Wall`, `12.5`, `010126`, `0`]),
    (`~D|A|`, [`B\1\25`, `B\1\25\\`]),
    (`~Y|A|`, [`B\1\25`, `B\1\25\\`]),
    (`~M|R\A|`, [`1`, `24`, `\Side\2\12`, `Label`]),
    (`~N|R\A|`, [`1`, `24`, `\Side\2\12`, `Label`]),
  )
  var kept = "~C|R##|~C|A|||5.5|~C|B|||7|~D|R|A\\1\\1.5\\B|" + start
  last = each(0..filled.size)
  for field in filled[..last] { kept.add("{each(field, "")}|") }

  whole = outcome_of(kept + filled[last] + "|")[0]
  for size in 1..=filled[last].size {
    outcome = outcome_of(kept + filled[last].first_bytes(size)) catch Unreadable(_) { continue }
    expect outcome[0] == whole or outcome.any(message => message.contains(": error: "))
  }
}

test "a decomposition that's only in the third field, and is cut there, leaves no total" {
  expect outcome_of(`~C|R##|~C|A|||10|~C|B|||7|~D|R|A|~D|A||B\1\2`)
    == ["1.000 cost ?", "1: error: the ~D record breaks off without a closing |"]
}

test "a cut after the fields that affect a price changes no figure" {
  rest = each(
    `~D|R|A|~C|A|u|Wall|12|0101`,
    `~C|A|||12|~D|R|A|x`,
    `~C|A|||12|~D|R|A|~M|R\A|||\\1|label`,
    `~C|A|||12|~D|R|A|~K||||x`,
    `~C|A|||12|~D|R|A|~T|A|Text|x`,
  )
  expect outcome_of("~C|R##|" + rest) == ["1.000 cost 12.00", may_be_cut]
  expect outcome_of("~C|R##|" + rest + "~C|B|") == ["1.000 cost 12.00"]
}

// The messages that a file gets, even if it's then refused.
fn messages_for(text: Str) -> List<Text> {
  var problems = Problems()
  _ = read(text, edit problems) catch Unreadable(fault) {
    problems.error(fault.line, fault.message)
    Budget {}
  }

  problems.messages()
}

// The last record begins on line 2, alone or after one that has its own message for breaking off.
test "wherever a file is cut, its last record gets one message, unless it ends with |" {
  record = each(
    `~V|Owner|FIEBDC-3/2016|`,
    `~K|2\2|10|3\2|1|`,
    "~C|B|m2|\nWall|12.5|\n010126|0|",
    "~D|A|A\\1\\\n25|A\\1|x|",
    `~D|A||A\1|x|`,
    `~Y|A|A\1\25|A\1|`,
    `~T|A|Text|x|`,
    "~M|R\\A|1|24|\n\\Side\\2\\12|Label|",
    `~N|R\A|1|24|\Side\2\12|Label|`,
    `~X|A|other|`,
  )
  (earlier, earlier_count) = each(("", 0), ("~C|E|Cut", 1))
  ending = each("", "\n", " \t\r\n\r\n\x1a")
  for size in 1..=record.size {
    kept = record.first_bytes(size)
    found = messages_for("~C|R##|~C|A|||5|~D|R|A|\n" + earlier + kept + ending)
    expected = List.filled(earlier_count + if kept.trim().ends_with("|") { 0 } else { 1 }, 2)
    expect lines_with(found, "breaks off") + lines_with(found, "may be cut short") == expected
  }
}

test "whatever is skipped gets a warning" {
  text = "~C|%|||1\\2|\n~X|a|\n~L|b|\n~X|c|\n~T|Z|text|\n~D|%|%|\n~K|\n~K|\n~C|A|~D|A|%|%|"
  expect problems_reading(text) == [
    "1: warning: this file has alternative prices, and only the first set is used",
    "2: warning: skipped an unsupported ~X record, and 1 more like it",
    "3: warning: skipped an unsupported ~L record",
    `5: warning: skipped the text of "Z", which isn't defined`,
    "6: warning: skipped the decomposition of the percentage %",
    "8: warning: this record replaces an earlier ~K record",
    "9: warning: skipped the third field of A's decomposition",
  ]
}

test "every kind of record but the eight that are read gets a warning of its own" {
  var kinds: List<Text> = ["", "CC", "DY", "Ñ"]
  for byte in u8('!')..u8('~') {
    if not "VKCTDYMN|".has(byte) { kinds.push("{Char(byte)}") }
  }

  var text = "~C|A|", warnings = List<Text>()
  for at, kind in kinds {
    text.add("\n~{kind}|A|B|")
    warnings.push("{at + 2}: warning: skipped an unsupported ~{kind} record")
  }

  expect problems_reading(text) == warnings
  expect problems_reading(`~V|a|~K|~C|A|~C|B|~T|A|a|~D|A|B|~Y|A||~M|A\B||1|~N|A\B||1|`).is_empty()
}

test "a file with no concepts is refused" {
  expect budget_of(each("", "hello", "~V|a|")) fails Unreadable { .. }
}

test "lines whose parent isn't defined aren't billed as nothing" {
  expect outcome_of(`~C|R##|~C|1#|||0|~C|A|||10|~D|R|1|~D|01|A\\5|`)
    == ["1.000 cost ?", `1: error: missing reference: "01" is decomposed but not defined`]
}

// The totals of the root, of its chapters 1 and 2, and of chapter 3, which is in 2.
fn chapter_totals_with(record: Str) -> List<Text> {
  file = `~C|R##|~C|1#|~C|2#|~C|3#|||0|~C|A|~C|B|||20|~C|X|||4|~C|NEW|||500|`
    + `~D|R|1\\\2|~D|1|A|~D|2|B\\\3|~D|A|X|`
  pricing.price_all(budget_of(file + record))[..4].map(cost => shown(cost.total))
}

test "however a decomposition's parent is lost, each chapter's total is right or unknown" {
  (letter, parent) = (each("D", "Y"), each("R##", "1", "2#", "3", "A", "B", "X"))
  right = chapter_totals_with("~{letter}|{parent}|NEW|")
  rest = each("|TYPO|NEW|", "|0{parent}|NEW|", "||NEW|", "|{parent}NEW|", "|{parent}", "")
  for id, total in chapter_totals_with("~{letter}{rest}") {
    expect total == right[id] or total == "?"
  }
}

test "the lines of an undefined concept that's in use spare the chapters that don't use it" {
  expect chapter_totals_with(each(`~Y|1|GONE|~D|GONE#|NEW|`, `~Y|GONE|NEW|~Y|1|GONE#|`))
    == ["?", "?", "20.00", "0"]
}

table LineEnd | text: Str {
  cr          | "\r"
  lf          | "\n"
  cr_lf       | "\r\n"
}

// The gaps are between records, fields and subfields, and in a text. Each may mix its line ends.
test "CR, LF and CR LF each end one line, wherever they are" (gaps: [List<LineEnd>; 7]) {
  pieces: [(Str, Str); 7] = [
    (`~C|A|~T|A|A long`, ""),
    (`text|`, ""),
    (`~X|`, "warning: skipped an unsupported ~X record"),
    (`~C|B|||`, ""),
    (`x|~D|A|B\`, `error: the price "x" isn't a number`),
    (`y\1\`, `error: the factor "y" isn't a number`),
    (`GONE|`, `error: missing reference: A uses "GONE", which isn't defined`),
  ]
  var text = "", line = 1, expected = List<Text>()
  for at, (piece, problem) in pieces {
    for end in gaps[at] {
      if end is :lf and text.ends_with("\r") { text.add(" ") }  // Or they'd be one CR LF.
      text.add(end.text)
      line += 1
    }

    text.add(piece)
    if not problem.is_empty() { expected.push("{line}: {problem}") }
  }

  expect problems_reading(text).sorted() == expected.sorted()
}

// The lines that are warned of as records with no ~, even if the file is then refused.
fn lines_that_lost_tilde(text: Str) -> List<Text> {
  messages_for(text)
    .filter(message => message.ends_with("lost its ~"))
    .map(message => "{message.cut_text(": warning: ").0}")
}

test "whichever records lose their ~, each is warned of" (is_lost: [Bool; 10], end: LineEnd) {
  whole = [
    `K||10|`,
    `V|Owner|`,
    `C|R##|`,
    `C|A|||5|`,
    `D|R|A|`,
    `Y|R|A|`,
    `T|A|Text|`,
    `M|R\A|1|2|`,
    `N|R\A|1|3|`,
    `X|`,
  ]
  var text: Text = each("", "\u{feff}"), expected = List<Text>()
  for at, record in whole {
    if is_lost[at] { expected.push("{at + 1}") } else { text.add("~") }
    text.add(record + end.text)
  }

  expect lines_that_lost_tilde(text) == expected
}

test "only a line that begins with one capital letter and then | is taken for a lost record" {
  start = "~C|A|~T|A|\n"
  expect lines_that_lost_tilde(start + each("A|", "Z|", "A||")) == ["2"]
  other = each("", "A", "AB|", "a|", "1|", "@|", "[|", "|", "||", `A\|`, "A B|", "~A|", "ñ|")
  expect lines_that_lost_tilde(start + other).is_empty()
}

test "a ~V is warned of just when its seventh field says a certification or an update" {
  var fields: List<Text> = List.filled(9, "")
  (number, value) = (each(1..=9), each("", "1", "2", "3", "4", "5", "34"))
  fields[number - 1] = value
  header = "~V|{fields.join("|")}|"
  (text, line) = each(("{header}\n~C|A|", 1), ("~V|\n~C|A|||||0|3|\n{header}", 3))

  var expected = List<Text>()
  if number == 7 and value is "3" | "4" {
    kind = if value == "3" { "a certification" } else { "an update" }
    advice = "check that it's the file you meant"
    expected.push(
      "{line}: warning: this file is {kind}, but is read as a whole budget, so {advice}"
    )
  }

  expect problems_reading(text) == expected
}
