// Builds a Budget from a file's records, which may come in any order.
import ./budget {
  Budget, Concept, Figure, Id, Line, category_of, find_percent_sign, kind_of, without_marks,
}
import ./encoding
import ./measurement_reader
import ./problems { Problems, Unreadable }
import ./records { Field, Record }
import ./terms

pub fn read(bytes: [u8], edit problems: Problems) -> Budget {
  decoded = encoding.decode(bytes)
  text = records.with_lf_ends(decoded.text)
  warn_of_lost_tildes(text, edit problems)
  all = records.split(text)
  warn_if_cut_short(text, all, edit problems)
  if not all.any(record => record.letter == "C") {
    fail Unreadable { line: 1, message: "this isn't a BC3 budget, since it has no ~C record" }
  }

  if decoded.unknown_name is some(name) {
    problems.warn(1, "the character set \"{name}\" is unknown, so the file is read as ANSI")
  }

  warn_of_skipped(all, edit problems)
  warn_of_repeated_terms(all, edit problems)
  warn_of_alternative_prices(all, edit problems)
  var budget = Budget {}
  for record in all {
    if record.letter == "V" { check_purpose(record, edit problems) }
    if record.letter == "K" { budget.terms = terms.read(record) }
    if record.letter == "C" { define(edit budget, record, edit problems) }
  }

  for record in all {
    if record.letter == "C" { check_synonyms(budget, record, edit problems) }
    if record.letter is "D" | "Y" { decompose(edit budget, record, edit problems) }
    if record.letter == "T" { describe(edit budget, record, edit problems) }
  }

  // Such lines may have been meant for any concept, and so any chapter's total may be wrong.
  if has_stray_lines(budget, all) {
    for edit concept in budget.concepts {
      if concept.is_chapter() { concept.is_damaged = true }
    }
  }

  measurement_reader.attach_all(edit budget, all, edit problems)
  budget
}

// A record with no ~ becomes more fields of the one before it, where nothing else may notice it.
fn warn_of_lost_tildes(text: Str, edit problems: Problems) {
  for at, line in text.lines() {
    if line.bytes is ['A'..='Z', '|', ..] {
      advice = "check whether a record has lost its ~"
      problems.warn(at + 1, "this line begins with {line[..2]}, so {advice}")
    }
  }
}

// Even if the last record has lost nothing that matters, the ones after it may have been lost.
fn warn_if_cut_short(text: Str, all: [Record], edit problems: Problems) {
  line = records.unclosed_line(text) else return
  if all.last() is some(last) and last.breaks_off() { return }
  problems.warn(line, "the file doesn't end with |, so it may be cut short")
}

// A price book can have thousands of records of one kind, so each kind gets a single warning.
fn warn_of_skipped(all: [Record], edit problems: Problems) {
  var skipped = Map<Text, List<Int>>()
  for record in all {
    if record.letter is "V" | "K" | "C" | "D" | "Y" | "T" | "M" | "N" { continue }
    skipped.get_or_insert(record.letter.first_bytes(12), []).push(record.line)
  }

  for letter, lines in skipped {
    others = if lines.size == 1 { "" } else { ", and {lines.size - 1} more like it" }
    problems.warn(lines[0], "skipped an unsupported ~{letter} record{others}")
  }
}

fn warn_of_repeated_terms(all: [Record], edit problems: Problems) {
  for index, record in all.filter(record => record.letter == "K") {
    if index > 0 {
      problems.warn(record.line, "this record replaces an earlier ~K record")
    }
  }
}

fn warn_of_alternative_prices(all: [Record], edit problems: Problems) {
  first_with_several = all.first_where(record => {
    record.letter == "C" and record.field(4).subfields().size > 1
  })

  if first_with_several is some(record) {
    problems.warn(record.line, "this file has alternative prices, and only the first set is used")
  }
}

// ~V | owner | version | program | heading | character set | comment | kind of information |
fn check_purpose(record: Record, edit problems: Problems) {
  kind = match record.field(7).text {
    "3" => "a certification"
    "4" => "an update"
    else => return
  }

  advice = "check that it's the file you meant"
  problems.warn(record.line, "this file is {kind}, but is read as a whole budget, so {advice}")
}

// ~C | code \ synonyms | unit | summary | prices | dates | type |
fn define(edit budget: Budget, record: Record, edit problems: Problems) {
  is_whole = record.check_whole(edit problems)
  codes = codes_in(record)
  code = codes.first()?.text else return problems.error(record.line, "the ~C record has no code")
  id = find_or_add(edit budget, code, record.line, edit problems)
  for synonym in codes[1..] {
    if budget.ids.get_or_insert(without_marks(synonym.text), id) != id {
      problems.error(synonym.line, "the synonym {synonym.text} already names another concept")
    }
  }

  edit concept = budget.concepts[id]
  if code.ends_with("#") and concept.kind is not :root { concept.kind = kind_of(code) }
  update(edit concept.unit, record.field(2))
  update(edit concept.summary, record.field(3))
  if not record.field(6).text.is_empty() { concept.category = category_of(record.field(6).text) }
  if not is_whole {
    concept.price = :invalid
  } else if record.field(4).subfields().first() is some(price) and not price.text.is_empty() {
    concept.price = Figure.read(price, "price", edit problems)
  }
}

fn codes_in(record: Record) -> List<Field> {
  record.field(1).subfields().filter(code => not code.text.is_empty())
}

// This waits until every ~C has been read, since a later one may make the concept a chapter.
fn check_synonyms(budget: Budget, record: Record, edit problems: Problems) {
  if find_percent_sign(record.field(1).text) is none { return }

  codes = codes_in(record)
  id = budget.find(codes[0].text) else panic("the record has defined it")
  concept = budget.concepts[id]
  if concept.kind is not :cost { return }

  for synonym in codes[1..] {
    if find_percent_sign(synonym.text) is not none and budget.find(synonym.text) == id {
      fault = "the synonym {synonym.text} doesn't make {concept.code} a percentage"
      problems.warn(record.line, "{fault}, since only the main code decides that")
    }
  }
}

fn find_or_add(edit budget: Budget, code: Str, source_line: Int, edit problems: Problems) -> Id {
  if budget.find(code) is some(id) {
    first_line = budget.concepts[id].source_line
    problems.warn(source_line, "this record updates {code}, which line {first_line} defines")
    return id
  }

  id = budget.concepts.size
  budget.ids[without_marks(code)] = id
  budget.concepts.push(Concept { code: without_marks(code), kind: kind_of(code), source_line })
  id
}

// An empty field leaves a text as it was, and NUL clears it.
fn update(edit text: Text, field: Field) {
  if field.text == "NUL" { text = "" } else if not field.text.is_empty() { text = field.text }
}

// ~T | code | text |
fn describe(edit budget: Budget, record: Record, edit problems: Problems) {
  code = record.field(1).text
  if record.breaks_off() {
    problems.warn(record.line, "skipped a ~T record that {records.how_it_breaks_off}")
  } else if budget.find(code) is some(id) {
    update(edit budget.concepts[id].description, record.field(2))
  } else {
    problems.warn(record.line, "skipped the text of \"{code}\", which isn't defined")
  }
}

// ~D | parent | child \ factor \ yield \ … |, which replaces the parent's lines. ~Y adds to them.
fn decompose(edit budget: Budget, record: Record, edit problems: Problems) {
  var is_whole = record.check_whole(edit problems)
  code = record.field(1).text
  id = budget.find(code) else return problems.error(
    record.line,
    "missing reference: \"{code}\" is decomposed but not defined",
  )

  if budget.concepts[id].kind is :percentage(_) {
    return problems.warn(record.line, "skipped the decomposition of the percentage {code}")
  }

  lines = read_lines(budget, record.field(2), code, edit problems)
  if not record.field(3).text.is_empty() {
    if lines.is_empty() {
      problems.error(record.line, "{code} is decomposed only in the unsupported third field")
      is_whole = false
    } else {
      problems.warn(record.line, "skipped the third field of {code}'s decomposition")
    }
  }

  edit parent = budget.concepts[id]
  if record.letter == "D" and not lines.is_empty() and not parent.lines.is_empty() {
    problems.warn(record.line, "this record replaces an earlier decomposition of {code}")
    parent.lines.clear()
  }

  parent.lines.append(lines)
  if not is_whole { parent.is_damaged = true }
}

// Whether some ~D or ~Y names a parent that's neither defined nor used. If a line uses the code,
// then it's the ~C that's missing, and whatever depends on that line has no price anyway.
fn has_stray_lines(budget: Budget, all: [Record]) -> Bool {
  var undefined_parts = Set<Text>()
  for concept in budget.concepts {
    for line in concept.lines {
      if line.concept is none { undefined_parts.add(line.code) }
    }
  }

  all.any(record => {
    parent = record.field(1).text
    record.letter is "D" | "Y"
      and budget.find(parent) is none
      and not undefined_parts.has(without_marks(parent))
  })
}

fn read_lines(budget: Budget, field: Field, parent: Str, edit problems: Problems) -> List<Line> {
  var lines = List<Line>()
  for group in field.groups(3) {
    written = group[0]
    concept = budget.find(written.text)
    if concept is none {
      problems.error(
        written.line,
        "missing reference: {parent} uses \"{written.text}\", which isn't defined",
      )
    }

    lines.push(Line {
      code: budget.main_code(written.text),
      concept,
      factor: Figure.read(group[1], "factor", edit problems),
      yield: Figure.read(group[2], "yield", edit problems),
      source_line: written.line,
    })
  }

  lines
}
