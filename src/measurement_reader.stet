// Reads ~M and ~N records, and attaches each to the line that it measures.
//
// ~M | parent \ child | positions | total | kind \ comment \ count \ length \ width \ height \ … |
import ./budget { Budget, Figure, Id }
import ./measurement { Row, RowKind, Sheet }
import ./problems { Problems }
import ./reader { check_whole }
import ./records { Field, Record }

// A line of a decomposition.
data Place { parent: Id, at: Size }

data Places {
  // The lines that have each parent's and child's code. A record needn't name a parent, so every
  // chapter's lines are also listed under an empty one.
  by_codes: Map<(Text, Text), List<Place>> = Map(),
  chapters: List<Id> = [],
}

pub fn attach_all(edit budget: Budget, all: [Record], edit problems: Problems) {
  places = index_places(budget)
  for record in all {
    if record.letter is not "M" | "N" { continue }

    sheet = read_sheet(record, edit problems)
    place = locate(edit budget, places, record, edit problems) else continue
    attach(edit budget, place, sheet, adds: record.letter == "N", edit problems)
  }
}

fn index_places(budget: Budget) -> Places {
  var places = Places {}
  for parent, concept in budget.concepts {
    if concept.is_chapter() { places.chapters.push(parent) }
    for at, line in concept.lines {
      places.by_codes.get_or_insert((concept.code, line.code), []).push(Place { parent, at })
      if concept.is_chapter() {
        places.by_codes.get_or_insert(("", line.code), []).push(Place { parent, at })
      }
    }
  }

  places
}

// If no line can be found, some quantity may be wrong. So the concepts that the record may have
// been meant for lose their prices.
fn locate(edit budget: Budget, places: Places, record: Record, edit problems: Problems) -> Place? {
  codes = record.field(1).subfields()
  parent = if codes.size > 1 { budget.main_code(codes[0].text) } else { "" }
  child = budget.main_code(codes.last()?.text else "")
  candidates = places.by_codes.get((parent, child)) else {
    where_sought = if parent.is_empty() { "any chapter" } else { "\"{parent}\"" }
    problems.error(
      record.line,
      "missing reference: \"{child}\" is measured but isn't a line of {where_sought}",
    )
    mark_damaged(edit budget, suspects(budget, places, parent, child))
    return none
  }

  if choose(candidates, record.field(2)) is some(place) { return place }
  problems.error(
    record.line,
    "{child} is on several lines, and the position doesn't say which is measured",
  )
  mark_damaged(edit budget, candidates.map(place => place.parent))
  none
}

// Either code may be the wrong one. If neither leads anywhere, any chapter may have been meant.
fn suspects(budget: Budget, places: Places, parent: Str, child: Str) -> List<Id> {
  var found: List<Id> = places.by_codes.get(("", child))?.map(place => place.parent) else []
  if budget.find(parent) is some(id) { found.push(id) }
  if found.is_empty() { places.chapters } else { found }
}

// The last of the positions counts the parent's lines from 1. It only matters if a code repeats.
fn choose(candidates: [Place], positions: Field) -> Place? {
  if candidates.size == 1 { return candidates[0] }

  position = try (try positions.subfields().last()).text.to_int()
  [only] = candidates.filter(place => place.at + 1 == position) else return none
  only
}

fn mark_damaged(edit budget: Budget, ids: [Id]) {
  for id in ids { budget.concepts[id].is_damaged = true }
}

fn attach(
  edit budget: Budget,
  place: Place,
  take sheet: Sheet,
  adds: Bool,
  edit problems: Problems,
) {
  if budget.concepts[place.parent].lines[place.at].concept is some(id)
      and budget.concepts[id].kind is :percentage(_) {
    return problems.warn(sheet.source_line, "skipped the measurement of a percentage")
  }

  edit line = budget.concepts[place.parent].lines[place.at]
  if edit line.sheet is some(earlier) {
    if adds {
      earlier.rows.append(sheet.rows)
      earlier.stated = :absent  // Neither record's total is known to cover both.
      return
    }

    problems.warn(sheet.source_line, "this record replaces an earlier measurement of {line.code}")
  }

  line.sheet = sheet
}

fn read_sheet(record: Record, edit problems: Problems) -> Sheet {
  source_line = record.line
  stated = Figure.read(record.field(3), "measured total", edit problems)
  var rows = record.field(4).groups(6).map(group => read_row(group, edit problems))
  if not check_whole(record, 4, edit problems) {
    rows.push(Row { kind: :unreadable, source_line })
  } else if stated is not :absent and not rows.any(row => row.is_measure()) {
    rows.push(Row { kind: :lump(stated), source_line })
  }

  Sheet { source_line, stated, rows }
}

fn read_row(group: [Field], edit problems: Problems) -> Row {
  kind: RowKind = match group[0].text {
    "" | "0" => :plain
    "1" => :subtotal
    "2" => :running_total
    "3" => :formula
    else => {
      problems.error(group[0].line, "\"{group[0].text}\" isn't a known kind of measurement row")
      :unreadable
    }
  }

  figures = group[2..].map(field => Figure.read(field, "dimension", edit problems))
  Row { kind, comment: group[1].text, figures, source_line: group[1].line }
}
