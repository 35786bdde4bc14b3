// Reads ~M and ~N records, and attaches each to the line that it measures.
//
// ~M | parent \ child | positions | total | kind \ comment \ count \ length \ width \ height \ … |
import ./budget { Budget, Figure, Id }
import ./formula { Formula }
import ./measurement { Row, RowKind, Sheet }
import ./problems { Problems }
import ./records { Field, Record }
import ./sheet_audit

// A line of a decomposition.
data Location { parent: Id, at: Size }

data LineIndex {
  // The lines that have each parent's and child's code, in the order of their parents. A record
  // needn't name a parent, so every chapter's lines are also listed under none.
  by_codes: Map<(Text?, Text), List<Location>> = Map(),
  chapters: List<Id> = [],
  roots: List<Id> = [],
}

// The audit only sees the sheets that end up on a line. Each of the rest is checked as it's
// dropped.
pub fn attach_all(edit budget: Budget, all: [Record], edit problems: Problems) {
  index = index_lines(budget)
  for record in all {
    if record.letter is not "M" | "N" { continue }

    sheet = read_sheet(record, edit problems)
    if locate(edit budget, index, record, edit problems) is some(location) {
      attach(edit budget, location, sheet, adds: record.letter == "N", edit problems)
    } else {
      sheet_audit.report_unsolved(sheet, :unused, edit problems)
    }
  }
}

fn index_lines(budget: Budget) -> LineIndex {
  var index = LineIndex {}
  for parent, concept in budget.concepts {
    if concept.is_chapter() { index.chapters.push(parent) }
    if concept.kind is :root { index.roots.push(parent) }
    for at, line in concept.lines {
      index.by_codes.get_or_insert((concept.code, line.code), []).push(Location { parent, at })
      if concept.is_chapter() {
        index.by_codes.get_or_insert((none, line.code), []).push(Location { parent, at })
      }
    }
  }

  index
}

// If no line can be found, some quantity may be wrong. So the concepts that the record may have
// been meant for lose their prices.
fn locate(
  edit budget: Budget,
  index: LineIndex,
  record: Record,
  edit problems: Problems,
) -> Location? {
  codes = record.field(1).subfields()
  names_parent = codes.size > 1 and not codes[0].text.is_empty()
  parent: Text? = if names_parent { budget.main_code(codes[0].text) } else { none }
  child = budget.main_code(codes.last()?.text else "")
  candidates = index.by_codes.get((parent, child)) else {
    where_sought = if parent is some(code) { "\"{code}\"" } else { "any chapter" }
    problems.error(
      record.line,
      "missing reference: \"{child}\" is measured but isn't a line of {where_sought}",
    )
    mark_damaged(edit budget, suspects(budget, index, parent, child))
    return none
  }

  if choose(budget, index, candidates, record.field(2).subfields()) is some(location) {
    return location
  }

  problems.error(
    record.line,
    "{child} is on several lines, and the position doesn't say which is measured",
  )
  mark_damaged(edit budget, candidates.map(location => location.parent))
  none
}

// Either code may be the wrong one. If neither leads anywhere, any chapter may have been meant.
fn suspects(budget: Budget, index: LineIndex, parent: Text?, child: Str) -> List<Id> {
  var found: List<Id> = index.by_codes.get((none, child))?.map(location => location.parent) else []
  if parent is some(code) and budget.find(code) is some(id) { found.push(id) }
  if found.is_empty() { index.chapters } else { found }
}

// The positions lead from the root down to a line, and only matter if a code repeats. Among the
// lines of one parent, the last of them is enough.
fn choose(
  budget: Budget,
  index: LineIndex,
  candidates: [Location],
  positions: [Field],
) -> Location? {
  if candidates.size == 1 { return candidates[0] }

  var parent = candidates[0].parent
  last = try positions.last()
  if candidates[candidates.size - 1].parent != parent {
    [root] = index.roots else return none
    parent = root
    for position in positions[..positions.size - 1] {
      parent = try (try budget.concepts[parent].lines.get(try index_of(position))).concept
    }
  }

  location = Location { parent, at: try index_of(last) }
  if candidates.has(location) { location } else { none }
}

// A position counts a parent's lines from 1.
fn index_of(position: Field) -> Size? { Size.of(try (try position.text.to_int()).checked_sub(1)) }

fn mark_damaged(edit budget: Budget, ids: [Id]) {
  for id in ids { budget.concepts[id].is_damaged = true }
}

fn attach(
  edit budget: Budget,
  location: Location,
  take sheet: Sheet,
  adds: Bool,
  edit problems: Problems,
) {
  if budget.concepts[location.parent].lines[location.at].concept is some(id)
      and budget.concepts[id].kind is :percentage(_) {
    problems.warn(sheet.source_line, "skipped the measurement of a percentage")
    return sheet_audit.report_unsolved(sheet, :unused, edit problems)
  }

  edit line = budget.concepts[location.parent].lines[location.at]
  if edit line.sheet is some(earlier) {
    if adds {
      earlier.rows.append(sheet.rows)
      earlier.stated = :absent  // Neither record's total is known to cover both.
      return
    }

    problems.warn(sheet.source_line, "this record replaces an earlier measurement of {line.code}")
    sheet_audit.report_unsolved(earlier, :unused, edit problems)
  }

  line.sheet = sheet
}

fn read_sheet(record: Record, edit problems: Problems) -> Sheet {
  source_line = record.line
  stated = Figure.read(record.field(3), "measured total", edit problems)
  var rows = record.field(4).groups(6).map(group => read_row(group, edit problems))
  if not record.check_whole(edit problems) {
    rows.push(Row { kind: :unreadable, source_line })
  } else if stated is not :absent and not rows.any(row => row.is_measure()) {
    rows.push(Row { kind: :lump(stated), source_line })
  }

  Sheet { source_line, stated, rows }
}

fn read_row(group: [Field], edit problems: Problems) -> Row {
  comment = group[1].text
  kind: RowKind = match group[0].text {
    "" | "0" => :plain
    "1" => :subtotal
    "2" => :running_total
    "3" => :formula(if comment.is_empty() { none } else { Formula.read(comment) })
    else => {
      problems.error(group[0].line, "\"{group[0].text}\" isn't a known kind of measurement row")
      :unreadable
    }
  }

  figures = group[2..].map(field => Figure.read(field, "dimension", edit problems))
  Row { kind, comment, figures, source_line: group[1].line }
}
