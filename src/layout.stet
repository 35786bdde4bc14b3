// The pieces that reports share. All of a file's text reaches the terminal through `heading`,
// `paragraph` or `Table`, which replace any control characters.
import printf
import unicode
import unicode/wrapping
import ./breakdown { Row }
import ./budget { Concept, Id, Line }
import ./estimate { Estimate }
import ./number { Number }
import ./terms { Precision, Terms }

const description_width = 44
const paragraph_width = 90

pub fn figure(value: Number?) -> Text { value?.text() else "?" }

pub fn heading(title: Str, concept: Concept) -> Text {
  summary = if concept.summary.is_empty() { "" } else { ": {concept.summary}" }
  paragraph("{title} {concept.code}{summary}")
}

pub fn paragraph(text: Str) -> Text {
  wrap(text, paragraph_width).map(row => printf.replace_control_chars(row) + "\n").join("")
}

fn wrap(text: Str, width: Int) -> List<Text> {
  wrapping.at_spaces(
    text.words().list().join(" "),
    F64(width),
    word => F64(unicode.display_width(word)),
  )
}

// A table with columns of labels, then one of descriptions, and then columns of figures.
pub type Table { label_count: Size, figure_count: Size, rows: List<List<Text>> }

pub fn Table.new(labels: [Text], description: Str, figures: [Text]) -> Table {
  var table = Table { label_count: labels.size, figure_count: figures.size, rows: [] }
  table.add(labels, description, figures)
  table
}

// Labels fill their columns from the left and figures from the right. A long description wraps.
pub fn Table.add(edit self, labels: [Text], description: Str, figures: [Text]) {
  require labels.size <= @label_count, figures.size <= @figure_count

  wrapped = wrap(description, description_width)
  var row = copy labels
  row.grow_to(@label_count, "")
  row.push(wrapped.first() else "")
  if not figures.is_empty() {
    row.grow_by(@figure_count - figures.size, "")
    row.extend(figures)
  }

  @rows.push(row)
  for index in 1..wrapped.size {
    var continued: List<Text> = List.filled(@label_count, "")
    continued.push(wrapped[index])
    @rows.push(continued)
  }
}

pub fn Table.text(self) -> Text {
  var alignments = List.filled(@label_count + 1, unicode.Align.left)
  alignments.grow_by(@figure_count, :right)
  unicode.format_table(@rows, alignments)
}

// A row for each line that a concept's price comes from. The caller adds the totals.
pub fn lines_table(estimate: Estimate, id: Id, shows_factors: Bool = false) -> Table {
  var table = Table(["Code", "Unit"], "Description", ["Quantity", "Price", "Amount"])
  concept = estimate.budget.concepts[id]
  if not concept.is_composite() { return table }

  for at, line in concept.lines {
    add_line(edit table, estimate, line, estimate.costs[id].rows[at])
    if shows_factors and factor_note(line, estimate.budget.terms.precision) is some(note) {
      table.add([], note, [])
    }
  }

  table
}

fn add_line(edit table: Table, estimate: Estimate, line: Line, row: Row) {
  id = line.concept
    else return table.add([line.code], "(not defined)", [figure(row.quantity), "?", "?"])

  part = estimate.budget.concepts[id]
  is_percentage = part.kind is :percentage(_)
  quantity = if is_percentage { percent(row.quantity) } else { figure(row.quantity) }
  table.add([line.code, part.unit], part.summary, [quantity, figure(row.price), figure(row.amount)])
  if part.kind is :percentage(mask) {
    covered = if mask.is_empty() {
      "all the lines above"
    } else {
      "the lines above that begin with {mask}"
    }

    table.add([], "(of {covered})", [])
  }
}

// Gives the file's own figures, where a quantity is more than just the yield.
fn factor_note(line: Line, precision: Precision) -> Text? {
  factor = try line.factor.number()
  if factor == Number.whole(1).rounded(factor.places) { return none }

  if line.measurement() is some(sheet) {
    return "(measured {figure(sheet.tally(precision).total)} × factor {factor.text()})"
  }

  yield = if line.yield is :absent { "1" } else { figure(line.yield.number()) }
  "(yield {yield} × factor {factor.text()})"
}

// A rate always has at least two decimals, since it's rounded as a percent.
fn percent(rate: Number?) -> Text {
  known = rate else return "?"
  Number { units: known.units, places: known.places - 2 }.text() + "%"
}

pub fn total_label(terms: Terms) -> Text {
  if terms.currency.is_empty() { "TOTAL" } else { "TOTAL ({terms.currency})" }
}

pub fn remarks_on_total(estimate: Estimate, chapter: Id) -> List<Text> {
  var found = List<Text>()
  if estimate.budget.terms.has_markups {
    found.push(
      "The total leaves out the overheads, profit, discount and VAT that the file declares."
    )
  }

  if estimate.costs[chapter].total is none {
    found.push("NOT PRICED: each figure shown as ? depends on an error in the file.")
  }

  found
}
