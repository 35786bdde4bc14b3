// Generated measurement sheets, and what's known of their rows without reading them.

// Whether a figure rounds to zero, if counts have no decimals and dimensions have two.
pub table Cell | text: Str | is_lost_count: Bool | is_lost_dimension: Bool {
  empty        | ""        | false               | false
  zero         | "0.000"   | false               | false
  thin         | "0.004"   | true                | true
  hole         | "-0.0049" | true                | true
  half         | "0.005"   | true                | false
  part         | "0.4"     | true                | false
  whole        | "-0.5"    | false               | false
}

// A failing formula is well formed, but fails before its first variable.
pub type Form = malformed | failing | sound | empty

pub table Written | text: Str       | form: Form | variables: Str {
  assignment      | "A=4*2.5"       | :malformed | "a"
  remark          | "a deducir 2*3" | :malformed | "a"
  function        | "b*sqrt(2)"     | :malformed | "b"
  unclosed        | "2*(c+1"        | :malformed | "c"
  comma           | "d*2,5"         | :malformed | "d"
  unknown_name    | "S=4*2.5"       | :malformed | ""
  after_bad_ratio | "1/0 m2"        | :malformed | ""
  long_name       | "abs(4)"        | :malformed | ""
  bad_ratio       | "1/0+c"         | :failing   | "c"
  area            | "a*b"           | :sound     | "ab"
  gable           | "a*b/2"         | :sound     | "ab"
  height          | "2 * D"         | :sound     | "d"
  late_variable   | "4*2.5+D"       | :sound     | "d"
  constant        | "5*4"           | :sound     | ""
  perimeter       | "p*4"           | :sound     | ""
  circle          | "p*2^2"         | :sound     | ""
  cleared         | ""              | :empty     | ""
}

pub type Start = plain | kind_zero | subtotal | running_total | formula(Written)

// Four cells are seldom all empty or all filled, so each of those has a case of its own.
pub type Figures = blank | filled | cells([Cell; 4])

pub data Drawn { start: Start, figures: Figures, begins_addition: Bool }

pub fn Drawn.texts(self) -> List<Text> {
  match @figures {
    :blank => ["", "", "", ""]
    :filled => ["2", "3", "4", "5"]
    :cells(cells) => cells.map(cell => "{cell.text}")
  }
}

pub fn Drawn.has_figures(self) -> Bool { @texts().any(text => text != "") }

pub fn Drawn.is_plain_with_figures(self) -> Bool {
  @start is :plain | :kind_zero and @has_figures()
}

pub fn Drawn.is_malformed(self) -> Bool {
  @start is :formula(written) and written.form is :malformed
}

pub fn Drawn.is_for_later_rows(self) -> Bool {
  not @has_figures()
    and @start is :formula(written)
    and written.form is :sound
    and written.variables != ""
}

// The last formula at or above a row.
pub fn formula_for(rows: [Drawn], at: Size) -> Written? {
  rows[..=at].filter_map(row => if row.start is :formula(written) { written } else { none }).last()
}

// A sheet that measures A in R. The first row is on line 2, and each has a line of its own.
pub fn sheet_text(stated: Str, rows: [Drawn]) -> Text {
  var text = "~M|R\\A||{stated}|"
  for row in rows {
    if row.begins_addition { text.add(`|~N|R\A|||`) }
    text.add(match row.start {
      :plain => "\n\\Side"
      :kind_zero => "\n0\\Side"
      :subtotal => "\n1\\5*4"
      :running_total => "\n2\\a"
      :formula(written) => "\n3\\{written.text}"
    })

    text.add("\\{row.texts().join("\\")}\\")
  }

  text + "|"
}

// The lines of `sheet_text` that have the rows at some positions.
pub fn lines_where(rows: [Drawn], is_wanted: fn(Size) -> Bool) -> List<Int> {
  var lines = List<Int>()
  for at in 0..rows.size {
    if is_wanted(at) { lines.push(at + 2) }
  }

  lines
}
