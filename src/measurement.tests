import ./helpers { lines_with, outcome_of }

const one_item = `~C|R##|~C|A|||100|~D|R|A|`

test "each row is rounded, and empty dimensions are left out of its product" {
  expect outcome_of(one_item + `~M|R\A|||\Note\\\\\\\2\1.255\\0.25\\\\0.5\0.01\\\\-1\0.1|`)
    == ["0.540 cost 54.00"]  // 2 × 1.26 × 0.25, then 0.005 rounded up, then -0.1
  expect outcome_of(one_item + `~M|R\A|||\\2\3\0\4|`) == ["0.000 cost 0.00"]
}

test "counts, dimensions, rows and the total each have their own precision" {
  declared = `~K|||0\2\\\\\\\\0\3\1\2\2\EUR|`
  expect outcome_of(declared + one_item + `~M|R\A|||\\1.5\0.1224\\\\\1\0.005|`)
    == ["0.3 cost 30.00"]
}

test "a formula's row is rounded like any other, and a bare total like a sheet's" {
  declared = `~K|||1\2\\\1\\\\\0\1\4\3\2\EUR|`
  expect outcome_of(declared + one_item + `~M|R\A|||3\a/3\2|`) == ["0.6670 cost 66.70"]
  expect outcome_of(declared + one_item + `~M|R\A||0.66666|`) == ["0.6667 cost 66.67"]
}

test "subtotals aren't counted again" {
  expect outcome_of(one_item + `~M|R\A|||\\2\\\\1\\2\\\\\\3\\\\2\\5|`) == ["5.000 cost 500.00"]
}

test "a record with no figures gives its total, or else nothing" {
  expect outcome_of(one_item + `~M|R\A||7.125|\Note|`) == ["7.130 cost 713.00"]
  expect outcome_of(one_item + `~M|R\A|||\Note|`) == ["1.000 cost 100.00"]
}

test "the rows prevail over a stated quantity, with a warning" {
  stated = each(`~D|R|A\2\9|~M|R\A||3|`, `~D|R|A\2\3|~M|R\A||9|`)
  expect outcome_of(`~C|R##|~C|A|||100|` + stated + `\\3|`) == [
    "6.000 cost 600.00",
    "1: warning: A states a quantity of 9, but measures 3.00, which is used",
  ]
}

test "a row that can't be read leaves no quantity" {
  outcome = outcome_of(one_item + `~M|R\A||5|` + each(`\\2\x|`, `9\\5|`, `\\2\2.`))
  expect outcome[0] == "? cost ?" and outcome[1].starts_with("1: error")
}

test "a formula holds until the next one, and isn't multiplied by the count" {
  rows = `\\2\3\\\3\a+b\2\3\\\\Note\\\\\\\4\3\\\3\a/b\\\\\\\1\4\\\3\0.5*3\\\\\3\\2\2\\\`
  expect outcome_of(one_item + `~M|R\A|||` + rows + "|")
    == ["23.750 cost 2,375.00"]  // 6 + 5 + 7 + 0.25 + 1.5 + 4
}

test "a formula uses each of its row's figures as rounded" {
  (variable, outcome) = each(
    ("a", "1,000.000 cost 100,000.00"),
    ("b", "2,400.000 cost 240,000.00"),
    ("c", "3,500.000 cost 350,000.00"),
    ("d", "4,600.000 cost 460,000.00"),
  )
  row = "3\\1000*{variable}\\" + each("", `\\\\\\`) + `1.4\2.44\3.45\4.56|`
  expect outcome_of(`~K|0\1|` + one_item + `~M|R\A|||` + row) == [outcome]
}

test "a formula carries on past a subtotal, a running total, a comment and the start of a ~N" {
  between = each(`1\\\\\\`, `2\\\\\\`, `\Note\\\\\`, `|~N|R\A|||`)
  expect outcome_of(one_item + `~M|R\A|||3\a+b\2\3\\\` + between + `\\4\5|`)
    == ["14.000 cost 1,400.00"]
}

test "a row of kind 0 is a plain row, with or without a formula" {
  kind = each("", "0")
  expect outcome_of(one_item + "~M|R\\A|||{kind}\\\\2\\3\\\\\\3\\a+b\\\\\\\\\\{kind}\\\\4\\5|")
    == ["15.000 cost 1,500.00"]
}

test "a formula that can't be worked out gives way to the stated total, and never to zero" {
  fault = "a formula for A can't be worked out, since a fractional power has no exact value"
  expect outcome_of(one_item + `~M|R\A||2.41|\\1\\\\3\a^0.5\2|`)
    == ["2.410 cost 241.00", "1: warning: {fault}, so the stated total is used"]
  expect outcome_of(one_item + `~M|R\A|||\\1\\\\3\a^0.5\2|`) == ["? cost ?", "1: error: {fault}"]
}

test "a well-formed formula with no figures is an error if it fails before it needs any" {
  expect outcome_of(one_item + `~M|R\A|||3\1/0+a|`)
    == ["? cost ?", "1: error: a formula for A can't be worked out, since it divides by zero"]
  expect outcome_of(one_item + `~M|R\A|||3\a+1/0|`)[0] == "1.000 cost 100.00"
}

table Written     | text: Str       | is_malformed: Bool | needs_figures: Bool {
  assignment      | "A=4*2.5"       | true               | false
  remark          | "a deducir 2*3" | true               | false
  function        | "b*sqrt(2)"     | true               | false
  unclosed        | "2*(c+1"        | true               | false
  comma           | "d*2,5"         | true               | false
  unknown_name    | "S=4*2.5"       | true               | false
  after_bad_ratio | "1/0 m2"        | true               | false
  area            | "a*b/2"         | false              | true
  late_variable   | "4*2.5+D"       | false              | true
  constant        | "p*4"           | false              | false
  cleared         | ""              | false              | false
}

type Start = plain | subtotal | formula(Written)

data Drawn { start: Start, has_figures: Bool, begins_addition: Bool }

// The first row is on line 2, and each has a line of its own.
fn sheet_text(codes: Str, stated: Str, rows: [Drawn]) -> Text {
  var text = "~M|{codes}||{stated}|"
  for row in rows {
    if row.begins_addition { text.add("|~N|{codes}|||") }
    text.add(match row.start {
      :plain => "\n\\Side"
      :subtotal => "\n1\\Floor"
      :formula(written) => "\n3\\{written.text}"
    })

    text.add(if row.has_figures { `\2\3\4\5\` } else { `\\\\\` })
  }

  text + "|"
}

fn malformed_lines(rows: [Drawn]) -> List<Int> {
  var lines = List<Int>()
  for at, row in rows {
    if row.start is :formula(written) and written.is_malformed { lines.push(at + 2) }
  }

  lines
}

test "a sheet with a malformed formula gives its stated total, or an error" (rows: List<Drawn>) {
  stated = each("", "77")
  outcome = outcome_of(one_item + sheet_text(`R\A`, stated, rows))
  malformed = malformed_lines(rows)
  if malformed.is_empty() {
    expect not outcome.any(text => text.contains("?") or text.contains("can't be worked out"))
    return
  }

  has_total = stated != "" and not rows.any(row => row.begins_addition)
  expect outcome[0] == if has_total { "77.000 cost 7,700.00" } else { "? cost ?" }
  severity = if has_total { "warning" } else { "error" }
  reported = lines_with(outcome, "{severity}: a formula for A can't be worked out, since it isn't")
  expect malformed.all(line => reported.has(line))
}

test "a malformed formula is reported, whatever becomes of its sheet" (rows: List<Drawn>) {
  set_time_limit(120s)

  sheet = sheet_text(`R\A`, each("", "77"), rows)
  file = each(
    one_item + sheet.replace(`\2\3`, `\x\3`),  // Some figures can't be read.
    one_item + sheet + `~M|R\A||2|`,           // It's replaced.
    `~C|R##|~D|R|A|` + sheet,                  // Its item isn't defined,
    `~C|R##|~C|%\A|~D|R|A\\0.1|` + sheet,      // is a percentage,
    `~C|R##|~C|A|||100|` + sheet,              // is on no line,
    one_item + `~Y|R|A|` + sheet,              // or is on several.
  )
  reported = lines_with(outcome_of(file), "since it isn't plain arithmetic")
  expect malformed_lines(rows).all(line => reported.has(line))
}

test "a formula for later rows is warned of just when none takes it" (rows: List<Drawn>) {
  var untaken = List<Int>()
  for at, row in rows {
    if row.has_figures or not (row.start is :formula(written) and written.needs_figures) {
      continue
    }

    next = rows[at + 1..].first_where(later => {
      later.start is :formula(_) or (later.start is :plain and later.has_figures)
    })

    if next?.start is not some(:plain) { untaken.push(at + 2) }
  }

  outcome = outcome_of(one_item + sheet_text(`R\A`, each("", "77"), rows))
  expect lines_with(outcome, "warning: a formula for A counts as nothing") == untaken
}
