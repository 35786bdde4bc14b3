import ./helpers { findings, lines_with }

// Counts have no decimals in the test below, and dimensions have two.
table Cell | text: Str | is_lost_count: Bool | is_lost_dimension: Bool {
  empty    | ""        | false               | false
  zero     | "0.000"   | false               | false
  thin     | "0.004"   | true                | true
  hole     | "-0.0049" | true                | true
  half     | "0.005"   | true                | false
  part     | "0.4"     | true                | false
  whole    | "-0.5"    | false               | false
}

table Formula | text: Str | ignores_figures: Bool {
  constant    | "5*4"     | true
  circle      | "p*2^2"   | true
  function    | "abs(4)"  | true
  area        | "a*b"     | false
  height      | "2 * D"   | false
  unsolved    | "1/0+c"   | false
  cleared     | ""        | false
}

type RowStart = plain | kind_zero | subtotal | running_total | formula(Formula)

data DrawnRow { start: RowStart, cells: [Cell; 4], begins_addition: Bool }

test "a row is warned of just when it loses a figure or ignores them all" (rows: List<DrawnRow>) {
  var lines: List<Text> = [`~K|0\2|~C|R##|~C|A|||1|~D|R|A|~M|R\A|||`]
  var ignores_figures = false, rounded = List<Int>(), inherited = List<Int>()
  for DrawnRow { start, cells, begins_addition } in rows {
    kind_and_comment: Text = match start {
      :plain => `\Side`
      :kind_zero => `0\Side`
      :subtotal => `1\5*4`
      :running_total => `2\a`
      :formula(written) => "3\\{written.text}"
    }

    record = if begins_addition { `|~N|R\A|||` } else { "" }
    lines.push("{record}{kind_and_comment}\\{cells.map(cell => cell.text).join("\\")}\\")
    if start is :subtotal | :running_total { continue }

    if cells[0].is_lost_count or cells[1..].any(cell => cell.is_lost_dimension) {
      rounded.push(lines.size)
    }

    if start is :formula(written) {
      ignores_figures = written.ignores_figures
    } else if ignores_figures and cells.any(cell => cell is not :empty) {
      inherited.push(lines.size)
    }
  }

  found = findings([lines.join("\n") + "|"])
  expect lines_with(found, "warning: a row that measures A rounds") == rounded
  expect lines_with(found, "warning: a row that measures A inherits") == inherited
}

test "a row is warned of wherever its sheet is shown, and not once it has been replaced" {
  thin = `~M|R\A|||\\0.001\2\0.004|`
  start = each(`~C|R##|~C|A|||1|~D|R|A|`, `~C|R|~C|A|||1|~D|R|A|`, `~C|R##|~D|R|A|`)
  expect lines_with(findings([start, thin]), "A rounds 0.001 and 0.004 to zero") == [2]
  expect findings([start, thin, `~M|R\A||2|`]).is_empty()
}

test "a formula isn't inherited by another line's sheet" {
  expect findings([`~C|R##|~C|A|||1|~C|B|||1|~D|R|A\\\B|~M|A|||3\5*4|~M|B|||\\2|`]).is_empty()
}
