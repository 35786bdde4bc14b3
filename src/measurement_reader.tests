import ./estimate { Estimate }
import ./helpers { outcome_of, priced, shown }

const repeated = `~C|R##|~C|A|||100|~C|B\OLD|||1|~D|R|A\\\B\\\A|`

test "the position chooses among lines with the same code" {
  expect outcome_of(repeated + `~M|R\A|3|7|~M|R##\A|9\1\|2|~M|OLD|1|5|`)
    == ["2.000 5.000 7.000 cost 905.00"]
}

test "~N adds rows, and a second ~M replaces them" {
  expect outcome_of(repeated + `~M|R\B||2|~N|R\B||3|\\3|`) == ["1.000 5.000 1.000 cost 205.00"]
  expect outcome_of(repeated + `~M|R\B||2|~M|R\B||3|`) == [
    "1.000 3.000 1.000 cost 203.00",
    "1: warning: this record replaces an earlier measurement of B",
  ]
}

test "a measurement that fits no single line leaves its chapter unpriced" {
  unpriced = "1.000 1.000 1.000 cost ?"
  expect outcome_of(repeated + `~M|R\A|` + each("", "2", "x") + "|7|")
    == [unpriced, "1: error: A is on several lines, and the position doesn't say which is measured"]
  expect outcome_of(repeated + `~M|R\Z||7|`)
    == [unpriced, `1: error: missing reference: "Z" is measured but isn't a line of "R"`]
  expect outcome_of(repeated + `~M|Z\B||7|`)
    == [unpriced, `1: error: missing reference: "B" is measured but isn't a line of "Z"`]
}

test "the measurements after one that fits no line are still read" {
  expect outcome_of(repeated + `~M|Z\Y||7|~M|R\B||2|`)[0] == "1.000 2.000 1.000 cost ?"
}

test "a percentage isn't measured" {
  expect outcome_of(`~C|R##|~C|A|||100|~C|%|~D|R|A\\\%\\0.1|~M|R\%||7|`)
    == ["1.000 0.10000 cost 110.00", "1: warning: skipped the measurement of a percentage"]
}

test "a measurement of an undefined code leaves no total, even if it names no chapter" {
  expect outcome_of(repeated + `~M|BB||40|`) == [
    "1.000 1.000 1.000 cost ?",
    `1: error: missing reference: "BB" is measured but isn't a line of any chapter`,
  ]
}

// Chapters 1 and 2 are in the root, and 3 is in 2. X is an ingredient of A.
const chapters = `~C|R##|~C|1#|~C|2#|~C|3#|~C|A|~C|B|||20|~C|C|||300|~C|X|||4|`
  + `~D|R|1\\\2|~D|1|A|~D|2|B\\\3|~D|3|C|~D|A|X|`

fn totals_with(record: Str) -> List<Text> {
  priced(chapters + record).estimate.costs.map(cost => shown(cost.total))
}

fn expect_right_or_unknown(meant: Str, written: Str) {
  right = totals_with(meant)
  for id, total in totals_with(written) { expect total == right[id] or total == "?" }
}

test "whichever code of a measurement is wrong, each total is right or unknown" {
  letter = each("M", "N")
  (parent, child) = each(("1", "A"), ("2", "B"), ("3", "C"), ("R", "1"), ("2", "3"))
  codes = each(
    "TYPO",
    "TYPO\\TYPO",
    "{parent}\\TYPO",
    "{each("TYPO", "R", "1", "2", "3", "A", "B")}\\{child}",
  )
  expect_right_or_unknown("~{letter}|{parent}\\{child}||7|", "~{letter}|{codes}||7|")
}

test "wherever a measurement is cut inside its codes, each total is right or unknown" {
  meant = each(`~M|1\A||7|`, `~N|3#\C||7|`, `~M|B||7|`)
  for size in 2..meant.size - 3 {
    kept = meant.first_bytes(size)
    if not kept.ends_with("|") { expect_right_or_unknown(meant, kept) }
  }
}

test "a measurement that fits no line spares the chapters that neither of its codes points to" {
  expect totals_with(each(`~M|1\TYPO||7|`, `~M|TYPO\A||7|`, `~M|R\A||7|`))[..4]
    == ["?", "?", "320.00", "300.00"]
}

test "a measurement that names no chapter is placed by its whole position" {
  budget = `~C|R##|~C|1#|~C|2#|~C|A|||10|~D|R|1\\\2\\2|~D|1|A|~D|2|A|`
  expect outcome_of(budget + `~M|A|1\1|4|~M|A|2\1|5|`) == ["1.000 2.000 cost 140.00"]
}

test "a root whose code is only ## can have measured items" {
  expect outcome_of(`~C|##\R|~C|A|||10|~D|##|A|~M|##\A|1|4|`) == ["4.000 cost 40.00"]
}

type Pick = Int where 0 <= it <= 11

// A new line of one of the chapters so far. It holds a new subchapter, or one of two items.
data Addition { chapter: Pick, item: Bool?, names_parent: Bool }

data Chapter { code: Text, position: Text, quantities: List<Text> = [] }

test "in any tree, each measurement reaches the line at its position" (additions: List<Addition>) {
  root = each("R##", "##")
  var file = "~C|{root}|~C|A|||1|~C|B|||1|"
  var tree: List<Chapter> = [Chapter { code: root, position: "" }]
  for number, addition in additions.first_items(20) {
    at = addition.chapter % tree.size
    parent = copy tree[at].code
    position = "{tree[at].position}{tree[at].quantities.size + 1}\\"
    if addition.item is some(is_first) {
      item = if is_first { "A" } else { "B" }
      codes = if addition.names_parent { "{parent}\\{item}" } else { "{item}" }
      file.add("~Y|{parent}|{item}|~M|{codes}|{position}|{number + 2}|")
      tree[at].quantities.push("{number + 2}.000")
    } else {
      file.add("~C|{number}#|||0|~Y|{parent}|{number}|")
      tree[at].quantities.push("1.000")
      tree.push(Chapter { code: "{number}#", position })
    }
  }

  var problems = Problems()
  estimate = Estimate.read(file, edit problems)
  expect problems.messages().is_empty()
  for chapter in tree {
    id = estimate.budget.find(chapter.code) else panic("it's defined")
    expect estimate.costs[id].rows.map(row => shown(row.quantity)) == chapter.quantities
  }
}

test "among chapters, a position that doesn't lead to the item isn't guessed at" {
  budget = `~C|R##|~C|1#|~C|2#|~C|A|||10|~C|B|||1|~D|R|1\\\2|~D|1|A\\\B|~D|2|B\\\A|`
  position = each(`2\1`, `1`, "", `3\1`, `0\1`, `-1\1`, `x\1`, `1\1\1`, `1\3`)
  expect outcome_of(budget + "~M|A|{position}|4|") == [
    "1.000 1.000 cost ?",
    "1: error: A is on several lines, and the position doesn't say which is measured",
  ]
}
