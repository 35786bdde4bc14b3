import ./helpers { outcome_of }

const repeated = `~C|R##|~C|A|||100|~C|B\OLD|||1|~D|R|A\\\B\\\A|`

test "the position chooses among lines with the same code" {
  expect outcome_of(repeated + `~M|R\A|3|7|~M|R##\A|9\1\|2|~M|OLD|1|5|`)
    == ["2.000 5.000 7.000 cost 905.00"]
}

test "~N adds rows, and a second ~M replaces them" {
  expect outcome_of(repeated + `~M|R\B||2|~N|R\B||3|\\3|`) == ["1.000 5.000 1.000 cost 205.00"]
  expect outcome_of(repeated + `~M|R\B||2|~M|R\B||3|`) == [
    "1.000 3.000 1.000 cost 203.00",
    "1: warning: this record replaces an earlier measurement of B",
  ]
}

test "a measurement that fits no single line leaves its chapter unpriced" {
  unpriced = "1.000 1.000 1.000 cost ?"
  expect outcome_of(repeated + `~M|R\A|` + each("", "2", "x") + "|7|")
    == [unpriced, "1: error: A is on several lines, and the position doesn't say which is measured"]
  expect outcome_of(repeated + `~M|R\Z||7|`)
    == [unpriced, `1: error: missing reference: "Z" is measured but isn't a line of "R"`]
  expect outcome_of(repeated + `~M|Z\B||7|`)
    == [unpriced, `1: error: missing reference: "B" is measured but isn't a line of "Z"`]
}

test "the measurements after one that fits no line are still read" {
  expect outcome_of(repeated + `~M|Z\Y||7|~M|R\B||2|`)[0] == "1.000 2.000 1.000 cost 202.00"
}

test "a percentage isn't measured" {
  expect outcome_of(`~C|R##|~C|A|||100|~C|%|~D|R|A\\\%\\0.1|~M|R\%||7|`)
    == ["1.000 0.10000 cost 110.00", "1: warning: skipped the measurement of a percentage"]
}

test "a measurement of an undefined code leaves no total, even if it names no chapter" {
  expect outcome_of(repeated + `~M|BB||40|`) == [
    "1.000 1.000 1.000 cost ?",
    `1: error: missing reference: "BB" is measured but isn't a line of any chapter`,
  ]
}
