// What the program says about odd and damaged files.
import server/scenarios { CommandResult, run_command, write_file }
import /src/main { run_on, with_tool }

const nine_walls: List<Str> = [
  "Bill of quantities for R: Job",
  "",
  "Summary",
  "Code  Unit  Description  Quantity  Price  Amount",
  "A     m2    Wall            9.000   5.00   45.00",
  "            TOTAL                          45.00",
]

// Each fault begins on line 3, and the line that's expected is the one with the text at fault.
test "each problem is reported once, at its own line and with its own severity" with scenarios {
  with_tool(() => {
    unsolved = "a formula for A can't be worked out, since it divides by zero"
    (fault, expected) = each(
      ("~K|2", "3: error: the ~K record breaks off without a closing |"),
      ("~K|2\\\nx|", `4: error: ~K has "x" where a count of decimals from 0 to 99 should be`),
      ("~K||\nx|", `4: error: ~K has "x" where a percentage should be`),
      ("~C||m2|", "3: error: the ~C record has no code"),
      (
        "~C|B\\\nA|",
        "4: warning: this line begins with A|, so check whether a record has lost its ~\n"
          + "-:4: error: the synonym A already names another concept",
      ),
      ("~C|B|||\nx|", `4: error: the price "x" isn't a number`),
      (
        "~C|B|||1\\2|",
        "3: warning: this file has alternative prices, and only the first set is used",
      ),
      (
        "~C|B|||9|~D|B|A|",
        "3: warning: B states a price of 9, but its lines give 5.00, which is used",
      ),
      ("~C|B#|||9|\n~Y|R|B|", "3: warning: chapter B has no lines, so its stated price is used"),
      ("~T|A|Cut", "3: warning: skipped a ~T record that breaks off without a closing |"),
      ("~D|R|A|", "3: warning: this record replaces an earlier decomposition of R"),
      ("~D|A||R|", "3: error: A is decomposed only in the unsupported third field"),
      ("~Y|R|A\\\\\nx|", `4: error: the yield "x" isn't a number`),
      ("~Y|R|A\\1\\0.0001|", "3: warning: the quantity of A in R rounds to zero"),
      ("~M|Z||1|", `3: error: missing reference: "Z" is measured but isn't a line of any chapter`),
      (
        "~M|A||1|\n~Y|R|A|",
        "3: error: A is on several lines, and the position doesn't say which is measured",
      ),
      ("~M|%||1|", "3: warning: skipped the measurement of a percentage"),
      ("~M|A||1|\n~M|A||2|", "4: warning: this record replaces an earlier measurement of A"),
      ("~M|A||\nx|", `4: error: the measured total "x" isn't a number`),
      (
        "~M|A||1|\n\\\\2|",
        "3: warning: A states a quantity of 1, but measures 2.00, which is used",
      ),
      ("~M|A|||\\\\2\\\nx|", `4: error: the dimension "x" isn't a number`),
      ("~M|A|||\n9\\\nSide\\2|", `4: error: "9" isn't a known kind of measurement row`),
      ("~M|A|||3\\\n1/0\\\n2|", "4: error: {unsolved}"),
      ("~M|A||1|3\\\n1/0\\\n2|", "4: warning: {unsolved}, so the stated total is used"),
    )
    result = run_command("bill -", input: "~C|R##|~C|A|||5|~C|%|\n~D|R|A\\\\\\%\\\\0.1|\n" + fault)
    expect result.stderr == "-:{expected}\n"
    expect result.exit_code == if expected.contains(": error: ") { 1 } else { 0 }
  })
}

test "problems on one line of the file come in the order of the checks" with scenarios {
  with_tool(() => {
    file = `~C|R##|~C|A|||5\6|~C|B|~C|S|~D|S|S|~K|~K|~P|~D|R|A\\9\B|~M|R\A|||3\=|`
      + `~M|R\A||7|3\1/0\0.001\\\\3\a|~M|Z||1|`
    result = run_command("bill - {each("", "--price S=1")}".trim(), input: file)
    expect result.stderr.lines().map(line => line.words().list()[2..7].join(" ")) == [
      "skipped an unsupported ~P record",
      "this record replaces an earlier",
      "this file has alternative prices,",
      "this record replaces an earlier",
      "a formula in a sheet",
      "missing reference: \"Z\" is measured",
      "circular reference: S -> S",
      "a row that measures A",
      "a formula for A counts",
      "a formula for A can't",
      "A states a quantity of",
      "B in R has neither",
    ]
  })
}

test "a problem is located in a file whose lines end with CR alone" with scenarios {
  with_tool(() => {
    result = run_on(
      "bill job.bc3",
      [`~C|R##||Job|`, `~C|A|m2|Wall|5|`, `~D|R|A\1\9\`, `Z\1\1\|`],
      line_end: "\r",
    )
    expect result.stdout.lines() == [
      "Bill of quantities for R: Job",
      "",
      "Summary",
      "Code  Unit  Description    Quantity  Price  Amount",
      "A     m2    Wall              9.000   5.00   45.00",
      "Z           (not defined)     1.000      ?       ?",
      "            TOTAL                                ?",
      "",
      "NOT PRICED: each figure shown as ? depends on an error in the file.",
    ]
    expect result.exit_code == 1
    expect result.stderr
      == "job.bc3:4: error: missing reference: R uses \"Z\", which isn't defined\n"
  })
}

test "every command warns of skipped records, even if it has nothing to print" with scenarios {
  with_tool(() => {
    (command, exit_code, last) = each(
      ("bill -", 0, ""),
      ("expand - A", 0, ""),
      ("measure - A", 0, ""),
      ("resources -", 0, ""),
      ("resources - R", 0, ""),
      ("resources - NEW", 2, "bc3: no concept has the code NEW\n"),
      ("expand - NEW", 2, "bc3: no concept has the code NEW\n"),
      ("measure - NEW", 2, "bc3: no concept has the code NEW\n"),
    )
    result = run_command(command, input: "~C|R##|~C|A|||2|~D|R|A|\n~B|A|NEW|\n~P|A|x|")
    expect result.exit_code == exit_code
    expect result.stderr
      == "-:2: warning: skipped an unsupported ~B record\n"
        + "-:3: warning: skipped an unsupported ~P record\n"
        + last
  })
}

test "a file with skipped records, other prices and replaced lines is still billed" with scenarios {
  with_tool(() => {
    file = [
      `~C|R##||Job|`,
      `~C|W|m2|Wall|5\6|`,
      `~P|W|x|`,
      `~D|R|W\1\3\|`,
      `~P|W|y|`,
      `~D|R|W\1\9\|`,
    ]
    result = run_command("bill -", input: file.join("\n") + "\n")
    expect result.exit_code == 0
    expect result.stdout.lines() == [
      "Bill of quantities for R: Job",
      "",
      "Summary",
      "Code  Unit  Description  Quantity  Price  Amount",
      "W     m2    Wall            9.000   5.00   45.00",
      "            TOTAL                          45.00",
    ]
    expect result.stderr.lines() == [
      "-:2: warning: this file has alternative prices, and only the first set is used",
      "-:3: warning: skipped an unsupported ~P record, and 1 more like it",
      "-:6: warning: this record replaces an earlier decomposition of R",
    ]
  })
}

test "an unknown character set gets a warning" with scenarios {
  with_tool(() => {
    write_file("odd.bc3", concat(["~V|||||KOI8|~C|R##|~C|A|||5|~D|R|A|~T|A|", [0xf1], "|"]))
    result = run_command("bill odd.bc3")
    expect result.exit_code == 0
    expect result.stderr
      == "odd.bc3:1: warning: the character set \"KOI8\" is unknown, so the file is read as ANSI\n"
  })
}

test "a certification is billed as a budget, with a warning" with scenarios {
  with_tool(() => {
    result = run_on("bill job.bc3", [
      `~V|Owner|FIEBDC-3/2016|By hand||ANSI|March|3|2|`,
      `~C|R##||Job|`,
      `~C|A|m2|Wall|5|`,
      `~D|R|A\1\9\|`,
    ])
    expect result.exit_code == 0 and result.stdout.lines() == nine_walls
    expect result.stderr
      == "job.bc3:1: warning: this file is a certification, but is read as a whole budget, "
        + "so check that it's the file you meant\n"
  })
}

test "a ~K with 13 precisions and then € is used" with scenarios {
  with_tool(() => {
    result = run_on("bill job.bc3", [
      `~K|||1\2\\3\3\\3\2\2\2\2\2\2\€\|`,
      `~C|R##||Job|`,
      `~C|A|m2|Wall|5.1234|`,
      `~D|R|A\1\9.26\|`,
    ])
    expect result.exit_code == 0 and result.stderr == ""
    expect result.stdout.lines() == [
      "Bill of quantities for R: Job",
      "",
      "Summary",
      "Code  Unit  Description  Quantity  Price  Amount",
      "A     m2    Wall              9.3  5.123   47.64",
      "            TOTAL (€)                      47.64",
    ]
  })
}

test "a ~K with one count too many stops every report" with scenarios {
  with_tool(() => {
    file: List<Str> = [
      `~K|\2\2\2\3\2\2\2\2\EUR\|`,
      `~C|R##||Job|`,
      `~C|W|t|Steel|1000|`,
      `~D|R|W\1\0.125\|`,
    ]
    command = each("bill job.bc3", "expand job.bc3 W", "measure job.bc3 W", "resources job.bc3")
    expect run_on(command, file) == CommandResult {
      exit_code: 1,
      stderr: "job.bc3:1: error: ~K has \"2\" where a currency should be, after 8 precisions\n",
    }
  })
}

test "a record that has lost its ~ is still left out, with a warning" with scenarios {
  with_tool(() => {
    result = run_on("bill job.bc3", [
      `~C|R##||Job|`,
      `~C|A|m2|Wall|5|`,
      `~C|B|u|Brick|7|`,
      `~D|R|A\1\9\|`,
      `~T|A|A brick wall.|`,
      `D|A|B\1\2\|`,
    ])
    expect result.exit_code == 0 and result.stdout.lines() == nine_walls
    expect result.stderr
      == "job.bc3:6: warning: this line begins with D|, so check whether a record has lost its ~\n"
  })
}

test "a file that's cut inside a date is billed as it stands, with a warning" with scenarios {
  with_tool(() => {
    file = "~C|R##||Job|\n~D|R|W\\1\\10\\|\n~C|W|m2|Wall|5|\n~C|A|u|Block|14|0101"
    result = run_on("bill job.bc3", [file], line_end: "")
    expect result.stdout.lines() == [
      "Bill of quantities for R: Job",
      "",
      "Summary",
      "Code  Unit  Description  Quantity  Price  Amount",
      "W     m2    Wall           10.000   5.00   50.00",
      "            TOTAL                          50.00",
    ]
    expect result.exit_code == 0
    expect result.stderr
      == "job.bc3:4: warning: the file doesn't end with |, so it may be cut short\n"
  })
}
