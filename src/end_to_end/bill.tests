// The bill of quantities, of sound budgets and of faulty ones.
import server/scenarios { CommandResult, run_command, write_file }
import /src/helpers { rows_of }
import /src/main { garage, has_row, run_on, with_tool }

test "what's left out of a bill is mentioned, and isn't an error" with scenarios {
  with_tool(() => {
    result = run_command("bill -", input: "~K||0\\13|~C|R##|~C|A|||2|~D|R|A|\n~G|A|a.png|\n~C|S#|")
    expect result.exit_code == 0 and has_row(result, "TOTAL 2.00")
    expect result.stdout.contains("The total leaves out the overheads")
    expect result.stderr.lines() == [
      "-:2: warning: skipped an unsupported ~G record",
      "-:3: warning: no chapter of the bill contains chapter S",
    ]
  })
}

test "a long description wraps, and leaves the figures on its first row" with scenarios {
  with_tool(() => {
    (first, second, third) = ("a".repeat(40), "b".repeat(40), "c".repeat(40))
    input = "~C|R##|~C|A|u|{first} {second} {third}|5|~D|R|A|"
    expect rows_of(run_command("bill -", input: input).stdout)[3..]
      == ["A u {first} 1.000 5.00 5.00", second, third, "TOTAL 5.00"]
  })
}

test "a file's text can't control the terminal" with scenarios {
  with_tool(() => {
    result =
      run_command("bill -", input: "~C|R##||\x1b[2J|~C|A|\x1b[1m|\x1b[1m|1|~D|R|A\\\\\\\x1b[31m|")
    expect not (result.stdout + result.stderr).has('\x1b')
  })
}

test "a bill needs exactly one root, with something in it" with scenarios {
  with_tool(() => {
    expect run_command("bill -", input: "~C|A|||1|") == CommandResult {
      exit_code: 1,
      stderr: "-:1: error: there's no budget to bill, since no concept's code ends with ##\n",
    }

    expect run_command("bill -", input: "~C|A##|\n~C|B##|")
      == CommandResult { exit_code: 1, stderr: "-:2: error: B is a second root, beside A\n" }
    expect run_command("bill -", input: "~C|A##|").stderr
      == "-:1: error: A has neither a price nor a decomposition\n"
  })
}

test "a missing reference is located, and spoils only what depends on it" with scenarios {
  with_tool(() => {
    write_file("bad.bc3", garage.replace("~C|PCEM|", "~C|PCAL|"))
    result = run_command("bill bad.bc3")
    expect result.exit_code == 1
    expect result.stderr
      == "bad.bc3:21: error: missing reference: AMORT uses \"PCEM\", which isn't defined\n"
    expect has_row(result, "Total of 01 226.66") and has_row(result, "Total of 02 ?")
    expect has_row(result, "TOTAL (EUR) ?") and result.stdout.contains("NOT PRICED")
  })
}

test "chapters that contain each other are printed once, with no price" with scenarios {
  with_tool(() => {
    result = run_command("bill -", input: "~C|R##|~C|A#|~C|B#|~D|R|A|\n~D|A|B|\n~D|B|A|")
    expect result.exit_code == 1 and result.stdout.count("Chapter") == 2
    expect result.stderr.starts_with("-:2: error: circular reference: A -> B -> A\n")
    expect has_row(result, "TOTAL ?")
  })
}

test "a cycle spoils its own items alone, even if they state prices" with scenarios {
  with_tool(() => {
    result = run_on("bill job.bc3", [
      `~C|R##||Job|`,
      `~C|W|m2|Wall|24|`,
      `~C|MIX|m3|Mortar|70|`,
      `~C|DOOR|u|Door|200|`,
      `~D|R|W\1\10\DOOR\1\2\|`,
      `~D|W|MIX\1\0.05\|`,
      `~D|MIX|W\1\1\|`,
    ])
    expect result.exit_code == 1
    expect result.stdout.lines() == [
      "Bill of quantities for R: Job",
      "",
      "Summary",
      "Code  Unit  Description  Quantity   Price  Amount",
      "W     m2    Wall           10.000       ?       ?",
      "DOOR  u     Door            2.000  200.00  400.00",
      "            TOTAL                               ?",
      "",
      "NOT PRICED: each figure shown as ? depends on an error in the file.",
    ]
    expect result.stderr.lines() == [
      "job.bc3:6: error: circular reference: W -> MIX -> W",
      "job.bc3:7: error: circular reference: MIX uses W, which leads back to it",
    ]
  })
}

test "a chapter that has lost its # isn't billed with indirect costs twice" with scenarios {
  with_tool(() => {
    result = run_on("bill job.bc3", [
      `~K||10|`,
      `~C|R##||Job|`,
      `~C|1||Structure|`,
      `~C|11#||Walls|`,
      `~C|A|m2|Wall|100|`,
      `~C|B|u|Door|50|`,
      `~D|R|1\1\1\B\1\2\|`,
      `~D|1|11\1\1\|`,
      `~D|11|A\1\1\|`,
    ])
    expect result.stdout.lines() == [
      "Bill of quantities for R: Job",
      "",
      "Summary",
      "Code  Unit  Description  Quantity  Price  Amount",
      "1           Structure       1.000      ?       ?",
      "B     u     Door            2.000  55.00  110.00",
      "            TOTAL                              ?",
      "",
      "The items' prices include 10% of indirect costs.",
      "",
      "NOT PRICED: each figure shown as ? depends on an error in the file.",
    ]
    expect result.exit_code == 1
    expect result.stderr.lines() == [
      "job.bc3:4: warning: no chapter of the bill contains chapter 11",
      "job.bc3:8: error: the item 1 contains the chapter 11, so check whether 1 should end with #",
    ]
  })
}

test "an item's stated price is checked against the price that it's billed at" with scenarios {
  with_tool(() => {
    stated = each("10.45", "20")
    result = run_on("bill job.bc3", [
      `~K|||3\2\\3\3\\2\2\2\2\2\2\2\0\EUR\|`,
      `~C|R##||Job|`,
      "~C|W|m2|Wall|{stated}|",
      `~C|A|u|Block|9.55|`,
      `~D|R|W\1\1\|`,
      `~D|W|A\1\1\|`,
    ])
    expect result.exit_code == 0
    expect result.stdout.lines() == [
      "Bill of quantities for R: Job",
      "",
      "Summary",
      "Code  Unit  Description  Quantity  Price  Amount",
      "W     m2    Wall            1.000   9.55    9.55",
      "            TOTAL (EUR)                     9.55",
    ]
    expect result.stderr
      == "job.bc3:3: warning: W states a price of {stated}, but its lines give 9.55, which is used\n"
  })
}

test "an item that's taken for a percentage keeps its figures, with a warning" with scenarios {
  with_tool(() => {
    result = run_on("bill job.bc3", [
      `~C|R##||Job|`,
      `~C|SOLERA|m2|Slab|20|`,
      `~C|S&S|u|Health and safety|1500|`,
      `~D|R|SOLERA\1\100\S&S\1\1\|`,
    ])
    expect result.exit_code == 0
    expect result.stdout.lines() == [
      "Bill of quantities for R: Job",
      "",
      "Summary",
      "Code    Unit  Description                             Quantity     Price    Amount",
      "SOLERA  m2    Slab                                     100.000     20.00  2,000.00",
      "S&S     u     Health and safety                       100.000%  2,000.00  2,000.00",
      "              (of the lines above that begin with S)",
      "              TOTAL                                                       4,000.00",
    ]
    expect result.stderr
      == "job.bc3:4: warning: the percentage S&S in R is 100% or more, "
        + "so check its rate (0.03 is 3%), and that it isn't an item with % or & in its code\n"
  })
}

test "a % that's only in a synonym makes no percentage, and gets a warning" with scenarios {
  with_tool(() => {
    result = run_on("bill job.bc3", [
      `~C|R##||Job|`,
      `~C|W|m2|Wall|`,
      `~C|A|u|Block|100|`,
      `~C|AUX\%AUX|%|Tools|3|`,
      `~D|R|W\1\1\|`,
      `~D|W|A\1\1\%AUX\1\0.03\|`,
    ])
    expect result.exit_code == 0
    expect result.stdout.lines() == [
      "Bill of quantities for R: Job",
      "",
      "Summary",
      "Code  Unit  Description  Quantity   Price  Amount",
      "W     m2    Wall            1.000  100.09  100.09",
      "            TOTAL                          100.09",
    ]
    expect result.stderr
      == "job.bc3:4: warning: the synonym %AUX doesn't make AUX a percentage, "
        + "since only the main code decides that\n"
  })
}
