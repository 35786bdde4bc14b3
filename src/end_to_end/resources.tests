// The list of resources, for a whole job and for one chapter.
import server/scenarios { CommandResult, run_command }
import /src/helpers { rows_of }
import /src/main { has_row, run_on, with_tool }

const two_houses: List<Str> = [
  `~K||10|`,
  `~C|R##||Two houses|`,
  `~C|H#||House|`,
  `~C|S#||Site works|500|`,
  `~C|WALL|m2|Wall||`,
  `~C|MO\MASON|h|Mason|20||3|`,
  `~C|MO|||||1|`,
  `~C|P|u|Block|2||3|`,
  `~C|SKIP|u|Skip|100||4|`,
  `~C|%W|%|Waste||`,
  `~C|%HS|%|Health and safety||`,
  `~D|R|H\1\2\S\1\1\|`,
  `~D|H|WALL\1\100\WALL\1\-10\SKIP\1\1\SKIP\1\-1\MASON\1\5\%HS\1\0.02\|`,
  `~D|WALL|MO\1\1\P\1\10\%W\1\0.05\|`,
]

const two_houses_warnings: Text =
  "job.bc3:4: warning: chapter S has no lines, so its stated price is used\n"
    + "job.bc3:7: warning: this record updates MO, which line 6 defines\n"

const faulty_roof: List<Str> = [
  `~C|R##||Job|`,
  `~C|1#||Walls|`,
  `~C|2#||Roof|`,
  `~C|WALL|m2|Wall||`,
  `~C|ROOF|m2|Roof||`,
  `~C|MO|h|Mason|20||1|`,
  `~D|R|1\1\1\2\1\1\|`,
  `~D|1|WALL\1\10\|`,
  `~D|2|ROOF\1\10\|`,
  `~D|WALL|MO\1\0.5\|`,
  `~D|ROOF|MO\1\1\MORT\1\0.1\|`,
]

const missing_mortar: Str =
  "job.bc3:11: error: missing reference: ROOF uses \"MORT\", which isn't defined\n"

test "a job's resources are listed by type, with a summary of the money" with scenarios {
  with_tool(() => {
    result = run_on("resources job.bc3", [
      `~K|\2\2\3\2\2\2\2\EUR\|3\13\6\0\21|`,
      `~C|R##||Garage|`,
      `~C|01#||Foundations|`,
      `~C|02#||Walls|`,
      `~C|DIG|m3|Trench||`,
      `~C|WALL|m2|Brick wall||`,
      `~C|DOOR|u|Door, fitted|640||0|`,
      `~C|AMOR|m3|Mortar|||3|`,
      `~C|MOPE|h|Helper|18.90||1|`,
      `~C|MOOF|h|Bricklayer|21.45||1|`,
      `~C|MQEX|h|Excavator|48.50||2|`,
      `~C|PLAD|u|Brick|0.19||3|`,
      `~C|PCEM|t|Cement|112.35||3|`,
      `~C|PARE|m3|Sand|17.39||3|`,
      `~C|PYES|kg|Plaster|0.12||3|`,
      `~C|MO%AUX|%|Small tools||`,
      `~D|R|01\1\1\02\1\1\|`,
      `~D|01|DIG\1\5.76\|`,
      `~D|02|WALL\1\43.92\DOOR\1\1\|`,
      `~D|DIG|MOPE\1\0.25\MQEX\1\0.125\|`,
      `~D|WALL|MOOF\1\0.55\MOPE\1\0.275\PLAD\1.05\52\AMOR\1\0.027\MO%AUX\1\0.025\|`,
      `~D|AMOR|MOPE\1\1.7\PCEM\1\0.27\PARE\1\1.09\|`,
      `~M|01\DIG|1\1\|5.76|\Sides\2\6\0.4\0.8\\Back\1\6\0.4\0.8\|`,
    ])
    expect result.exit_code == 0 and result.stderr == ""
    expect result.stdout.lines() == [
      "Resources for R: Garage",
      "",
      "Labor",
      "Code  Unit  Description  Quantity  Price  Amount",
      "MOOF  h     Bricklayer     24.156  21.45  518.15",
      "MOPE  h     Helper         15.534  18.90  293.59",
      "            Total                         811.74",
      "",
      "Machinery",
      "Code  Unit  Description  Quantity  Price  Amount",
      "MQEX  h     Excavator       0.720  48.50   34.92",
      "            Total                          34.92",
      "",
      "Materials",
      "Code  Unit  Description   Quantity   Price  Amount",
      "PARE  m3    Sand             1.293   17.39   22.49",
      "PCEM  t     Cement           0.320  112.35   35.95",
      "PLAD  u     Brick        2,398.032    0.19  455.63",
      "            Total                           514.07",
      "",
      "Other",
      "Code  Unit  Description   Quantity   Price  Amount",
      "DOOR  u     Door, fitted     1.000  640.00  640.00",
      "            Total                           640.00",
      "",
      "Summary",
      "Description       Amount",
      "Labor             811.74",
      "Machinery          34.92",
      "Materials         514.07",
      "Other             640.00",
      "Percentages        18.89",
      "Indirect costs     60.57",
      "Rounding            0.13",
      "TOTAL (EUR)     2,080.32",
      "",
      "The total leaves out the overheads, profit, discount and VAT that the file declares.",
    ]
  })
}

test "repeated chapters, deductions, synonyms and stated prices all count" with scenarios {
  with_tool(() => {
    result = run_on("resources job.bc3", two_houses)
    expect result.exit_code == 0 and result.stderr == two_houses_warnings
    expect result.stdout.lines() == [
      "Resources for R: Two houses",
      "",
      "Labor",
      "Code  Unit  Description  Quantity  Price    Amount",
      "MO    h     Mason         190.000  20.00  3,800.00",
      "            Total                         3,800.00",
      "",
      "Materials",
      "Code  Unit  Description   Quantity  Price    Amount",
      "P     u     Block        1,800.000   2.00  3,600.00",
      "            Total                          3,600.00",
      "",
      "Other",
      "Code  Unit  Description  Quantity   Price  Amount",
      "S           Site works      1.000  500.00  500.00",
      "SKIP  u     Skip            0.000  100.00    0.00",
      "            Total                          500.00",
      "",
      "Summary",
      "Description       Amount",
      "Labor           3,800.00",
      "Machinery           0.00",
      "Materials       3,600.00",
      "Other             500.00",
      "Percentages       530.72",
      "Indirect costs    776.00",
      "Rounding            0.00",
      "TOTAL           9,206.72",
    ]
  })
}

test "a resource's quantity is rounded once, and its price depends on its uses" with scenarios {
  with_tool(() => {
    result = run_on("resources job.bc3", [
      `~K|||3\2\\3\3\\2\2\4\2\2\4\2\2\EUR\|`,
      `~C|R##||Job|`,
      `~C|A|u|Post||`,
      `~C|B|u|Rail||`,
      `~C|MIX|kg|Resin mix||`,
      `~C|RES|kg|Resin|900||3|`,
      `~C|NAIL|u|Nail|0.0149||3|`,
      `~C|TAG|u|Tag|0.0149||3|`,
      `~D|R|A\1\1\B\1\1\NAIL\1\100\TAG\1\100\|`,
      `~D|A|MIX\1\0.005\NAIL\1\1000\|`,
      `~D|B|MIX\1\0.005\|`,
      `~D|MIX|RES\1\0.025\|`,
    ])
    expect result.exit_code == 0 and result.stderr == ""
    expect result.stdout.lines() == [
      "Resources for R: Job",
      "",
      "Materials",
      "Code  Unit  Description    Quantity     Price  Amount",
      "NAIL  u     Nail         1,100.0000    0.0149   16.39",
      "RES   kg    Resin            0.0003  900.0000    0.27",
      "TAG   u     Tag            100.0000      0.01    1.00",
      "            Total                               17.66",
      "",
      "Summary",
      "Description     Amount",
      "Labor             0.00",
      "Machinery         0.00",
      "Materials        17.66",
      "Other             0.00",
      "Percentages       0.00",
      "Indirect costs    0.00",
      "Rounding         -0.54",
      "TOTAL (EUR)      17.12",
    ]
  })
}

test "a & percentage adds money, and no waste to a quantity" with scenarios {
  with_tool(() => {
    result = run_on("resources job.bc3", [
      `~C|R##||Job|`,
      `~C|W|m2|Wall||`,
      `~C|PL|u|Brick|0.20||3|`,
      `~C|PL&ROT|%|Breakage||`,
      `~D|R|W\1\10\|`,
      `~D|W|PL\1\100\PL&ROT\1\0.05\|`,
    ])
    expect result.exit_code == 0 and result.stderr == ""
    expect result.stdout.lines() == [
      "Resources for R: Job",
      "",
      "Materials",
      "Code  Unit  Description   Quantity  Price  Amount",
      "PL    u     Brick        1,000.000   0.20  200.00",
      "            Total                          200.00",
      "",
      "Summary",
      "Description     Amount",
      "Labor             0.00",
      "Machinery         0.00",
      "Materials       200.00",
      "Other             0.00",
      "Percentages      10.00",
      "Indirect costs    0.00",
      "Rounding          0.00",
      "TOTAL           210.00",
    ]
  })
}

test "parts that are shared at each of 60 levels are listed" with scenarios {
  with_tool(() => {
    var text = "~C|R##||Job|\n~C|L60|h|Mason|20||1|\n~D|R|L0\\1\\3\\|\n"
    for level in 0..60 {
      part = "L{level + 1}"
      text.add("~C|L{level}|u|Part||\n~D|L{level}|{part}\\1\\0.25\\{part}\\1\\0.75\\|\n")
    }

    result = run_command("resources -", input: text)
    expect result.exit_code == 0 and result.stderr == ""
    expect result.stdout.lines() == [
      "Resources for R: Job",
      "",
      "Labor",
      "Code  Unit  Description  Quantity  Price  Amount",
      "L60   h     Mason           3.000  20.00   60.00",
      "            Total                          60.00",
      "",
      "Summary",
      "Description     Amount",
      "Labor            60.00",
      "Machinery         0.00",
      "Materials         0.00",
      "Other             0.00",
      "Percentages       0.00",
      "Indirect costs    0.00",
      "Rounding          0.00",
      "TOTAL            60.00",
    ]
  })
}

test "a resource's text can't control the terminal" with scenarios {
  with_tool(() => {
    input = "~C|R##||\x1b[2J|~C|\x1b[31m|\x1b[1m|\x1b[1m|1|~D|R|\x1b[31m|"
    result = run_command("resources -", input: input)
    expect has_row(result, "Other 1.00") and not result.stdout.has('\x1b')
  })
}

test "no resource is listed for a job that has no total" with scenarios {
  with_tool(() => {
    result = run_on("resources job.bc3", faulty_roof)
    expect result.exit_code == 1 and result.stderr == missing_mortar
    expect result.stdout.lines() == [
      "Resources for R: Job",
      "",
      "Summary",
      "Description  Amount",
      "TOTAL             ?",
      "",
      "NOT PRICED: each figure shown as ? depends on an error in the file.",
    ]
  })
}

test "a summary with no total keeps the currency and the remark on overheads" with scenarios {
  with_tool(() => {
    result = run_command("resources -", input: `~K|\2\2\3\2\2\2\2\EUR\|3\13|~C|R##|~D|R|R|`)
    expect rows_of(result.stdout)[3..] == [
      "TOTAL (EUR) ?",
      "The total leaves out the overheads, profit, discount and VAT that the file declares.",
      "NOT PRICED: each figure shown as ? depends on an error in the file.",
    ]
  })
}

test "the whole job's resources come with the bill's messages and exit code" with scenarios {
  with_tool(() => {
    input = each(
      "~C|A|||1|",
      "~C|A##|\n~C|B##|",
      "~C|A##|",
      "~K|x|~C|A##|||1|",
      "~C|R##|~C|A|||2|~D|R|A|\n~G|A|a.png|\n~C|S#|",
      "~C|R##|~C|A|||2|~D|R|A|\n~C|B|~D|B|B|",
    )
    (billed, listed) =
      (run_command("bill -", input: input), run_command("resources -", input: input))
    expect listed.stderr == billed.stderr and listed.stderr != ""
    expect listed.exit_code == billed.exit_code
    expect listed.stdout.is_empty() == billed.stdout.is_empty()
  })
}

test "a chapter's list covers one of it, however often the job uses it" with scenarios {
  with_tool(() => {
    result = run_on("resources job.bc3 {each("H#", "H")}", two_houses)
    expect result.exit_code == 0 and result.stderr == two_houses_warnings
    expect result.stdout.lines() == [
      "Resources for H: House",
      "",
      "Labor",
      "Code  Unit  Description  Quantity  Price    Amount",
      "MO    h     Mason          95.000  20.00  1,900.00",
      "            Total                         1,900.00",
      "",
      "Materials",
      "Code  Unit  Description  Quantity  Price    Amount",
      "P     u     Block         900.000   2.00  1,800.00",
      "            Total                         1,800.00",
      "",
      "Other",
      "Code  Unit  Description  Quantity   Price  Amount",
      "SKIP  u     Skip            0.000  100.00    0.00",
      "            Total                            0.00",
      "",
      "Summary",
      "Description       Amount",
      "Labor           1,900.00",
      "Machinery           0.00",
      "Materials       1,800.00",
      "Other               0.00",
      "Percentages       265.36",
      "Indirect costs    388.00",
      "Rounding            0.00",
      "TOTAL           4,353.36",
    ]
  })
}

test "a sound chapter of a faulty file gets its list" with scenarios {
  with_tool(() => {
    result = run_on("resources job.bc3 1", faulty_roof)
    expect result.exit_code == 1 and result.stderr == missing_mortar
    expect result.stdout.lines() == [
      "Resources for 1: Walls",
      "",
      "Labor",
      "Code  Unit  Description  Quantity  Price  Amount",
      "MO    h     Mason           5.000  20.00  100.00",
      "            Total                         100.00",
      "",
      "Summary",
      "Description     Amount",
      "Labor           100.00",
      "Machinery         0.00",
      "Materials         0.00",
      "Other             0.00",
      "Percentages       0.00",
      "Indirect costs    0.00",
      "Rounding          0.00",
      "TOTAL           100.00",
    ]
  })
}

test "only a chapter's resources can be asked for" with scenarios {
  with_tool(() => {
    // A message quotes a code that isn't a plain word.
    (code, quoted) =
      each(("WALL", "WALL"), ("WALL#", `"WALL#"`), ("MASON", "MASON"), ("%W", `"%W"`))
    expect run_on("resources job.bc3 {code}", two_houses) == CommandResult {
      exit_code: 2,
      stderr: two_houses_warnings + "bc3: no chapter has the code {quoted}\n",
    }
  })
}

test "a chapter's list needs no root, and the root's code is a chapter's" with scenarios {
  with_tool(() => {
    (records, code) = each(("", "C"), ("~C|A##|~C|B##|", "C"), ("~C|A##|~C|B##|~D|B|C|", "B##"))
    result = run_command("resources - {code}", input: "~C|C#|~C|P|||2|~D|C|P|" + records)
    expect result.exit_code == 0 and result.stderr == ""
    expect has_row(result, "P 1.000 2.00 2.00") and has_row(result, "TOTAL 2.00")
  })
}

test "a chapter with no lines is its own resource, if it has a price" with scenarios {
  with_tool(() => {
    priced = run_on("resources job.bc3 S", two_houses)
    expect has_row(priced, "S Site works 1.000 500.00 500.00") and has_row(priced, "Rounding 0.00")

    unpriced = run_command("resources - S", input: "~C|S#|")
    expect unpriced.exit_code == 1 and has_row(unpriced, "TOTAL ?")
    expect unpriced.stderr == "-:1: error: S has neither a price nor a decomposition\n"
  })
}
