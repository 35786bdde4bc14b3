// --price, with each report that takes it.
import server/scenarios { CommandResult, run_command }
import /src/main { clean_report, has_row, run_on, with_tool }

const walls_and_doors: List<Str> = [
  `~K|\2\2\3\2\2\2\2\EUR\|3|`,
  `~C|R##||Job|`,
  `~C|1#||Walls|`,
  `~C|WALL|m2|Brick wall|24.00|`,
  `~C|MIX|m3|Mortar|70.00|`,
  `~C|DOOR|u|Door|200|`,
  `~C|MO1|h|Mason|20||1|`,
  `~C|BRICK|u|Brick|0.20||3|`,
  `~C|CEM\C32|t|Cement|100||3|`,
  `~C|MO%|%|Tools|`,
  `~C|TILE|m2|Tile|15||3|`,
  `~D|R|1\1\1\|`,
  `~D|1|WALL\1\10\DOOR\1\2\|`,
  `~D|WALL|MO1\1\0.5\BRICK\1\50\MIX\1\0.05\MO%\1\0.05\|`,
  `~D|MIX|MO1\1\2\CEM\1\0.3\|`,
]

test "a bill uses its quotes, and lists them in order by their main codes" with scenarios {
  with_tool(() => {
    result = run_on("bill job.bc3 --price DOOR=180 --price C32=120.50", walls_and_doors)
    expect result == clean_report([
      "Bill of quantities for R: Job",
      "",
      "Chapter 1: Walls",
      "Code  Unit  Description  Quantity   Price  Amount",
      "WALL  m2    Brick wall     10.000   25.04  250.40",
      "DOOR  u     Door            2.000  185.40  370.80",
      "            Total of 1                     621.20",
      "",
      "Summary",
      "Code  Unit  Description  Quantity   Price  Amount",
      "1           Walls           1.000  621.20  621.20",
      "            TOTAL (EUR)                    621.20",
      "",
      "The items' prices include 3% of indirect costs.",
      "",
      "Quoted price: DOOR at 180",
      "Quoted price: CEM at 120.50",
    ])
  })
}

test "an expansion's prices and percentages follow a quote" with scenarios {
  with_tool(() => {
    result = run_on("expand job.bc3 WALL --price MO1=22", walls_and_doors)
    expect result == clean_report([
      "Price of WALL: Brick wall",
      "Code   Unit  Description                              Quantity  Price  Amount",
      "MO1    h     Mason                                       0.500  22.00   11.00",
      "BRICK  u     Brick                                      50.000   0.20   10.00",
      "MIX    m3    Mortar                                      0.050  74.00    3.70",
      "MO%    %     Tools                                      5.000%  11.00    0.55",
      "             (of the lines above that begin with MO)",
      "             Sum                                                        25.25",
      "             Indirect costs                                 3%  25.25    0.76",
      "             Price per m2 in a chapter                                  26.01",
      "",
      "Price of MIX: Mortar",
      "Code  Unit  Description                    Quantity   Price  Amount",
      "MO1   h     Mason                             2.000   22.00   44.00",
      "CEM   t     Cement                            0.300  100.00   30.00",
      "            Sum                                               74.00",
      "            Price per m3 as an ingredient                     74.00",
      "",
      "Quoted price: MO1 at 22",
    ])
  })
}

test "a quote is rounded as a stated price is" with scenarios {
  with_tool(() => {
    file: List<Str> = [
      `~K||10|3\2\\3\3\\2\2\4\2\2\2\2\2\EUR\|`,
      `~C|R##||Job|`,
      `~C|1#||Walls|`,
      `~C|WALL|m2|Brick wall||`,
      `~C|2#||Spares|`,
      `~C|BRICK|u|Brick|0.20||3|`,
      `~D|R|1\1\1\2\1\1\|`,
      `~D|1|WALL\1\10\|`,
      `~D|2|BRICK\1\100\|`,
      `~D|WALL|BRICK\1\50\|`,
    ]
    result = run_on("resources job.bc3 --price BRICK=0.18465", file)
    expect result == clean_report([
      "Resources for R: Job",
      "",
      "Materials",
      "Code   Unit  Description  Quantity   Price  Amount",
      "BRICK  u     Brick         600.000  0.1847  110.82",
      "             Total                          110.82",
      "",
      "Summary",
      "Description     Amount",
      "Labor             0.00",
      "Machinery         0.00",
      "Materials       110.82",
      "Other             0.00",
      "Percentages       0.00",
      "Indirect costs   11.20",
      "Rounding         -0.42",
      "TOTAL (EUR)     121.60",
      "",
      "Quoted price: BRICK at 0.18465",
    ])
  })
}

test "a quote may fill an empty price, be 0 or negative, or go unused" with scenarios {
  with_tool(() => {
    file: List<Str> = [
      `~K|\2\2\3\2\2\2\2\EUR\|0\13\6\\21|`,
      `~C|R##||Job|`,
      `~C|PIPE=20|m|Pipe||`,
      `~C|SKIP|u|Skip|90|`,
      `~C|SCRAP|t|Scrap sold|-100|`,
      `~C|TILE|m2|Tile|15|`,
      `~D|R|PIPE=20\1\12\SKIP\1\1\SCRAP\1\0.5\|`,
    ]
    result = run_on(
      "bill job.bc3 --price PIPE=20=7.5 --price SKIP=0 --price SCRAP=-120.005 --price TILE=9",
      file,
    )
    expect result == clean_report([
      "Bill of quantities for R: Job",
      "",
      "Summary",
      "Code     Unit  Description  Quantity    Price  Amount",
      "PIPE=20  m     Pipe           12.000     7.50   90.00",
      "SKIP     u     Skip            1.000     0.00    0.00",
      "SCRAP    t     Scrap sold      0.500  -120.01  -60.01",
      "               TOTAL (EUR)                      29.99",
      "",
      "The total leaves out the overheads, profit, discount and VAT that the file declares.",
      "",
      "Quoted price: PIPE=20 at 7.5",
      "Quoted price: SKIP at 0",
      "Quoted price: SCRAP at -120.005",
      "Quoted price: TILE at 9",
    ])
  })
}

test "a quoted item is a resource, and needs none of its parts" with scenarios {
  with_tool(() => {
    result = run_on("resources job.bc3 --price MIX=80", walls_and_doors)
    expect has_row(result, "MIX m3 Mortar 0.500 80.00 40.00") and not result.stdout.contains("CEM")
    expect has_row(result, "MO1 h Mason 5.000 20.00 100.00") and has_row(result, "Rounding 0.00")
  })
}

test "a quote prices an item with a missing reference, which is still an error" with scenarios {
  with_tool(() => {
    result = run_on("resources job.bc3 --price W=30", [
      `~K||10|`,
      `~C|R##||Job|`,
      `~C|W|m2|Wall||`,
      `~C|MO|h|Mason|20||1|`,
      `~D|R|W\1\10\MO\1\4\|`,
      `~D|W|MO\1\0.5\MORT\1\0.1\|`,
    ])
    expect result.exit_code == 1
    expect result.stdout.lines() == [
      "Resources for R: Job",
      "",
      "Labor",
      "Code  Unit  Description  Quantity  Price  Amount",
      "MO    h     Mason           4.000  20.00   80.00",
      "            Total                          80.00",
      "",
      "Other",
      "Code  Unit  Description  Quantity  Price  Amount",
      "W     m2    Wall           10.000  30.00  300.00",
      "            Total                         300.00",
      "",
      "Summary",
      "Description     Amount",
      "Labor            80.00",
      "Machinery         0.00",
      "Materials         0.00",
      "Other           300.00",
      "Percentages       0.00",
      "Indirect costs   38.00",
      "Rounding          0.00",
      "TOTAL           418.00",
      "",
      "Quoted price: W at 30",
    ]
    expect result.stderr
      == "job.bc3:6: error: missing reference: W uses \"MORT\", which isn't defined\n"
  })
}

test "a quote leaves the expansions of the item's parts as they were" with scenarios {
  with_tool(() => {
    command = "expand job.bc3 {each("MIX", "BRICK")}"
    expect run_on("{command} --price WALL=30", walls_and_doors).stdout
      == run_on(command, walls_and_doors).stdout + "\nQuoted price: WALL at 30\n"
  })
}

test "every report ends with its quotes, even one that has no figures" with scenarios {
  with_tool(() => {
    command =
      each("bill -", "resources -", "resources - C", "expand - R", "expand - A", "expand - %")
    file = "~C|R##|~C|C#|||0|~C|A|~C|%|~D|R|A|" + each("", "~Y|R|Z|")
    result = run_command("{command} --price A=+01200.", input: file)
    expect result.stdout.ends_with("\n\nQuoted price: A at +01200.\n")
  })
}

test "a quote's line is never wrapped, and can't control the terminal" with scenarios {
  with_tool(() => {
    long = "X".repeat(100)
    file = "~C|R##|||0|~C|-{long}|~C|A\x1b[2J\\B|"
    result = run_command("bill - --price B=1 --price -{long}=-2", input: file)
    expect result.stdout.ends_with("[2J at 1\nQuoted price: -{long} at -2\n")
    expect not result.stdout.contains("\x1b")
  })
}

test "a bad quote gets a message that names it, and no report" with scenarios {
  with_tool(() => {
    command = each("bill job.bc3", "expand job.bc3 WALL", "resources job.bc3")
    (quote, message) = each(
      ("CEM", "CEM, since it should be CODE=PRICE"),
      ("CEM=", `"CEM=", since its price should be a number, such as 120.50`),
      ("CEM=120,50", `"CEM=120,50", since its price should be a number, such as 120.50`),
      ("SAND=18", `"SAND=18", since no concept has that code`),
      ("MO%=3", `"MO%=3", since a chapter, the root or a percentage can't be quoted`),
      ("CEM=110 --price CEM=110", `"CEM=110", since "CEM" is already quoted`),
      ("CEM=110 --price C32=120", `"C32=120", since "CEM" is already quoted`),
    )
    expect run_on("{command} --price {quote}", walls_and_doors)
      == CommandResult { exit_code: 2, stderr: "bc3: can't use the quote {message}\n" }
  })
}

test "a quote's unknown code comes after the file's problems, which may explain it" with scenarios {
  with_tool(() => {
    file = "~C|R##|||9|~C|A|~D|R|A|\n~B|A|NEW|\n~C|S|~D|S|S|"
    result = run_command("bill - --price NEW=1 --price A=2", input: file)
    expect result.exit_code == 2 and result.stdout == ""
    expect result.stderr.lines() == [
      "-:2: warning: skipped an unsupported ~B record",
      "-:3: error: circular reference: S -> S",
      `bc3: can't use the quote "NEW=1", since no concept has that code`,
    ]
  })
}

test "even a refused quote stops stated prices being compared with their lines" with scenarios {
  with_tool(() => {
    expect run_on("bill job.bc3 --price Z=1", [`~C|R##|||9|~C|A|||2|~D|R|A|`]) == CommandResult {
      exit_code: 2,
      stderr: "bc3: can't use the quote \"Z=1\", since no concept has that code\n",
    }
  })
}

test "measure takes no quote" with scenarios {
  with_tool(() => {
    expect run_command("measure garage.bc3 MURO --price MURO=1")
      == CommandResult { exit_code: 2, stderr: "bc3: unknown option --price (see --help)\n" }
  })
}
