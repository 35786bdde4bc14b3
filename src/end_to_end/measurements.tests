// Measurement sheets, as `measure` shows them and as the bill uses them.
import server/scenarios { CommandResult, run_command }
import /src/helpers { rows_of }
import /src/main { has_row, run_on, with_tool }

const garage_sheet: Str = embed "../../test/garage.sheet.txt"
const is_malformed = "can't be worked out, since it isn't plain arithmetic on a, b, c, d and p"

test "a sheet is shown for an item or its chapter" with scenarios {
  with_tool(() => {
    expect run_command("measure garage.bc3 {each("MURO", "02")}")
      == CommandResult { stdout: garage_sheet }
    expect run_command("measure garage.bc3 PUERTA").stdout == "PUERTA has no measurements.\n"
  })
}

test "a sheet shows its subtotals, and a total that isn't its own" with scenarios {
  with_tool(() => {
    rows = `\\1\\\\1\\\\\\\\2\\\\1\\\\\\2\\\\\\3\a^0.5\2`
    result = run_command("measure - A", input: `~C|R##|~C|A|||1|~D|R|A|~M|R\A||4.41|` + rows + "|")
    expect has_row(result, "Subtotal 1.00") and has_row(result, "Subtotal 2.00")
    expect has_row(result, "Running total 3.00") and has_row(result, "Formula: a^0.5 2.00 ?")
    expect has_row(result, "Total, as stated 4.41")
  })
}

test "a chapter's sheets are all shown, with their comments and faults in place" with scenarios {
  with_tool(() => {
    input = `~C|R##|~C|A|||1|~C|B|||1|~C|C|||1|~D|R|A\\\B\\\C|`
      + `~M|R\B||4|~M|R\C|||\North\\\\\\Wall\2\3\\\9\Odd\1|`
    sheet_of_c: List<Text> = [
      "Measurement of C, line 3 of R",
      "Comment Count Length Width Height Partial Total",
      "North",
      "Wall 2.00 3.00 6.00",
      "(unreadable) Odd 1.00 ?",
      "Total ?",
    ]
    expect rows_of(run_command("measure - C", input: input).stdout) == sheet_of_c
    expect rows_of(run_command("measure - R", input: input).stdout)[2..]
      == ["(stated with no rows) 4.00", "Total 4.00"] + sheet_of_c
  })
}

test "a plate whose thickness rounds to zero weighs nothing, with a warning" with scenarios {
  with_tool(() => {
    result = run_on("bill job.bc3", [
      `~C|R##||Job|`,
      `~C|A|kg|Steel|2|`,
      `~D|R|A\1\\|`,
      `~M|R\A|1\||\Bars\10\\\\`,
      `\Plate\7850\2\1\0.004\|`,
    ])
    expect result.exit_code == 0
    expect result.stdout.lines() == [
      "Bill of quantities for R: Job",
      "",
      "Summary",
      "Code  Unit  Description  Quantity  Price  Amount",
      "A     kg    Steel          10.000   2.00   20.00",
      "            TOTAL                          20.00",
    ]
    expect result.stderr
      == "job.bc3:5: warning: a row that measures A rounds 0.004 to zero, "
        + "so check its units, and the decimals that ~K declares\n"
  })
}

test "a formula takes rounded figures and outlasts a subtotal, and kind 0 is plain" with scenarios {
  with_tool(() => {
    lines = [
      `~C|R##||Job|`,
      `~C|A|m2|Wall|5|`,
      `~D|R|A\1\\|`,
      `~M|R\A|1\||0\Side\2\3\\\`,
      `3\a*b/2\10\1.255\\\`,
      `1\North\\\\\`,
      `\Gable\3\2\\\|`,
    ]
    result = run_on("measure job.bc3 A", lines)
    expect result.exit_code == 0 and result.stderr == ""
    expect result.stdout.lines() == [
      "Measurement of A, line 1 of R",
      "Comment         Count  Length  Width  Height  Partial  Total",
      "Side             2.00    3.00                    6.00",
      "Formula: a*b/2  10.00    1.26                    6.30",
      "Subtotal North                                         12.30",
      "Gable            3.00    2.00                    3.00",
      "Total                                                  15.30",
    ]
  })
}

test "a formula carries on into a ~N, on a line that ~Y has added" with scenarios {
  with_tool(() => {
    result = run_on("measure job.bc3 W", [
      `~C|R##||Job|`,
      `~C|W|m2|Wall|5|`,
      `~C|DOOR|u|Door|200|`,
      `~D|R|W\1\7\DOOR\1\1\|`,
      `~Y|R|W\1\\|`,
      `~M|R\W|3\||3\a*b/2\\\\\`,
      `\North gable\3\4\0.3\\`,
      `1\North\\\\\|`,
      `~N|R\W|3\||\South gable\2\5\\\`,
      `2\Both\\\\\|`,
    ])
    expect result.exit_code == 0 and result.stderr == ""
    expect result.stdout.lines() == [
      "Measurement of W, line 3 of R",
      "Comment             Count  Length  Width  Height  Partial  Total",
      "Formula: a*b/2",
      "North gable          3.00    4.00   0.30             6.00",
      "Subtotal North                                              6.00",
      "South gable          2.00    5.00                    5.00",
      "Running total Both                                         11.00",
      "Total                                                      11.00",
    ]
  })
}

test "a row whose figures give way to an earlier 5*4 gets a warning" with scenarios {
  with_tool(() => {
    result =
      run_on("bill job.bc3", [`~C|R##|~C|A|||1|~D|R|A|`, `~M|R\A|||3\5*4\\\\\`, `\Side\2\3\\\|`])
    expect result.exit_code == 0 and has_row(result, "TOTAL 40.00")
    expect result.stderr
      == "job.bc3:3: warning: a row that measures A inherits the formula on line 2, "
        + "which uses none of its figures, so check that the formula is meant to carry on\n"
  })
}

test "a formula that no row takes counts as nothing, with a warning" with scenarios {
  with_tool(() => {
    file: List<Str> = [
      `~C|R##||Job|`,
      `~C|W|m2|Floor|5|`,
      `~D|R|W\1\\|`,
      `~M|R\W|||`,
      `3\a*b/2\\\\\`,
      `\Gable\3\4\\\`,
      `3\4*2.5+d\\\\\|`,
    ]
    result = run_on("measure job.bc3 W", file)
    expect result.stdout.lines() == [
      "Measurement of W, line 1 of R",
      "Comment           Count  Length  Width  Height  Partial  Total",
      "Formula: a*b/2",
      "Gable              3.00    4.00                    6.00",
      "Formula: 4*2.5+d",
      "Total                                                     6.00",
    ]
    expect result.exit_code == 0
    expect result.stderr
      == "job.bc3:7: warning: a formula for W counts as nothing, since no row with figures takes it\n"
  })
}

test "a malformed formula that begins with a variable leaves no quantity" with scenarios {
  with_tool(() => {
    result = run_on("bill job.bc3", [
      `~C|R##||Job|`,
      `~C|W|m2|Floor|5|`,
      `~C|X|m2|Porch|7|`,
      `~C|Y|u|Door|200|`,
      `~D|R|W\1\\X\1\\Y\1\2\|`,
      `~M|R\W|||`,
      `\Hall\10\\\\`,
      `3\A=4*2.5\\\\\|`,
      `~M|R\X|||3\a deducir 2*3\\\\\|`,
    ])
    expect result.stdout.lines() == [
      "Bill of quantities for R: Job",
      "",
      "Summary",
      "Code  Unit  Description  Quantity   Price  Amount",
      "W     m2    Floor               ?    5.00       ?",
      "X     m2    Porch               ?    7.00       ?",
      "Y     u     Door            2.000  200.00  400.00",
      "            TOTAL                               ?",
      "",
      "NOT PRICED: each figure shown as ? depends on an error in the file.",
    ]
    expect result.exit_code == 1
    expect result.stderr.lines() == [
      "job.bc3:8: error: a formula for W {is_malformed}",
      "job.bc3:9: error: a formula for X {is_malformed}",
    ]
  })
}

test "a malformed formula that begins with a variable gives way to a stated total" with scenarios {
  with_tool(() => {
    result = run_on("bill job.bc3", [
      `~C|R##||Job|`,
      `~C|W|m2|Floor|5|`,
      `~D|R|W\1\\|`,
      `~M|R\W||20|`,
      `\Hall\10\\\\`,
      `3\A=4*2.5\\\\\|`,
    ])
    expect result.stdout.lines() == [
      "Bill of quantities for R: Job",
      "",
      "Summary",
      "Code  Unit  Description  Quantity  Price  Amount",
      "W     m2    Floor          20.000   5.00  100.00",
      "            TOTAL                         100.00",
    ]
    expect result.exit_code == 0
    expect result.stderr
      == "job.bc3:6: warning: a formula for W {is_malformed}, so the stated total is used\n"
  })
}

test "a malformed formula in a sheet that's replaced only gets a warning" with scenarios {
  with_tool(() => {
    result = run_on("bill job.bc3", [
      `~C|R##||Job|`,
      `~C|W|m2|Floor|5|`,
      `~D|R|W\1\\|`,
      `~M|R\W|||3\A=4*2.5\\\\\|`,
      `~M|R\W|||\Hall\2\6\\\|`,
    ])
    expect result.exit_code == 0
    expect result.stdout.lines() == [
      "Bill of quantities for R: Job",
      "",
      "Summary",
      "Code  Unit  Description  Quantity  Price  Amount",
      "W     m2    Floor          12.000   5.00   60.00",
      "            TOTAL                          60.00",
    ]
    expect result.stderr.lines() == [
      "job.bc3:4: warning: a formula in a sheet that isn't used {is_malformed}",
      "job.bc3:5: warning: this record replaces an earlier measurement of W",
    ]
  })
}

test "a formula that fails before its first variable doesn't count as nothing" with scenarios {
  with_tool(() => {
    result = run_on("bill job.bc3", [
      `~C|R##||Job|`,
      `~C|W|m2|Floor|5|`,
      `~D|R|W\1\\|`,
      `~M|R\W|||\Hall\10\\\\`,
      `3\1/0+a\\\\\|`,
    ])
    expect result.exit_code == 1
    expect result.stdout.lines() == [
      "Bill of quantities for R: Job",
      "",
      "Summary",
      "Code  Unit  Description  Quantity  Price  Amount",
      "W     m2    Floor               ?   5.00       ?",
      "            TOTAL                              ?",
      "",
      "NOT PRICED: each figure shown as ? depends on an error in the file.",
    ]
    expect result.stderr
      == "job.bc3:5: error: a formula for W can't be worked out, since it divides by zero\n"
  })
}
