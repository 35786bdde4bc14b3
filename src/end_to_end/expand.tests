// The expansion of a price.
import server/scenarios { CommandResult, run_command }
import /src/helpers { rows_of }
import /src/main { has_row, run_on, with_tool }

const garage_wall: Str = embed "../../test/garage.wall.txt"

test "a price is expanded down to its simple parts" with scenarios {
  with_tool(() => {
    expect run_command("expand garage.bc3 MURO") == CommandResult { stdout: garage_wall }
    whole = run_command("expand garage.bc3 GARAJE##")
    expect whole.stdout.contains(garage_wall) and has_row(whole, "Total 2,242.99")
    expect has_row(whole, "Stated price 640") and has_row(whole, "Price per u in a chapter 659.20")
  })
}

test "a concept with two roles shows both prices, once" with scenarios {
  with_tool(() => {
    input = `~K||10|~C|R##|~C|A|~C|B|~C|C|||5|~D|R|A\\\B|~D|A|B|~D|B|C|`
    result = run_command("expand - R", input: input)
    expect result.stdout.count("Price of B") == 1
    expect has_row(result, "Price as an ingredient 5.00")
      and has_row(result, "Price in a chapter 5.50")
  })
}

test "an expansion shows each rounding between a sum and the prices that are used" with scenarios {
  with_tool(() => {
    input = `~K|2\2\2\3\4\2\3\2\EUR\|3|~C|R##|~C|A|~C|B|||1.111|~C|C|`
      + `~D|R|A\\1000\C|~D|C|A\\1000|~D|A|B\\1.111|`
    expect rows_of(run_command("expand - A", input: input).stdout)[2..] == [
      "B 1.111 1.111 1.2343",
      "Sum 1.2343",
      "Direct cost 1.23",
      "Price as an ingredient 1.230",
      "Indirect costs 3% 1.23 0.0369",
      "Price in a chapter 1.267",
    ]
    expect has_row(run_command("bill -", input: input), "A 1,000.000 1.267 1,267.00")
    expect has_row(run_command("expand - C", input: input), "A 1,000.000 1.230 1,230.0000")
  })
}

test "an ingredient's expansion shows the rounding of its sum" with scenarios {
  with_tool(() => {
    input = `~K|2\2\2\3\4\3\2\2\EUR\|~C|P|~C|A|~C|B|||0.1|~D|P|A|~D|A|B\\12.349|`
    expect rows_of(run_command("expand - A", input: input).stdout)[3..]
      == ["Sum 1.2349", "Direct cost 1.235", "Price as an ingredient 1.24"]
  })
}

test "a stated price is checked against the direct cost that's shown" with scenarios {
  with_tool(() => {
    result = run_on("expand job.bc3 W", [
      `~K|2\2\2\3\3\3\2\2\EUR\|3|`,
      `~C|R##||Job|`,
      `~C|W|m2|Wall|9.55|`,
      `~C|A|u|Block|2|`,
      `~D|R|W\1\1\|`,
      `~D|W|A\1\4.777\|`,
      `~T|W|Laid dry.|`,
    ])
    expect result.exit_code == 0
    expect result.stdout.lines() == [
      "Price of W: Wall",
      "Laid dry.",
      "",
      "Code  Unit  Description                Quantity  Price  Amount",
      "A     u     Block                         4.777   2.00   9.554",
      "            Sum                                          9.554",
      "            Indirect costs                   3%  9.554   0.287",
      "            Price per m2 in a chapter                     9.84",
    ]
    expect result.stderr
      == "job.bc3:3: warning: W states a price of 9.55, but its lines give 9.554, which is used\n"
  })
}

test "an expansion shows defaults and unknown figures, and goes on past them" with scenarios {
  with_tool(() => {
    input = `~C|A|~C|B|~C|C|||5|~C|%|~D|A|NOWHERE\\\C\2\\B\1.0\3\%|~D|B|C|`
    expect rows_of(run_command("expand - A", input: input).stdout) == [
      "Price of A",
      "Code Unit Description Quantity Price Amount",
      "NOWHERE (not defined) 1.000 ? ?",
      "C 2.000 5.00 10.00",
      "(yield 1 × factor 2)",
      "B 3.000 5.00 15.00",
      "% ? ? ?",
      "(of all the lines above)",
      "Sum ?",
      "Price in a chapter ?",
      "Price of B",
      "Code Unit Description Quantity Price Amount",
      "C 1.000 5.00 5.00",
      "Sum 5.00",
      "Price as an ingredient 5.00",
    ]
  })
}

test "expanding what has no price says so" with scenarios {
  with_tool(() => {
    expect run_command("expand garage.bc3 NADA")
      == CommandResult { exit_code: 2, stderr: "bc3: no concept has the code NADA\n" }
    expect run_command("expand garage.bc3 MO%AUX").stdout.contains("no price of its own")

    result = run_command("expand - A", input: each("~C|A|", "~C|A|||5|~D|A|B|"))
    expect result.exit_code == 1 and has_row(result, "Price in a chapter ?")
    expect run_command("expand - A", input: "~V|\n~C|A|").stderr
      == "-:2: error: A has neither a price nor a decomposition\n"
  })
}
