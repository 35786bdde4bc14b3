// These tests run the real main on a simulated machine. So do those in end_to_end/, which have a
// file for each subject, and use the helpers here.

import server/scenarios { CommandResult, run_command, start_command, write_file }
import ./helpers { rows_of }

pub const garage: Str = embed "../examples/garage.bc3"
const garage_bill: Str = embed "../test/garage.bill.txt"
const wall: Str = embed "../examples/wall.bc3"
const readme: Str = embed "../README.md"

pub fn with_tool(scene: fn()) {
  scenarios.run(main, autostart: false, files: [("garage.bc3", garage)], scene)
}

// Saves the lines as job.bc3, and runs the command.
pub fn run_on(command: Str, lines: [Str], line_end: Str = "\n") -> CommandResult {
  write_file("job.bc3", lines.join(line_end) + line_end)
  run_command(command)
}

// A run that prints just these lines, with no message and exit code 0.
pub fn clean_report(lines: [Str]) -> CommandResult {
  CommandResult { stdout: lines.join("\n") + "\n" }
}

pub fn has_row(result: CommandResult, row: Str) -> Bool { rows_of(result.stdout).has(row) }

test "a bill is printed from a file or from standard input" with scenarios {
  with_tool(() => {
    expect run_command("bill garage.bc3") == CommandResult { stdout: garage_bill }
    expect run_command("bill -", input: garage) == CommandResult { stdout: garage_bill }
  })
}

test "README.md shows its first budget as it is, and the bill that's printed" with scenarios {
  with_tool(() => {
    result = run_command("bill -", input: wall)
    expect result.exit_code == 0 and result.stderr == ""

    unindented = readme.replace("\n    ", "\n")
    expect unindented.contains(wall) and unindented.contains(result.stdout)
  })
}

test "a file that can't be read, and a wrong command" with scenarios {
  with_tool(() => {
    expect run_command("bill x")
      == CommandResult { exit_code: 2, stderr: "bc3: \"x\": no such file or folder\n" }
    expect run_command("frobnicate").exit_code == 2
    expect run_command("--help").stdout.contains("usage")
  })
}

test "a reader that goes away ends the tool with 141" with scenarios {
  with_tool(() => {
    process = start_command("bill garage.bc3")
    process.close_output()
    expect process.wait_for_exit(1m) == 141
  })
}

// Changes some bytes of a valid file, and may cut it short.
test "a damaged file gets a total or an error" (changes: List<(u16, u8)>, end: u16?) {
  var input = copy garage.bytes
  for (position, byte) in changes.first_items(4) { input[Int(position) * 37 % input.size] = byte }
  if end is some(size) { input.truncate(Int(size) * 37 % input.size) }

  var problems = Problems()
  estimate = Estimate.read(input, edit problems) catch Unreadable(_) { return }
  report = bill.text(estimate, edit problems) catch Unreadable(_) { return }
  expect problems.has_errors() or not report.contains("NOT PRICED")
}
