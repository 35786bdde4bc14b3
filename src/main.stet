// The command line, and all of the program's input and output.
import cli
import io
import printf
import ./audit
import ./bill
import ./budget { Id }
import ./estimate { Estimate }
import ./expansion
import ./problems { Problems, Unreadable }
import ./resources
import ./takeoff

// Prices a FIEBDC-3 (BC3) construction budget. A FILE of - is standard input.
type Command =
  | bill(file: cli.FileOrDash)                       // print the bill of quantities
  | expand(file: cli.FileOrDash, code: Text)         // show how a concept's price arose
  | measure(file: cli.FileOrDash, code: Text)        // show how an item's quantities arose
  | resources(file: cli.FileOrDash, chapter: Text?)  // list the labor, machines and materials

Command is cli.Cli

const faulty_budget: u8 = 1
const bad_request: u8 = 2
const lost_output: u8 = 3

fn Command.input(self) -> cli.FileOrDash {
  match self {
    :bill(file) | :expand(file, _) | :measure(file, _) | :resources(file, _) => file
  }
}

fn report_for(command: Command, bytes: [u8], edit problems: Problems) -> Text {
  estimate = Estimate.read(bytes, edit problems)
  match command {
    :bill(_) => bill.text(estimate, edit problems)
    :expand(_, code) => expansion.text(estimate, find(estimate, code), edit problems)
    :measure(_, code) => takeoff.text(estimate.budget, find(estimate, code))
    :resources(_, none) => resources.text(estimate, bill.whole_job(estimate, edit problems).0)
    :resources(_, some(code)) =>
      resources.text(estimate, find_chapter(estimate, code, edit problems))
  }
}

// `sought` is "concept" or "chapter".
data UnknownCode { sought: Text, code: Text }

fn find(estimate: Estimate, code: Str) -> Id {
  estimate.budget.find(code) else fail UnknownCode { sought: "concept", code }
}

fn find_chapter(estimate: Estimate, code: Str, edit problems: Problems) -> Id {
  id = find(estimate, code)
  chapter = estimate.budget.concepts[id]
  if not chapter.is_chapter() { fail UnknownCode { sought: "chapter", code } }
  audit.require_price(chapter, edit problems)
  id
}

fn print_problems(file: cli.FileOrDash, problems: Problems) {
  for message in problems.messages() {
    io.print_error(printf.replace_control_chars("{file.text()}:{message}"))
  }
}

fn main() -> u8 {
  command = cli.read<Command>("bc3") catch e { return cli.report(e) }
  file = command.input()
  bytes = io.reader_or_stdin(file.path()).read_all() catch e {
    return io.report(bad_request, "bc3: {e}")
  }

  var problems = Problems()
  report = report_for(command, bytes, edit problems) catch e {
    match e {
      Unreadable(fault) => problems.error(fault.line, fault.message)
      UnknownCode(unknown) => {
        // A record that was skipped or damaged may be why the code is unknown.
        print_problems(file, problems)
        return io.report(bad_request, "bc3: no {unknown.sought} has the code {unknown.code}")
      }
    }

    ""
  }

  // The problems come first, so that they're seen even if the report is piped to `head`.
  print_problems(file, problems)
  io.with_stdout(add => add(report)) catch e {
    return io.report(lost_output, "bc3: the output is incomplete: {e}")
  }

  if problems.has_errors() { faulty_budget } else { 0 }
}
