// The command line, and all of the program's input and output.
import cli
import io
import printf
import ./audit
import ./bill
import ./budget { Id }
import ./estimate { Estimate }
import ./expansion
import ./job
import ./problems { Problems, Unreadable }
import ./quoting { BadQuote, Quote }
import ./resources
import ./takeoff

// Prices a FIEBDC-3 (BC3) construction budget. A FILE of - is standard input.
type Command =
  | bill(file: cli.FileOrDash, Prices)                // print the bill of quantities
  | expand(file: cli.FileOrDash, code: Text, Prices)  // show how a concept's price arose
  | measure(file: cli.FileOrDash, code: Text)         // show how an item's quantities arose
  // list the labor, machines and materials
  | resources(file: cli.FileOrDash, chapter: Text?, Prices)

data Prices {
  quotes: List<cli.AnyText>,  // use PRICE in place of what the file makes CODE cost
}

Command is cli.Cli
Prices is cli.Cli { quotes as "--price CODE=PRICE" }

const faulty_budget: u8 = 1
const bad_request: u8 = 2
const lost_output: u8 = 3

fn Command.input(self) -> cli.FileOrDash {
  match self {
    :bill(file, _) | :expand(file, _, _) | :measure(file, _) | :resources(file, _, _) => file
  }
}

fn Command.quotes(self) -> List<Quote> {
  match self {
    :bill(_, prices) | :expand(_, _, prices) | :resources(_, _, prices) =>
      prices.quotes.map(quote => Quote.read(quote.text()))
    :measure(_, _) => []
  }
}

fn report_for(command: Command, quotes: [Quote], bytes: [u8], edit problems: Problems) -> Text {
  estimate = Estimate.read(bytes, edit problems, quotes)
  body_for(command, estimate, edit problems) + quoting.footer(estimate.budget, quotes)
}

fn body_for(command: Command, estimate: Estimate, edit problems: Problems) -> Text {
  match command {
    :bill(_, _) => bill.text(estimate, edit problems)
    :expand(_, code, _) => expansion.text(estimate, find(estimate, code), edit problems)
    :measure(_, code) => takeoff.text(estimate.budget, find(estimate, code))
    :resources(_, none, _) => resources.text(estimate, job.find(estimate, edit problems).root)
    :resources(_, some(code), _) =>
      resources.text(estimate, find_chapter(estimate, code, edit problems))
  }
}

// `sought` is "concept" or "chapter".
data UnknownCode { sought: Text, code: Text }

fn find(estimate: Estimate, code: Str) -> Id {
  estimate.budget.find(code) else fail UnknownCode { sought: "concept", code }
}

fn find_chapter(estimate: Estimate, code: Str, edit problems: Problems) -> Id {
  id = find(estimate, code)
  chapter = estimate.budget.concepts[id]
  if not chapter.is_chapter() { fail UnknownCode { sought: "chapter", code } }
  audit.require_price(chapter, edit problems)
  id
}

fn print_problems(file: cli.FileOrDash, problems: Problems) {
  for message in problems.messages() {
    io.print_error(printf.replace_control_chars("{file.text()}:{message}"))
  }
}

fn refuse(bad: BadQuote) -> u8 {
  reason: LogLine = match bad.fault {
    :no_equals => "it should be CODE=PRICE"
    :not_a_number => "its price should be a number, such as 120.50"
    :undefined => "no concept has that code"
    :not_a_cost => "a chapter, the root or a percentage can't be quoted"
    :repeated(main_code) => "{main_code} is already quoted"
  }

  io.report(bad_request, "bc3: can't use the quote {bad.text}, since {reason}")
}

fn main() -> u8 {
  command = cli.read<Command>("bc3") catch e { return cli.report(e) }
  quotes = command.quotes() catch bad { return refuse(bad) }
  file = command.input()
  bytes = io.reader_or_stdin(file.path()).read_all() catch e {
    return io.report(bad_request, "bc3: {e}")
  }

  var problems = Problems()
  report = report_for(command, quotes, bytes, edit problems) catch e {
    match e {
      Unreadable(fault) => problems.error(fault.line, fault.message)
      UnknownCode(unknown) => {
        // A record that was skipped or damaged may be why the code is unknown.
        print_problems(file, problems)
        return io.report(bad_request, "bc3: no {unknown.sought} has the code {unknown.code}")
      }
      BadQuote(bad) => {
        print_problems(file, problems)
        return refuse(bad)
      }
    }

    ""
  }

  // The problems come first, so that they're seen even if the report is piped to `head`.
  print_problems(file, problems)
  io.with_stdout(add => add(report)) catch e {
    return io.report(lost_output, "bc3: the output is incomplete: {e}")
  }

  if problems.has_errors() { faulty_budget } else { 0 }
}
