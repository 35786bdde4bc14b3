// What's wrong with a file, and where.

// An error is a fault in the file. A warning is about something that was skipped or looks odd.
pub type Severity = error | warning

pub data Problem { severity: Severity, line: Int, message: Text }

pub type Problems { found: List<Problem> = [] }

pub fn Problems.new() -> Problems { Problems {} }

pub fn Problems.error(edit self, line: Int, message: Str) {
  @found.push(Problem { severity: :error, line, message })
}

pub fn Problems.warn(edit self, line: Int, message: Str) {
  // The exit code depends on `has_errors`, which a warning mustn't change.
  claim @has_errors() == (old self).has_errors()

  @found.push(Problem { severity: :warning, line, message })
}

pub fn Problems.has_errors(self) -> Bool { @found.any(problem => problem.severity is :error) }

// The problems in the order of the file, each as "12: error: …".
pub fn Problems.messages(self) -> List<Text> {
  @found.sorted_by(problem => problem.line).map(problem => problem.text())
}

pub fn Problem.text(self) -> Text { "{@line}: {@severity.name}: {@message}" }

// A fault that leaves nothing in the file that can be priced.
pub data Unreadable { line: Int, message: Text }

test "problems are listed by line, and a warning isn't an error" {
  var problems = Problems()
  problems.warn(7, "odd")
  expect not problems.has_errors()

  problems.error(2, "wrong")
  expect problems.has_errors() and problems.messages() == ["2: error: wrong", "7: warning: odd"]
}
