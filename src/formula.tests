import ./helpers { number }

fn value(formula: Str) -> Text {
  Formula.read(formula).evaluate([number("2"), number("3"), number("0.5"), none], 2).text()
}

test "operators have their usual precedence" {
  expect value("a + B*c - 1") == "2.50" and value("(a+b) / -c") == "-10.00"
  expect value("12/a/b") == "2.00" and value("10-a-b") == "5.00"
  expect value("-a^2") == "-4.00" and value("a^b^2") == "512.00" and value("a^-2") == "0.25"
  expect value("+a*+b") == "6.00"
  expect value("p*10^7") == "31,415,926.00"
}

test "a formula is rounded only at its end" {
  expect value("1/3*3") == "1.00" and value("0.025/3*3") == "0.03" and value("2/3") == "0.67"
}

test "what can't be worked out exactly is refused" {
  expect value(each("", "a b", "(a", "a)", "a*", "cos(a)", "1,5", "1.2.3")) fails :malformed
  expect value("a*d") fails :empty_variable
  expect value(each("1/(a-2)", "0^-1", "1/(1/0)")) fails :division_by_zero
  expect value("a^c") fails :fractional_power
  expect value(each("9^9^9^9", "9^99999999999999999999")) fails :too_large
  expect value("(".repeat(5000) + "1" + ")".repeat(5000)) fails :too_large
  expect value(each("", "d+") + "(".repeat(5000)) fails :malformed
}

test "parentheses, signs and powers nest 200 deep, and no deeper" {
  (before, after) = each(("(", ")"), ("+", ""), ("1^", ""), ("0+1*(", ")*1"))
  expect value(before.repeat(199) + "1" + after.repeat(199)) == "1.00"

  too_deep = before.repeat(each(200, 5000)) + "1"
  deep = too_deep + after.repeat(too_deep.count("("))
  expect value(deep) fails :too_large
  expect value(deep + "+d") fails :too_large
  expect value("d+" + deep) fails :empty_variable
  expect value("1/0+" + deep) fails :division_by_zero
}

test "a formula may be of any length, if it doesn't nest" {
  expect value("-(1)+".repeat(5000) + "1*".repeat(5000) + "a") == "-4,998.00"
}

test "a formula has variables just when one of its whole names is a, b, c or d" {
  expect Formula.read(each("a", "2*D", "1/0+c", "A=4", "= 2b", "x_a")).has_variables
  expect not Formula.read(each("5*4", "p", "abs(4)", "ab", "día", "2\u{a0}a")).has_variables
}

table Piece | text: Str {
  a         | "a"
  d         | "d"
  zero      | "0"
  nine      | "9"
  half      | ".5"
  plus      | "+"
  minus     | "-"
  times     | "*"
  over      | "/"
  power     | "^"
  open      | "("
  close     | ")"
}

test "any formula gives a value or a fault" (pieces: List<Piece>) {
  _ = value(pieces.map(piece => piece.text).join("")) catch _ { "" }
}

// Decides by rewriting, where x stands for any operand, so it shares nothing with the code.
fn is_arithmetic(tokens: [Text]) -> Bool {
  var shape = tokens.map(token => if token is "a" | "d" | "0" { "x" } else { token }).join("")
  loop {
    shorter = shape.replace("(x)", "x").replace("x/x", "x").replace("x-x", "x")
    if shorter != shape {
      shape = shorter
    } else if shape.starts_with("-") or ["(-", "/-", "--"].any(sign => shape.contains(sign)) {
      shape = shape.trim_prefix("-").replace("(-", "(").replace("/-", "/").replace("--", "-")
    } else {
      return shape == "x"
    }
  }
}

// `d` is empty and `/ 0` has no value, so another fault often comes before the malformed part.
test "any formula of up to five tokens is malformed just when it isn't arithmetic" {
  alphabet: List<Text> = ["a", "d", "0", "-", "/", "(", ")", "="]
  size = each(0..=5)
  for number in 0..alphabet.size.pow(size) {
    tokens = List.filled_by(size, at => alphabet[number / alphabet.size.pow(at) % alphabet.size])
    formula = tokens.join(" ")
    outcome = value(formula) catch fault { "{fault.name}" }
    expect (formula, outcome == "malformed") == (formula, not is_arithmetic(tokens))
  }
}
