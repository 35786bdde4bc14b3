// The formulas of measurement rows. They're worked out in exact fractions, and rounded once.
import big { Integer }
import scan { Scanner }
import ./number { Number }

pub table Fault    | reason: Str {
  malformed        | "it isn't plain arithmetic on a, b, c, d and p"
  empty_variable   | "it uses a figure that the row leaves empty"
  division_by_zero | "it divides by zero"
  fractional_power | "a fractional power has no exact value"
  too_large        | "it's too deeply nested, or has too large a power"
}

// Without a limit, 9^9^9^9 would take all memory.
const max_power_bits = 4096

const letters = ascii_set_where(byte => byte.is_letter())
const non_letters = ascii_set_where(byte => not byte.is_letter())
const number_bytes = ascii_set("0123456789.")

// `variables` has the values of a, b, c and d.
pub fn evaluate(formula: Str, variables: [Number?], places: Size) -> Number fails Fault {
  claim if succeeds { is_well_formed(formula) }

  // This comes first, since working a formula out stops at its first fault, of whatever kind.
  if not is_well_formed(formula) { fail Fault.malformed }

  var input = scan.new(formula)
  value = read_sum(edit input, variables) catch TooDeep(_) { fail Fault.too_large }
  Number.from_ratio(value.numerator, value.denominator, places) else panic("`inverse` refuses zero")
}

// Whether the formula is operands with an operator between each two, and its parentheses match.
pub fn is_well_formed(formula: Str) -> Bool {
  var input = scan.new(formula), depth = 0
  loop {
    if input.eat_token("-") or input.eat_token("+") { continue }
    if input.eat_token("(") {
      depth += 1
      continue
    }

    match input.eat_word(letters).lower_ascii() {
      "" => if Number.read(input.eat_word(number_bytes)) is none { return false }
      "a" | "b" | "c" | "d" | "p" => {}
      else => return false
    }

    while depth > 0 and input.eat_token(")") { depth -= 1 }
    operator = input.skip_to_token() else return depth == 0
    if operator is not '+' | '-' | '*' | '/' | '^' { return false }
    _ = input.next()
  }
}

// Whether the formula names any of a, b, c and d, even if it can't be worked out.
pub fn has_variables(formula: Str) -> Bool {
  formula.lower_ascii().split_in(non_letters).any(name => name is "a" | "b" | "c" | "d")
}

// The denominator is never zero, but may be negative.
data Fraction { numerator: Integer, denominator: Integer }

fn Fraction.of(number: Number) -> Fraction {
  Fraction { numerator: number.units, denominator: number.denominator() }
}

fn Fraction.negated(self) -> Fraction { Fraction { ..self, numerator: @numerator.neg() } }

fn Fraction.inverse(self) -> Fraction {
  if @numerator.is_zero() { fail Fault.division_by_zero }
  Fraction { numerator: @denominator, denominator: @numerator }
}

fn Fraction.plus(self, other: Fraction) -> Fraction {
  Fraction {
    numerator: @numerator.mul(other.denominator).add(other.numerator.mul(@denominator)),
    denominator: @denominator.mul(other.denominator),
  }
}

fn Fraction.times(self, other: Fraction) -> Fraction {
  Fraction {
    numerator: @numerator.mul(other.numerator),
    denominator: @denominator.mul(other.denominator),
  }
}

fn Fraction.power(self, exponent: Fraction) -> Fraction {
  division =
    exponent.numerator.div_rem_truncated(exponent.denominator) else panic("`inverse` refuses zero")
  if not division.remainder.is_zero() { fail Fault.fractional_power }

  count = division.quotient.abs().to_int() else fail Fault.too_large
  bits = max(@numerator.magnitude.bit_length(), @denominator.magnitude.bit_length())
  if count > max_power_bits / bits { fail Fault.too_large }

  raised = Fraction { numerator: @numerator.pow(count), denominator: @denominator.pow(count) }
  if division.quotient.negative { raised.inverse() } else { raised }
}

// This and the functions below are only given a formula that's well formed.
fn read_sum(edit input: Scanner, variables: [Number?]) -> Fraction {
  var sum = read_product(edit input, variables)
  loop {
    if input.eat_token("+") {
      sum = sum.plus(read_product(edit input, variables))
    } else if input.eat_token("-") {
      sum = sum.plus(read_product(edit input, variables).negated())
    } else {
      return sum
    }
  }
}

fn read_product(edit input: Scanner, variables: [Number?]) -> Fraction {
  var product = read_power(edit input, variables)
  loop {
    if input.eat_token("*") {
      product = product.times(read_power(edit input, variables))
    } else if input.eat_token("/") {
      product = product.times(read_power(edit input, variables).inverse())
    } else {
      return product
    }
  }
}

// As in algebra, -2^2 is -4 and 2^3^2 is 2^9.
fn read_power(edit input: Scanner, variables: [Number?]) -> Fraction {
  max_depth 200

  if input.eat_token("-") { return read_power(edit input, variables).negated() }
  if input.eat_token("+") { return read_power(edit input, variables) }

  base = read_operand(edit input, variables)
  if input.eat_token("^") { base.power(read_power(edit input, variables)) } else { base }
}

fn read_operand(edit input: Scanner, variables: [Number?]) -> Fraction {
  if input.eat_token("(") {
    inner = read_sum(edit input, variables)
    _ = input.eat_token(")")
    return inner
  }

  name = input.eat_word(letters).lower_ascii()
  Fraction.of(match name {
    "" => Number.read(input.eat_word(number_bytes)) else panic("the formula is well formed")
    "a" | "b" | "c" | "d" => variables[name[0] - 'a'] else fail Fault.empty_variable
    // pi, as the standard gives it
    "p" => Number { units: Integer.from_int(31_415_926), places: 7 }
    else => panic("the formula is well formed")
  })
}
