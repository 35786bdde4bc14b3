// The formulas of measurement rows. They're worked out in exact fractions, and rounded once.
part formula_grammar

import big { Integer }
import scan { Scanner }
import ./number { Number }

pub table Fault    | reason: Str {
  malformed        | "it isn't plain arithmetic on a, b, c, d and p"
  empty_variable   | "it uses a figure that the row leaves empty"
  division_by_zero | "it divides by zero"
  fractional_power | "a fractional power has no exact value"
  too_large        | "it's too deeply nested, or has too large a power"
}

// Without a limit, 9^9^9^9 would take all memory.
const max_power_bits = 4096

pub type Formula {
  text: Text,
  pub readonly is_malformed: Bool,
  // Whether it names any of a, b, c and d, even if it can't be worked out.
  pub readonly has_variables: Bool,
}

pub fn Formula.read(text: Str) -> Formula {
  is_malformed = parse<Bool>(text, _ => true) is none
  Formula { text, is_malformed, has_variables: has_variable_token(text) }
}

// `variables` has the values of a, b, c and d.
pub fn Formula.evaluate(self, variables: [Number?], places: Size) -> Number fails Fault {
  claim if succeeds { not @is_malformed }

  // This comes first, since working a formula out stops at its first fault, of whatever kind.
  if @is_malformed { fail Fault.malformed }

  value = parse<Fraction>(@text, term => value_of(term, variables)) else fail Fault.malformed
  Number.from_ratio(value.numerator, value.denominator, places) else panic("`inverse` refuses zero")
}

// Whether a figure is the first thing that the formula lacks. Having variables isn't enough: 1/0+a
// fails before it reaches one, and that has to be reported even if no row gives it figures.
pub fn Formula.waits_for_figures(self) -> Bool {
  if not @has_variables { return false }
  _ = @evaluate([none, none, none, none], 0) catch fault { return fault is :empty_variable }
  false
}

fn value_of(term: Term<Fraction>, variables: [Number?]) -> Fraction {
  match term {
    :number(number) => Fraction.of(number)
    :variable(at) => Fraction.of(variables[at] else fail Fault.empty_variable)
    :too_deep => fail Fault.too_large
    :negation(inner) => inner.negated()
    :operation(left, :plus, right) => left.plus(right)
    :operation(left, :minus, right) => left.plus(right.negated())
    :operation(left, :times, right) => left.times(right)
    :operation(left, :over, right) => left.times(right.inverse())
    :operation(left, :power, right) => left.power(right)
  }
}

// The denominator is never zero, but may be negative.
data Fraction { numerator: Integer, denominator: Integer }

fn Fraction.of(number: Number) -> Fraction {
  Fraction { numerator: number.units, denominator: number.denominator() }
}

fn Fraction.negated(self) -> Fraction { Fraction { ..self, numerator: @numerator.neg() } }

fn Fraction.inverse(self) -> Fraction {
  if @numerator.is_zero() { fail Fault.division_by_zero }
  Fraction { numerator: @denominator, denominator: @numerator }
}

fn Fraction.plus(self, other: Fraction) -> Fraction {
  Fraction {
    numerator: @numerator.mul(other.denominator).add(other.numerator.mul(@denominator)),
    denominator: @denominator.mul(other.denominator),
  }
}

fn Fraction.times(self, other: Fraction) -> Fraction {
  Fraction {
    numerator: @numerator.mul(other.numerator),
    denominator: @denominator.mul(other.denominator),
  }
}

fn Fraction.power(self, exponent: Fraction) -> Fraction {
  division =
    exponent.numerator.div_rem_truncated(exponent.denominator) else panic("`inverse` refuses zero")
  if not division.remainder.is_zero() { fail Fault.fractional_power }

  count = division.quotient.abs().to_int() else fail Fault.too_large
  bits = max(@numerator.magnitude.bit_length(), @denominator.magnitude.bit_length())
  if count > max_power_bits / bits { fail Fault.too_large }

  raised = Fraction { numerator: @numerator.pow(count), denominator: @denominator.pow(count) }
  if division.quotient.negative { raised.inverse() } else { raised }
}
