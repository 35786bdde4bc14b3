// The grammar of formulas. It's read without recursion, so that even a formula that nests too
// deeply to be worked out is found to be malformed or not.
part of formula

const max_nesting = 200

// A name runs up to one of these. It takes in whatever isn't ASCII, so "día" has no variable.
const name_ends = ascii_set_where(byte => not byte.is_letter())
const number_bytes = ascii_set("0123456789.")

type Operator = plus | minus | times | over | power
type Token = number(Number) | variable(Size) | operator(Operator) | open | close | unknown

fn next_token(edit input: Scanner) -> Token? {
  byte = try input.skip_to_token()
  if not name_ends.has(byte) { return name_token(input.eat_until_one_of(name_ends)) }
  if number_bytes.has(byte) {
    return :number(Number.read(input.eat_while(number_bytes)) else return :unknown)
  }

  _ = input.next()
  symbol_token(byte)
}

fn name_token(name: Str) -> Token {
  [letter] = name.bytes else return :unknown
  match letter.lower_ascii() {
    'a'..='d' => :variable(letter.lower_ascii() - 'a')
    // pi, as the standard gives it
    'p' => :number(Number { units: Integer.from_int(31_415_926), places: 7 })
    else => :unknown
  }
}

table symbol_token(byte: u8) -> Token {
  '+'  => :operator(:plus)
  '-'  => :operator(:minus)
  '*'  => :operator(:times)
  '/'  => :operator(:over)
  '^'  => :operator(:power)
  '('  => :open
  ')'  => :close
  else => :unknown
}

fn has_variable_token(text: Str) -> Bool {
  var input = scan.new(text)
  while next_token(edit input) is some(token) {
    if token is :variable(_) { return true }
  }

  false
}

// A piece of a formula, whose own pieces have each been turned into a T. `too_deep` stands for a
// number or a variable that's nested beyond the limit.
type Term<T> = number(Number) | variable(Size) | too_deep | negation(T) | operation(T, Operator, T)

// Turns each term into a T, from left to right and innermost first, and returns the outermost.
// Returns none unless the text is operands with an operator between each two, and its parentheses
// match. Any operand may have signs before it.
fn parse<T: Owned, E>(text: Str, meaning: fn(Term<T>) -> T fails E) -> T? {
  var input = scan.new(text), stack = List<Pending<T>>()

  // The operand that has just been read, if one has.
  var last: T? = none
  while next_token(edit input) is some(token) {
    if last.take() is some(before) {
      match token {
        :operator(next) =>
          begin(edit stack, :operation(finish(edit stack, before, next, meaning), next))
        :close => {
          last = finish(edit stack, before, none, meaning)
          _ = try stack.pop()
        }
        else => return none
      }
    } else {
      match take token {
        :number(_) | :variable(_) if nesting(stack) >= max_nesting => last = meaning(:too_deep)
        :number(number) => last = meaning(:number(number))
        :variable(at) => last = meaning(:variable(at))
        :open => begin(edit stack, :group)
        :operator(:plus) => begin(edit stack, :positive)
        :operator(:minus) => begin(edit stack, :negative)
        else => return none
      }
    }
  }

  whole = finish(edit stack, try take last, none, meaning)
  if stack.is_empty() { whole } else { none }
}

// The start of a term whose right-hand side is still being read.
type Start<T> = group | positive | negative | operation(T, Operator)

// `nesting` is the count of parentheses, signs and powers that the right-hand side is inside.
data Pending<T> { start: Start<T>, nesting: Int }

fn nesting<T>(stack: [Pending<T>]) -> Int { stack.last()?.nesting else 0 }

fn begin<T>(edit stack: List<Pending<T>>, take start: Start<T>) {
  is_flat = start is :operation(_, operator) and operator is not :power
  stack.push(Pending { start, nesting: nesting(stack) + if is_flat { 0 } else { 1 } })
}

// Finishes the terms that end with `last`. `next` is none at a closing parenthesis, and at the end.
fn finish<T: Owned, E>(
  edit stack: List<Pending<T>>,
  take last: T,
  next: Operator?,
  meaning: fn(Term<T>) -> T fails E,
) -> T {
  var right = last
  while stack.last() is some(top) and ends_before(top.start, next) {
    right = match take stack.remove(stack.size - 1).start {
      :group | :positive => right
      :negative => meaning(:negation(right))
      :operation(left, operator) => meaning(:operation(left, operator, right))
    }
  }

  right
}

// As in algebra, -2^2 is -4 and 2^3^2 is 2^9.
fn ends_before<T>(start: Start<T>, next: Operator?) -> Bool {
  match start {
    :group => false
    :operation(_, :plus | :minus) => next is not some(:times | :over | :power)
    :operation(_, :times | :over | :power) | :positive | :negative => next is not some(:power)
  }
}
