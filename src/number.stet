// Exact decimals of any size. Each file chooses its own precisions, so the count of decimal places
// is a value and not part of the type.
import big { Integer }

// The value is `units` / 10^`places`. So 1.5 and 1.50 have the same value, but aren't `==`.
pub data Number { units: Integer, places: Size }

pub fn Number.whole(value: Int) -> Number { Number { units: Integer.from_int(value), places: 0 } }

pub fn Number.zero(places: Size) -> Number { Number { units: Integer.from_int(0), places } }

// Reads an optional sign, and digits with an optional point. A comma is refused, since "1,234" has
// two readings that are a thousand times apart.
pub fn Number.read(text: Str) -> Number? {
  (whole, after_point) = text.cut('.')
  fraction = after_point else ""
  if not fraction.bytes.all(byte => byte.is_digit()) { return none }

  units = try Integer.parse_decimal(whole + fraction, max_digits: text.size)
  Number { units, places: fraction.size }
}

pub spec fn Number.scaled(self) -> Int { @units.value() }
pub spec fn Number.scale(self) -> Int { big.power(10, @places) }

// Whether `whole` is the integer nearest to `numerator` / `denominator`, with halves away from
// zero.
pub spec fn is_nearest(whole: Int, numerator: Int, denominator: Int) -> Bool {
  error = (whole * denominator - numerator).abs()
  2 * error < denominator.abs()
    or (2 * error == denominator.abs() and (whole * denominator).abs() > numerator.abs())
}

// Whether `number` is `numerator` / `denominator`, rounded to `places`.
pub spec fn Number.is_rounding_of(self, numerator: Int, denominator: Int, places: Int) -> Bool {
  @places == places and is_nearest(@scaled(), numerator * @scale(), denominator)
}

// A Number's value and decimals, for claims that follow a figure through several stages.
pub spec data Exact { units: Int, places: Int }

pub spec fn Number.exact(self) -> Exact { Exact { units: @scaled(), places: @places } }

pub spec fn exact(number: Number?) -> Exact? {
  if number is some(known) { known.exact() } else { none }
}

pub spec fn Exact.rounded(self, places: Int) -> Exact {
  opaque

  claim result.places == places

  Exact { units: nearest(@units * big.power(10, places), big.power(10, @places)), places }
}

pub spec fn Exact.times(self, other: Exact) -> Exact {
  Exact { units: @units * other.units, places: @places + other.places }
}

pub spec fn Exact.plus(self, other: Exact) -> Exact {
  opaque

  places = max(@places, other.places)
  units =
    @units * big.power(10, places - @places) + other.units * big.power(10, places - other.places)
  Exact { units, places }
}

// The value as a count of 10^-`places`. That's exact if `places` is at least its own.
pub spec fn Number.units_at(self, places: Int) -> Int {
  opaque

  @scaled() * big.power(10, places - @places)
}

pub proof fn more_places(number: Number, places: Int, more: Int) {
  require number.places <= places, more >= 0
  claim number.units_at(places + more) == number.units_at(places) * big.power(10, more)
}

proof fn sum_at(left: Number, right: Number, sum: Number, places: Int) {
  require sum.places == max(left.places, right.places), sum.places <= places
  require sum.scaled() == left.units_at(sum.places) + right.units_at(sum.places)
  claim sum.units_at(places) == left.units_at(places) + right.units_at(places)

  more_places(left, sum.places, places - sum.places)
  more_places(right, sum.places, places - sum.places)
}

pub proof fn product_at(left: Number, right: Number, product: Number, places: Int, more: Int) {
  require product.exact() == left.exact().times(right.exact())
  require left.places <= places, right.places <= more
  claim product.units_at(places + more) == left.units_at(places) * right.units_at(more)

  big.exponents_add(10, places - left.places, more - right.places)
}

spec fn nearest(numerator: Int, denominator: Int) -> Int {
  if denominator <= 0 { return 0 }
  magnitude = (2 * numerator.abs() + denominator) / (2 * denominator)
  if numerator < 0 { -magnitude } else { magnitude }
}

pub proof fn only_one_is_nearest(whole: Int, numerator: Int, denominator: Int) {
  require denominator > 0, is_nearest(whole, numerator, denominator)
  claim whole == nearest(numerator, denominator)
}

fn power_of_ten(exponent: Size) -> Integer {
  claim result.value() == big.power(10, exponent) and result.value() > 0

  Integer.from_int(10).pow(exponent)
}

// Returns none if the denominator is zero.
pub fn Number.from_ratio(numerator: Integer, denominator: Integer, places: Size) -> Number? {
  claim (result is none) == (denominator.value() == 0)
  claim if result is some(ratio) {
    ratio.is_rounding_of(numerator.value(), denominator.value(), places)
  }

  units = try numerator.mul(power_of_ten(places)).div_rounded(denominator, :half_up)
  Number { units, places }
}

pub fn Number.denominator(self) -> Integer { power_of_ten(@places) }

// The result has exactly `places` decimals, so this also pads with zeros.
pub fn Number.rounded(self, places: Size) -> Number {
  claim result.is_rounding_of(@scaled(), @scale(), places)
  claim result.exact() == @exact().rounded(places)

  denominator = @denominator()
  near = Number.from_ratio(@units, denominator, places) else panic("a power of ten isn't zero")
  proof only_one_is_nearest(near.scaled(), @scaled() * near.scale(), @scale())
  near
}

pub fn Number.plus(self, other: Number) -> Number {
  claim result.exact() == @exact().plus(other.exact())

  // This follows from the claim above, but `demand` needs it in this form.
  claim every common: Int {
    if common >= result.places {
      result.units_at(common) == @units_at(common) + other.units_at(common)
    }
  } by {
    sum_at(self, other, result, common)
  }

  if @places == other.places {
    return Number { units: @units.add(other.units), places: @places }
  }

  places = max(@places, other.places)
  left = @units.mul(power_of_ten(places - @places))
  right = other.units.mul(power_of_ten(places - other.places))
  Number { units: left.add(right), places }
}

pub fn Number.minus(self, other: Number) -> Number {
  claim result.places == max(@places, other.places)
  claim if @places == other.places { result.scaled() == @scaled() - other.scaled() }

  @plus(Number { units: other.units.neg(), places: other.places })
}

pub fn Number.times(self, other: Number) -> Number {
  claim result.scaled() == @scaled() * other.scaled() and result.places == @places + other.places

  Number { units: @units.mul(other.units), places: @places + other.places }
}

// The same value, without the zeros that end its decimals.
pub fn Number.trimmed(self) -> Number {
  claim result.places <= @places and result.units_at(@places) == @scaled()

  if @is_zero() { return Number.zero(0) }

  ten = Integer.from_int(10)
  var units = @units, places = @places
  while places > 0 and units.div_rem_truncated(ten) is some(tenth) and tenth.remainder.is_zero() {
    invariant places <= @places and units.value() * big.power(10, @places - places) == @scaled()

    units = tenth.quotient
    places -= 1
  }

  Number { units, places }
}

pub fn Number.hundredth(self) -> Number { Number { units: @units, places: @places + 2 } }

pub fn Number.is_zero(self) -> Bool { @units.is_zero() }

// Whether the two agree, at the decimals that `other` has.
pub fn Number.rounds_to(self, other: Number) -> Bool { @rounded(other.places) == other }

// Whether a figure that wasn't zero has become zero.
pub fn is_lost(before: Number?, after: Number?) -> Bool {
  before?.is_zero() == false and after?.is_zero() == true
}

// Whether the number is 1 or more, or -1 or less.
pub fn Number.has_whole_part(self) -> Bool { @units.abs().compare(@denominator()) >= 0 }

// Writes every decimal place, with commas between the thousands.
pub fn Number.text(self) -> Text {
  digits = @units.magnitude.decimal().pad_start(@places + 1, '0')
  point = digits.size - @places
  sign = if @units.negative { "-" } else { "" }
  whole = digits[..point].with_commas()
  if @places == 0 { "{sign}{whole}" } else { "{sign}{whole}.{digits[point..]}" }
}
