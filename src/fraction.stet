// Exact fractions. A width is usually irrational, but its square is a fraction, so lengths are kept
// and compared as their squares.
import big { Nat }
import system
import ./plane { Ratio }

// A fraction that's 0 or more. It needn't be in lowest terms, so `==` doesn't compare values.
pub data Fraction { numerator: Nat, denominator: Nat } where not denominator.is_zero()

pub spec fn Fraction.value(self) -> Ratio {
  claim result.over >= 0, result.under > 0

  Ratio { over: @numerator.value(), under: @denominator.value() }
}

// Returns a * b / divisor.
pub fn Fraction.product_over(a: i128, b: i128, divisor: i128) -> Fraction {
  require a >= 0, b >= 0, divisor > 0
  claim result.value() == Ratio { over: a * b, under: divisor }

  Fraction { numerator: natural(a).mul(natural(b)), denominator: natural(divisor) }
}

spec fn is_digits(text: [u8]) -> Bool {
  text.size > 0 and every byte in text { '0' <= byte <= '9' }
}

pub spec fn is_decimal(text: [u8]) -> Bool {
  (whole, after_point) = text.cut('.')
  is_digits(whole) and if after_point is some(places) { is_digits(places) } else { true }
}

// As 12.70 is 1270/100.
pub spec fn decimal_value(text: [u8]) -> Ratio {
  (whole, after_point) = text.cut('.')
  places = after_point else []
  Ratio { over: value_of_digits(whole + places, 10), under: big.power(10, places.size) }
}

// Reads a number such as 12 or 12.70. A point needs digits on both sides.
pub fn Fraction.parse_decimal(text: Str) -> Fraction? {
  claim (result is not none) == is_decimal(text)
  claim if result is some(number) { number.value() == decimal_value(text) }

  (whole, after_point) = text.cut('.')
  if whole.is_empty() or after_point == "" { return none }
  places = after_point else ""
  numerator = try Nat.parse_decimal("{whole}{places}", system.no_limit)
  Fraction { numerator, denominator: Nat.from_u64(10).pow(places.size) }
}

fn natural(n: i128) -> Nat {
  require n >= 0
  claim result.value() == n

  big.Integer.from_i128(n).magnitude
}

// Returns -1, 0 or 1, as this fraction is less than, equal to or greater than the other.
pub fn Fraction.compare(self, other: Fraction) -> Int {
  claim (result <= 0) == @value().is_at_most(other.value())
  claim (result >= 0) == other.value().is_at_most(@value())

  @numerator.mul(other.denominator).compare(other.numerator.mul(@denominator))
}

pub fn Fraction.squared(self) -> Fraction {
  claim result.value() == @value().squared()

  Fraction { numerator: @numerator.mul(@numerator), denominator: @denominator.mul(@denominator) }
}
