// Lengths along a strip. Each is a whole number of thousandths, so they add up exactly.
import big { Nat }
import ./fraction { Fraction, decimal_value, is_decimal }
import ./plane { Ratio }

pub type Thousandths = Nat

// The decimal places that a Thousandths stands for. This follows from the type, and isn't a
// setting.
pub const places = 3

pub spec fn in_units(thousandths: Int) -> Ratio { Ratio { over: thousandths, under: 1000 } }

// Reads a decimal that has at most three places.
pub fn parse(text: Str) -> Thousandths? {
  claim if result is some(length) {
    is_decimal(text) and in_units(length.value()).equals(decimal_value(text))
  }

  number = try Fraction.parse_decimal(text)
  scale: u64 = match try number.denominator.to_u64() {
    1 => 1000
    10 => 100
    100 => 10
    1000 => 1
    else => return none
  }

  number.numerator.mul(Nat.from_u64(scale))
}

// This many thousandths reach the root of the square, and one fewer would fall short.
pub spec fn is_root_rounded_up(thousandths: Int, square: Ratio) -> Bool {
  thousandths > 0
    and square.is_at_most(in_units(thousandths).squared())
    and not square.is_at_most(in_units(thousandths - 1).squared())
}

// Takes the square of a length that's above 0.
pub fn root_rounded_up(square: Fraction) -> Thousandths {
  claim is_root_rounded_up(result.value(), square.value())

  one = Nat.from_u64(1)
  scaled = square.numerator.mul(Nat.from_u64(1_000_000))
  division =
    scaled.checked_sub(one)?.div_rem(square.denominator) else panic("the length is above 0")
  short = division.quotient.sqrt()
  enough = short.add(one)

  // The library's square root isn't proved, so its answer is checked.
  if reaches(short, square) or not reaches(enough, square) { panic("the square root is right") }
  enough
}

fn reaches(length: Thousandths, square: Fraction) -> Bool {
  claim result == square.value().is_at_most(in_units(length.value()).squared())

  square.compare(Fraction { numerator: length, denominator: Nat.from_u64(1000) }.squared()) <= 0
}

pub proof fn equal_squares_round_alike(a: Ratio, root_a: Int, b: Ratio, root_b: Int) {
  require a.under > 0, b.under > 0, a.equals(b)
  require is_root_rounded_up(root_a, a), is_root_rounded_up(root_b, b)
  claim root_a == root_b

  rounding_keeps_order(a, root_a, b, root_b)
  rounding_keeps_order(b, root_b, a, root_a)
}

proof fn rounding_keeps_order(a: Ratio, root_a: Int, b: Ratio, root_b: Int) {
  require a.under > 0, b.under > 0, a.is_at_most(b)
  require is_root_rounded_up(root_a, a), is_root_rounded_up(root_b, b)
  claim root_a <= root_b

  if root_b < root_a {
    (enough, short) = (in_units(root_b).squared(), in_units(root_a - 1).squared())
    plane.ratios_are_ordered(a, enough, short)
  }
}
