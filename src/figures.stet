// Writes numbers for the report. One that's rounded to three places begins with ~. Nothing here
// decides a measure or a strip.
import big { Nat }
import ./fraction { Fraction }
import ./geometry { Vector }
import ./lengths { Thousandths }
import ./turns { Turn, WholeTurn, leveling }

// How many places are shown of a number that has to be rounded.
const rounded_places = 3

// Writes a fraction in lowest terms, as in 144/25 or 25.
pub fn exact(value: Fraction) -> Text {
  common = value.numerator.gcd(value.denominator)
  (over, under) = (quotient(value.numerator, common), quotient(value.denominator, common))
  if under == Nat.from_u64(1) { "{over}" } else { "{over}/{under}" }
}

// Writes a fraction as a decimal, as in 2.4 or ~0.667.
pub fn decimal(value: Fraction) -> Text { square_root(value.squared()) }

// Writes a length as a decimal, given its square. A half is rounded up.
pub fn square_root(square: Fraction) -> Text {
  scaled = square.numerator.mul(Nat.from_u64(10).pow(2 * rounded_places))
  halves = quotient(scaled.shl(2), square.denominator).sqrt()
  rounded = halves.add(Nat.from_u64(1)).shr(1)

  text = with_point(rounded, rounded_places)
  is_exact = rounded.mul(rounded).mul(square.denominator) == scaled
  if is_exact { text.without_trailing_zeros() } else { "~{text}" }
}

// Writes a length in full, as in 50 or 10.154.
pub fn length(value: Thousandths) -> Text {
  with_point(value, lengths.places).without_trailing_zeros()
}

// Writes value / 10^places.
fn with_point(value: Nat, places: Size) -> Text {
  digits = value.decimal().pad_start(places + 1, '0')
  point = digits.size - places
  "{digits[..point]}.{digits[point..]}"
}

fn quotient(dividend: Nat, divisor: Nat) -> Nat {
  (dividend.div_rem(divisor) else panic("a denominator and its factors aren't 0")).quotient
}

pub fn turn_to_level(edge: Vector) -> Text {
  turn = leveling(edge)
  if turn.rise == 0 { return "none" }
  "{degrees(turn)} degrees {direction(turn.is_clockwise)}"
}

pub fn whole_turn(turn: WholeTurn) -> Text {
  if turn.degrees == 0 { return "none" }
  "{turn.degrees.with_noun("degree", "degrees")} {direction(turn.is_clockwise)}"
}

fn direction(is_clockwise: Bool) -> Str {
  if is_clockwise { "clockwise" } else { "counterclockwise" }
}

fn degrees(turn: Turn) -> Text {
  if turn.run == 0 { return "90" }
  if turn.rise == turn.run { return "45" }

  // No other slope between grid points is a terminating decimal of degrees.
  "~{F64(turn.rise).atan2(F64(turn.run)).to_degrees().to_fixed(rounded_places)}"
}
