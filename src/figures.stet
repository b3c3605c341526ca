// Writes numbers for the report. One that has been rounded begins with ~. Nothing here decides a
// measure or a strip.
import big { Nat }
import ./fraction { Fraction }
import ./geometry { Vector }

const places = 3

// Writes a fraction in lowest terms, as in 144/25 or 25.
pub fn exact(value: Fraction) -> Text {
  common = value.numerator.gcd(value.denominator)
  (over, under) = (quotient(value.numerator, common), quotient(value.denominator, common))
  if under == Nat.from_u64(1) { "{over}" } else { "{over}/{under}" }
}

// Writes a fraction as a decimal, as in 2.4 or ~0.667.
pub fn decimal(value: Fraction) -> Text { square_root(value.squared()) }

// Writes a length as a decimal, given its square. A half is rounded up.
pub fn square_root(square: Fraction) -> Text {
  scaled = square.numerator.mul(Nat.from_u64(10).pow(2 * places))
  halves = quotient(scaled.shl(2), square.denominator).sqrt()
  rounded = halves.add(Nat.from_u64(1)).shr(1)

  digits = rounded.decimal().pad_start(places + 1, '0')
  point = digits.size - places
  text = "{digits[..point]}.{digits[point..]}"
  is_exact = rounded.mul(rounded).mul(square.denominator) == scaled
  if is_exact { text.without_trailing_zeros() } else { "~{text}" }
}

fn quotient(dividend: Nat, divisor: Nat) -> Nat {
  (dividend.div_rem(divisor) else panic("a denominator and its factors aren't 0")).quotient
}

// Writes the least turn that makes an edge parallel to the x axis. An upright edge turns clockwise.
pub fn turn_to_level(edge: Vector) -> Text {
  if edge.y == 0 { return "none" }
  if edge.x == 0 { return "90 degrees clockwise" }

  // No other slope between grid points is a terminating decimal of degrees.
  (run, rise) = (edge.x.abs(), edge.y.abs())
  degrees = F64(rise).atan2(F64(run)).to_degrees()
  amount = if rise == run { "45" } else { "~{degrees.to_fixed(places)}" }
  slopes_up = (edge.x > 0) == (edge.y > 0)
  "{amount} degrees {if slopes_up { "clockwise" } else { "counterclockwise" }}"
}
