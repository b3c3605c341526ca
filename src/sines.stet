// The sines of whole and half degrees, from 0 to 90, to some 57 places. A float's 16 aren't enough
// to round the angle of an edge that's 10^18 long, or to tell whether a tight part still fits.
import big { Integer }

pub type HalfDegrees = Int where 0 <= it <= 180

// A number is kept as a count of these parts of 1.
pub const scale = Integer.from_int(10).pow(60)

// The true value is from `low` to `high`.
pub data Bounds { low: Integer, high: Integer }

// The fraction value / parts is within the bounds.
pub spec fn Bounds.has(self, value: Int, parts: Int) -> Bool {
  parts > 0 and @low.value() * parts <= value <= @high.value() * parts
}

pub fn Bounds.negated(self) -> Bounds { Bounds { low: @high.neg(), high: @low.neg() } }

pub fn sine(angle: HalfDegrees) -> Bounds { sines[angle] }

pub fn cosine(angle: HalfDegrees) -> Bounds { sines[180 - angle] }

const sines: List<Bounds> = List.filled_by(181, angle => bound_sine(angle))

const pi = Integer.parse_decimal("3141592653589793238462643383279502884197169399375105820974944")
  else panic("those are digits")

// The series has under 30 terms, and each is off by a few parts at most.
const max_error = 1000

fn bound_sine(angle: HalfDegrees) -> Bounds {
  // These are the only sines that are fractions, and so can make a part fit with nothing to spare.
  exact = match angle {
    0 => Integer.from_int(0)
    60 => scale.shr(1)
    180 => scale
    else => {
      near = sine_series(quotient(pi.mul_int(angle), Integer.from_int(360)))
      return Bounds { low: near.sub_int(max_error), high: near.add_int(max_error) }
    }
  }

  Bounds { low: exact, high: exact }
}

// Returns x - x^3/3! + x^5/5! - ..., where x is in radians.
fn sine_series(x: Integer) -> Integer {
  var sum = Integer.from_int(0), term = x, power = 1
  while not term.is_zero() {
    sum = sum.add(term)
    power += 2
    term = quotient(term.mul(x).mul(x), scale.mul(scale).mul_int(power * (power - 1))).neg()
  }

  sum
}

fn quotient(dividend: Integer, divisor: Integer) -> Integer {
  (dividend.div_rem_truncated(divisor) else panic("the divisor isn't 0")).quotient
}
