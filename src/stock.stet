// Chooses the strip for a part.
import ./fraction { Fraction }
import ./plane { Ratio }

pub data Strip {
  name: Text,
  width: Fraction,
  listed_width: Text,  // The width as the job wrote it, for the report.
}

pub spec fn Strip.admits(self, squared_width: Ratio) -> Bool {
  squared_width.is_at_most(@width.value().squared())
}

pub spec fn Strip.is_no_wider_than(self, other: Strip) -> Bool {
  @width.value().is_at_most(other.width.value())
}

pub spec fn strip_at(strips: [Strip], position: Size?) -> Strip? {
  if position is some(at) and at < strips.size { strips[at] } else { none }
}

// If any of the strips admits a part, one is chosen, and it's no wider.
pub spec fn is_thrifty(chosen: Strip?, strips: [Strip], squared_width: Ratio) -> Bool {
  every strip in strips {
    if strip.admits(squared_width) { chosen is some(best) and best.is_no_wider_than(strip) }
  }
}

// This strip admits the part, and each earlier one that does is wider.
pub spec fn is_first_of_its_width(strips: [Strip], at: Int, squared_width: Ratio) -> Bool {
  0 <= at < strips.size and strips[at].admits(squared_width) and every earlier in 0..at {
    not (strips[earlier].admits(squared_width) and strips[earlier].is_no_wider_than(strips[at]))
  }
}

// These conditions leave no choice, as `equal_widths_get_one_strip` shows.
pub spec fn is_the_choice(chosen: Strip?, strips: [Strip], squared_width: Ratio) -> Bool {
  is_thrifty(chosen, strips, squared_width)
    and if chosen is some(best) {
      any at in 0..strips.size {
        strips[at] == best and is_first_of_its_width(strips, at, squared_width)
      }
    } else {
      true
    }
}

// Takes the square of the part's width.
fn Strip.holds(self, squared_width: Fraction) -> Bool {
  claim result == @admits(squared_width.value())

  squared_width.compare(@width.squared()) <= 0
}

pub fn Strip.fits_exactly(self, squared_width: Fraction) -> Bool {
  claim result == squared_width.value().equals(@width.value().squared())

  squared_width.compare(@width.squared()) == 0
}

// Returns the position of the narrowest strip that holds a part, or of the first, if several tie.
pub fn choose(strips: [Strip], squared_width: Fraction) -> Size? {
  claim if result is some(at) {
    at < strips.size and strips[at].admits(squared_width.value())
  }

  claim is_thrifty(strip_at(strips, result), strips, squared_width.value())
  claim if result is some(at) { is_first_of_its_width(strips, at, squared_width.value()) }

  var chosen: Size? = none
  for at, strip in strips {
    proof narrower_of_two(strip_at(strips, chosen), strip, strips[..at], squared_width.value())
    if chosen is some(best) and strips[best].width.compare(strip.width) <= 0 { continue }
    if strip.holds(squared_width) {
      proof narrower_is_first(strip_at(strips, chosen), strips, at, squared_width.value())
      chosen = at
    }
  }

  chosen
}

proof fn narrower_of_two(chosen: Strip?, next: Strip, strips: [Strip], squared_width: Ratio) {
  require is_thrifty(chosen, strips, squared_width)
  claim if (chosen is some(best) and best.is_no_wider_than(next))
      or not next.admits(squared_width) {
    is_thrifty(chosen, strips + [next], squared_width)
  } else {
    is_thrifty(next, strips + [next], squared_width)
  }
}

proof fn narrower_is_first(chosen: Strip?, strips: [Strip], at: Int, squared_width: Ratio) {
  require 0 <= at < strips.size, is_thrifty(chosen, strips[..at], squared_width)
  require strips[at].admits(squared_width)
  require not (chosen is some(best) and best.is_no_wider_than(strips[at]))
  claim is_first_of_its_width(strips, at, squared_width)
}

pub proof fn equal_widths_get_one_strip(
  strips: [Strip],
  a: Ratio,
  b: Ratio,
  for_a: Strip?,
  for_b: Strip?,
) {
  require a.under > 0, b.under > 0, a.equals(b)
  require is_the_choice(for_a, strips, a), is_the_choice(for_b, strips, b)
  claim for_a == for_b

  prove every strip in strips { strip.admits(a) == strip.admits(b) }
}
