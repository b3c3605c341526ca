// Chooses the strip for a part.
import big { Nat }
import ./fraction { Fraction }
import ./lengths { Thousandths }
import ./plane { Ratio }

pub data Strip {
  name: Text,
  width: Fraction,
  listed_width: Text,           // The width as the job wrote it, for the report.
  length: Thousandths? = none,  // That of one bar. A coil has none.
}

// What a part asks of a strip at some turn. Its length is rounded up, so at the exact turn that's
// its blank. The margin is on all four sides.
pub data Need { squared_width: Fraction, length: Thousandths, margin: Thousandths }

// The same, for claims.
pub spec data Footprint { squared_width: Ratio, length: Int, margin: Int }

pub spec fn Need.footprint(self) -> Footprint {
  Footprint {
    squared_width: @squared_width.value(),
    length: @length.value(),
    margin: @margin.value(),
  }
}

// The width less two margins, which may be below 0.
pub spec fn Strip.clear_width(self, margin: Int) -> Ratio {
  width = @width.value()
  Ratio { over: 1000 * width.over - 2 * margin * width.under, under: 1000 * width.under }
}

pub spec fn Strip.spans(self, squared_width: Ratio, margin: Int) -> Bool {
  opaque
  @clear_width(margin).over >= 0 and squared_width.is_at_most(@clear_width(margin).squared())
}

pub spec fn Strip.admits(self, part: Footprint) -> Bool {
  @spans(part.squared_width, part.margin)
    and if @length is some(bar) { part.length + 2 * part.margin <= bar.value() } else { true }
}

pub spec fn Strip.is_no_wider_than(self, other: Strip) -> Bool {
  @width.value().is_at_most(other.width.value())
}

pub spec fn strip_at(strips: [Strip], position: Size?) -> Strip? {
  if position is some(at) and at < strips.size { strips[at] } else { none }
}

// If any of the strips admits a part, one is chosen, and it's no wider.
pub spec fn is_thrifty(chosen: Strip?, strips: [Strip], part: Footprint) -> Bool {
  every strip in strips {
    if strip.admits(part) { chosen is some(best) and best.is_no_wider_than(strip) }
  }
}

// This strip admits the part, and each earlier one that does is wider.
pub spec fn is_first_of_its_width(strips: [Strip], at: Int, part: Footprint) -> Bool {
  0 <= at < strips.size and strips[at].admits(part) and every earlier in 0..at {
    not (strips[earlier].admits(part) and strips[earlier].is_no_wider_than(strips[at]))
  }
}

// These conditions leave no choice, as `equal_footprints_get_one_strip` shows.
pub spec fn is_the_choice(chosen: Size?, strips: [Strip], part: Footprint) -> Bool {
  is_thrifty(strip_at(strips, chosen), strips, part)
    and if chosen is some(at) { is_first_of_its_width(strips, at, part) } else { true }
}

// Returns -1, 0 or 1, as the strip is narrower than, as wide as or wider than the part and two
// margins.
fn Strip.compare_width(self, need: Need) -> Int {
  claim (result >= 0) == @spans(need.squared_width.value(), need.margin.value())
  claim (result == 0) == @is_filled_by(need.footprint())

  // Each part is compared with each strip, so it pays to skip the subtraction.
  if need.margin.is_zero() { return @width.squared().compare(need.squared_width) }
  margins = need.margin.add(need.margin).mul(@width.denominator)
  thousand = Nat.from_u64(1000)
  numerator = @width.numerator.mul(thousand).checked_sub(margins) else return -1
  clear = Fraction { numerator, denominator: @width.denominator.mul(thousand) }
  clear.squared().compare(need.squared_width)
}

pub fn Strip.is_wide_enough(self, need: Need) -> Bool {
  claim result == @spans(need.squared_width.value(), need.margin.value())

  @compare_width(need) >= 0
}

pub fn Strip.is_too_short(self, need: Need) -> Bool {
  @length is some(bar) and bar.compare(need.length.add(need.margin).add(need.margin)) < 0
}

pub fn Strip.holds(self, need: Need) -> Bool {
  claim result == @admits(need.footprint())

  @is_wide_enough(need) and not @is_too_short(need)
}

pub spec fn Strip.is_filled_by(self, part: Footprint) -> Bool {
  clear = @clear_width(part.margin)
  clear.over >= 0 and part.squared_width.equals(clear.squared())
}

pub fn Strip.fits_exactly(self, need: Need) -> Bool {
  claim result == @is_filled_by(need.footprint())

  @compare_width(need) == 0
}

// Returns the position of the narrowest strip that holds a part, or of the first, if several tie.
pub fn choose(strips: [Strip], need: Need) -> Size? {
  claim is_thrifty(strip_at(strips, result), strips, need.footprint())
  claim if result is some(at) { is_first_of_its_width(strips, at, need.footprint()) }

  var chosen: Size? = none
  for at, strip in strips {
    proof narrower_of_two(strip_at(strips, chosen), strip, strips[..at], need.footprint())
    if chosen is some(best) and strips[best].width.compare(strip.width) <= 0 { continue }
    if strip.holds(need) {
      proof narrower_is_first(strip_at(strips, chosen), strips, at, need.footprint())
      chosen = at
    }
  }

  chosen
}

pub proof fn spans_what_is_narrower(strip: Strip, margin: Int, narrow: Ratio, wide: Ratio) {
  require narrow.under > 0, wide.under > 0, narrow.is_at_most(wide), strip.spans(wide, margin)
  claim strip.spans(narrow, margin)
}

proof fn narrower_of_two(chosen: Strip?, next: Strip, strips: [Strip], part: Footprint) {
  require is_thrifty(chosen, strips, part)
  claim if (chosen is some(best) and best.is_no_wider_than(next)) or not next.admits(part) {
    is_thrifty(chosen, strips + [next], part)
  } else {
    is_thrifty(next, strips + [next], part)
  }
}

proof fn narrower_is_first(chosen: Strip?, strips: [Strip], at: Int, part: Footprint) {
  require 0 <= at < strips.size, is_thrifty(chosen, strips[..at], part)
  require strips[at].admits(part)
  require not (chosen is some(best) and best.is_no_wider_than(strips[at]))
  claim is_first_of_its_width(strips, at, part)
}

pub proof fn equal_footprints_get_one_strip(
  strips: [Strip],
  a: Footprint,
  b: Footprint,
  for_a: Size?,
  for_b: Size?,
) {
  require a.squared_width.under > 0, b.squared_width.under > 0
  require a.squared_width.equals(b.squared_width), a.length == b.length, a.margin == b.margin
  require is_the_choice(for_a, strips, a), is_the_choice(for_b, strips, b)
  claim for_a == for_b

  prove every strip in strips { strip.admits(a) == strip.admits(b) }
}
