// Picks a part's three measures from the grips on its hull: its width, with each edge that gives
// it, its span and its rectangle.
import ./calipers { Grip }
import ./fraction { Fraction }
import ./geometry { Point }
import ./hull { Hull }
import ./plane { Arrow, Ratio, area_along, is_flat, squared_distance, squared_width_across }
import ./proofs/angles
import ./proofs/sectors
import ./proofs/span

part proofs/measures

pub data Span { from: Point, to: Point }

pub fn Span.squared_length(self) -> Fraction {
  claim result.value() == Ratio { over: squared_distance(@from, @to), under: 1 }

  Fraction.product_over(@squared(), 1, 1)
}

fn Span.squared(self) -> i128 {
  claim result == squared_distance(@from, @to)

  @from.toward(@to).dot(@from.toward(@to))
}

pub data Measures {
  narrowest: Grip,   // Its height is the part's width, and its length lies along the strip.
  ties: List<Grip>,  // All that give that width and length, in the order of the hull's edges.
  longest: Span,
  smallest: Grip,  // Its jaws are the sides of the rectangle of least area.
}

pub fn Measures.squared_width(self) -> Fraction { @narrowest.squared_height() }

// The grip measures the outline's width at one angle, and it's no narrower at any other.
pub spec fn is_narrowest(grip: Grip, outline: [Point]) -> Bool {
  grip.is_closed_on(outline)
    and grip.exact_squared_height() == squared_width_across(outline, grip.heading().left())
    and every direction: Arrow {
      if direction.is_direction() {
        grip.exact_squared_height().is_at_most(squared_width_across(outline, direction))
      }
    }
}

// The grip measures the outline's length, and it's no shorter at any angle where it's as narrow.
pub spec fn is_shortest(grip: Grip, outline: [Point]) -> Bool {
  grip.exact_squared_length() == squared_width_across(outline, grip.heading())
    and every direction: Arrow {
      if direction.is_direction()
          and squared_width_across(outline, direction).is_at_most(grip.exact_squared_height()) {
        grip.exact_squared_length().is_at_most(squared_width_across(outline, direction.left()))
      }
    }
}

// The grip measures the outline, and gives the same width and length as the other.
pub spec fn is_tied(grip: Grip, other: Grip, outline: [Point]) -> Bool {
  grip.is_closed_on(outline)
    and grip.exact_squared_height().equals(other.exact_squared_height())
    and grip.exact_squared_length().equals(other.exact_squared_length())
}

pub spec fn are_tied(grips: [Grip], other: Grip, outline: [Point]) -> Bool {
  every grip in grips { is_tied(grip, other, outline) }
}

// The span joins two of the outline's points, and no two are farther apart.
pub spec fn is_longest(best: Span, outline: [Point]) -> Bool {
  outline.has(best.from) and outline.has(best.to) and every a in outline {
    every b in outline {
      squared_distance(a, b) <= squared_distance(best.from, best.to)
    }
  }
}

// The grip's jaws are an enclosing rectangle, and none at any other angle has less area.
pub spec fn is_smallest(grip: Grip, outline: [Point]) -> Bool {
  grip.is_closed_on(outline)
    and grip.exact_squared_height() == squared_width_across(outline, grip.heading().left())
    and grip.exact_squared_length() == squared_width_across(outline, grip.heading())
    and grip.exact_area() == area_along(outline, grip.heading())
    and every direction: Arrow {
      if direction.is_direction() { grip.exact_area().is_at_most(area_along(outline, direction)) }
    }
}

// The grip's rectangle has an area, and none of as little area, at any angle, has a shorter side.
pub spec fn is_slimmest(grip: Grip, outline: [Point]) -> Bool {
  grip.exact_area().over > 0 and every direction: Arrow {
    if direction.is_direction() and area_along(outline, direction).is_at_most(grip.exact_area()) {
      grip.exact_short_side().is_at_most(squared_width_across(outline, direction))
    }
  }
}

// Rules 3 and 4 of NOTES.md, and the rules for widths and rectangles that tie.
pub spec fn Measures.are_true_of(self, outline: [Point]) -> Bool {
  is_narrowest(@narrowest, outline)
    and is_shortest(@narrowest, outline)
    and are_tied(@ties, @narrowest, outline)
    and is_longest(@longest, outline)
    and is_smallest(@smallest, outline)
    and is_slimmest(@smallest, outline)
}

// Returns none if the outline's points all lie on one line.
pub fn measure(outline: [Point]) -> Measures? {
  // The only recursion is in the library's arithmetic, whose numbers here have under 400 bits.
  claim never panics except ["deep recursion"]
  claim terminates
  claim (result is none) == is_flat(outline)
  claim if result is some(found) { is_narrowest(found.narrowest, outline) }
  claim if result is some(found) { is_shortest(found.narrowest, outline) }
  claim if result is some(found) { are_tied(found.ties, found.narrowest, outline) }
  claim if result is some(found) { is_longest(found.longest, outline) }
  claim if result is some(found) { is_smallest(found.smallest, outline) }
  claim if result is some(found) { is_slimmest(found.smallest, outline) }

  wrapped = try Hull.around(outline)
  grips = calipers.roll(wrapped)
  (narrowest, ties) = narrowest_of(grips)
  found = Measures { narrowest, ties, longest: longest_of(grips), smallest: smallest_of(grips) }

  proof narrowest_at_any_angle(wrapped.corners, outline, grips, found.narrowest)
  proof shortest_at_any_angle(wrapped.corners, outline, grips, found.narrowest)
  proof longest_of_any_pair(wrapped.corners, outline, grips, found.longest)
  proof smallest_at_any_angle(wrapped.corners, outline, grips, found.smallest)
  proof slimmest_at_any_angle(wrapped.corners, outline, grips, found.smallest)
  found
}

// The squares of the rectangle's sides, with the shorter first.
pub fn squared_sides(grip: Grip) -> (Fraction, Fraction) {
  claim result.0.value() == grip.exact_short_side(), result.1.value() == grip.exact_long_side()

  (height, length) = (grip.squared_height(), grip.squared_length())
  if height.compare(length) <= 0 { (height, length) } else { (length, height) }
}

// Returns the first of the narrowest grips, and a list of them all.
fn narrowest_of(grips: [Grip]) -> (Grip, List<Grip>) {
  claim grips.has(result.0), is_narrowest_among(result.0, grips)
  claim every tie in result.1 { grips.has(tie) and is_no_wider(tie, result.0) }

  var best = grips[0], ties: List<Grip> = [best]
  for at in 1..grips.size {
    invariant grips.has(best), is_narrowest_among(best, grips[..at])
    invariant ties.size <= at
    invariant every tie in ties { grips.has(tie) and is_no_wider(tie, best) }

    grip = grips[at]
    proof narrower_of_two(best, grip, grips[..at])
    prove grips[..at + 1] == grips[..at] + [grip]
    order = compare_widths(grip, best)
    if order < 0 {
      best = grip
      ties.clear()
    }

    if order <= 0 { ties.push(grip) }
  }

  (best, ties)
}

// Returns -1, 0 or 1. Edges that give one width may give different lengths, and then the shorter
// comes first. If the order of the edges broke that tie, mirroring a part would change how much
// stock it takes.
fn compare_widths(grip: Grip, other: Grip) -> Int {
  claim (result <= 0) == is_no_wider(grip, other), (result >= 0) == is_no_wider(other, grip)

  order = grip.squared_height().compare(other.squared_height())
  if order != 0 { order } else { grip.squared_length().compare(other.squared_length()) }
}

// One end of the longest span starts an edge, and the other is the top of that edge's grip.
fn longest_of(grips: [Grip]) -> Span {
  claim is_across_a_grip(result, grips), is_longest_among(result, grips)

  var best = Span { from: grips[0].from, to: grips[0].top }
  for at, grip in grips {
    invariant is_across_a_grip(best, grips), is_longest_among(best, grips[..at])

    across = Span { from: grip.from, to: grip.top }
    if across.squared() > best.squared() { best = across }
  }

  best
}

fn smallest_of(grips: [Grip]) -> Grip {
  claim grips.has(result), is_smallest_among(result, grips)

  var best = grips[0]
  for at, grip in grips {
    invariant grips.has(best), is_smallest_among(best, grips[..at])

    proof smaller_of_two(best, grip, grips[..at])
    prove grips[..at + 1] == grips[..at] + [grip]
    if is_smaller(grip, best) { best = grip }
  }

  best
}

// Rectangles of one area may have different sides, as an acute triangle's three do. If the order of
// the edges broke that tie, mirroring a part would change its measurements.
fn is_smaller(grip: Grip, other: Grip) -> Bool {
  claim if result { is_no_larger(grip, other) } else { is_no_larger(other, grip) }

  order = grip.area().compare(other.area())
  order < 0 or (order == 0 and squared_sides(grip).0.compare(squared_sides(other).0) < 0)
}
