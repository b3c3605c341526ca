// Decides whether a part has the leeway to be laid by its rounded turn. Its strip and its blank
// were chosen for the exact one, and at any other it may be wider or longer.
import big { Integer }
import ./fraction { Fraction }
import ./geometry { Point }
import ./job { Job }
import ./lengths { Thousandths }
import ./plan { Placement }
import ./sines { Bounds }
import ./stock { Need }
import ./turns { WholeTurn }

// Returns none if the rounded turn would break rule 1 of NOTES.md. Only an order gives the part a
// blank to stay in.
pub fn whole_turn(
  outline: [Point],
  placement: Placement,
  listed: Job,
  with_order: Bool,
) -> WholeTurn? {
  exact = turns.leveling(placement.measures.narrowest.edge())
  rounded = exact.rounded()
  at = placement.strip else return rounded
  if exact.is_whole() { return rounded }

  need = need_when_turned(outline, rounded, listed.margin)
  if not listed.strips[at].holds(need) { return none }
  if with_order and need.blank.compare(placement.blank) > 0 { return none }
  rounded
}

// It's never too little, and it's too much by under 10^-38 before the length is rounded up.
fn need_when_turned(outline: [Point], turn: WholeTurn, margin: Thousandths) -> Need {
  (cosine, sine) = (turn.cosine(), turn.sine())
  width = greatest_extent(outline, sine, cosine)
  length = greatest_extent(outline, cosine, sine.negated())
  Need { squared_width: width.squared(), blank: lengths.root_rounded_up(length.squared()), margin }
}

// How far the outline reaches in a direction that's known only within bounds. That's greatest when
// both of its parts are at one bound or the other.
fn greatest_extent(outline: [Point], x: Bounds, y: Bounds) -> Fraction {
  most = larger(
    larger(extent(outline, x.low, y.low), extent(outline, x.low, y.high)),
    larger(extent(outline, x.high, y.low), extent(outline, x.high, y.high)),
  )

  Fraction { numerator: most.magnitude, denominator: sines.scale.magnitude }
}

fn larger(a: Integer, b: Integer) -> Integer {
  if a.compare(b) >= 0 { a } else { b }
}

fn extent(outline: [Point], x: Integer, y: Integer) -> Integer {
  var least = reach(outline[0], x, y), most = least
  for point in outline {
    here = reach(point, x, y)
    if here.compare(least) < 0 { least = here } else if here.compare(most) > 0 { most = here }
  }

  most.sub(least)
}

fn reach(point: Point, x: Integer, y: Integer) -> Integer {
  x.mul_int(point.x).add(y.mul_int(point.y))
}
