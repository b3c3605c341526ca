// Chooses a part's turn for --whole-degrees. `choose_turn` takes the first three steps:
//
// 1. `grip_to_level` picks the edge that's laid along the strip.
// 2. turns.stet gives the turn that makes that edge level, and rounds it.
// 3. `need_when_turned` measures the part at the rounded turn. Its strip and its blank were chosen
//    for the exact one, and at any other it may be wider or longer.
// 4. `report.turn` prints the Rounding that comes of this.
import big { Integer }
import ./calipers { Grip }
import ./fraction { Fraction }
import ./geometry { Point }
import ./job { Job }
import ./lengths { Thousandths }
import ./measures { Measures }
import ./plan { Placement }
import ./plane { Arrow, Ratio, square }
import ./sines { Bounds }
import ./stock { Need, Strip }
import ./turns { WholeTurn }

part proofs/whole_degrees

// A cosine and a sine, each as a fraction of the sines' scale times `parts`.
spec data Rotation { cosine: Int, sine: Int, parts: Int }

// A sine is seldom a fraction, so the claims cover every fraction that's within its bounds.
spec fn Rotation.may_be(self, turn: WholeTurn) -> Bool {
  sines.cosine(2 * turn.degrees).has(@cosine, @parts)
    and sines.sine(2 * turn.degrees).has(if turn.is_clockwise { -@sine } else { @sine }, @parts)
}

// The squares of the distances between two points, along the strip and across it, once they're
// turned.
spec fn Rotation.squared_along(self, a: Point, b: Point) -> Ratio {
  @unscaled((b.x - a.x) * @cosine - (b.y - a.y) * @sine).squared()
}

spec fn Rotation.squared_across(self, a: Point, b: Point) -> Ratio {
  @unscaled((b.x - a.x) * @sine + (b.y - a.y) * @cosine).squared()
}

spec fn Rotation.unscaled(self, distance: Int) -> Ratio {
  Ratio { over: distance, under: sines.scale.magnitude.value() * @parts }
}

spec fn fits_across(outline: [Point], turn: WholeTurn, strip: Strip, margin: Int) -> Bool {
  opaque
  every rotation: Rotation {
    every a in outline {
      every b in outline {
        if rotation.may_be(turn) { strip.spans(rotation.squared_across(a, b), margin) }
      }
    }
  }
}

spec fn fits_along(outline: [Point], turn: WholeTurn, thousandths: Int) -> Bool {
  opaque
  thousandths >= 0 and every rotation: Rotation {
    every a in outline {
      every b in outline {
        if rotation.may_be(turn) {
          rotation.squared_along(a, b).is_at_most(lengths.in_units(thousandths).squared())
        }
      }
    }
  }
}

// In no direction within the bounds do two of the points lie farther apart than this.
spec fn bounds_extent(most: Int, outline: [Point], x: Bounds, y: Bounds) -> Bool {
  is_within(most, outline, x.low.value(), y.low.value())
    and is_within(most, outline, x.low.value(), y.high.value())
    and is_within(most, outline, x.high.value(), y.low.value())
    and is_within(most, outline, x.high.value(), y.high.value())
}

spec fn is_within(most: Int, outline: [Point], x: Int, y: Int) -> Bool {
  every a in outline {
    every b in outline {
      plane.reach(Arrow { x, y }, b) - plane.reach(Arrow { x, y }, a) <= most
    }
  }
}

pub type Rounding =
  | fits(WholeTurn)
  | outgrows_blank(WholeTurn)  // The part fits its strip, but can't be cut to an order.
  | withheld                   // The part needs its exact turn.

pub fn Rounding.turn(self) -> WholeTurn? {
  match self {
    :fits(turn) | :outgrows_blank(turn) => turn
    :withheld => none
  }
}

// Withholds a rounded turn that would break rule 1 of NOTES.md. Only an order gives the part a
// blank to stay in, but that order may come from another run.
pub fn choose_turn(
  outline: [Point],
  placement: Placement,
  listed: Job,
  with_order: Bool,
) -> Rounding {
  spec exact_turn = turns.leveling(grip_to_level(placement.measures).edge())
  spec margin = listed.margin.value()
  claim if placement.strip is none or exact_turn.is_whole() { result is :fits(_) }
  claim if result.turn() is some(turn) { turn == exact_turn.rounded() }
  claim if with_order { result is not :outgrows_blank(_) }

  // Rule 1 of NOTES.md, for a turn that rounding has changed.
  claim if result.turn() is some(turn)
      and placement.strip is some(at)
      and not exact_turn.is_whole() {
    fits_across(outline, turn, listed.strips[at], margin)
      and (if listed.strips[at].length is some(bar) {
        fits_along(outline, turn, bar.value() - 2 * margin)
      } else {
        true
      })
      and (result is :outgrows_blank(_) or fits_along(outline, turn, placement.blank.value()))
  }

  exact = turns.leveling(grip_to_level(placement.measures).edge())
  rounded = exact.rounded()
  at = placement.strip else return :fits(rounded)
  if exact.is_whole() { return :fits(rounded) }

  need = need_when_turned(outline, rounded, listed.margin)
  if not listed.strips[at].holds(need) { return :withheld }

  // The turned part fits its need, and so fits any strip, blank or bar that's no smaller.
  proof what_is_narrower_fits(
    outline,
    rounded,
    need.squared_width.value(),
    listed.strips[at],
    margin,
  )
  proof what_is_shorter_fits(outline, rounded, need.length.value(), placement.blank.value())
  spec bar = listed.strips[at].length?.value() else 0
  proof what_is_shorter_fits(outline, rounded, need.length.value(), bar - 2 * margin)
  if need.length.compare(placement.blank) <= 0 { return :fits(rounded) }
  if with_order { :withheld } else { :outgrows_blank(rounded) }
}

// Returns the first tie whose edge needs a turn of none, 45 or 90, since that needs no rounding.
// Otherwise it's the grip that the report names.
fn grip_to_level(found: Measures) -> Grip {
  claim result == found.narrowest
    or (found.ties.has(result) and turns.leveling(result.edge()).is_whole())

  found.ties.first_where(tie => turns.leveling(tie.edge()).is_whole()) else found.narrowest
}

// It's never too little, and it's too much by under 10^-38 before the length is rounded up.
fn need_when_turned(outline: [Point], turn: WholeTurn, margin: Thousandths) -> Need {
  claim result.margin == margin
  claim fits_along(outline, turn, result.length.value())
  claim is_no_wider(outline, turn, result.squared_width.value())

  (cosine, sine) = (turn.cosine(), turn.sine())
  width = greatest_extent(outline, sine, cosine)
  length = greatest_extent(outline, cosine, sine.negated())
  rounded_up = lengths.root_rounded_up(length.squared())
  proof width_is_enough(outline, turn, sine, cosine, width.value())
  proof length_is_enough(outline, turn, cosine, sine.negated(), length.value(), rounded_up.value())
  Need { squared_width: width.squared(), length: rounded_up, margin }
}

// How far the outline reaches in a direction that's known only within bounds. That's greatest when
// both of its parts are at one bound or the other.
fn greatest_extent(outline: [Point], x: Bounds, y: Bounds) -> Fraction {
  claim result.value().under == sines.scale.magnitude.value()
  claim bounds_extent(result.value().over, outline, x, y)

  most = larger(
    larger(extent(outline, x.low, y.low), extent(outline, x.low, y.high)),
    larger(extent(outline, x.high, y.low), extent(outline, x.high, y.high)),
  )

  Fraction { numerator: most.magnitude, denominator: sines.scale.magnitude }
}

fn larger(a: Integer, b: Integer) -> Integer {
  if a.compare(b) >= 0 { a } else { b }
}

fn extent(outline: [Point], x: Integer, y: Integer) -> Integer {
  claim is_within(result.value(), outline, x.value(), y.value())

  var least = reach(outline[0], x, y), most = least
  for at, point in outline {
    invariant least.value() <= most.value()
    invariant every earlier in outline[..at] {
      least.value() <= plane.reach(Arrow { x: x.value(), y: y.value() }, earlier) <= most.value()
    }

    here = reach(point, x, y)
    if here.compare(least) < 0 { least = here } else if here.compare(most) > 0 { most = here }
  }

  most.sub(least)
}

fn reach(point: Point, x: Integer, y: Integer) -> Integer {
  claim result.value() == plane.reach(Arrow { x: x.value(), y: y.value() }, point)

  x.mul_int(point.x).add(y.mul_int(point.y))
}
