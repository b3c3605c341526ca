// Shifting or mirroring an outline changes neither its width, its span nor its rectangle. Each is
// the best over all directions, and the moved outline has the same extent in the moved direction.
import ../calipers { Grip }
import ../geometry { Point }
import ../job { Job }
import ../lengths
import ../measures { Measures, is_narrowest, is_shortest, is_slimmest, is_smallest, measure }
import ../order
import ../plane {
  Arrow, Ratio, square, area_along, arrow, dot, extent, is_farthest, is_flat, leader, leads, reach,
  side, squared_distance, squared_width_across,
}
import ../plan { Placement }
import ../stock { Strip }
import ./angles
import ./arithmetic
import ./opposites

// Any flip or quarter turn of the grid, and then a shift.
pub spec data Motion { swaps: Bool, flips_x: Bool, flips_y: Bool, shift: Arrow }

pub spec fn Motion.turn(self, u: Arrow) -> Arrow {
  (x, y) = if @swaps { (u.y, u.x) } else { (u.x, u.y) }
  Arrow { x: if @flips_x { -x } else { x }, y: if @flips_y { -y } else { y } }
}

pub spec fn Motion.takes(self, from: Point, to: Point) -> Bool {
  turned = @turn(Arrow { x: from.x, y: from.y })
  to.x == turned.x + @shift.x and to.y == turned.y + @shift.y
}

// The points may be listed in any order.
pub spec fn Motion.moves(self, before: [Point], after: [Point]) -> Bool {
  every from in before {
    any to in after { @takes(from, to) }
  }
    and every to in after {
      any from in before { @takes(from, to) }
    }
}

pub spec fn have_same_values(a: Measures, b: Measures) -> Bool {
  a.narrowest.exact_squared_height().equals(b.narrowest.exact_squared_height())
    and a.narrowest.exact_squared_length().equals(b.narrowest.exact_squared_length())
    and squared_distance(a.longest.from, a.longest.to)
      == squared_distance(b.longest.from, b.longest.to)
    and a.smallest.exact_area().equals(b.smallest.exact_area())
    and a.smallest.exact_short_side().equals(b.smallest.exact_short_side())
    and a.smallest.exact_long_side().equals(b.smallest.exact_long_side())
}

// Rule 5 of NOTES.md.
pub proof fn moving_changes_no_measure(motion: Motion, before: [Point], after: [Point]) {
  require motion.moves(before, after)
  claim (measure(before) is none) == (measure(after) is none)
  claim if measure(before) is some(a) and measure(after) is some(b) { have_same_values(a, b) }

  flat_outline_stays_flat(motion, before, after)
  flat_outline_stays_flat(inverse(motion), after, before)
  if measure(before) is some(a) and measure(after) is some(b) {
    true_measures_agree(motion, before, after, a, b)
  }
}

// `place_all` claims that each of its placements follows the rules, so this holds of any two parts,
// in one job or in two that list the same strips and margin.
pub proof fn moving_changes_no_strip(
  motion: Motion,
  before: [Point],
  after: [Point],
  strips: [Strip],
  margin: Int,
  a: Placement,
  b: Placement,
) {
  require motion.moves(before, after)
  require a.follows_the_rules(before, strips, margin), b.follows_the_rules(after, strips, margin)
  claim a.strip == b.strip, a.blank == b.blank, have_same_values(a.measures, b.measures)

  true_measures_agree(motion, before, after, a.measures, b.measures)
  calipers.height_is_the_width(a.measures.narrowest, before)
  calipers.height_is_the_width(b.measures.narrowest, after)
  lengths.equal_squares_round_alike(
    a.measures.narrowest.exact_squared_length(),
    a.blank.value(),
    b.measures.narrowest.exact_squared_length(),
    b.blank.value(),
  )
  a.blank.equals_by_value(b.blank)
  stock.equal_footprints_get_one_strip(
    strips,
    a.footprint(margin),
    b.footprint(margin),
    a.strip,
    b.strip,
  )
}

// Each part may be moved in its own way.
pub proof fn moving_changes_no_order(
  motions: [Motion],
  a: Job,
  for_a: [Placement],
  b: Job,
  for_b: [Placement],
) {
  require order.have_same_stock(a, b), a.parts.size == motions.size, b.parts.size == motions.size
  require for_a.size == motions.size, for_b.size == motions.size
  require every at, motion in motions {
    motion.moves(a.parts[at].outline, b.parts[at].outline)
      and a.parts[at].count == b.parts[at].count
      and for_a[at].follows_the_rules(a.parts[at].outline, a.strips, a.margin.value())
      and for_b[at].follows_the_rules(b.parts[at].outline, b.strips, b.margin.value())
  }

  claim if order.for_job(a, for_a) returns first and order.for_job(b, for_b) returns second {
    first == second
  }

  prove every at in 0..motions.size {
    for_a[at].blank == for_b[at].blank and for_a[at].strip == for_b[at].strip
  } by {
    moving_changes_no_strip(
      motions[at],
      a.parts[at].outline,
      b.parts[at].outline,
      a.strips,
      a.margin.value(),
      for_a[at],
      for_b[at],
    )
  }

  order.outlines_are_ignored(a, for_a, b, for_b)
}

proof fn true_measures_agree(
  motion: Motion,
  before: [Point],
  after: [Point],
  a: Measures,
  b: Measures,
) {
  require motion.moves(before, after), a.are_true_of(before), b.are_true_of(after)
  claim have_same_values(a, b)

  inverse_moves_back(motion, before, after)
  moved_measures_are_as_good(motion, before, after, a, b)
  moved_measures_are_as_good(inverse(motion), after, before, b, a)

  // With the widths equal, neither part can be shorter along the strip than the other.
  moved_part_is_as_short(motion, before, after, a.narrowest, b.narrowest)
  moved_part_is_as_short(inverse(motion), after, before, b.narrowest, a.narrowest)

  // With the areas equal, neither short side can be shorter than the other.
  moved_rectangle_is_as_slim(motion, before, after, a.smallest, b.smallest)
  moved_rectangle_is_as_slim(inverse(motion), after, before, b.smallest, a.smallest)
  long_sides_agree(a.smallest, b.smallest)
}

spec fn inverse(motion: Motion) -> Motion {
  (flips_x, flips_y) = if motion.swaps {
    (motion.flips_y, motion.flips_x)
  } else {
    (motion.flips_x, motion.flips_y)
  }

  unshifted = Motion { ..motion, flips_x, flips_y }
  Motion { ..unshifted, shift: unshifted.turn(motion.shift.opposite()) }
}

proof fn inverse_moves_back(motion: Motion, before: [Point], after: [Point]) {
  require motion.moves(before, after)
  claim inverse(motion).moves(after, before)
}

proof fn pair_moves(
  motion: Motion,
  a: Point,
  b: Point,
  moved_a: Point,
  moved_b: Point,
  direction: Arrow,
) {
  require motion.takes(a, moved_a), motion.takes(b, moved_b)
  claim reach(motion.turn(direction), moved_b) - reach(motion.turn(direction), moved_a)
    == reach(direction, b) - reach(direction, a)
  claim dot(motion.turn(direction), arrow(moved_a, moved_b)) == dot(direction, arrow(a, b))
  claim squared_distance(moved_a, moved_b) == squared_distance(a, b)
}

spec fn image(motion: Motion, point: Point, after: [Point]) -> Point {
  opaque

  claim if any to in after { motion.takes(point, to) } {
    after.has(result) and motion.takes(point, result)
  }

  after.first_where(to => motion.takes(point, to)) else point
}

proof fn farthest_point_moves(
  motion: Motion,
  before: [Point],
  after: [Point],
  far: Point,
  direction: Arrow,
) {
  require motion.moves(before, after), is_farthest(far, direction, before)
  claim is_farthest(image(motion, far, after), motion.turn(direction), after)

  moved = image(motion, far, after)
  prove every from in before {
    every to in after {
      if motion.takes(from, to) {
        reach(motion.turn(direction), to) <= reach(motion.turn(direction), moved)
      }
    }
  } by {
    pair_moves(motion, far, from, moved, to, direction)
  }
}

proof fn extent_moves(motion: Motion, before: [Point], after: [Point], direction: Arrow) {
  require motion.moves(before, after), before.size > 0
  claim extent(after, motion.turn(direction)) == extent(before, direction)

  (near, far) = (before[leader(before, direction.opposite())], before[leader(before, direction)])
  (moved_near, moved_far) = (image(motion, near, after), image(motion, far, after))
  farthest_point_moves(motion, before, after, near, direction.opposite())
  opposites.extent_between(before, direction, near, far)
  opposites.extent_between(after, motion.turn(direction), moved_near, moved_far)
}

proof fn width_and_area_move(motion: Motion, before: [Point], after: [Point], direction: Arrow) {
  require motion.moves(before, after), before.size > 0
  claim squared_width_across(after, motion.turn(direction))
    == squared_width_across(before, direction)
  claim area_along(after, motion.turn(direction)) == area_along(before, direction)

  extent_moves(motion, before, after, direction)
  aside = motion.turn(direction.left())
  opposites.extent_ignores_sign(after, aside)
}

proof fn moved_measures_are_as_good(
  motion: Motion,
  before: [Point],
  after: [Point],
  a: Measures,
  b: Measures,
) {
  require motion.moves(before, after), a.are_true_of(before), b.are_true_of(after)
  claim b.narrowest.exact_squared_height().is_at_most(a.narrowest.exact_squared_height())
  claim squared_distance(a.longest.from, a.longest.to)
    <= squared_distance(b.longest.from, b.longest.to)
  claim b.smallest.exact_area().is_at_most(a.smallest.exact_area())

  (across, along) = (a.narrowest.heading().left(), a.smallest.heading())
  width_and_area_move(motion, before, after, across)
  width_and_area_move(motion, before, after, along)
  (from, to) = (a.longest.from, a.longest.to)
  pair_moves(motion, from, to, image(motion, from, after), image(motion, to, after), along)
}

proof fn moved_part_is_as_short(motion: Motion, before: [Point], after: [Point], a: Grip, b: Grip) {
  require motion.moves(before, after), is_narrowest(a, before)
  require is_shortest(a, before), is_shortest(b, after)
  require a.exact_squared_height().is_at_most(b.exact_squared_height())
  claim b.exact_squared_length().is_at_most(a.exact_squared_length())

  (across, along) = (a.heading().left(), a.heading())
  width_and_area_move(motion, before, after, across)
  width_and_area_move(motion, before, after, along)
  moved = motion.turn(across)
  angles.half_turn_keeps_width(after, moved)
}

proof fn moved_rectangle_is_as_slim(
  motion: Motion,
  before: [Point],
  after: [Point],
  a: Grip,
  b: Grip,
) {
  require motion.moves(before, after), is_smallest(a, before), is_slimmest(b, after)
  require a.exact_area().is_at_most(b.exact_area())
  claim b.exact_short_side().is_at_most(a.exact_short_side())

  (across, along) = (a.heading().left(), a.heading())
  angles.quarter_turn_keeps_area(before, along)
  width_and_area_move(motion, before, after, across)
  width_and_area_move(motion, before, after, along)
  prove motion.turn(across).is_direction() and motion.turn(along).is_direction()
}

proof fn sides_make_the_area(grip: Grip) {
  require grip.exact_area().over > 0
  claim grip.exact_short_side().over * grip.exact_long_side().over == square(grip.exact_area().over)
  claim grip.exact_short_side().over > 0, grip.exact_area().under > 0
  claim grip.exact_short_side().under == grip.exact_area().under
  claim grip.exact_long_side().under == grip.exact_area().under
}

// The long side is the area divided by the short one.
proof fn long_sides_agree(a: Grip, b: Grip) {
  require a.exact_area().over > 0, b.exact_area().over > 0, a.exact_area().equals(b.exact_area())
  require a.exact_short_side().equals(b.exact_short_side())
  claim a.exact_long_side().equals(b.exact_long_side())

  sides_make_the_area(a)
  sides_make_the_area(b)
  quotients_agree(
    a.exact_area(),
    a.exact_short_side(),
    a.exact_long_side(),
    b.exact_area(),
    b.exact_short_side(),
    b.exact_long_side(),
  )
}

proof fn quotients_agree(
  area: Ratio,
  short: Ratio,
  long: Ratio,
  area_b: Ratio,
  short_b: Ratio,
  long_b: Ratio,
) {
  require short.over * long.over == square(area.over),
    short_b.over * long_b.over == square(area_b.over)
  require short.under == area.under, long.under == area.under
  require short_b.under == area_b.under, long_b.under == area_b.under
  require short.over > 0, area_b.under > 0, area.equals(area_b), short.equals(short_b)
  claim long.equals(long_b)

  factor = short.over * area_b.under
  prove long.over * area_b.under * factor == square(area.over * area_b.under)
  prove long_b.over * area.under * factor == square(area_b.over * area.under)
  arithmetic.scaling_keeps_order(long.over * area_b.under, long_b.over * area.under, factor)
}

proof fn line_moves(motion: Motion, a: Point, b: Point, c: Point, after: [Point]) {
  require is_flat(after)
  require any to in after { motion.takes(a, to) }
  require any to in after { motion.takes(b, to) }
  require any to in after { motion.takes(c, to) }
  claim side(a, b, c) == 0

  (p, q, r) = (image(motion, a, after), image(motion, b, after), image(motion, c, after))
  prove side(p, q, r) == side(a, b, c) or side(p, q, r) == -side(a, b, c)
}

proof fn flat_outline_stays_flat(motion: Motion, before: [Point], after: [Point]) {
  require motion.moves(before, after)
  claim if is_flat(after) { is_flat(before) }

  if is_flat(after) {
    prove every a in before {
      every b in before {
        every c in before { side(a, b, c) == 0 }
      }
    } by {
      line_moves(motion, a, b, c, after)
    }
  }
}
