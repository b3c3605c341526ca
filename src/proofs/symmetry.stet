// Shifting or mirroring an outline changes neither its width, its span nor its least area. Each is
// the best over all directions, and the moved outline has the same extent in the moved direction.
import ../geometry { Point }
import ../measures { Measures, is_longest, is_narrowest, is_smallest, measure }
import ../plane {
  Arrow, area_along, arrow, dot, extent, is_farthest, is_flat, leader, leads, reach, side,
  squared_distance, squared_width_across,
}
import ./opposites

// Any flip or quarter turn of the grid, and then a shift.
pub spec data Motion { swaps: Bool, flips_x: Bool, flips_y: Bool, shift: Arrow }

pub spec fn Motion.turn(self, u: Arrow) -> Arrow {
  (x, y) = if @swaps { (u.y, u.x) } else { (u.x, u.y) }
  Arrow { x: if @flips_x { -x } else { x }, y: if @flips_y { -y } else { y } }
}

pub spec fn Motion.takes(self, from: Point, to: Point) -> Bool {
  turned = @turn(Arrow { x: from.x, y: from.y })
  to.x == turned.x + @shift.x and to.y == turned.y + @shift.y
}

// The points may be listed in any order.
pub spec fn Motion.moves(self, before: [Point], after: [Point]) -> Bool {
  every from in before {
    any to in after { @takes(from, to) }
  }
    and every to in after {
      any from in before { @takes(from, to) }
    }
}

// Rule 5 of NOTES.md.
pub proof fn moving_changes_no_measure(motion: Motion, before: [Point], after: [Point]) {
  require motion.moves(before, after)
  claim if measure(before) is some(a) and measure(after) is some(b) {
    a.narrowest.exact_squared_height().equals(b.narrowest.exact_squared_height())
      and squared_distance(a.longest.from, a.longest.to)
        == squared_distance(b.longest.from, b.longest.to)
      and a.smallest.exact_area().equals(b.smallest.exact_area())
  }

  if measure(before) is some(a) and measure(after) is some(b) {
    inverse_moves_back(motion, before, after)
    moved_measures_are_as_good(motion, before, after, a, b)
    moved_measures_are_as_good(inverse(motion), after, before, b, a)
  }
}

spec fn inverse(motion: Motion) -> Motion {
  (flips_x, flips_y) = if motion.swaps {
    (motion.flips_y, motion.flips_x)
  } else {
    (motion.flips_x, motion.flips_y)
  }

  unshifted = Motion { ..motion, flips_x, flips_y }
  Motion { ..unshifted, shift: unshifted.turn(motion.shift.opposite()) }
}

proof fn inverse_moves_back(motion: Motion, before: [Point], after: [Point]) {
  require motion.moves(before, after)
  claim inverse(motion).moves(after, before)
}

proof fn pair_moves(
  motion: Motion,
  a: Point,
  b: Point,
  moved_a: Point,
  moved_b: Point,
  direction: Arrow,
) {
  require motion.takes(a, moved_a), motion.takes(b, moved_b)
  claim reach(motion.turn(direction), moved_b) - reach(motion.turn(direction), moved_a)
    == reach(direction, b) - reach(direction, a)
  claim dot(motion.turn(direction), arrow(moved_a, moved_b)) == dot(direction, arrow(a, b))
  claim squared_distance(moved_a, moved_b) == squared_distance(a, b)
}

spec fn image(motion: Motion, point: Point, after: [Point]) -> Point {
  opaque

  claim if any to in after { motion.takes(point, to) } {
    after.has(result) and motion.takes(point, result)
  }

  after.first_where(to => motion.takes(point, to)) else point
}

proof fn farthest_point_moves(
  motion: Motion,
  before: [Point],
  after: [Point],
  far: Point,
  direction: Arrow,
) {
  require motion.moves(before, after), is_farthest(far, direction, before)
  claim is_farthest(image(motion, far, after), motion.turn(direction), after)

  moved = image(motion, far, after)
  prove every from in before {
    every to in after {
      if motion.takes(from, to) {
        reach(motion.turn(direction), to) <= reach(motion.turn(direction), moved)
      }
    }
  } by {
    pair_moves(motion, far, from, moved, to, direction)
  }
}

proof fn extent_moves(motion: Motion, before: [Point], after: [Point], direction: Arrow) {
  require motion.moves(before, after), before.size > 0
  claim extent(after, motion.turn(direction)) == extent(before, direction)

  (near, far) = (before[leader(before, direction.opposite())], before[leader(before, direction)])
  (moved_near, moved_far) = (image(motion, near, after), image(motion, far, after))
  farthest_point_moves(motion, before, after, near, direction.opposite())
  opposites.extent_between(before, direction, near, far)
  opposites.extent_between(after, motion.turn(direction), moved_near, moved_far)
}

proof fn width_and_area_move(motion: Motion, before: [Point], after: [Point], direction: Arrow) {
  require motion.moves(before, after), before.size > 0
  claim squared_width_across(after, motion.turn(direction))
    == squared_width_across(before, direction)
  claim area_along(after, motion.turn(direction)) == area_along(before, direction)

  extent_moves(motion, before, after, direction)
  aside = motion.turn(direction.left())
  opposites.extent_ignores_sign(after, aside)
}

proof fn moved_measures_are_as_good(
  motion: Motion,
  before: [Point],
  after: [Point],
  a: Measures,
  b: Measures,
) {
  require motion.moves(before, after)
  require is_narrowest(a.narrowest, before),
    is_longest(a.longest, before),
    is_smallest(a.smallest, before)
  require is_narrowest(b.narrowest, after),
    is_longest(b.longest, after),
    is_smallest(b.smallest, after)
  claim b.narrowest.exact_squared_height().is_at_most(a.narrowest.exact_squared_height())
  claim squared_distance(a.longest.from, a.longest.to)
    <= squared_distance(b.longest.from, b.longest.to)
  claim b.smallest.exact_area().is_at_most(a.smallest.exact_area())

  (across, along) = (a.narrowest.heading().left(), a.smallest.heading())
  width_and_area_move(motion, before, after, across)
  width_and_area_move(motion, before, after, along)
  prove motion.turn(across).is_direction() and motion.turn(along).is_direction()
  (from, to) = (a.longest.from, a.longest.to)
  pair_moves(motion, from, to, image(motion, from, after), image(motion, to, after), along)
}
