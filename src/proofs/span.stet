// Why the longest span joins the start of some edge to the top of its grip. Close two parallel
// lines across any span, and they touch corners at least as far apart. Then turn them
// counterclockwise until one lies on an edge, and they still touch those corners.
import ../calipers { Grip, grips_each_edge }
import ../geometry { Point }
import ../hull { wraps }
import ../plane { Arrow, arrow, dot, is_first_farthest, leader, leads, reach, squared_distance }
import ./opposites { overlap, turned_back }
import ./sectors { edge_at, sector_at }

proof fn one_point_is_first(a: Point, b: Point, direction: Arrow, outline: [Point]) {
  require direction.is_direction()
  require is_first_farthest(a, direction, outline), is_first_farthest(b, direction, outline)
  claim a == b

  ahead = reach(direction, b) - reach(direction, a)
  aside = reach(direction.left(), b) - reach(direction.left(), a)
  prove ahead == 0 and aside == 0 and dot(direction, direction) > 0
}

proof fn contacts_are_no_closer(a: Point, b: Point, near: Point, far: Point) {
  require reach(arrow(a, b), b) <= reach(arrow(a, b), far)
  require reach(arrow(a, b).opposite(), a) <= reach(arrow(a, b).opposite(), near)
  claim squared_distance(a, b) <= squared_distance(near, far)

  (span, across) = (arrow(a, b), arrow(near, far))
  prove dot(span, across) - dot(span, span)
    == reach(span, far) - reach(span, b) + reach(span.opposite(), near) - reach(span.opposite(), a)
}

proof fn corner_is_the_top(
  corners: [Point],
  outline: [Point],
  grips: [Grip],
  floor: Int,
  top: Int,
) {
  require wraps(corners, outline), grips_each_edge(grips, corners, outline)
  require 0 <= floor < corners.size, 0 <= top < corners.size
  require sector_at(corners, top).owns(edge_at(corners, floor).left())
  claim grips[floor].from == corners[floor], grips[floor].top == corners[top]

  upward = edge_at(corners, floor).left()
  sectors.farthest_in_its_sector(corners, outline, top, upward)
  one_point_is_first(grips[floor].top, corners[top], upward, outline)
}

pub proof fn some_grip_spans_as_far(
  corners: [Point],
  outline: [Point],
  grips: [Grip],
  a: Point,
  b: Point,
) {
  require wraps(corners, outline), grips_each_edge(grips, corners, outline)
  require outline.has(a), outline.has(b), a != b
  claim any grip in grips {
    squared_distance(a, b) <= squared_distance(grip.from, grip.top)
  }

  direction = arrow(a, b)
  (near, far) = (leader(corners, direction.opposite()), leader(corners, direction))
  sectors.leader_owns_direction(corners, outline, direction.opposite())
  sectors.farthest_in_its_sector(corners, outline, far, direction)
  sectors.farthest_in_its_sector(corners, outline, near, direction.opposite())
  contacts_are_no_closer(a, b, corners[near], corners[far])

  (ahead, behind) = (sector_at(corners, far), turned_back(sector_at(corners, near)))
  opposites.sectors_overlap(ahead, behind, direction)
  if overlap(ahead, behind).last == ahead.last {
    opposites.turning_keeps_order(sector_at(corners, near), ahead.last)
    corner_is_the_top(corners, outline, grips, far, near)
  } else {
    corner_is_the_top(corners, outline, grips, near, far)
  }
}
