// Each corner of a hull is the farthest point in a sector of directions, which runs from the
// outward normal of the edge that arrives there to that of the edge that leaves.
import ../geometry { Point }
import ../hull { following, is_corner, previous, wraps }
import ../plane {
  Arrow, arrow, cross, dot, is_farthest, is_first_farthest, leader, leads, reach, side,
}

// The directions counterclockwise from `first` to `last`, which are less than a half turn apart.
pub spec data Sector { first: Arrow, last: Arrow }

pub spec fn Sector.covers(self, direction: Arrow) -> Bool {
  cross(@first, @last) > 0 and cross(@first, direction) >= 0 and cross(direction, @last) >= 0
}

// Leaves out `first`, so that neighboring sectors own no direction in common.
pub spec fn Sector.owns(self, direction: Arrow) -> Bool {
  @covers(direction) and cross(@first, direction) > 0
}

pub spec fn edge_at(corners: [Point], at: Int) -> Arrow {
  if 0 <= at < corners.size {
    arrow(corners[at], corners[following(corners, at)])
  } else {
    Arrow { x: 0, y: 0 }
  }
}

pub spec fn sector_at(corners: [Point], at: Int) -> Sector {
  Sector {
    first: edge_at(corners, previous(corners, at)).right(),
    last: edge_at(corners, at).right(),
  }
}

// What's known at one corner of a hull.
proof fn corner_facts(corners: [Point], outline: [Point], at: Int) {
  require wraps(corners, outline), 0 <= at < corners.size
  claim outline.has(corners[at])
  claim side(corners[previous(corners, at)], corners[at], corners[following(corners, at)]) > 0
  claim every point in outline {
    side(corners[previous(corners, at)], corners[at], point) >= 0
  }

  claim every point in outline {
    side(corners[at], corners[following(corners, at)], point) >= 0
  }
}

proof fn peak_beats_point(a: Point, b: Point, c: Point, point: Point, direction: Arrow) {
  require side(a, b, c) > 0, side(a, b, point) >= 0, side(b, c, point) >= 0
  require dot(direction, arrow(a, b)) >= 0, dot(direction, arrow(b, c)) <= 0
  claim reach(direction, point) <= reach(direction, b)
  claim if dot(direction, arrow(a, b)) > 0 { leads(direction, b, point) }

  ahead = reach(direction, point) - reach(direction, b)
  aside = reach(direction.left(), point) - reach(direction.left(), b)
  prove side(a, b, c) * ahead
    == side(a, b, point) * dot(direction, arrow(b, c))
      - side(b, c, point) * dot(direction, arrow(a, b))
  prove dot(direction, arrow(a, b)) * aside - cross(direction, arrow(a, b)) * ahead
    == dot(direction, direction) * side(a, b, point)
}

pub proof fn farthest_in_its_sector(corners: [Point], outline: [Point], at: Int, direction: Arrow) {
  require wraps(corners, outline), 0 <= at < corners.size, sector_at(corners, at).covers(direction)
  claim is_farthest(corners[at], direction, outline)
  claim if sector_at(corners, at).owns(direction) {
    is_first_farthest(corners[at], direction, outline)
  }

  (a, b, c) = (corners[previous(corners, at)], corners[at], corners[following(corners, at)])
  prove every point in outline {
    reach(direction, point) <= reach(direction, b)
      and (dot(direction, arrow(a, b)) <= 0 or leads(direction, b, point))
  } by {
    peak_beats_point(a, b, c, point, direction)
  }
}

pub proof fn sector_by_edges(corners: [Point], outline: [Point], at: Int, direction: Arrow) {
  require wraps(corners, outline), 0 <= at < corners.size
  claim cross(sector_at(corners, at).first, sector_at(corners, at).last) > 0
  claim cross(sector_at(corners, at).first, direction)
    == dot(direction, arrow(corners[previous(corners, at)], corners[at]))
  claim cross(direction, sector_at(corners, at).last)
    == -dot(direction, arrow(corners[at], corners[following(corners, at)]))

  corner_facts(corners, outline, at)
}

proof fn leading_corner_is_a_peak(a: Point, b: Point, c: Point, direction: Arrow) {
  require side(a, b, c) > 0,
    direction.is_direction(),
    leads(direction, b, a),
    leads(direction, b, c)
  claim dot(direction, arrow(a, b)) > 0, dot(direction, arrow(b, c)) <= 0

  prove dot(direction, arrow(a, b)) == reach(direction, b) - reach(direction, a)
  prove dot(direction, arrow(b, c)) == reach(direction, c) - reach(direction, b)
  prove cross(direction, arrow(a, b)) == reach(direction.left(), b) - reach(direction.left(), a)
  prove dot(direction, direction) > 0
  prove side(a, b, c) * dot(direction, direction)
    == dot(direction, arrow(a, b)) * cross(direction, arrow(b, c))
      - cross(direction, arrow(a, b)) * dot(direction, arrow(b, c))
}

// The sectors go all the way around.
pub proof fn leader_owns_direction(corners: [Point], outline: [Point], direction: Arrow) {
  require wraps(corners, outline), direction.is_direction()
  claim sector_at(corners, leader(corners, direction)).owns(direction)

  at = leader(corners, direction)
  leading_corner_is_a_peak(
    corners[previous(corners, at)],
    corners[at],
    corners[following(corners, at)],
    direction,
  )
}

// An edge has a length, and its start is as far out as any point.
pub proof fn edge_is_outermost(corners: [Point], outline: [Point], at: Int) {
  require wraps(corners, outline), 0 <= at < corners.size
  claim edge_at(corners, at).is_direction(), outline.has(corners[following(corners, at)])
  claim is_farthest(corners[at], edge_at(corners, at).right(), outline)

  corner_facts(corners, outline, following(corners, at))
  sector_by_edges(corners, outline, at, edge_at(corners, at).right())
  farthest_in_its_sector(corners, outline, at, edge_at(corners, at).right())
}
