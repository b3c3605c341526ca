// The convex hull of an outline, by Andrew's monotone chain.
import ./geometry { Point, Vector, turns_left }
import ./plane { Arrow, arrow, cross, is_first_farthest, is_flat, leader, none_right_of, side }
import ./proofs/sectors

part proofs/hull

// The corners run counterclockwise from the least point, and the hull bends at each of them.
pub type Hull { pub readonly corners: List<Point>, pub readonly outline: ProofOnly<List<Point>> }
  claim wraps(@corners, @outline)

pub spec fn wraps(corners: [Point], outline: [Point]) -> Bool {
  corners.size >= 3 and every at in 0..corners.size {
    is_corner(corners[previous(corners, at)], corners[at], corners[following(corners, at)], outline)
  }
}

pub spec fn is_corner(before: Point, corner: Point, after: Point, outline: [Point]) -> Bool {
  outline.has(corner) and side(before, corner, after) > 0 and none_right_of(corner, after, outline)
}

pub spec fn previous(corners: [Point], at: Int) -> Int {
  if at == 0 { corners.size - 1 } else { at - 1 }
}

pub spec fn following(corners: [Point], at: Int) -> Int {
  if at == corners.size - 1 { 0 } else { at + 1 }
}

// Returns none if the points all lie on one line.
pub fn Hull.around(outline: [Point]) -> Hull? {
  claim (result is none) == is_flat(outline)
  claim if result is some(hull) { hull.outline == outline }

  var points = outline.sorted()
  points.dedup()
  prove has_same_points(points, outline) and is_ordered(true, points)
  if points.size < 3 { return none }

  // Each chain ends where the other begins.
  backward = points.reversed()
  prove has_same_points(backward, outline) and is_ordered(false, backward)
  lower = chain(points, proof_only(true))
  upper = chain(backward, proof_only(false))

  // The same argument serves for both halves.
  proof chain_is_half(true, lower, points, outline)
  proof chain_is_half(false, upper, backward, outline)
  proof halves_join(lower, upper, outline)
  if lower.size == 2 and upper.size == 2 { return none }
  Hull { corners: lower[..lower.size - 1] + upper[..upper.size - 1], outline: proof_only(outline) }
}

pub fn Hull.after(self, at: Size) -> Size {
  if at + 1 == @corners.size { 0 } else { at + 1 }
}

fn Hull.before(self, at: Size) -> Size {
  if at == 0 { @corners.size - 1 } else { at - 1 }
}

// The edge that leaves this corner.
pub fn Hull.edge(self, at: Size) -> Vector { @corners[at].toward(@corners[@after(at)]) }

// Returns the corner that's farthest in a direction, or if a whole edge is, the one that it leaves.
// The search goes counterclockwise from `start`, so it's quick if that's just short of the answer.
pub fn Hull.farthest(self, direction: Vector, start: Size) -> Size {
  proved require start < @corners.size, plane.of(direction).is_direction()
  claim result < @corners.size, is_first_farthest(@corners[result], plane.of(direction), @outline)
  claim terminates

  spec heading = plane.of(direction)
  spec goal = leader(@corners, heading)
  proof sectors.leader_owns_direction(@corners, @outline, heading)
  proof sectors.sector_by_edges(@corners, @outline, goal, heading)
  var at = start
  while direction.dot(@edge(@before(at))) <= 0 or direction.dot(@edge(at)) > 0 {
    invariant at < @corners.size, 0 <= goal < @corners.size
    decreases if at <= goal { goal - at } else { goal + @corners.size - at }

    prove at != goal
    at = @after(at)
  }

  proof sectors.sector_by_edges(@corners, @outline, at, heading)
  proof sectors.farthest_in_its_sector(@corners, @outline, at, heading)
  at
}

// Returns the path from the first point to the last that keeps all of them on its left. The points
// are distinct, and in rising or falling order.
fn chain(points: [Point], rising: ProofOnly<Bool>) -> List<Point> {
  proved require points.size > 0, is_ordered(rising, points)
  claim is_chain(rising, result, points), has_ends_of(result, points)

  var path = List<Point>()
  for at, point in points {
    invariant is_chain(rising, path, points[..at])
    invariant if at == 0 { path.size == 0 } else { has_ends_of(path, points[..at]) }

    while path.size >= 2 and not turns_left(path[path.size - 2], path[path.size - 1], point) {
      // Each corner that's dropped is on the left of the edge that will replace it.
      invariant is_chain(rising, path, points[..at])
      invariant at == 0 or clears(rising, path[path.size - 1], point, points[..at])

      proof chain_shrinks(rising, path, points[..at], point)
      path.truncate(path.size - 1)
    }

    proof if at > 0 { chain_grows(rising, path, points[..at], point) }
    path.push(point)
  }

  path
}
