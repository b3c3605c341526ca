// The convex hull of an outline, by Andrew's monotone chain.
import ./geometry { Point, turns_left }

// The corners run counterclockwise from the least point, and the hull bends at each of them.
pub type Hull { pub readonly corners: List<Point> }

// Returns none if the points all lie on one line.
pub fn Hull.around(outline: [Point]) -> Hull? {
  var points = outline.sorted()
  points.dedup()
  if points.size < 3 { return none }

  // Each chain ends where the other begins.
  lower = chain(points)
  upper = chain(points.reversed())
  if lower.size == 2 and upper.size == 2 { return none }
  Hull { corners: lower[..lower.size - 1] + upper[..upper.size - 1] }
}

// Returns the path from the first point to the last that keeps all of them on its left. The points
// are distinct, and in rising or falling order.
fn chain(points: [Point]) -> List<Point> {
  var path = List<Point>()
  for point in points {
    while path.size >= 2 and not turns_left(path[path.size - 2], path[path.size - 1], point) {
      path.truncate(path.size - 1)
    }

    path.push(point)
  }

  path
}
