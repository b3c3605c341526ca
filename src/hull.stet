// The convex hull of an outline, by Andrew's monotone chain.
import ./geometry { Point, Vector, turns_left }

// The corners run counterclockwise from the least point, and the hull bends at each of them.
pub type Hull { pub readonly corners: List<Point> }

// Returns none if the points all lie on one line.
pub fn Hull.around(outline: [Point]) -> Hull? {
  var points = outline.sorted()
  points.dedup()
  if points.size < 3 { return none }

  // Each chain ends where the other begins.
  lower = chain(points)
  upper = chain(points.reversed())
  if lower.size == 2 and upper.size == 2 { return none }
  Hull { corners: lower[..lower.size - 1] + upper[..upper.size - 1] }
}

pub fn Hull.after(self, at: Size) -> Size {
  if at + 1 == @corners.size { 0 } else { at + 1 }
}

fn Hull.before(self, at: Size) -> Size {
  if at == 0 { @corners.size - 1 } else { at - 1 }
}

// The edge that leaves this corner.
pub fn Hull.edge(self, at: Size) -> Vector { @corners[at].toward(@corners[@after(at)]) }

// Returns the corner that's farthest in a direction, or if a whole edge is, the one that it leaves.
// The search goes counterclockwise from `start`, so it's quick if that's just short of the answer.
pub fn Hull.farthest(self, direction: Vector, start: Size) -> Size {
  var at = start
  while direction.dot(@edge(@before(at))) <= 0 or direction.dot(@edge(at)) > 0 { at = @after(at) }
  at
}

// Returns the path from the first point to the last that keeps all of them on its left. The points
// are distinct, and in rising or falling order.
fn chain(points: [Point]) -> List<Point> {
  var path = List<Point>()
  for point in points {
    while path.size >= 2 and not turns_left(path[path.size - 2], path[path.size - 1], point) {
      path.truncate(path.size - 1)
    }

    path.push(point)
  }

  path
}
