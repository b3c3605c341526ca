import ./geometry { max_coordinate }
import ./samples { Sketch, drawn, points }

fn corners_of(pairs: [(Int, Int)]) -> List<Point>? { Hull.around(points(pairs))?.corners }

test "dents, repeats and points along an edge are left out" {
  outline = [(4, 4), (2, 3), (0, 4), (0, 2), (0, 0), (2, 0), (4, 0), (4, 2), (4, 4)]
  expect corners_of(outline) == points([(0, 0), (4, 0), (4, 4), (0, 4)])
}

test "an outline with no area has no hull" {
  expect corners_of([]) is none
  expect corners_of([(1, 1), (1, 1), (1, 1)]) is none
  expect corners_of([(0, 5), (0, 1), (0, 3)]) is none
  expect corners_of([(0, 0), (6, 3), (2, 1), (4, 2)]) is none
}

test "the slightest bend counts, at the largest coordinates" {
  far = max_coordinate
  sliver = [(-far, -far), (far, far - 1), (far - 1, far - 2)]
  expect corners_of(sliver) == points([sliver[0], sliver[2], sliver[1]])
}

fn bend(a: Point, b: Point, c: Point) -> Int {
  (b.x - a.x) * (c.y - a.y) - (b.y - a.y) * (c.x - a.x)
}

test "the hull is the rubber band around the outline" (sketch: Sketch) {
  outline = drawn(sketch)
  hull = Hull.around(outline) else {
    expect outline.all(a => outline.all(b => outline.all(c => bend(a, b, c) == 0)))
    return
  }

  corners = hull.corners
  expect corners.first() == outline.min()
  for at, corner in corners {
    next = corners[(at + 1) % corners.size]
    expect outline.has(corner) and corners.count(other => other == corner) == 1
    expect outline.all(point => bend(corner, next, point) >= 0)
    expect bend(corner, next, corners[(at + 2) % corners.size]) > 0
  }
}
