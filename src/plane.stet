// The plane geometry that claims are written in. None of it is built, its numbers have no limit,
// and it calls none of the code that it judges.
import ./geometry { Point, Vector }

pub spec data Arrow { x: Int, y: Int }

pub spec fn arrow(from: Point, to: Point) -> Arrow { Arrow { x: to.x - from.x, y: to.y - from.y } }

pub spec fn of(vector: Vector) -> Arrow { Arrow { x: vector.x, y: vector.y } }

pub spec fn dot(u: Arrow, v: Arrow) -> Int { u.x * v.x + u.y * v.y }

pub spec fn cross(u: Arrow, v: Arrow) -> Int { u.x * v.y - u.y * v.x }

// Positive if `point` is to the left of the line from a to b, and 0 if it's on it.
pub spec fn side(a: Point, b: Point, point: Point) -> Int {
  opaque
  cross(arrow(a, b), arrow(a, point))
}

pub spec fn none_right_of(a: Point, b: Point, points: [Point]) -> Bool {
  every point in points { side(a, b, point) >= 0 }
}

// Whichever two of the points a line goes through, it goes through them all.
pub spec fn is_flat(points: [Point]) -> Bool {
  every a in points {
    every b in points {
      every c in points { side(a, b, c) == 0 }
    }
  }
}

pub spec fn Arrow.is_direction(self) -> Bool { @x != 0 or @y != 0 }

pub spec fn Arrow.left(self) -> Arrow { Arrow { x: -@y, y: @x } }

pub spec fn Arrow.right(self) -> Arrow { Arrow { x: @y, y: -@x } }

pub spec fn Arrow.opposite(self) -> Arrow { Arrow { x: -@x, y: -@y } }

// How far a point is in a direction, multiplied by the length of that arrow.
pub spec fn reach(direction: Arrow, point: Point) -> Int {
  opaque
  direction.x * point.x + direction.y * point.y
}

pub spec fn is_farthest(point: Point, direction: Arrow, points: [Point]) -> Bool {
  points.has(point) and every other in points { reach(direction, other) <= reach(direction, point) }
}

// Of the points that are farthest, this one comes first in going counterclockwise.
pub spec fn is_first_farthest(point: Point, direction: Arrow, points: [Point]) -> Bool {
  points.has(point) and every other in points { leads(direction, point, other) }
}

pub spec fn leads(direction: Arrow, point: Point, other: Point) -> Bool {
  reach(direction, other) < reach(direction, point)
    or (reach(direction, other) == reach(direction, point)
      and reach(direction.left(), other) >= reach(direction.left(), point))
}

// The position of the first farthest point.
pub spec fn leader(points: [Point], direction: Arrow) -> Int {
  claim if points.size > 0 { 0 <= result < points.size }
  claim every point in points { leads(direction, points[result], point) }

  if points.size <= 1 { return 0 }
  last = points.size - 1
  earlier = leader(points[..last], direction)
  if leads(direction, points[earlier], points[last]) { earlier } else { last }
}

// The distance between two parallel lines that close on the points, multiplied by the length of the
// arrow, which points from one line to the other.
pub spec fn extent(points: [Point], direction: Arrow) -> Int {
  opaque
  if points.size == 0 { return 0 }
  reach(direction, points[leader(points, direction)])
    - reach(direction, points[leader(points, direction.opposite())])
}

pub spec fn square(n: Int) -> Int { n * n }

// A fraction for claims. One with `under` at 0 is what an arrow with no length measures.
pub spec data Ratio { over: Int, under: Int }

pub spec fn Ratio.is_at_most(self, other: Ratio) -> Bool {
  opaque
  @over * other.under <= other.over * @under
}

pub spec fn Ratio.equals(self, other: Ratio) -> Bool {
  @is_at_most(other) and other.is_at_most(self)
}

pub spec fn Ratio.squared(self) -> Ratio { Ratio { over: square(@over), under: square(@under) } }

pub spec fn squared_width_across(points: [Point], direction: Arrow) -> Ratio {
  Ratio { over: square(extent(points, direction)), under: dot(direction, direction) }
}

// The area of the enclosing rectangle that has a side in this direction.
pub spec fn area_along(points: [Point], direction: Arrow) -> Ratio {
  Ratio {
    over: extent(points, direction) * extent(points, direction.left()),
    under: dot(direction, direction),
  }
}

pub spec fn squared_distance(a: Point, b: Point) -> Int { dot(arrow(a, b), arrow(a, b)) }

pub proof fn ratios_are_ordered(a: Ratio, b: Ratio, c: Ratio) {
  require a.under > 0, b.under > 0, c.under > 0, a.is_at_most(b), b.is_at_most(c)
  claim a.is_at_most(c)
}
