// The plane geometry that claims are written in. None of it is built, its numbers have no limit,
// and it calls none of the code that it judges.
import ./geometry { Point, Vector }

pub spec data Arrow { x: Int, y: Int }

pub spec fn arrow(from: Point, to: Point) -> Arrow { Arrow { x: to.x - from.x, y: to.y - from.y } }

pub spec fn of(vector: Vector) -> Arrow { Arrow { x: vector.x, y: vector.y } }

pub spec fn dot(u: Arrow, v: Arrow) -> Int { u.x * v.x + u.y * v.y }

pub spec fn cross(u: Arrow, v: Arrow) -> Int { u.x * v.y - u.y * v.x }

// Positive if `point` is to the left of the line from a to b, and 0 if it's on it.
pub spec fn side(a: Point, b: Point, point: Point) -> Int {
  opaque
  cross(arrow(a, b), arrow(a, point))
}

pub spec fn none_right_of(a: Point, b: Point, points: [Point]) -> Bool {
  every point in points { side(a, b, point) >= 0 }
}

// Whichever two of the points a line goes through, it goes through them all.
pub spec fn is_flat(points: [Point]) -> Bool {
  every a in points {
    every b in points {
      every c in points { side(a, b, c) == 0 }
    }
  }
}

pub spec fn Arrow.is_direction(self) -> Bool { @x != 0 or @y != 0 }

pub spec fn Arrow.left(self) -> Arrow { Arrow { x: -@y, y: @x } }

pub spec fn Arrow.right(self) -> Arrow { Arrow { x: @y, y: -@x } }

pub spec fn Arrow.opposite(self) -> Arrow { Arrow { x: -@x, y: -@y } }

// How far a point is in a direction, multiplied by the length of that arrow.
pub spec fn reach(direction: Arrow, point: Point) -> Int {
  opaque
  direction.x * point.x + direction.y * point.y
}

pub spec fn is_farthest(point: Point, direction: Arrow, points: [Point]) -> Bool {
  points.has(point) and every other in points { reach(direction, other) <= reach(direction, point) }
}

// Of the points that are farthest, this one comes first in going counterclockwise.
pub spec fn is_first_farthest(point: Point, direction: Arrow, points: [Point]) -> Bool {
  points.has(point) and every other in points { leads(direction, point, other) }
}

pub spec fn leads(direction: Arrow, point: Point, other: Point) -> Bool {
  reach(direction, other) < reach(direction, point)
    or (reach(direction, other) == reach(direction, point)
      and reach(direction.left(), other) >= reach(direction.left(), point))
}

// The position of the first farthest point.
pub spec fn leader(points: [Point], direction: Arrow) -> Int {
  claim if points.size > 0 { 0 <= result < points.size }
  claim every point in points { leads(direction, points[result], point) }

  if points.size <= 1 { return 0 }
  last = points.size - 1
  earlier = leader(points[..last], direction)
  if leads(direction, points[earlier], points[last]) { earlier } else { last }
}
