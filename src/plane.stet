// The plane geometry that claims are written in. None of it is built, its numbers have no limit,
// and it calls none of the code that it judges.
import ./geometry { Point }

pub spec data Arrow { x: Int, y: Int }

pub spec fn arrow(from: Point, to: Point) -> Arrow { Arrow { x: to.x - from.x, y: to.y - from.y } }

pub spec fn dot(u: Arrow, v: Arrow) -> Int { u.x * v.x + u.y * v.y }

pub spec fn cross(u: Arrow, v: Arrow) -> Int { u.x * v.y - u.y * v.x }

// Positive if `point` is to the left of the line from a to b, and 0 if it's on it.
pub spec fn side(a: Point, b: Point, point: Point) -> Int {
  opaque
  cross(arrow(a, b), arrow(a, point))
}

pub spec fn none_right_of(a: Point, b: Point, points: [Point]) -> Bool {
  every point in points { side(a, b, point) >= 0 }
}

// Whichever two of the points a line goes through, it goes through them all.
pub spec fn is_flat(points: [Point]) -> Bool {
  every a in points {
    every b in points {
      every c in points { side(a, b, c) == 0 }
    }
  }
}
