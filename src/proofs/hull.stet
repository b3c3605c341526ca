// Why the two chains make the convex hull. Seen in the order of the sort, every arrow from a point
// to a later one lies in one half of the plane, where "turns left of" is transitive.
part of hull

spec fn precedes(rising: Bool, a: Point, b: Point) -> Bool {
  if rising { a < b } else { b < a }
}

spec fn is_ordered(rising: Bool, points: [Point]) -> Bool {
  every j in 0..points.size {
    every i in 0..j { precedes(rising, points[i], points[j]) }
  }
}

spec fn is_chain(rising: Bool, path: [Point], points: [Point]) -> Bool {
  is_ordered(rising, path)
    and every i in 0..path.size { points.has(path[i]) }
    and every i in 1..path.size { none_right_of(path[i - 1], path[i], points) }
    and every i in 2..path.size { side(path[i - 2], path[i - 1], path[i]) > 0 }
}

spec fn has_ends_of(path: [Point], points: [Point]) -> Bool {
  path.size > 0
    and points.size > 0
    and path[0] == points[0]
    and path[path.size - 1] == points[points.size - 1]
}

// None of the points from `end` onward is to the right of the line from there to `next`.
spec fn clears(rising: Bool, end: Point, next: Point, points: [Point]) -> Bool {
  every point in points { precedes(rising, point, end) or side(end, next, point) >= 0 }
}

spec fn is_onward(rising: Bool, u: Arrow) -> Bool {
  if rising { u.x > 0 or (u.x == 0 and u.y > 0) } else { u.x < 0 or (u.x == 0 and u.y < 0) }
}

proof fn left_turns_add_up(rising: Bool, u: Arrow, v: Arrow, w: Arrow) {
  require is_onward(rising, u), is_onward(rising, v), is_onward(rising, w)
  require cross(u, v) >= 0, cross(v, w) >= 0
  claim cross(u, w) >= 0

  prove cross(u, w) * v.x == cross(u, v) * w.x + cross(v, w) * u.x
}

proof fn dropping_clears(rising: Bool, a: Point, b: Point, next: Point, point: Point) {
  require precedes(rising, a, b), precedes(rising, a, next), not precedes(rising, point, a)
  require side(a, b, point) >= 0, side(a, b, next) <= 0
  claim side(a, next, point) >= 0

  if point != a {
    left_turns_add_up(rising, arrow(a, next), arrow(a, b), arrow(a, point))
  }
}

proof fn new_edge_clears_earlier_point(
  rising: Bool,
  a: Point,
  b: Point,
  next: Point,
  point: Point,
) {
  require precedes(rising, a, b), precedes(rising, b, next), precedes(rising, point, b)
  require side(a, b, point) >= 0, side(a, b, next) > 0
  claim side(b, next, point) >= 0

  left_turns_add_up(rising, arrow(point, b), arrow(a, b), arrow(b, next))
}

proof fn earlier_edge_clears_new_point(rising: Bool, a: Point, b: Point, end: Point, next: Point) {
  require precedes(rising, a, b), precedes(rising, b, end), precedes(rising, end, next)
  require side(a, b, end) >= 0, side(end, next, b) >= 0
  claim side(a, b, next) >= 0

  left_turns_add_up(rising, arrow(a, b), arrow(b, end), arrow(b, next))
}

proof fn chain_shrinks(rising: Bool, path: [Point], points: [Point], next: Point) {
  require path.size >= 2, is_chain(rising, path, points)
  require every point in points { precedes(rising, point, next) }
  require side(path[path.size - 2], path[path.size - 1], next) <= 0
  claim is_chain(rising, path[..path.size - 1], points)
  claim clears(rising, path[path.size - 2], next, points)

  a = path[path.size - 2]
  b = path[path.size - 1]
  prove every point in points {
    if not precedes(rising, point, a) { side(a, next, point) >= 0 }
  } by {
    dropping_clears(rising, a, b, next, point)
  }
}

proof fn chain_grows(rising: Bool, path: [Point], points: [Point], next: Point) {
  require path.size > 0, is_chain(rising, path, points)
  require every point in points {
    precedes(rising, point, next) and not precedes(rising, point, path[0])
  }

  require clears(rising, path[path.size - 1], next, points)
  require path.size == 1 or side(path[path.size - 2], path[path.size - 1], next) > 0
  claim is_chain(rising, path + [next], points + [next])

  end = path[path.size - 1]
  prove every point in points { side(end, next, point) >= 0 } by {
    if precedes(rising, point, end) {
      new_edge_clears_earlier_point(rising, path[path.size - 2], end, next, point)
    }
  }

  prove every i in 1..path.size { none_right_of(path[i - 1], path[i], points + [next]) } by {
    if i < path.size - 1 {
      earlier_edge_clears_new_point(rising, path[i - 1], path[i], end, next)
    }
  }
}

proof fn on_one_line(a: Point, b: Point, points: [Point]) {
  require a != b, every point in points { side(a, b, point) == 0 }
  claim is_flat(points)

  prove every p in points {
    every q in points {
      every r in points { side(p, q, r) == 0 }
    }
  } by {
    three_on_one_line(a, b, p, q, r)
  }
}

proof fn three_on_one_line(a: Point, b: Point, p: Point, q: Point, r: Point) {
  require a != b, side(a, b, p) == 0, side(a, b, q) == 0, side(a, b, r) == 0
  claim side(p, q, r) == 0

  prove side(p, q, r) * (b.x - a.x)
    == side(a, b, p) * (r.x - q.x) + side(a, b, q) * (p.x - r.x) + side(a, b, r) * (q.x - p.x)
  prove side(p, q, r) * (b.y - a.y)
    == side(a, b, p) * (r.y - q.y) + side(a, b, q) * (p.y - r.y) + side(a, b, r) * (q.y - p.y)
}

// If the hull didn't bend where the chains meet, it would double back along one line.
proof fn doubling_back(rising: Bool, a: Point, tip: Point, c: Point, point: Point) {
  require precedes(rising, a, tip), precedes(rising, c, tip), not precedes(rising, tip, point)
  require side(a, tip, c) == 0, side(tip, c, point) >= 0
  claim side(a, tip, point) <= 0

  if point != tip {
    left_turns_add_up(rising, arrow(a, tip), arrow(c, tip), arrow(point, tip))
  }
}

proof fn bends_at_tip(rising: Bool, a: Point, tip: Point, c: Point, points: [Point]) {
  require precedes(rising, a, tip), precedes(rising, c, tip), points.has(c), not is_flat(points)
  require every point in points { not precedes(rising, tip, point) }
  require none_right_of(a, tip, points), none_right_of(tip, c, points)
  claim side(a, tip, c) > 0

  if side(a, tip, c) == 0 {
    prove every point in points { side(a, tip, point) == 0 } by {
      doubling_back(rising, a, tip, c, point)
    }

    on_one_line(a, tip, points)
  }
}

spec fn has_same_points(a: [Point], b: [Point]) -> Bool {
  every point in a { b.has(point) } and every point in b { a.has(point) }
}

// The path is half of the hull: it goes from the outline's first point to its last, in that order.
spec fn is_half(rising: Bool, path: [Point], outline: [Point]) -> Bool {
  path.size >= 2 and is_chain(rising, path, outline) and every point in outline {
    not precedes(rising, point, path[0]) and not precedes(rising, path[path.size - 1], point)
  }
}

proof fn chain_is_half(rising: Bool, path: [Point], points: [Point], outline: [Point]) {
  require points.size >= 2, is_ordered(rising, points), has_same_points(points, outline)
  require is_chain(rising, path, points), has_ends_of(path, points)
  claim is_half(rising, path, outline)
}

proof fn halves_join(lower: [Point], upper: [Point], outline: [Point]) {
  require is_half(true, lower, outline), is_half(false, upper, outline)
  require lower[0] == upper[upper.size - 1], upper[0] == lower[lower.size - 1]
  claim is_flat(outline) == (lower.size == 2 and upper.size == 2)
  claim is_flat(outline) or wraps(lower[..lower.size - 1] + upper[..upper.size - 1], outline)

  m = lower.size - 1
  n = upper.size - 1
  prove none_right_of(upper[n - 1], upper[n], outline)
    and none_right_of(upper[0], upper[1], outline)
  if m == 1 and n == 1 {
    on_one_line(lower[0], lower[1], outline)
  } else {
    path = if m > 1 { lower } else { upper }
    prove outline.has(path[0]) and outline.has(path[1]) and outline.has(path[2])
    bends_at_tip(true, lower[m - 1], lower[m], upper[1], outline)
    bends_at_tip(false, upper[n - 1], upper[n], lower[1], outline)
  }
}
