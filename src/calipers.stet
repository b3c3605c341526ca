// Rolls two pairs of parallel lines around a hull.
import ./fraction { Fraction }
import ./geometry { Point, Vector }
import ./hull { Hull, following }
import ./plane {
  Arrow, Ratio, area_along, arrow, dot, square, is_farthest, is_first_farthest,
  squared_width_across,
}
import ./proofs/opposites
import ./proofs/sectors

// The calipers, closed on a part with one jaw flat against the hull's edge `from`-`to`. Think of
// that edge as the floor. The other jaws touch the part at its `front` (which the edge points
// toward), its `top` and its `back`.
pub data Grip { from: Point, to: Point, front: Point, top: Point, back: Point }
  where from != to,
    from.toward(to).cross(from.toward(top)) >= 0,
    from.toward(to).dot(back.toward(front)) >= 0

pub spec fn Grip.heading(self) -> Arrow { arrow(@from, @to) }

// Every jaw touches the outline at one of its points, and none cuts into it.
pub spec fn Grip.is_closed_on(self, outline: [Point]) -> Bool {
  outline.has(@to)
    and is_farthest(@from, @heading().right(), outline)
    and is_farthest(@front, @heading(), outline)
    and is_first_farthest(@top, @heading().left(), outline)
    and is_farthest(@back, @heading().opposite(), outline)
}

pub spec fn grips_each_edge(grips: [Grip], corners: [Point], outline: [Point]) -> Bool {
  grips.size == corners.size
    and every at, grip in grips { grip.is_on_edge(corners, at) and grip.is_closed_on(outline) }
}

pub spec fn Grip.is_on_edge(self, corners: [Point], at: Int) -> Bool {
  0 <= at < corners.size and @from == corners[at] and @to == corners[following(corners, at)]
}

pub spec fn Grip.exact_squared_height(self) -> Ratio {
  Ratio {
    over: square(dot(@heading().left(), arrow(@from, @top))),
    under: dot(@heading(), @heading()),
  }
}

pub spec fn Grip.exact_squared_length(self) -> Ratio {
  Ratio { over: square(dot(@heading(), arrow(@back, @front))), under: dot(@heading(), @heading()) }
}

// The squares of the rectangle's two sides.
pub spec fn Grip.exact_short_side(self) -> Ratio {
  (height, length) = (@exact_squared_height(), @exact_squared_length())
  if height.is_at_most(length) { height } else { length }
}

pub spec fn Grip.exact_long_side(self) -> Ratio {
  (height, length) = (@exact_squared_height(), @exact_squared_length())
  if height.is_at_most(length) { length } else { height }
}

pub spec fn Grip.exact_area(self) -> Ratio {
  Ratio {
    over: dot(@heading(), arrow(@back, @front)) * dot(@heading().left(), arrow(@from, @top)),
    under: dot(@heading(), @heading()),
  }
}

pub proof fn jaws_make_the_rectangle(grip: Grip, outline: [Point]) {
  require grip.is_closed_on(outline)
  claim grip.exact_squared_length() == squared_width_across(outline, grip.heading())
  claim grip.exact_area() == area_along(outline, grip.heading())
  claim grip.exact_area().over >= 0, grip.exact_area().under > 0

  opposites.extent_between(outline, grip.heading().left(), grip.from, grip.top)
  opposites.extent_between(outline, grip.heading(), grip.back, grip.front)
}

pub proof fn height_is_the_width(grip: Grip, outline: [Point]) {
  require grip.is_closed_on(outline)
  claim grip.exact_squared_height() == squared_width_across(outline, grip.heading().left())
  claim grip.exact_squared_height().over >= 0, grip.exact_squared_height().under > 0

  opposites.extent_between(outline, grip.heading().left(), grip.from, grip.top)
}

pub fn Grip.edge(self) -> Vector { @from.toward(@to) }

// The distance from the floor to the top, squared.
pub fn Grip.squared_height(self) -> Fraction {
  claim result.value() == @exact_squared_height()

  Fraction.product_over(@scaled_height(), @scaled_height(), @squared_scale())
}

// The distance from the back to the front, squared.
pub fn Grip.squared_length(self) -> Fraction {
  claim result.value() == @exact_squared_length()

  Fraction.product_over(@scaled_length(), @scaled_length(), @squared_scale())
}

pub fn Grip.area(self) -> Fraction {
  claim result.value() == @exact_area()

  Fraction.product_over(@scaled_height(), @scaled_length(), @squared_scale())
}

// Multiplied by the length of the edge, the height and the length are whole numbers.
fn Grip.scaled_height(self) -> i128 { @edge().cross(@from.toward(@top)) }
fn Grip.scaled_length(self) -> i128 { @edge().dot(@back.toward(@front)) }
fn Grip.squared_scale(self) -> i128 { @edge().dot(@edge()) }

// Returns the grip on each edge of the hull. Each jaw goes on from where it last touched, so the
// time is in proportion to the number of corners.
pub fn roll(hull: Hull) -> List<Grip> {
  claim never panics
  claim grips_each_edge(result, hull.corners, hull.outline)

  corners = hull.corners
  var grips = List<Grip>(), front: Size = 0, top: Size = 0, back: Size = 0
  for at, from in corners {
    invariant grips.size == at, front < corners.size, top < corners.size, back < corners.size
    invariant every done, grip in grips {
      grip.is_on_edge(corners, done) and grip.is_closed_on(hull.outline)
    }

    proof sectors.edge_is_outermost(corners, hull.outline, at)
    forward = hull.edge(at)
    upward = forward.turned_left()
    front = hull.farthest(forward, front)
    top = hull.farthest(upward, top)
    back = hull.farthest(upward.turned_left(), back)
    to = corners[hull.after(at)]
    proof opposites.extent_between(hull.outline, plane.of(upward), from, corners[top])
    proof opposites.extent_between(hull.outline, plane.of(forward), corners[back], corners[front])
    prove from != to
    prove from.toward(to).cross(from.toward(corners[top])) >= 0
    prove from.toward(to).dot(corners[back].toward(corners[front])) >= 0
    grips.push(Grip { from, to, front: corners[front], top: corners[top], back: corners[back] })
  }

  grips
}
