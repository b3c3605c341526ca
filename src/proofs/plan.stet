// A strip that's chosen by the part's least width is right for each point, and at each angle.
part of plan

proof fn point_is_below_the_top(grip: Grip, outline: [Point], strip: Strip, point: Point) {
  require grip.is_closed_on(outline), outline.has(point), strip.admits(grip.exact_squared_height())
  claim lies_within(point, grip, strip)

  (upward, downward) = (grip.heading().left(), grip.heading().right())
  height = side(grip.from, grip.to, point)
  top = plane.dot(upward, plane.arrow(grip.from, grip.top))
  prove height == plane.reach(downward, grip.from) - plane.reach(downward, point)
  prove top - height == plane.reach(upward, grip.top) - plane.reach(upward, point)
  prove plane.leads(upward, grip.top, point)
  angles.squares_keep_order(height, top)
  calipers.height_is_the_width(grip, outline)
  squared = Ratio { over: square(height), under: squared_distance(grip.from, grip.to) }
  prove squared.is_at_most(grip.exact_squared_height())
}

proof fn narrower_is_admitted(strip: Strip, grip: Grip, outline: [Point], direction: Arrow) {
  require is_narrowest(grip, outline), direction.is_direction()
  require strip.admits(squared_width_across(outline, direction))
  claim strip.admits(grip.exact_squared_height())

  prove plane.dot(direction, direction) > 0
}

proof fn narrowest_grip_decides(placement: Placement, outline: [Point], strips: [Strip]) {
  require is_narrowest(placement.measures.narrowest, outline)
  require is_thrifty(placement.strip, strips, placement.measures.narrowest.exact_squared_height())
  require if placement.strip is some(chosen) {
    strips.has(chosen) and chosen.admits(placement.measures.narrowest.exact_squared_height())
  }

  claim placement.is_safe(outline, strips), placement.wastes_nothing(outline, strips)

  grip = placement.measures.narrowest
  if placement.strip is some(chosen) {
    prove every point in outline { lies_within(point, grip, chosen) } by {
      point_is_below_the_top(grip, outline, chosen, point)
    }
  }

  prove every direction: Arrow {
    if direction.is_direction() {
      is_thrifty(placement.strip, strips, squared_width_across(outline, direction))
    }
  } by {
    prove every strip in strips {
      if strip.admits(squared_width_across(outline, direction)) {
        strip.admits(grip.exact_squared_height())
      }
    } by {
      narrower_is_admitted(strip, grip, outline, direction)
    }
  }
}
