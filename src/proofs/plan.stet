// A strip that's chosen by the part's least width is right for each point, and at each angle.
part of plan

proof fn point_is_below_the_top(
  grip: Grip,
  outline: [Point],
  strip: Strip,
  margin: Int,
  point: Point,
) {
  require grip.is_closed_on(outline),
    outline.has(point),
    strip.spans(grip.exact_squared_height(), margin)
  claim lies_within(point, grip, strip, margin)

  (upward, downward) = (grip.heading().left(), grip.heading().right())
  height = side(grip.from, grip.to, point)
  top = plane.dot(upward, plane.arrow(grip.from, grip.top))
  prove height == plane.reach(downward, grip.from) - plane.reach(downward, point)
  prove top - height == plane.reach(upward, grip.top) - plane.reach(upward, point)
  prove plane.leads(upward, grip.top, point)
  arithmetic.squares_keep_order(height, top)
  calipers.height_is_the_width(grip, outline)
  squared = Ratio { over: square(height), under: squared_distance(grip.from, grip.to) }
  stock.spans_what_is_narrower(strip, margin, squared, grip.exact_squared_height())
}

proof fn point_is_behind_the_front(grip: Grip, outline: [Point], blank: Int, point: Point) {
  require grip.is_closed_on(outline), outline.has(point)
  require grip.exact_squared_length().is_at_most(lengths.in_units(blank).squared())
  claim lies_along(point, grip, blank)

  (forward, backward) = (grip.heading(), grip.heading().opposite())
  ahead = plane.dot(forward, plane.arrow(grip.back, point))
  front = plane.dot(forward, plane.arrow(grip.back, grip.front))
  prove ahead == plane.reach(backward, grip.back) - plane.reach(backward, point)
  prove front - ahead == plane.reach(forward, grip.front) - plane.reach(forward, point)
  arithmetic.squares_keep_order(ahead, front)
}

proof fn narrower_is_admitted(
  strip: Strip,
  margin: Int,
  grip: Grip,
  outline: [Point],
  direction: Arrow,
) {
  require is_narrowest(grip, outline), direction.is_direction()
  require strip.spans(squared_width_across(outline, direction), margin)
  claim strip.spans(grip.exact_squared_height(), margin)

  prove plane.dot(direction, direction) > 0
}

proof fn tied_grip_is_safe(
  placement: Placement,
  grip: Grip,
  outline: [Point],
  strips: [Strip],
  margin: Int,
) {
  spec narrowest = placement.measures.narrowest

  require narrowest.is_closed_on(outline), is_tied(grip, narrowest, outline)
  require is_root_rounded_up(placement.blank.value(), narrowest.exact_squared_length())
  require is_the_choice(placement.strip, strips, placement.footprint(margin))

  claim placement.is_safe(grip, outline, strips, margin)

  calipers.height_is_the_width(grip, outline)
  room = lengths.in_units(placement.blank.value()).squared()
  plane.ratios_are_ordered(grip.exact_squared_length(), narrowest.exact_squared_length(), room)
  prove every point in outline { lies_along(point, grip, placement.blank.value()) } by {
    point_is_behind_the_front(grip, outline, placement.blank.value(), point)
  }

  if placement.strip is some(at) {
    stock.spans_what_is_narrower(
      strips[at],
      margin,
      grip.exact_squared_height(),
      narrowest.exact_squared_height(),
    )
    prove every point in outline { lies_within(point, grip, strips[at], margin) } by {
      point_is_below_the_top(grip, outline, strips[at], margin, point)
    }
  }
}

proof fn narrowest_grip_decides(
  placement: Placement,
  outline: [Point],
  strips: [Strip],
  margin: Int,
) {
  require is_narrowest(placement.measures.narrowest, outline)
  require is_the_choice(placement.strip, strips, placement.footprint(margin))
  claim placement.wastes_nothing(outline, strips, margin)

  grip = placement.measures.narrowest
  prove every direction: Arrow {
    if direction.is_direction() {
      is_thrifty(
        strip_at(strips, placement.strip),
        strips,
        placement.footprint_across(outline, direction, margin),
      )
    }
  } by {
    prove every strip in strips {
      if strip.spans(squared_width_across(outline, direction), margin) {
        strip.spans(grip.exact_squared_height(), margin)
      }
    } by {
      narrower_is_admitted(strip, margin, grip, outline, direction)
    }
  }
}
