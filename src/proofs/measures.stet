// The best of the grips is the best at any angle. The code finds a grip that `is_narrowest_among`
// those on the hull's edges, and a lemma shows that it `is_narrowest` of all directions, even those
// that follow no edge. The same goes for the smallest rectangle and the longest span.
part of measures

// Orders grips by their heights, which are the part's widths, and then by their lengths.
spec fn is_no_wider(grip: Grip, other: Grip) -> Bool {
  grip.exact_squared_height().is_at_most(other.exact_squared_height())
    and (not other.exact_squared_height().is_at_most(grip.exact_squared_height())
      or grip.exact_squared_length().is_at_most(other.exact_squared_length()))
}

spec fn is_narrowest_among(best: Grip, grips: [Grip]) -> Bool {
  every grip in grips { is_no_wider(best, grip) }
}

proof fn edge_has_a_length(grip: Grip) { claim plane.dot(grip.heading(), grip.heading()) > 0 }

proof fn widths_are_ordered(a: Grip, b: Grip, c: Grip) {
  require is_no_wider(a, b), is_no_wider(b, c)
  claim is_no_wider(a, c)

  edge_has_a_length(a)
  (narrow, middle, wide) =
    (a.exact_squared_height(), b.exact_squared_height(), c.exact_squared_height())
  plane.ratios_are_ordered(narrow, middle, wide)
}

proof fn narrower_of_two(best: Grip, next: Grip, grips: [Grip]) {
  require is_narrowest_among(best, grips)
  claim if is_no_wider(best, next) { is_narrowest_among(best, grips + [next]) }
  claim if is_no_wider(next, best) { is_narrowest_among(next, grips + [next]) }

  if is_no_wider(next, best) {
    prove every grip in grips { is_no_wider(next, grip) } by {
      widths_are_ordered(next, best, grip)
    }
  }
}

proof fn narrowest_at_any_angle(corners: [Point], outline: [Point], grips: [Grip], best: Grip) {
  require hull.wraps(corners, outline), calipers.grips_each_edge(grips, corners, outline)
  require grips.has(best), is_narrowest_among(best, grips)
  claim is_narrowest(best, outline)

  floor = best.exact_squared_height()
  calipers.height_is_the_width(best, outline)
  prove every at in 0..corners.size {
    floor.is_at_most(squared_width_across(outline, sectors.edge_at(corners, at).left()))
  } by {
    calipers.height_is_the_width(grips[at], outline)
  }

  prove every direction: Arrow {
    if direction.is_direction() { floor.is_at_most(squared_width_across(outline, direction)) }
  } by {
    angles.least_width_is_at_an_edge(corners, outline, floor, direction)
  }
}

proof fn wider_grip_is_no_shorter(best: Grip, grip: Grip, outline: [Point]) {
  require grip.is_closed_on(outline), is_no_wider(best, grip)

  spec width = best.exact_squared_height()
  spec length = best.exact_squared_length()
  claim width.is_at_most(squared_width_across(outline, grip.heading().left()))
  claim angles.is_no_shorter(outline, width, length, grip.heading().left())
  claim angles.is_no_shorter(outline, width, length, grip.heading().right())

  calipers.jaws_make_the_rectangle(grip, outline)
  calipers.height_is_the_width(grip, outline)
  angles.half_turn_keeps_width(outline, grip.heading().left())
}

proof fn shortest_at_any_angle(corners: [Point], outline: [Point], grips: [Grip], best: Grip) {
  require hull.wraps(corners, outline), calipers.grips_each_edge(grips, corners, outline)
  require grips.has(best), is_narrowest_among(best, grips)
  claim is_shortest(best, outline)

  (width, length) = (best.exact_squared_height(), best.exact_squared_length())
  calipers.jaws_make_the_rectangle(best, outline)
  prove every at in 0..grips.size { grips[at].exact_squared_height().over > 0 } by {
    rectangle_has_an_area(corners, outline, grips[at], at)
  }

  prove every at in 0..corners.size {
    width.is_at_most(squared_width_across(outline, sectors.edge_at(corners, at).left()))
      and angles.is_no_shorter(outline, width, length, sectors.edge_at(corners, at).left())
      and angles.is_no_shorter(outline, width, length, sectors.edge_at(corners, at).right())
  } by {
    wider_grip_is_no_shorter(best, grips[at], outline)
  }

  prove every direction: Arrow {
    if direction.is_direction() { angles.is_no_shorter(outline, width, length, direction) }
  } by {
    angles.least_length_is_at_an_edge(corners, outline, width, length, direction)
  }
}

// Orders rectangles by their areas, and then by their short sides.
spec fn is_no_larger(grip: Grip, other: Grip) -> Bool {
  grip.exact_area().is_at_most(other.exact_area())
    and (not other.exact_area().is_at_most(grip.exact_area())
      or grip.exact_short_side().is_at_most(other.exact_short_side()))
}

proof fn rectangles_are_ordered(a: Grip, b: Grip, c: Grip) {
  require is_no_larger(a, b), is_no_larger(b, c)
  claim is_no_larger(a, c)

  edge_has_a_length(a)
  plane.ratios_are_ordered(a.exact_area(), b.exact_area(), c.exact_area())
  if c.exact_area().is_at_most(a.exact_area()) {
    plane.ratios_are_ordered(a.exact_short_side(), b.exact_short_side(), c.exact_short_side())
  }
}

// Of the grips that have it, this one also has the shortest side.
spec fn is_smallest_among(best: Grip, grips: [Grip]) -> Bool {
  every grip in grips { is_no_larger(best, grip) }
}

proof fn smaller_of_two(best: Grip, next: Grip, grips: [Grip]) {
  require is_smallest_among(best, grips)
  claim if is_no_larger(best, next) { is_smallest_among(best, grips + [next]) }
  claim if is_no_larger(next, best) { is_smallest_among(next, grips + [next]) }

  if is_no_larger(next, best) {
    prove every grip in grips { is_no_larger(next, grip) } by {
      rectangles_are_ordered(next, best, grip)
    }
  }
}

proof fn smallest_at_any_angle(corners: [Point], outline: [Point], grips: [Grip], best: Grip) {
  require hull.wraps(corners, outline), calipers.grips_each_edge(grips, corners, outline)
  require grips.has(best), is_smallest_among(best, grips)
  claim is_smallest(best, outline)

  floor = best.exact_area()
  calipers.jaws_make_the_rectangle(best, outline)
  calipers.height_is_the_width(best, outline)
  prove every at in 0..corners.size {
    floor.is_at_most(area_along(outline, sectors.edge_at(corners, at)))
  } by {
    calipers.jaws_make_the_rectangle(grips[at], outline)
  }

  prove every direction: Arrow {
    if direction.is_direction() { floor.is_at_most(area_along(outline, direction)) }
  } by {
    angles.least_area_is_at_an_edge(corners, outline, floor, direction)
  }
}

// The hull bends, so some point is above the grip's edge.
proof fn rectangle_has_an_area(corners: [Point], outline: [Point], grip: Grip, at: Int) {
  require hull.wraps(corners, outline), grip.is_on_edge(corners, at), grip.is_closed_on(outline)
  claim grip.exact_area().over > 0

  (forward, upward) = (grip.heading(), grip.heading().left())
  before = corners[hull.previous(corners, at)]
  prove plane.leads(upward, grip.top, before)
  prove plane.dot(upward, plane.arrow(grip.from, grip.top))
    == plane.side(before, grip.from, grip.to)
      + plane.reach(upward, grip.top)
      - plane.reach(upward, before)
  edge_has_a_length(grip)
  prove plane.dot(forward, plane.arrow(grip.back, grip.front))
    == plane.dot(forward, forward)
      + plane.reach(forward, grip.front)
      - plane.reach(forward, grip.to)
      + plane.reach(forward.opposite(), grip.back)
      - plane.reach(forward.opposite(), grip.from)
}

proof fn larger_grip_is_no_slimmer(best: Grip, grip: Grip, outline: [Point]) {
  require grip.is_closed_on(outline), is_no_larger(best, grip)
  claim best.exact_area().is_at_most(area_along(outline, grip.heading()))
  claim angles.is_no_slimmer(outline, best.exact_area(), best.exact_short_side(), grip.heading())
  claim angles.is_no_slimmer(
    outline,
    best.exact_area(),
    best.exact_short_side(),
    grip.heading().left(),
  )

  calipers.jaws_make_the_rectangle(grip, outline)
  calipers.height_is_the_width(grip, outline)
  angles.quarter_turn_keeps_area(outline, grip.heading())
  edge_has_a_length(best)
  if grip.exact_area().is_at_most(best.exact_area()) {
    plane.ratios_are_ordered(
      best.exact_short_side(),
      grip.exact_short_side(),
      grip.exact_long_side(),
    )
  }
}

proof fn slimmest_at_any_angle(corners: [Point], outline: [Point], grips: [Grip], best: Grip) {
  require hull.wraps(corners, outline), calipers.grips_each_edge(grips, corners, outline)
  require grips.has(best), is_smallest_among(best, grips)
  claim is_slimmest(best, outline)

  (floor, side) = (best.exact_area(), best.exact_short_side())
  edge_has_a_length(best)
  prove every at in 0..grips.size { grips[at].exact_area().over > 0 } by {
    rectangle_has_an_area(corners, outline, grips[at], at)
  }

  prove every at in 0..corners.size {
    floor.is_at_most(area_along(outline, sectors.edge_at(corners, at)))
      and angles.is_no_slimmer(outline, floor, side, sectors.edge_at(corners, at))
      and angles.is_no_slimmer(outline, floor, side, sectors.edge_at(corners, at).left())
  } by {
    larger_grip_is_no_slimmer(best, grips[at], outline)
  }

  prove every direction: Arrow {
    if direction.is_direction() { angles.is_no_slimmer(outline, floor, side, direction) }
  } by {
    angles.shortest_side_is_at_an_edge(corners, outline, floor, side, direction)
  }
}

spec fn is_longest_among(best: Span, grips: [Grip]) -> Bool {
  every grip in grips {
    squared_distance(grip.from, grip.top) <= squared_distance(best.from, best.to)
  }
}

spec fn is_across_a_grip(best: Span, grips: [Grip]) -> Bool {
  any grip in grips { best.from == grip.from and best.to == grip.top }
}

proof fn longest_of_any_pair(corners: [Point], outline: [Point], grips: [Grip], best: Span) {
  require hull.wraps(corners, outline), calipers.grips_each_edge(grips, corners, outline)
  require is_across_a_grip(best, grips), is_longest_among(best, grips)
  claim is_longest(best, outline)

  prove every a in outline {
    every b in outline {
      squared_distance(a, b) <= squared_distance(best.from, best.to)
    }
  } by {
    if a != b { span.some_grip_spans_as_far(corners, outline, grips, a, b) }
  }
}
