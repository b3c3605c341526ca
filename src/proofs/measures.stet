// The best of the grips is the best at any angle.
part of measures

spec fn is_lowest(best: Grip, grips: [Grip]) -> Bool {
  every grip in grips {
    best.exact_squared_height().is_at_most(grip.exact_squared_height())
  }
}

proof fn edge_has_a_length(grip: Grip) { claim plane.dot(grip.heading(), grip.heading()) > 0 }

proof fn lower_of_two(best: Grip, next: Grip, grips: [Grip]) {
  require is_lowest(best, grips)
  claim if best.exact_squared_height().is_at_most(next.exact_squared_height()) {
    is_lowest(best, grips + [next])
  } else {
    is_lowest(next, grips + [next])
  }

  (new, had) = (next.exact_squared_height(), best.exact_squared_height())
  if not had.is_at_most(new) {
    prove new.is_at_most(had) and new.is_at_most(new)
    prove every grip in grips { new.is_at_most(grip.exact_squared_height()) }
  }
}

proof fn lowest_grip_is_narrowest(corners: [Point], outline: [Point], grips: [Grip], best: Grip) {
  require hull.wraps(corners, outline), calipers.grips_each_edge(grips, corners, outline)
  require grips.has(best), is_lowest(best, grips)
  claim is_narrowest(best, outline)

  floor = best.exact_squared_height()
  calipers.height_is_the_width(best, outline)
  prove every at in 0..corners.size {
    floor.is_at_most(squared_width_across(outline, sectors.edge_at(corners, at).left()))
  } by {
    calipers.height_is_the_width(grips[at], outline)
  }

  prove every direction: Arrow {
    if direction.is_direction() { floor.is_at_most(squared_width_across(outline, direction)) }
  } by {
    angles.least_width_is_at_an_edge(corners, outline, floor, direction)
  }
}

spec fn has_least_area(best: Grip, grips: [Grip]) -> Bool {
  every grip in grips { best.exact_area().is_at_most(grip.exact_area()) }
}

proof fn lesser_of_two(best: Grip, next: Grip, grips: [Grip]) {
  require has_least_area(best, grips)
  claim if best.exact_area().is_at_most(next.exact_area()) { has_least_area(best, grips + [next]) }
  claim if next.exact_area().is_at_most(best.exact_area()) { has_least_area(next, grips + [next]) }

  (new, had) = (next.exact_area(), best.exact_area())
  if new.is_at_most(had) {
    prove every grip in grips { new.is_at_most(grip.exact_area()) } by {
      edge_has_a_length(best)
      plane.ratios_are_ordered(new, had, grip.exact_area())
    }
  }
}

proof fn least_grip_is_smallest(corners: [Point], outline: [Point], grips: [Grip], best: Grip) {
  require hull.wraps(corners, outline), calipers.grips_each_edge(grips, corners, outline)
  require grips.has(best), has_least_area(best, grips)
  claim is_smallest(best, outline)

  floor = best.exact_area()
  calipers.jaws_make_the_rectangle(best, outline)
  calipers.height_is_the_width(best, outline)
  prove every at in 0..corners.size {
    floor.is_at_most(area_along(outline, sectors.edge_at(corners, at)))
  } by {
    calipers.jaws_make_the_rectangle(grips[at], outline)
  }

  prove every direction: Arrow {
    if direction.is_direction() { floor.is_at_most(area_along(outline, direction)) }
  } by {
    angles.least_area_is_at_an_edge(corners, outline, floor, direction)
  }
}

spec fn spans_most(best: Span, grips: [Grip]) -> Bool {
  every grip in grips {
    squared_distance(grip.from, grip.top) <= squared_distance(best.from, best.to)
  }
}

spec fn is_across_a_grip(best: Span, grips: [Grip]) -> Bool {
  any grip in grips { best.from == grip.from and best.to == grip.top }
}

proof fn widest_grip_is_longest(corners: [Point], outline: [Point], grips: [Grip], best: Span) {
  require hull.wraps(corners, outline), calipers.grips_each_edge(grips, corners, outline)
  require is_across_a_grip(best, grips), spans_most(best, grips)
  claim is_longest(best, outline)

  prove every a in outline {
    every b in outline {
      squared_distance(a, b) <= squared_distance(best.from, best.to)
    }
  } by {
    if a != b { span.some_grip_spans_as_far(corners, outline, grips, a, b) }
  }
}
