// A part that fits at each corner of the bounds on a turn fits everywhere inside them.
part of whole_degrees

spec fn is_no_wider(outline: [Point], turn: WholeTurn, squared_width: Ratio) -> Bool {
  every rotation: Rotation {
    every a in outline {
      every b in outline {
        if rotation.may_be(turn) {
          rotation.squared_across(a, b).under > 0
            and rotation.squared_across(a, b).is_at_most(squared_width)
        }
      }
    }
  }
}

proof fn corners_bound_a_box(
  most: Int,
  offset: Arrow,
  x: Bounds,
  y: Bounds,
  direction: Arrow,
  parts: Int,
) {
  require x.has(direction.x, parts), y.has(direction.y, parts)
  require offset.x * x.low.value() + offset.y * y.low.value() <= most
  require offset.x * x.low.value() + offset.y * y.high.value() <= most
  require offset.x * x.high.value() + offset.y * y.low.value() <= most
  require offset.x * x.high.value() + offset.y * y.high.value() <= most
  claim plane.dot(offset, direction) <= most * parts

  far_x = if offset.x >= 0 { x.high.value() } else { x.low.value() }
  far_y = if offset.y >= 0 { y.high.value() } else { y.low.value() }
  prove offset.x * direction.x <= offset.x * far_x * parts
  prove offset.y * direction.y <= offset.y * far_y * parts
}

proof fn pair_is_within(
  most: Int,
  outline: [Point],
  x: Bounds,
  y: Bounds,
  direction: Arrow,
  parts: Int,
  a: Point,
  b: Point,
) {
  require bounds_extent(most, outline, x, y), outline.has(a), outline.has(b)
  require x.has(direction.x, parts), y.has(direction.y, parts)
  claim plane.dot(plane.arrow(a, b), direction) <= most * parts

  corners_bound_a_box(most, plane.arrow(a, b), x, y, direction, parts)
}

proof fn square_is_within(
  extent: Ratio,
  outline: [Point],
  x: Bounds,
  y: Bounds,
  direction: Arrow,
  parts: Int,
  a: Point,
  b: Point,
) {
  require extent.under > 0,
    bounds_extent(extent.over, outline, x, y),
    outline.has(a),
    outline.has(b)
  require x.has(direction.x, parts), y.has(direction.y, parts)

  spec distance = Ratio {
    over: plane.dot(plane.arrow(a, b), direction),
    under: extent.under * parts,
  }

  claim distance.squared().under > 0, distance.squared().is_at_most(extent.squared())

  pair_is_within(extent.over, outline, x, y, direction, parts, a, b)
  pair_is_within(extent.over, outline, x, y, direction, parts, b, a)
  prove plane.dot(plane.arrow(b, a), direction) == -distance.over
  prove square(distance.over) <= square(extent.over * parts)
  prove square(distance.over) * square(extent.under)
    <= square(extent.over * parts) * square(extent.under)
}

proof fn width_is_enough(outline: [Point], turn: WholeTurn, x: Bounds, y: Bounds, width: Ratio) {
  require x == turn.sine(), y == turn.cosine()
  require width.under == sines.scale.magnitude.value(), width.under > 0
  require bounds_extent(width.over, outline, x, y)
  claim is_no_wider(outline, turn, width.squared())

  prove every rotation: Rotation {
    every a in outline {
      every b in outline {
        if rotation.may_be(turn) {
          rotation.squared_across(a, b).under > 0
            and rotation.squared_across(a, b).is_at_most(width.squared())
        }
      }
    }
  } by {
    square_is_within(
      width,
      outline,
      x,
      y,
      Arrow { x: rotation.sine, y: rotation.cosine },
      rotation.parts,
      a,
      b,
    )
  }
}

proof fn length_is_enough(
  outline: [Point],
  turn: WholeTurn,
  x: Bounds,
  y: Bounds,
  length: Ratio,
  rounded_up: Int,
) {
  require x == turn.cosine(), y == turn.sine().negated()
  require length.under == sines.scale.magnitude.value(), length.under > 0
  require bounds_extent(length.over, outline, x, y),
    lengths.is_root_rounded_up(rounded_up, length.squared())
  claim fits_along(outline, turn, rounded_up)

  room = lengths.in_units(rounded_up).squared()
  prove every rotation: Rotation {
    every a in outline {
      every b in outline {
        if rotation.may_be(turn) { rotation.squared_along(a, b).is_at_most(room) }
      }
    }
  } by {
    square_is_within(
      length,
      outline,
      x,
      y,
      Arrow { x: rotation.cosine, y: -rotation.sine },
      rotation.parts,
      a,
      b,
    )
    plane.ratios_are_ordered(rotation.squared_along(a, b), length.squared(), room)
  }
}

proof fn what_is_narrower_fits(
  outline: [Point],
  turn: WholeTurn,
  squared_width: Ratio,
  strip: Strip,
  margin: Int,
) {
  require is_no_wider(outline, turn, squared_width),
    squared_width.under > 0,
    strip.spans(squared_width, margin)
  claim fits_across(outline, turn, strip, margin)

  prove every rotation: Rotation {
    every a in outline {
      every b in outline {
        if rotation.may_be(turn) { strip.spans(rotation.squared_across(a, b), margin) }
      }
    }
  } by {
    stock.spans_what_is_narrower(strip, margin, rotation.squared_across(a, b), squared_width)
  }
}

proof fn what_is_shorter_fits(outline: [Point], turn: WholeTurn, length: Int, room: Int) {
  require fits_along(outline, turn, length)
  claim if length <= room { fits_along(outline, turn, room) }

  if length <= room {
    (short, long) = (lengths.in_units(length).squared(), lengths.in_units(room).squared())
    prove short.is_at_most(long)
    prove every rotation: Rotation {
      every a in outline {
        every b in outline {
          if rotation.may_be(turn) { rotation.squared_along(a, b).is_at_most(long) }
        }
      }
    } by {
      prove rotation.squared_along(a, b).is_at_most(short)
    }
  }
}
