// Why it's enough to measure at the hull's edges. Between two angles at which a jaw lies on an
// edge, neither the width nor the area dips below what it is at both of them. They don't even
// stay level, so every least width, and every rectangle of least area, lies on an edge.
import ../geometry { Point }
import ../hull { wraps }
import ../plane { Arrow, Ratio, area_along, cross, dot, extent, square, squared_width_across }
import ./arithmetic
import ./opposites { contact_arrow, is_normal, overlap, same_contacts, turned_right }
import ./sectors { Sector, edge_at }

// How far dot(x, p) * dot(y, q) is above `floor` times dot(x, y), scaled to a whole number.
spec fn surplus(floor: Ratio, p: Arrow, q: Arrow, x: Arrow, y: Arrow) -> Int {
  opaque
  dot(x, p) * dot(y, q) * floor.under - floor.over * dot(x, y)
}

proof fn mixed_surplus(floor: Ratio, p: Arrow, q: Arrow, u: Arrow, v: Arrow) {
  require floor.over >= 0, floor.under > 0
  require dot(u, p) >= 0, dot(u, q) >= 0, dot(v, p) >= 0, dot(v, q) >= 0
  require surplus(floor, p, q, u, u) >= 0, surplus(floor, p, q, v, v) >= 0
  claim surplus(floor, p, q, u, v) + surplus(floor, p, q, v, u) >= 0
  claim if floor.over > 0 and cross(u, v) > 0 {
    surplus(floor, p, q, u, v) + surplus(floor, p, q, v, u) > 0
  }

  prove dot(u, u) * dot(v, v) == dot(u, v) * dot(u, v) + cross(u, v) * cross(u, v)

  mixed_terms(
    floor.over,
    floor.under,
    dot(u, p),
    dot(u, q),
    dot(v, p),
    dot(v, q),
    dot(u, u),
    dot(v, v),
    dot(u, v),
  )
}

// `mixed_surplus` with each dot product as a plain number.
proof fn mixed_terms(
  over: Int,
  under: Int,
  up: Int,
  uq: Int,
  vp: Int,
  vq: Int,
  uu: Int,
  vv: Int,
  uv: Int,
) {
  require over >= 0,
    under > 0,
    up >= 0,
    uq >= 0,
    vp >= 0,
    vq >= 0,
    uu >= 0,
    vv >= 0,
    uv * uv <= uu * vv
  require over * uu <= up * uq * under, over * vv <= vp * vq * under
  claim 2 * (over * uv) <= up * vq * under + vp * uq * under
  claim if over > 0 and uv * uv < uu * vv { 2 * (over * uv) < up * vq * under + vp * uq * under }

  arithmetic.products_keep_order(over * uu, up * uq * under, over * vv, vp * vq * under)
  arithmetic.means(up * vq * under, vp * uq * under, over * uv)
}

proof fn surplus_is_linear(
  floor: Ratio,
  p: Arrow,
  q: Arrow,
  u: Arrow,
  v: Arrow,
  x: Arrow,
  y: Arrow,
) {
  claim cross(u, v) * surplus(floor, p, q, x, y)
    == cross(x, v) * surplus(floor, p, q, u, y) + cross(u, x) * surplus(floor, p, q, v, y)
  claim cross(u, v) * surplus(floor, p, q, y, x)
    == cross(x, v) * surplus(floor, p, q, y, u) + cross(u, x) * surplus(floor, p, q, y, v)
}

proof fn no_dip(floor: Ratio, p: Arrow, q: Arrow, sector: Sector, direction: Arrow) {
  require floor.over >= 0, floor.under > 0, sector.covers(direction)
  require dot(sector.first, p) >= 0,
    dot(sector.first, q) >= 0,
    dot(sector.last, p) >= 0,
    dot(sector.last, q) >= 0
  require floor.is_at_most(product_at(p, q, sector.first)),
    floor.is_at_most(product_at(p, q, sector.last))
  claim floor.is_at_most(product_at(p, q, direction))
  claim if floor.over > 0 and sector.owns(direction) and cross(direction, sector.last) > 0 {
    not product_at(p, q, direction).is_at_most(floor)
  }

  // The direction, times `scale`, is a * u + b * v.
  (u, v) = (sector.first, sector.last)
  (a, b, scale) = (cross(direction, v), cross(u, direction), cross(u, v))
  mixed_surplus(floor, p, q, u, v)
  mixed = surplus(floor, p, q, u, v) + surplus(floor, p, q, v, u)
  surplus_is_linear(floor, p, q, u, v, direction, direction)
  surplus_is_linear(floor, p, q, u, v, direction, u)
  surplus_is_linear(floor, p, q, u, v, direction, v)

  // So its surplus is made of three terms, none of them negative.
  prove scale * scale * surplus(floor, p, q, direction, direction)
    == a * a * surplus(floor, p, q, u, u) + a * b * mixed + b * b * surplus(floor, p, q, v, v)
  arithmetic.weighted_sum(
    scale,
    a,
    b,
    surplus(floor, p, q, direction, direction),
    surplus(floor, p, q, u, u),
    mixed,
    surplus(floor, p, q, v, v),
  )
}

spec fn product_at(p: Arrow, q: Arrow, direction: Arrow) -> Ratio {
  Ratio { over: dot(direction, p) * dot(direction, q), under: dot(direction, direction) }
}

pub proof fn half_turn_keeps_width(outline: [Point], direction: Arrow) {
  claim squared_width_across(outline, direction.left())
    == squared_width_across(outline, direction.right())
}

pub proof fn least_width_is_at_an_edge(
  corners: [Point],
  outline: [Point],
  floor: Ratio,
  direction: Arrow,
) {
  require wraps(corners, outline), floor.over >= 0, floor.under > 0, direction.is_direction()
  require every at in 0..corners.size {
    floor.is_at_most(squared_width_across(outline, edge_at(corners, at).left()))
  }

  claim floor.is_at_most(squared_width_across(outline, direction))
  claim if floor.over > 0 and squared_width_across(outline, direction).is_at_most(floor) {
    cross(direction, same_contacts(corners, direction).last) == 0
  }

  prove every at in 0..corners.size {
    floor.is_at_most(squared_width_across(outline, edge_at(corners, at).right()))
  } by {
    half_turn_keeps_width(outline, edge_at(corners, at))
  }

  (sector, across) = (same_contacts(corners, direction), contact_arrow(corners, direction))
  opposites.contacts_change_at_edges(corners, outline, direction)
  opposites.extent_is_linear(corners, outline, direction, sector.first)
  opposites.extent_is_linear(corners, outline, direction, sector.last)
  prove squared_width_across(outline, sector.first) == product_at(across, across, sector.first)
  prove squared_width_across(outline, sector.last) == product_at(across, across, sector.last)
  no_dip(floor, across, across, sector, direction)
}

pub proof fn quarter_turn_keeps_area(outline: [Point], direction: Arrow) {
  claim area_along(outline, direction.left()) == area_along(outline, direction)
  claim area_along(outline, direction.right()) == area_along(outline, direction)

  opposites.extent_ignores_sign(outline, direction)
}

// The directions in which all four jaws touch the same corners as they do in this one.
spec fn same_four_contacts(corners: [Point], direction: Arrow) -> Sector {
  opaque
  overlap(same_contacts(corners, direction), turned_right(same_contacts(corners, direction.left())))
}

spec fn is_flush(corners: [Point], direction: Arrow) -> Bool {
  is_normal(corners, direction) or is_normal(corners, direction.left())
}

proof fn four_contacts_change_at_edges(corners: [Point], outline: [Point], direction: Arrow) {
  require wraps(corners, outline), direction.is_direction()
  claim same_four_contacts(corners, direction).owns(direction)
  claim is_flush(corners, same_four_contacts(corners, direction).first)
  claim is_flush(corners, same_four_contacts(corners, direction).last)

  sideways = same_contacts(corners, direction.left())
  opposites.contacts_change_at_edges(corners, outline, direction)
  opposites.contacts_change_at_edges(corners, outline, direction.left())
  opposites.sectors_overlap(same_contacts(corners, direction), turned_right(sideways), direction)
}

proof fn area_is_a_product(corners: [Point], outline: [Point], direction: Arrow, other: Arrow) {
  require wraps(corners, outline),
    direction.is_direction(),
    same_four_contacts(corners, direction).covers(other)
  claim area_along(outline, other) == product_at(
    contact_arrow(corners, direction),
    contact_arrow(corners, direction.left()).right(),
    other,
  )
  claim extent(outline, other) == dot(other, contact_arrow(corners, direction))
  claim dot(other, contact_arrow(corners, direction)) >= 0,
    dot(other, contact_arrow(corners, direction.left()).right()) >= 0

  (ahead, sideways) = (same_contacts(corners, direction), same_contacts(corners, direction.left()))
  opposites.contacts_change_at_edges(corners, outline, direction)
  opposites.contacts_change_at_edges(corners, outline, direction.left())
  opposites.sectors_overlap(ahead, turned_right(sideways), direction)
  both = overlap(ahead, turned_right(sideways))
  opposites.covers_what_is_between(ahead, both, other)
  opposites.covers_what_is_between(turned_right(sideways), both, other)
  opposites.extent_is_linear(corners, outline, direction.left(), other.left())
}

pub proof fn least_area_is_at_an_edge(
  corners: [Point],
  outline: [Point],
  floor: Ratio,
  direction: Arrow,
) {
  require wraps(corners, outline), floor.over >= 0, floor.under > 0, direction.is_direction()
  require every at in 0..corners.size {
    floor.is_at_most(area_along(outline, edge_at(corners, at)))
  }

  claim floor.is_at_most(area_along(outline, direction))
  claim if floor.over > 0 and area_along(outline, direction).is_at_most(floor) {
    cross(direction, same_four_contacts(corners, direction).last) == 0
  }

  prove every at in 0..corners.size {
    floor.is_at_most(area_along(outline, edge_at(corners, at).left()))
      and floor.is_at_most(area_along(outline, edge_at(corners, at).right()))
  } by {
    quarter_turn_keeps_area(outline, edge_at(corners, at))
  }

  sector = same_four_contacts(corners, direction)
  four_contacts_change_at_edges(corners, outline, direction)
  quarter_turn_keeps_area(outline, sector.first)
  quarter_turn_keeps_area(outline, sector.last)
  area_is_a_product(corners, outline, direction, direction)
  area_is_a_product(corners, outline, direction, sector.first)
  area_is_a_product(corners, outline, direction, sector.last)
  no_dip(
    floor,
    contact_arrow(corners, direction),
    contact_arrow(corners, direction.left()).right(),
    sector,
    direction,
  )
}

proof fn parallel_products_are_equal(p: Arrow, q: Arrow, u: Arrow, v: Arrow) {
  require cross(u, v) == 0
  claim product_at(p, q, u).equals(product_at(p, q, v))

  // Their difference is a multiple of cross(u, v).
  prove dot(u, p) * dot(u, q) * dot(v, v) - dot(v, p) * dot(v, q) * dot(u, u)
    == cross(u, v) * (dot(u, p) * cross(q, v) + dot(v, q) * cross(p, u))
}

// Lengthening an arrow changes nothing that's measured along it.
proof fn parallel_measures_are_equal(
  corners: [Point],
  outline: [Point],
  direction: Arrow,
  other: Arrow,
) {
  require wraps(corners, outline), direction.is_direction(), cross(direction, other) == 0
  require other == same_four_contacts(corners, direction).last
  claim area_along(outline, direction).equals(area_along(outline, other))
  claim squared_width_across(outline, direction).equals(squared_width_across(outline, other))

  (across, aside) =
    (contact_arrow(corners, direction), contact_arrow(corners, direction.left()).right())
  four_contacts_change_at_edges(corners, outline, direction)
  area_is_a_product(corners, outline, direction, direction)
  area_is_a_product(corners, outline, direction, other)
  parallel_products_are_equal(across, aside, direction, other)
}

// If the rectangle in this direction has no more area than `floor`, it's at least `side` across.
pub spec fn is_no_slimmer(outline: [Point], floor: Ratio, side: Ratio, direction: Arrow) -> Bool {
  if area_along(outline, direction).is_at_most(floor) {
    side.is_at_most(squared_width_across(outline, direction))
  } else {
    true
  }
}

proof fn half_turn_is_no_slimmer(outline: [Point], floor: Ratio, side: Ratio, direction: Arrow) {
  require is_no_slimmer(outline, floor, side, direction)
  claim is_no_slimmer(outline, floor, side, direction.opposite())

  opposites.extent_ignores_sign(outline, direction)
}

// A rectangle of least area is parallel to the end of its sector, where a jaw lies on an edge.
pub proof fn shortest_side_is_at_an_edge(
  corners: [Point],
  outline: [Point],
  floor: Ratio,
  side: Ratio,
  direction: Arrow,
) {
  require wraps(corners, outline), floor.over > 0, floor.under > 0, side.under > 0
  require direction.is_direction()
  require every at in 0..corners.size {
    floor.is_at_most(area_along(outline, edge_at(corners, at)))
  }

  require every at in 0..corners.size {
    is_no_slimmer(outline, floor, side, edge_at(corners, at))
      and is_no_slimmer(outline, floor, side, edge_at(corners, at).left())
  }

  claim is_no_slimmer(outline, floor, side, direction)

  if area_along(outline, direction).is_at_most(floor) {
    flush = same_four_contacts(corners, direction).last
    four_contacts_change_at_edges(corners, outline, direction)
    prove every at in 0..corners.size {
      is_no_slimmer(outline, floor, side, edge_at(corners, at).opposite())
        and is_no_slimmer(outline, floor, side, edge_at(corners, at).right())
    } by {
      // Each of these directions is the opposite of one that's given.
      half_turn_is_no_slimmer(outline, floor, side, edge_at(corners, at))
      half_turn_is_no_slimmer(outline, floor, side, edge_at(corners, at).left())
    }

    prove is_no_slimmer(outline, floor, side, flush)
    least_area_is_at_an_edge(corners, outline, floor, direction)
    parallel_measures_are_equal(corners, outline, direction, flush)
    prove dot(flush, flush) > 0 and dot(direction, direction) > 0
  }
}

// If the outline is at most `width` across in this direction, it's at least `length` long.
pub spec fn is_no_shorter(outline: [Point], width: Ratio, length: Ratio, direction: Arrow) -> Bool {
  if squared_width_across(outline, direction).is_at_most(width) {
    length.is_at_most(squared_width_across(outline, direction.left()))
  } else {
    true
  }
}

// Parallel arrows point the same way if they're on one side of a third.
spec fn point_one_way(u: Arrow, v: Arrow, third: Arrow) -> Bool {
  cross(u, v) == 0 and cross(third, u) > 0 and cross(third, v) > 0
}

proof fn covers_any_length(sector: Sector, u: Arrow, v: Arrow, third: Arrow) {
  require sector.covers(u), point_one_way(u, v, third)
  claim sector.covers(v)

  (first, last) = (sector.first, sector.last)
  prove cross(first, v) * cross(third, u)
    == cross(first, u) * cross(third, v) - cross(first, third) * cross(u, v)
  prove cross(v, last) * cross(third, u)
    == cross(u, last) * cross(third, v) - cross(third, last) * cross(u, v)
}

proof fn width_ignores_length(
  corners: [Point],
  outline: [Point],
  u: Arrow,
  v: Arrow,
  third: Arrow,
) {
  require wraps(corners, outline), u.is_direction(), point_one_way(u, v, third)
  claim squared_width_across(outline, v).is_at_most(squared_width_across(outline, u))

  opposites.contacts_change_at_edges(corners, outline, u)
  covers_any_length(same_contacts(corners, u), u, v, third)
  opposites.extent_is_linear(corners, outline, u, u)
  opposites.extent_is_linear(corners, outline, u, v)
}

// A direction of least width is parallel to the end of its sector, where a jaw lies on an edge.
pub proof fn least_length_is_at_an_edge(
  corners: [Point],
  outline: [Point],
  width: Ratio,
  length: Ratio,
  direction: Arrow,
) {
  require wraps(corners, outline), width.over > 0, width.under > 0, length.under > 0
  require direction.is_direction()
  require every at in 0..corners.size {
    width.is_at_most(squared_width_across(outline, edge_at(corners, at).left()))
  }

  require every at in 0..corners.size {
    is_no_shorter(outline, width, length, edge_at(corners, at).left())
      and is_no_shorter(outline, width, length, edge_at(corners, at).right())
  }

  claim is_no_shorter(outline, width, length, direction)

  if squared_width_across(outline, direction).is_at_most(width) {
    sector = same_contacts(corners, direction)
    flush = sector.last
    opposites.contacts_change_at_edges(corners, outline, direction)
    prove is_no_shorter(outline, width, length, flush)
    least_width_is_at_an_edge(corners, outline, width, direction)
    width_ignores_length(corners, outline, direction, flush, sector.first)
    width_ignores_length(corners, outline, direction.left(), flush.left(), sector.first.left())
    prove dot(flush, flush) > 0 and dot(direction, direction) > 0
  }
}
