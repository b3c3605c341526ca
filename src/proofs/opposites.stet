// As two parallel lines turn around a hull, they touch the same two corners until one of them lies
// flat on an edge. In that sector of directions, the extent between them is a linear function.
import ../geometry { Point }
import ../hull { wraps }
import ../plane { Arrow, arrow, cross, dot, extent, is_farthest, leader, leads, reach }
import ./sectors { Sector, edge_at, sector_at }

pub proof fn extent_between(outline: [Point], direction: Arrow, near: Point, far: Point) {
  require is_farthest(far, direction, outline), is_farthest(near, direction.opposite(), outline)
  claim extent(outline, direction) == dot(direction, arrow(near, far))
  claim extent(outline, direction) >= 0
}

pub proof fn extent_ignores_sign(outline: [Point], direction: Arrow) {
  claim extent(outline, direction.opposite()) == extent(outline, direction)
}

pub spec fn overlap(a: Sector, b: Sector) -> Sector {
  Sector {
    first: if cross(a.first, b.first) >= 0 { b.first } else { a.first },
    last: if cross(a.last, b.last) >= 0 { a.last } else { b.last },
  }
}

proof fn later_first_is_covered(a: Sector, b: Sector, direction: Arrow) {
  require a.owns(direction), b.owns(direction), cross(a.first, b.first) >= 0
  claim cross(b.first, a.last) > 0

  prove cross(b.first, a.last) * cross(a.first, direction)
    == cross(a.first, b.first) * cross(direction, a.last)
      + cross(a.first, a.last) * cross(b.first, direction)
}

proof fn earlier_last_is_owned(a: Sector, b: Sector, direction: Arrow) {
  require a.owns(direction), b.owns(direction), cross(b.last, a.last) >= 0
  claim cross(a.first, b.last) > 0

  if cross(direction, b.last) == 0 {
    prove cross(a.first, b.last) * cross(b.first, direction)
      == cross(a.first, direction) * cross(b.first, b.last)
        - cross(a.first, b.first) * cross(direction, b.last)
  } else {
    prove cross(a.first, b.last) * cross(direction, a.last)
      == cross(a.first, direction) * cross(b.last, a.last)
        + cross(a.first, a.last) * cross(direction, b.last)
  }
}

pub proof fn sectors_overlap(a: Sector, b: Sector, direction: Arrow) {
  require a.owns(direction), b.owns(direction)
  claim overlap(a, b).owns(direction)
  claim a.covers(overlap(a, b).first), b.covers(overlap(a, b).first)
  claim a.owns(overlap(a, b).last), b.owns(overlap(a, b).last)

  // Each end of the overlap comes from one sector, and lies inside the other.
  if cross(a.first, b.first) >= 0 {
    later_first_is_covered(a, b, direction)
  } else {
    later_first_is_covered(b, a, direction)
  }

  // The same goes for the last direction.
  if cross(a.last, b.last) >= 0 {
    earlier_last_is_owned(b, a, direction)
  } else {
    earlier_last_is_owned(a, b, direction)
  }
}

pub proof fn covers_what_is_between(outer: Sector, inner: Sector, direction: Arrow) {
  require outer.covers(inner.first), outer.covers(inner.last), inner.covers(direction)
  claim outer.covers(direction)

  (f, l) = (inner.first, inner.last)
  prove cross(f, l) * cross(outer.first, direction)
    == cross(direction, l) * cross(outer.first, f) + cross(f, direction) * cross(outer.first, l)
  prove cross(f, l) * cross(direction, outer.last)
    == cross(direction, l) * cross(f, outer.last) + cross(f, direction) * cross(l, outer.last)
}

pub spec fn turned_right(sector: Sector) -> Sector {
  Sector { first: sector.first.right(), last: sector.last.right() }
}

pub spec fn turned_back(sector: Sector) -> Sector {
  Sector { first: sector.first.opposite(), last: sector.last.opposite() }
}

pub proof fn turning_keeps_order(sector: Sector, direction: Arrow) {
  claim turned_right(sector).covers(direction) == sector.covers(direction.left())
  claim turned_right(sector).owns(direction) == sector.owns(direction.left())
  claim turned_back(sector).covers(direction) == sector.covers(direction.opposite())
  claim turned_back(sector).owns(direction) == sector.owns(direction.opposite())
}

// The directions in which the lines touch the same two corners as they do in this one.
pub spec fn same_contacts(corners: [Point], direction: Arrow) -> Sector {
  opaque
  far = sector_at(corners, leader(corners, direction))
  near = sector_at(corners, leader(corners, direction.opposite()))
  overlap(far, turned_back(near))
}

// The arrow from one of those corners to the other.
pub spec fn contact_arrow(corners: [Point], direction: Arrow) -> Arrow {
  opaque
  if corners.size == 0 { return Arrow { x: 0, y: 0 } }
  arrow(corners[leader(corners, direction.opposite())], corners[leader(corners, direction)])
}

pub spec fn is_normal(corners: [Point], direction: Arrow) -> Bool {
  any at in 0..corners.size {
    direction == edge_at(corners, at).left() or direction == edge_at(corners, at).right()
  }
}

pub proof fn contacts_change_at_edges(corners: [Point], outline: [Point], direction: Arrow) {
  require wraps(corners, outline), direction.is_direction()
  claim same_contacts(corners, direction).owns(direction)
  claim is_normal(corners, same_contacts(corners, direction).first)
  claim is_normal(corners, same_contacts(corners, direction).last)

  (near, far) = (leader(corners, direction.opposite()), leader(corners, direction))
  sectors.leader_owns_direction(corners, outline, direction.opposite())
  sectors_overlap(sector_at(corners, far), turned_back(sector_at(corners, near)), direction)
}

pub proof fn extent_is_linear(corners: [Point], outline: [Point], direction: Arrow, other: Arrow) {
  require wraps(corners, outline),
    direction.is_direction(),
    same_contacts(corners, direction).covers(other)
  claim extent(outline, other) == dot(other, contact_arrow(corners, direction)),
    extent(outline, other) >= 0

  (near, far) = (leader(corners, direction.opposite()), leader(corners, direction))
  (ahead, behind) = (sector_at(corners, far), turned_back(sector_at(corners, near)))
  sectors.leader_owns_direction(corners, outline, direction.opposite())
  sectors_overlap(ahead, behind, direction)
  covers_what_is_between(ahead, overlap(ahead, behind), other)
  turning_keeps_order(sector_at(corners, near), other)
  sectors.farthest_in_its_sector(corners, outline, far, other)
  sectors.farthest_in_its_sector(corners, outline, near, other.opposite())
  extent_between(outline, other, corners[near], corners[far])
}
