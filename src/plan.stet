// Joins the measures to the choice of a strip.
import ./calipers { Grip }
import ./geometry { Point }
import ./job { Job }
import ./lengths { Thousandths, is_root_rounded_up }
import ./measures { Measures, is_narrowest, is_tied, measure }
import ./mistakes { Mistake }
import ./plane { Arrow, Ratio, is_flat, side, square, squared_distance, squared_width_across }
import ./proofs/arithmetic
import ./stock { Footprint, Need, Strip, is_the_choice, is_thrifty, strip_at }

part proofs/plan

// The part lies with the edge of its narrowest grip along one of the strip's margins.
pub data Placement {
  measures: Measures,
  blank: Thousandths,  // The part's length along the strip, rounded up.
  strip: Size?,        // A position among the job's strips.
}

pub fn Placement.need(self, margin: Thousandths) -> Need {
  claim result.footprint() == @footprint(margin.value())

  Need { squared_width: @measures.squared_width(), length: @blank, margin }
}

pub spec fn Placement.footprint(self, margin: Int) -> Footprint {
  Footprint {
    squared_width: @measures.narrowest.exact_squared_height(),
    length: @blank.value(),
    margin,
  }
}

// With the grip's edge on one of the strip's margins, the point is between that one and the other.
spec fn lies_within(point: Point, grip: Grip, strip: Strip, margin: Int) -> Bool {
  height = side(grip.from, grip.to, point)
  height >= 0
    and strip.spans(
      Ratio { over: square(height), under: squared_distance(grip.from, grip.to) },
      margin,
    )
}

// With the grip's back at one end of the blank, the point is between that end and the other.
spec fn lies_along(point: Point, grip: Grip, blank: Int) -> Bool {
  ahead = plane.dot(grip.heading(), plane.arrow(grip.back, point))
  squared = Ratio { over: square(ahead), under: squared_distance(grip.from, grip.to) }
  ahead >= 0 and squared.is_at_most(lengths.in_units(blank).squared())
}

// Rule 1 of NOTES.md: when the part is laid by the grip's edge, no point sticks out of the blank,
// or enters a margin of the chosen strip, which is one of those listed.
spec fn Placement.is_safe(
  self,
  grip: Grip,
  outline: [Point],
  strips: [Strip],
  margin: Int,
) -> Bool {
  every point in outline { lies_along(point, grip, @blank.value()) }
    and if @strip is some(at) {
      at < strips.size and every point in outline { lies_within(point, grip, strips[at], margin) }
    } else {
      true
    }
}

// Rule 2: if a listed strip is wide enough at some angle, and long enough for the blank, then the
// part gets one that's no wider.
spec fn Placement.wastes_nothing(self, outline: [Point], strips: [Strip], margin: Int) -> Bool {
  every direction: Arrow {
    if direction.is_direction() {
      is_thrifty(strip_at(strips, @strip), strips, @footprint_across(outline, direction, margin))
    }
  }
}

spec fn Placement.footprint_across(
  self,
  outline: [Point],
  direction: Arrow,
  margin: Int,
) -> Footprint {
  Footprint { ..@footprint(margin), squared_width: squared_width_across(outline, direction) }
}

pub spec fn Placement.follows_the_rules(
  self,
  outline: [Point],
  strips: [Strip],
  margin: Int,
) -> Bool {
  @is_safe(@measures.narrowest, outline, strips, margin)
    and every tie in @measures.ties { @is_safe(tie, outline, strips, margin) }
    and @wastes_nothing(outline, strips, margin)
    and @measures.are_true_of(outline)
    and is_root_rounded_up(@blank.value(), @measures.narrowest.exact_squared_length())
    and is_the_choice(@strip, strips, @footprint(margin))
}

// Returns none if the outline's points all lie on one line.
fn place(outline: [Point], strips: [Strip], margin: Thousandths) -> Placement? {
  claim (result is none) == is_flat(outline)
  claim if result is some(placement) {
    placement.follows_the_rules(outline, strips, margin.value())
  }

  found = try measure(outline)
  blank = lengths.root_rounded_up(found.narrowest.squared_length())
  var placement = Placement { measures: found, blank, strip: none }
  placement.strip = stock.choose(strips, placement.need(margin))

  spec measured = placement.measures
  proof tied_grip_is_safe(placement, measured.narrowest, outline, strips, margin.value())

  // The strip and the blank are chosen for the narrowest grip, and serve any that ties with it.
  prove every tie in measured.ties { placement.is_safe(tie, outline, strips, margin.value()) } by {
    tied_grip_is_safe(placement, tie, outline, strips, margin.value())
  }

  proof narrowest_grip_decides(placement, outline, strips, margin.value())
  placement
}

// Returns a placement for each of the job's parts, in order.
pub fn place_all(job: Job) -> List<Placement> {
  claim fails == job.parts.any(part => is_flat(part.outline))
  claim if fails Mistake(mistake) {
    any part in job.parts {
      is_flat(part.outline) and mistake.line_number == part.line_number
    }
  }

  claim if succeeds { result.size == job.parts.size }
  claim if succeeds {
    every at, part in job.parts {
      result[at].follows_the_rules(part.outline, job.strips, job.margin.value())
    }
  }

  job.parts.map(part => {
    place(part.outline, job.strips, job.margin)
      else fail Mistake { line_number: part.line_number, problem: :no_area(part.name) }
  })
}
