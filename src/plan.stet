// Joins the measures to the choice of a strip.
import ./calipers { Grip }
import ./geometry { Point }
import ./job { Job, Mistake }
import ./measures { Measures, is_narrowest, measure }
import ./plane { Arrow, Ratio, is_flat, side, square, squared_distance, squared_width_across }
import ./proofs/angles
import ./stock { Strip, is_the_choice, is_thrifty }

part proofs/plan

// The part lies with the edge of its narrowest grip along one side of the strip.
pub data Placement { measures: Measures, strip: Strip? }

// With the grip's edge on one side of the strip, the point is between that side and the other.
spec fn lies_within(point: Point, grip: Grip, strip: Strip) -> Bool {
  height = side(grip.from, grip.to, point)
  height >= 0
    and strip.admits(Ratio { over: square(height), under: squared_distance(grip.from, grip.to) })
}

// Rule 1 of NOTES.md: no point sticks out of the chosen strip, which is one of those listed.
spec fn Placement.is_safe(self, outline: [Point], strips: [Strip]) -> Bool {
  if @strip is some(chosen) {
    strips.has(chosen)
      and every point in outline { lies_within(point, @measures.narrowest, chosen) }
  } else {
    true
  }
}

// Rule 2: if a listed strip holds the part at some angle, then it gets one that's no wider.
spec fn Placement.wastes_nothing(self, outline: [Point], strips: [Strip]) -> Bool {
  every direction: Arrow {
    if direction.is_direction() {
      is_thrifty(@strip, strips, squared_width_across(outline, direction))
    }
  }
}

pub spec fn Placement.follows_the_rules(self, outline: [Point], strips: [Strip]) -> Bool {
  @is_safe(outline, strips)
    and @wastes_nothing(outline, strips)
    and @measures.are_true_of(outline)
    and is_the_choice(@strip, strips, @measures.narrowest.exact_squared_height())
}

// Returns none if the outline's points all lie on one line.
fn place(outline: [Point], strips: [Strip]) -> Placement? {
  claim (result is none) == is_flat(outline)
  claim if result is some(placement) { placement.follows_the_rules(outline, strips) }

  found = try measure(outline)
  chosen = stock.choose(strips, found.squared_width())
  placement = Placement { measures: found, strip: chosen.map(at => strips[at]) }
  proof narrowest_grip_decides(placement, outline, strips)
  placement
}

// Returns a placement for each of the job's parts, in order.
pub fn place_all(job: Job) -> List<Placement> {
  claim fails == job.parts.any(part => is_flat(part.outline))
  claim if fails Mistake(mistake) {
    any part in job.parts {
      is_flat(part.outline) and mistake.line_number == part.line_number
    }
  }

  claim if succeeds { result.size == job.parts.size }
  claim if succeeds {
    every at, part in job.parts { result[at].follows_the_rules(part.outline, job.strips) }
  }

  job.parts.map(part => {
    place(part.outline, job.strips)
      else fail Mistake { line_number: part.line_number, problem: :no_area(part.name) }
  })
}
