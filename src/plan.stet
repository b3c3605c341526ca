// Joins the measures to the choice of a strip.
import ./geometry { Point }
import ./job { Job, Mistake }
import ./measures { Measures, measure }
import ./stock { Strip }

// The part lies with the edge of its narrowest grip along one side of the strip.
pub data Placement { measures: Measures, strip: Strip? }

// Returns none if the outline's points all lie on one line.
fn place(outline: [Point], strips: [Strip]) -> Placement? {
  measures = try measure(outline)
  chosen = stock.choose(strips, measures.squared_width())
  Placement { measures, strip: chosen.map(at => strips[at]) }
}

// Returns a placement for each of the job's parts, in order.
pub fn place_all(job: Job) -> List<Placement> {
  job.parts.map(part => {
    place(part.outline, job.strips)
      else fail Mistake { line_number: part.line_number, problem: :no_area(part.name) }
  })
}
