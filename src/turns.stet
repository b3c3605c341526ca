// The turn that lays an edge along the strip, exactly or to a whole degree.
import ./geometry { Vector }
import ./plane { Arrow }
import ./sines { Bounds, HalfDegrees }

// A turn of at most a right angle, whose tangent is rise / run.
pub data Turn { run: Int, rise: Int, is_clockwise: Bool }

// The arrow also grows, by a factor that doesn't depend on it.
pub spec fn Turn.applied_to(self, arrow: Arrow) -> Arrow {
  sine = if @is_clockwise { -@rise } else { @rise }
  Arrow { x: arrow.x * @run - arrow.y * sine, y: arrow.x * sine + arrow.y * @run }
}

// Returns the least turn that makes an edge parallel to the x axis. An upright edge turns
// clockwise.
pub fn leveling(edge: Vector) -> Turn {
  claim result.run >= 0, result.rise >= 0
  claim result.applied_to(plane.of(edge)).y == 0
  claim if plane.of(edge).is_direction() { result.applied_to(plane.of(edge)).x != 0 }

  is_clockwise = edge.x == 0 or (edge.x > 0) == (edge.y > 0)
  Turn { run: edge.x.abs(), rise: edge.y.abs(), is_clockwise }
}

pub type Degrees = Int where 0 <= it <= 90
pub data WholeTurn { degrees: Degrees, is_clockwise: Bool }

pub fn WholeTurn.cosine(self) -> Bounds { sines.cosine(2 * @degrees) }

// It's below 0 for a clockwise turn.
pub fn WholeTurn.sine(self) -> Bounds {
  unsigned = sines.sine(2 * @degrees)
  if @is_clockwise { unsigned.negated() } else { unsigned }
}

// None, 45 and 90 are the only whole degrees that a slope between grid points can give.
pub fn Turn.is_whole(self) -> Bool { @rise == 0 or @rise == @run or @run == 0 }

// No slope is a whole degree and a half, so there are no ties.
pub fn Turn.rounded(self) -> WholeTurn {
  var degrees: Degrees = 0
  while degrees < 90 and @is_beyond(2 * degrees + 1) { degrees += 1 }
  WholeTurn { degrees, is_clockwise: @is_clockwise }
}

// The bounds are so close that no slope between grid points falls inside them, as a test shows.
fn Turn.is_beyond(self, angle: HalfDegrees) -> Bool {
  sines.cosine(angle).low.mul_int(@rise).compare(sines.sine(angle).high.mul_int(@run)) > 0
}
