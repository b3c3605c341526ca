// A slow, plain version of the measures, for small outlines. It has no hull and no calipers, and
// shares no code with the program.
import ./samples { Sketch }

pub data Ratio { over: Int, under: Int }

pub fn Ratio.is_below(self, other: Ratio) -> Bool { @over * other.under < other.over * @under }

// Lengths are squared.
pub data Answer { width: Ratio, length: Ratio, span: Ratio, area: Ratio, short_side: Ratio }

fn spread(sketch: Sketch, dx: Int, dy: Int) -> Int {
  shadows = sketch.map(((x, y)) => dx * x + dy * y).sorted()
  shadows[shadows.size - 1] - shadows[0]
}

// Tries every direction between two points of the grid, whether or not the outline has them.
// Returns none if the outline has no width.
pub fn answer(sketch: Sketch) -> Answer? {
  if sketch.is_empty() { return none }
  huge = Ratio { over: 1_000_000, under: 1 }
  var width = huge, length = huge, area = huge, short_side = huge
  for dx in -12..=12 {
    for dy in 0..=12 {
      under = dx * dx + dy * dy
      if under == 0 { continue }
      (along, across) = (spread(sketch, dx, dy), spread(sketch, -dy, dx))
      side = Ratio { over: across * across, under }
      rectangle = Ratio { over: along * across, under }
      other_side = Ratio { over: along * along, under }
      if side.is_below(width) or (not width.is_below(side) and other_side.is_below(length)) {
        width = side
        length = other_side
      }

      if rectangle.is_below(area) or (not area.is_below(rectangle) and side.is_below(short_side)) {
        area = rectangle
        short_side = side
      }
    }
  }

  if width.over == 0 { return none }
  var span = 0
  for (ax, ay) in sketch {
    for (bx, by) in sketch {
      span = max(span, (ax - bx) * (ax - bx) + (ay - by) * (ay - by))
    }
  }

  Answer { width, length, span: Ratio { over: span, under: 1 }, area, short_side }
}
