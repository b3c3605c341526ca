// Outlines for the tests of several modules.
import random
import ./geometry { Point, max_coordinate }

// On a grid this small, repeated points, parallel edges and ties are common.
pub type Small = Int where -6 <= it <= 6
pub type Sketch = List<(Small, Small)>
pub type Sketches = List<Sketch> where it.size <= 3 and it.all(sketch => sketch.size <= 10)

pub fn points(pairs: [(Int, Int)]) -> List<Point> { pairs.map(((x, y)) => Point { x, y }) }

pub fn drawn(sketch: Sketch) -> List<Point> { sketch.map(((x, y)) => Point { x, y }) }

// Returns from three to six corners, in a box of about this size anywhere on the grid.
pub fn scattered(size: Int, edit rng: random.Rng) -> List<Point> {
  room = 2 * max_coordinate - size + 1
  (left, bottom) = (rng.below(room) - max_coordinate, rng.below(room) - max_coordinate)
  List.filled_by(3 + rng.below(4), _ => Point {
    x: left + rng.below(size + 1),
    y: bottom + rng.below(size + 1),
  })
}

// The corners as a job lists them.
pub fn written(outline: [Point]) -> Text { outline.map(point => "{point.x},{point.y}").join(" ") }
