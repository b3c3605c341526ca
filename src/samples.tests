// Outlines for the tests of several modules.
import ./geometry { Point }

// On a grid this small, repeated points, parallel edges and ties are common.
pub type Small = Int where -6 <= it <= 6
pub type Sketch = List<(Small, Small)>

pub fn points(pairs: [(Int, Int)]) -> List<Point> { pairs.map(((x, y)) => Point { x, y }) }

pub fn drawn(sketch: Sketch) -> List<Point> { sketch.map(((x, y)) => Point { x, y }) }

// The corners as a job lists them.
pub fn written(outline: [Point]) -> Text { outline.map(point => "{point.x},{point.y}").join(" ") }
