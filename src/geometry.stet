// Points and directions on a grid of whole numbers, with x to the right and y upward.

// This keeps a sum of products of two differences inside an i128.
pub const max_coordinate = 1_000_000_000_000_000_000

pub type Coordinate = Int where -max_coordinate <= it <= max_coordinate
pub type Offset = Int where -2 * max_coordinate <= it <= 2 * max_coordinate

// Points are ordered from left to right, and then from bottom to top.
pub data Point { x: Coordinate, y: Coordinate }

pub Point is Ordered

pub Point is Shown {
  fn text(self) -> Text { "({@x},{@y})" }
}

pub data Vector { x: Offset, y: Offset }

pub fn Point.toward(self, other: Point) -> Vector { Vector { x: other.x - @x, y: other.y - @y } }

// A quarter turn counterclockwise.
pub fn Vector.turned_left(self) -> Vector { Vector { x: -@y, y: @x } }

pub fn Vector.dot(self, other: Vector) -> i128 { i128(@x) * other.x + i128(@y) * other.y }

// Positive if `other` points to the left of this vector, and 0 if they're parallel.
pub fn Vector.cross(self, other: Vector) -> i128 { i128(@x) * other.y - i128(@y) * other.x }

pub fn turns_left(a: Point, b: Point, c: Point) -> Bool { a.toward(b).cross(a.toward(c)) > 0 }
