import ./geometry { max_coordinate }
import ./model
import ./samples { Sketch, drawn, points }

// All but the area are squared.
data Values {
  width: Fraction,
  length: Fraction,  // Along the strip.
  span: Fraction,
  area: Fraction,
  short_side: Fraction,
  long_side: Fraction,
}

fn values(found: Measures) -> Values {
  (short_side, long_side) = squared_sides(found.smallest)
  Values {
    width: found.squared_width(),
    length: found.narrowest.squared_length(),
    span: found.longest.squared_length(),
    area: found.smallest.area(),
    short_side,
    long_side,
  }
}

fn equals(found: Fraction, expected: model.Ratio) -> Bool {
  found.compare(Fraction.product_over(expected.over, 1, expected.under)) == 0
}

fn expect_as_model(sketch: Sketch) {
  expected = model.answer(sketch) else {
    expect measure(drawn(sketch)) is none
    return
  }

  found = values(measure(drawn(sketch)) else panic("the model found an area"))
  expect equals(found.width, expected.width)
  expect equals(found.span, expected.span)
  expect equals(found.area, expected.area)
  expect equals(found.short_side, expected.short_side)
  expect equals(found.length, expected.length)
}

test "the measures match the model" (sketch: Sketch) { expect_as_model(sketch) }

test "every outline on a grid of 3 by 3 matches the model" {
  for chosen in 0..512 {
    var sketch: Sketch = []
    for cell in 0..9 {
      if (chosen >> cell) % 2 == 1 { sketch.push((cell % 3, cell / 3)) }
    }

    expect_as_model(sketch)
  }
}

// Together, these make every flip and quarter turn of the grid.
data Move { flips_x: Bool, flips_y: Bool, swaps: Bool, dx: Shift, dy: Shift }
type Shift = Int where 6 - max_coordinate <= it <= max_coordinate - 6

fn Move.apply(self, point: Point) -> Point {
  (x, y) = if @swaps { (point.y, point.x) } else { (point.x, point.y) }
  Point { x: @dx + if @flips_x { -x } else { x }, y: @dy + if @flips_y { -y } else { y } }
}

fn expect_unchanged(outline: [Point], move: Move) {
  moved = measure(outline.map(point => move.apply(point)))
  original = measure(outline) else {
    expect moved is none
    return
  }

  before = values(original)
  after = values(moved else panic("moving an outline keeps its area"))
  expect before.width.compare(after.width) == 0
  expect before.length.compare(after.length) == 0
  expect before.span.compare(after.span) == 0
  expect before.area.compare(after.area) == 0
  expect before.short_side.compare(after.short_side) == 0
  expect before.long_side.compare(after.long_side) == 0
}

test "shifting or mirroring changes no measure" (sketch: Sketch, move: Move) {
  expect_unchanged(drawn(sketch), move)
}

test "mirroring keeps the sides when three rectangles tie for the least area" {
  flips_x = each(false, true)
  move = Move { flips_x, flips_y: each(false, true), swaps: each(false, true), dx: 0, dy: 0 }
  expect_unchanged(points([(0, 0), (6, 0), (2, 5)]), move)
}

test "of the edges that give the least width, the one that makes the part shortest is taken" {
  side = each(40, -40)
  found = measure(points([(0, 0), (side, 30), (side, 50), (0, 50)])) else panic("it has an area")
  expect equals(found.squared_width(), model.Ratio { over: 40 * 40, under: 1 })
  expect equals(found.narrowest.squared_length(), model.Ratio { over: 50 * 50, under: 1 })
}

test "the smallest rectangle needn't lie along the narrowest width" {
  found = measure(points([(0, 0), (4, 0), (5, 4), (4, 5), (0, 4)])) else panic("it has an area")
  expect found.narrowest != found.smallest
}

test "the largest square is measured exactly" {
  far = max_coordinate
  square = points([(-far, -far), (far, -far), (far, far), (-far, far)])
  found = measure(square) else panic("it has an area")
  expect found.squared_width().compare(Fraction.product_over(2 * far, 2 * far, 1)) == 0
  expect found.longest.squared_length().compare(Fraction.product_over(4 * far, 2 * far, 1)) == 0
  expect found.smallest.area().compare(Fraction.product_over(2 * far, 2 * far, 1)) == 0
}
