import ./samples { Sketch, drawn, points }

fn grips_on(outline: [Point]) -> List<Grip> {
  roll(Hull.around(outline) else panic("the outline has an area"))
}

test "the grip on the long side of a 3-4-5 triangle" {
  outline = points([(0, 0), (4, 0), (0, 3)])
  grip = grips_on(outline)[1]
  expect [grip.from, grip.to] == [outline[1], outline[2]]
  expect [grip.front, grip.top, grip.back] == [outline[2], outline[0], outline[1]]
  expect grip.squared_height().compare(Fraction.product_over(12, 12, 25)) == 0
  expect grip.squared_length().compare(Fraction.product_over(5, 5, 1)) == 0
  expect grip.area().compare(Fraction.product_over(3, 4, 1)) == 0
}

test "every jaw touches the part, and none cuts into it" (sketch: Sketch) {
  outline = drawn(sketch)
  hull = Hull.around(outline) else return
  grips = roll(hull)
  expect grips.map(grip => grip.from) == hull.corners
  for grip in grips {
    (dx, dy) = (grip.to.x - grip.from.x, grip.to.y - grip.from.y)
    heights = outline.map(point => dx * point.y - dy * point.x)
    positions = outline.map(point => dx * point.x + dy * point.y)
    expect [grip.from, grip.to, grip.front, grip.top, grip.back].all(point => outline.has(point))
    expect heights.min() == dx * grip.from.y - dy * grip.from.x
    expect heights.max() == dx * grip.top.y - dy * grip.top.x
    expect positions.min() == dx * grip.back.x + dy * grip.back.y
    expect positions.max() == dx * grip.front.x + dy * grip.front.y
  }
}
