// Checks a printed report against the part as it was drawn, as a wary reader would. It works from
// the text alone, tries every pair of corners, and shares no arithmetic with the program.
import big { Integer }
import ./geometry { Point }
import ./printed { Block }

data Exact { over: Integer, under: Integer }

fn product_over(a: i128, b: i128, under: i128) -> Exact {
  Exact { over: Integer.from_i128(a).mul(Integer.from_i128(b)), under: Integer.from_i128(under) }
}

fn Exact.compare(self, other: Exact) -> Int {
  @over.mul(other.under).compare(other.over.mul(@under))
}

fn Exact.squared(self) -> Exact { Exact { over: @over.pow(2), under: @under.pow(2) } }

fn whole(digits: Str) -> Integer { Integer.parse_decimal(digits) else panic("expected digits") }

fn read_decimal(word: Str) -> Exact {
  (before, after) = word.cut('.')
  places = after else ""
  Exact { over: whole("{before}{places}"), under: whole("1{"0".repeat(places.size)}") }
}

fn expect_fraction(word: Str, value: Exact) {
  (over, under) = word.cut('/')
  printed = Exact { over: whole(over), under: whole(under else "1") }
  expect printed.compare(value) == 0
  expect "{printed.over.magnitude.gcd(printed.under.magnitude)}" == "1" and under != "1"
}

// The word is the root itself, or else it's marked, and within half a thousandth.
fn expect_root(word: Str, square: Exact) {
  printed = read_decimal(word.trim_prefix("~"))
  expect word.starts_with("~") == (printed.squared().compare(square) != 0)
  if not word.starts_with("~") { return }

  expect "{printed.under}" == "1000"
  (halves, under) = (printed.over.mul_int(2), whole("2000"))
  expect Exact { over: halves.add_int(1), under }.squared().compare(square) > 0
  expect halves.is_zero() or Exact { over: halves.sub_int(1), under }.squared().compare(square) <= 0
}

// The line through two corners. What it measures is multiplied by the distance between them.
data Ruler { from: Point, to: Point }

fn Ruler.along(self, point: Point) -> i128 {
  i128(@to.x - @from.x) * (point.x - @from.x) + i128(@to.y - @from.y) * (point.y - @from.y)
}

fn Ruler.above(self, point: Point) -> i128 {
  i128(@to.x - @from.x) * (point.y - @from.y) - i128(@to.y - @from.y) * (point.x - @from.x)
}

// The rectangle that encloses an outline, with a side parallel to a ruler. Its sides are squared.
data Frame { height: Exact, length: Exact, area: Exact }

fn spread(values: [i128]) -> i128 { (values.max() else 0) - (values.min() else 0) }

fn Ruler.frame(self, outline: [Point]) -> Frame {
  height = spread(outline.map(point => @above(point)))
  length = spread(outline.map(point => @along(point)))
  scale = @along(@to)
  Frame {
    height: product_over(height, height, scale),
    length: product_over(length, length, scale),
    area: product_over(height, length, scale),
  }
}

fn Frame.sides(self) -> (Exact, Exact) {
  if @height.compare(@length) <= 0 { (@height, @length) } else { (@length, @height) }
}

fn rulers(outline: [Point]) -> List<Ruler> {
  outline.flat_map(from => outline.filter(to => from < to).map(to => Ruler { from, to }))
}

pub fn has_area(outline: [Point]) -> Bool {
  rulers(outline).any(ruler => outline.any(point => ruler.above(point) != 0))
}

fn read_corner(word: Str, outline: [Point]) -> Point {
  outline.first_where(point => word == "({point.x},{point.y})")
    else panic("{word} isn't one of the part's corners")
}

// The part must rest on the edge, with no corner below it.
fn read_edge(word: Str, outline: [Point]) -> Ruler {
  (from, some(to)) = word.cut_text(")-") else panic("expected an edge")
  edge = Ruler { from: read_corner("{from})", outline), to: read_corner(to, outline) }
  expect edge.from != edge.to and outline.all(point => edge.above(point) >= 0)
  edge
}

// Each $ in the form is a slot. Returns what the line has in each one.
fn read_slots(line: Str, form: Str) -> List<Text> {
  (words, patterns) = (line.words().list(), form.words().list())
  expect words.size == patterns.size
  var slots = List<Text>()
  for at, pattern in patterns {
    (before, some(after)) = pattern.cut('$') else {
      expect words[at] == pattern
      continue
    }

    slots.push(words[at].strip_prefix(before)?.strip_suffix(after) else panic("expected {pattern}"))
  }

  slots
}

// Returns the square of the width.
fn check_width(line: Str, outline: [Point]) -> Exact {
  slots = read_slots(line, "$ (squared: $), from edge $ to $")
  (edge, top) = (read_edge(slots[2], outline), read_corner(slots[3], outline))
  width = edge.frame(outline).height
  expect outline.all(point => edge.above(point) <= edge.above(top))
  expect rulers(outline).all(ruler => width.compare(ruler.frame(outline).height) <= 0)
  expect_root(slots[0], width)
  expect_fraction(slots[1], width)
  width
}

fn check_span(line: Str, outline: [Point]) {
  slots = read_slots(line, "$ (squared: $), from $ to $")
  span = Ruler { from: read_corner(slots[2], outline), to: read_corner(slots[3], outline) }
  expect rulers(outline).all(ruler => ruler.along(ruler.to) <= span.along(span.to))
  expect_root(slots[0], product_over(span.along(span.to), 1, 1))
  expect_fraction(slots[1], product_over(span.along(span.to), 1, 1))
}

fn check_rectangle(line: Str, outline: [Point]) {
  is_rounded = line.contains("area ~")
  area = if is_rounded { "$ (exactly $)" } else { "$" }
  slots = read_slots(line, "$ by $, area {area}, on edge $, other sides at $ $ $")
  edge = read_edge(slots[slots.size - 4], outline)
  [front, top, back] =
    slots.last_items(3).map(word => read_corner(word, outline)) else panic("there are three")
  for point in outline {
    expect edge.along(back) <= edge.along(point) <= edge.along(front)
    expect edge.above(point) <= edge.above(top)
  }

  frame = edge.frame(outline)
  for other in rulers(outline).map(ruler => ruler.frame(outline)) {
    order = frame.area.compare(other.area)
    expect order < 0 or (order == 0 and frame.sides().0.compare(other.sides().0) <= 0)
  }

  expect_root(slots[0], frame.sides().0)
  expect_root(slots[1], frame.sides().1)
  expect_root(slots[2], frame.area.squared())
  if is_rounded { expect_fraction(slots[3], frame.area) }
}

// A strip's name, and its width as the job lists it.
pub type Stock = List<(Text, Text)>

fn check_strip(line: Str, width: Exact, stock: Stock) {
  var expected = "no listed strip is wide enough", best: Exact? = none
  for (name, listed) in stock {
    room = read_decimal(listed).squared()
    if room.compare(width) < 0 or (best is some(had) and had.compare(room) <= 0) { continue }
    best = room
    expected = "{name} ({listed} wide)"
    if room.compare(width) == 0 { expected += ", with nothing to spare" }
  }

  expect line == expected
}

// Returns degrees counterclockwise.
fn read_angle(text: Str) -> F64 {
  if text == "none" { return 0.0 }
  slots = read_slots(text, "$ degrees $")
  degrees = slots[0].trim_prefix("~").to_float() else panic("expected a number")
  expect 0.0 <= degrees <= 90.0 and slots[1] is "clockwise" | "counterclockwise"
  if slots[1] == "clockwise" { -degrees } else { degrees }
}

// A turn line as it's printed without --whole-degrees.
data ExactTurn { angle: Text, edge: Ruler }

fn read_exact_turn(line: Str, outline: [Point]) -> ExactTurn {
  (angle, some(rest)) = line.cut(',') else panic("expected a comma")
  edge = read_edge(read_slots(rest, "to lay edge $ along the strip")[0], outline)
  ExactTurn { angle, edge }
}

// Lays the part by the named edge, and then by the printed angle. Either way it takes up no more
// than its width, which is what the strip was chosen for.
fn check_turn(line: Str, width: Exact, outline: [Point]) {
  turn = read_exact_turn(line, outline)
  edge = turn.edge
  expect edge.frame(outline).height.compare(width) == 0

  // A rounded angle may be off by half a thousandth of a degree, and any other only by a float's
  // error.
  angle = read_angle(turn.angle).to_radians()
  slack = 1e-12 + if turn.angle.contains("~") { F64(0.0005).to_radians() } else { 0.0 }
  for point in outline {
    (x, y) = (F64(point.x - edge.from.x), F64(point.y - edge.from.y))
    turned_y = x * angle.sin() + y * angle.cos()
    height = F64(edge.above(point)) / F64(edge.along(edge.to)).sqrt()
    expect (turned_y.abs() - height).abs() <= slack * x.hypot(y)
  }
}

// Checks a part's block from a run with no options.
pub fn check(part: Block, name: Str, outline: [Point], stock: Stock) {
  expect part.name == name and part.blank is none
  width = check_width(part.width, outline)
  check_span(part.span, outline)
  check_rectangle(part.rectangle, outline)
  check_strip(part.strip, width, stock)
  check_turn(part.turn, width, outline)
}

// Laid by the edge that the turn names, the part is as short as its width allows, and the
// blank is that length rounded up.
pub fn check_blank(line: Str, turn_line: Str, outline: [Point]) {
  laid = read_exact_turn(turn_line, outline).edge.frame(outline)
  for other in rulers(outline).map(ruler => ruler.frame(outline)) {
    expect laid.height.compare(other.height) < 0 or laid.length.compare(other.length) <= 0
  }

  (units, after) = read_slots(line, "$ long, count 1")[0].cut('.')
  places = after else ""
  expect places.size <= 3 and after != "" and not places.ends_with("0")
  blank = read_decimal("{units}.{places.pad_end(3, '0')}")
  expect blank.squared().compare(laid.length) >= 0
  expect Exact { ..blank, over: blank.over.sub_int(1) }.squared().compare(laid.length) < 0
}

// Returns the two widths, with this many decimal places, that are just short of the outline's and
// just enough for it. One that would be 0 is left out.
pub fn close_widths(outline: [Point], places: Size) -> List<Text> {
  var width = product_over(i128.max_value(), 1, 1)
  for ruler in rulers(outline) {
    height = ruler.frame(outline).height
    if height.compare(width) < 0 { width = height }
  }

  scaled = width.over.mul(whole("100").pow(places)).sub_int(1).div_rem_floor(width.under)
  short = (scaled else panic("a ruler has a length")).quotient.magnitude.sqrt().to_integer()
  [short, short.add_int(1)].filter(units => not units.is_zero()).map(units => {
    digits = units.decimal().pad_start(places + 1, '0')
    point = digits.size - places
    if places == 0 { digits } else { "{digits[..point]}.{digits[point..]}" }
  })
}

// The edges that need a whole turn, in the order that they come in going counterclockwise from a
// part's leftmost corner.
const whole_edges: List<(Int, Int, Text)> = [
  (1, -1, "45 degrees counterclockwise"),
  (1, 0, "none"),
  (1, 1, "45 degrees clockwise"),
  (0, 1, "90 degrees clockwise"),
  (-1, 1, "45 degrees counterclockwise"),
  (-1, 0, "none"),
  (-1, -1, "45 degrees clockwise"),
  (0, -1, "90 degrees clockwise"),
]

// Returns the turn for the first of those that the part can rest on, at this width and length.
fn tied_whole_turn(laid: Frame, outline: [Point]) -> Text? {
  for (x, y, turn) in whole_edges {
    ruler = Ruler { from: Point { x: 0, y: 0 }, to: Point { x, y } }
    floor = outline.map(point => ruler.above(point)).min()
    resting = outline.filter(point => ruler.above(point) == floor)
    frame = ruler.frame(outline)
    is_tied = frame.height.compare(laid.height) == 0 and frame.length.compare(laid.length) == 0
    if is_tied and resting.any(point => point != resting[0]) { return turn }
  }

  none
}

// Returns the whole degrees counterclockwise that come nearest to making the edge level.
fn nearest_degree(edge: Ruler) -> F64 {
  (run, rise) = (F64(edge.to.x - edge.from.x), F64(edge.to.y - edge.from.y))
  if run == 0.0 { -90.0 } else { -(rise / run).atan().to_degrees().round() }
}

// How much of the strip a part takes.
data Extent { across: F64, along: F64 }

fn extent_when_turned(outline: [Point], degrees: F64) -> Extent {
  (sine, cosine) = (degrees.to_radians().sin(), degrees.to_radians().cos())
  var across = 0.0, along = 0.0
  for ruler in rulers(outline) {
    (x, y) = (F64(ruler.to.x - ruler.from.x), F64(ruler.to.y - ruler.from.y))
    across = max(across, (x * sine + y * cosine).abs())
    along = max(along, (x * cosine - y * sine).abs())
  }

  Extent { across, along }
}

// What a part has to stay in. A size that sets no limit, such as a coil's length, is infinite.
pub data Room {
  across: F64,  // The strip's width, less its margins.
  along: F64,   // The bar's length, less its margins.
  blank: F64,
  with_order: Bool,  // The run had --order, so the blank is a limit too.
}

// How far the part sticks out. It's below 0 if there's room to spare.
fn Room.excess(self, taken: Extent) -> F64 {
  along = if @with_order { @blank } else { @along }
  max(taken.across - @across, taken.along - along)
}

// Floats can't judge an exact fit, so this close to one either answer will do. Those cases are in
// whole_degrees.tests.
const near_fit = 1e-9

// A tied edge that needs a whole turn comes first. Otherwise the line has to give the nearest whole
// degree if the drawn part then fits the room, and has to be the exact line, marked, if it doesn't.
pub fn check_whole_turn(line: Str, exact_line: Str, outline: [Point], room: Room) {
  edge = read_exact_turn(exact_line, outline).edge
  if tied_whole_turn(edge.frame(outline), outline) is some(turn) {
    expect line == turn
    return
  }

  degrees = nearest_degree(edge)
  taken = extent_when_turned(outline, degrees)
  if line == "{exact_line}; don't round it" {
    expect room.excess(taken) > -near_fit
    return
  }

  angle = line.trim_suffix("; longer than its blank, so not for an order")
  expect room.excess(taken) < near_fit and not angle.contains("~")
  plural = if angle.starts_with("1 degree ") { angle.replace("degree", "degrees") } else { angle }
  expect read_angle(plural) == degrees
  check_warning(angle != line, taken, room)
}

// A rounded turn has a warning just if it makes the part longer than its blank.
fn check_warning(is_warned: Bool, taken: Extent, room: Room) {
  if is_warned {
    expect taken.along - room.blank > -near_fit

    // In an order, or on a bar that has no more room than the blank, the turn stays exact instead.
    expect not room.with_order and room.along > room.blank
  } else {
    expect taken.along - room.blank < near_fit
  }
}
