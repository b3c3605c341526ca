fn ratio(over: Int, under: Int) -> Fraction { Fraction.product_over(over, 1, under) }

test "a fraction is written in lowest terms" {
  expect exact(ratio(288, 50)) == "144/25"
  expect exact(ratio(50, 2)) == "25"
}

test "only a rounded decimal is marked" {
  expect decimal(ratio(1200, 1)) == "1200"
  expect decimal(ratio(1, 8)) == "0.125"
  expect decimal(ratio(1, 16)) == "~0.063"
  expect decimal(ratio(1, 3)) == "~0.333"
  expect decimal(ratio(1, 2001)) == "~0.000"
  expect square_root(ratio(144, 25)) == "2.4"
  expect square_root(ratio(2, 1)) == "~1.414"
  expect square_root(ratio(25_000_001, 1_000_000)) == "~5.000"
  expect square_root(ratio(99_999_999, 1_000_000)) == "~10.000"
}

test "a length is written in full" {
  expect length(Nat.from_u64(50_000)) == "50"
  expect length(Nat.from_u64(10_154)) == "10.154"
  expect length(Nat.from_u64(1)) == "0.001"
}

test "a root is right to the nearest thousandth" (over: u32, under: u16) {
  written =
    square_root(ratio(over, Int(under) + 1)).trim_prefix("~").to_float() else panic("a number")
  expect (written - (F64(over) / (F64(under) + 1.0)).sqrt()).abs() <= 0.000_500_001
}

test "an edge is leveled by the least turn, whichever way it points" {
  sign = each(1, -1)
  expect turn_to_level(Vector { x: 5 * sign, y: 0 }) == "none"
  expect turn_to_level(Vector { x: 0, y: 5 * sign }) == "90 degrees clockwise"
  expect turn_to_level(Vector { x: 5 * sign, y: -5 * sign }) == "45 degrees counterclockwise"
  expect turn_to_level(Vector { x: 4 * sign, y: 3 * sign }) == "~36.870 degrees clockwise"
  expect turn_to_level(Vector { x: -3 * sign, y: 4 * sign }) == "~53.130 degrees counterclockwise"
}

test "a turn is exact only if the slope is, however long the edge" {
  far = 2_000_000_000_000_000_000
  expect turn_to_level(Vector { x: far, y: far }) == "45 degrees clockwise"
  expect turn_to_level(Vector { x: far, y: far - 1 }) == "~45.000 degrees clockwise"
  expect turn_to_level(Vector { x: far, y: -1 }) == "~0.000 degrees counterclockwise"
  expect turn_to_level(Vector { x: -1, y: far }) == "~90.000 degrees counterclockwise"
  expect turn_to_level(Vector { x: 4 << 58, y: 3 << 58 }) == "~36.870 degrees clockwise"
}

fn rounded(x: Int, y: Int) -> Text { whole_turn(leveling(Vector { x, y }).rounded()) }

test "a whole turn has no mark, and keeps its direction unless it's none" {
  expect rounded(4, 3) == "37 degrees clockwise"
  expect rounded(300, -4) == "1 degree counterclockwise"
  expect rounded(300, each(-2, 0, 2)) == "none"
  expect rounded(5, -5) == "45 degrees counterclockwise"
  expect rounded(each(0, 2), 300) == "90 degrees clockwise"
  expect rounded(-2, 300) == "90 degrees counterclockwise"
}
