type Tenths = Int where 1 <= it <= 40

fn in_tenths(widths: [Tenths]) -> List<Strip> {
  widths.map(tenths => {
    Strip { name: "strip", width: Fraction.product_over(tenths, 1, 10), listed_width: "" }
  })
}

fn across(squared_width: Fraction, margin: u64 = 0) -> Need {
  Need { squared_width, length: Nat.from_u64(5000), margin: Nat.from_u64(margin) }
}

test "a part that fits with nothing to spare is accepted" {
  strips = in_tenths([30, 23, 24, 25])
  need = across(Fraction.product_over(12, 12, 25))
  expect choose(strips, need) == 2
  expect strips.map(strip => strip.fits_exactly(need)) == [false, false, true, false]
}

test "a part that's wider by a hair gets the next strip, or none" {
  huge = i128.max_value()
  just_over_one = across(Fraction.product_over(huge, 1, huge - 1))
  expect choose(in_tenths([10, 11]), just_over_one) == 1
  expect choose(in_tenths([10]), just_over_one) is none
  expect choose([], just_over_one) is none
}

test "the first of the narrowest strips that are wide enough" (widths: List<Tenths>, part: Tenths) {
  narrowest = widths.filter(width => width >= part).min()
  expected = widths.find_where(width => narrowest == width)
  expect choose(in_tenths(widths), across(Fraction.product_over(part, part, 100))) == expected
}

test "margins that overlap leave no room, though the square of what's left is positive" {
  strips = in_tenths([1, 10, 20, 29, 31, 30])
  need = across(Fraction.product_over(1, 1, 1), margin: 1000)
  expect choose(strips, need) == 5
  expect strips.find_where(strip => strip.fits_exactly(need)) == 5
}
