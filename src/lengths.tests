test "a length has at most three places, as it's written" {
  (text, thousandths) = each(("0", 0), ("12", 12_000), ("1.5", 1500), ("01.50", 1500), ("0.001", 1))
  expect parse(text) == Nat.from_u64(u64(thousandths))
  expect parse(each("0.0625", "1.5000", "1.{"0".repeat(30)}", "-1", "1.", "")) is none
}

test "a root is rounded up, unless it's a whole number of thousandths" (short: u32) {
  exact = i128(short) + 1
  hair = each(-1, 0, 1)
  square = Fraction.product_over(exact * exact * 1_000_000_000 + hair, 1, 1_000_000_000_000_000)
  expect root_rounded_up(square) == Nat.from_u64(u64(if hair > 0 { exact + 1 } else { exact }))
}
