test "fractions are compared by value" (a: u8, b: u8, c: u8, d: u8) {
  left = Fraction.product_over(a, 1, i128(b) + 1)
  right = Fraction.product_over(1, c, i128(d) + 1)
  expect left.compare(right) == (Int(a) * (Int(d) + 1) - Int(c) * (Int(b) + 1)).sign()
}

test "a difference of one part in 2^254 is noticed" {
  n = i128.max_value() - 1
  expect Fraction.product_over(n - 1, n + 1, n).compare(Fraction.product_over(n, n, n)) == -1
  expect Fraction.product_over(n, n, n).compare(Fraction.product_over(n, 1, 1)) == 0
}
