test "fractions are compared by value" (a: u8, b: u8, c: u8, d: u8) {
  left = Fraction.product_over(a, 1, i128(b) + 1)
  right = Fraction.product_over(1, c, i128(d) + 1)
  expect left.compare(right) == (Int(a) * (Int(d) + 1) - Int(c) * (Int(b) + 1)).sign()
}

test "a difference of one part in 2^254 is noticed" {
  n = i128.max_value() - 1
  expect Fraction.product_over(n - 1, n + 1, n).compare(Fraction.product_over(n, n, n)) == -1
  expect Fraction.product_over(n, n, n).compare(Fraction.product_over(n, 1, 1)) == 0
}

test "a decimal is read exactly" (whole: u32, hundredths: u8) {
  text = "{whole}.{(hundredths % 100).zero_pad(2)}"
  found = Fraction.parse_decimal(text) else panic("it's a decimal")
  expect found.compare(Fraction.product_over(Int(whole) * 100 + hundredths % 100, 1, 100)) == 0
}

test "only plain decimals are read" {
  expect Fraction.parse_decimal(each("", ".", "1.", ".5", "1.2.3", "-1", "+1", "1e3", "1,5"))
    is none
}
