test "each sine agrees with a float's, and its bounds are close" {
  for angle in 0..=180 {
    bounds = sine(angle)
    near = bounds.low.divide_to_float(scale) else panic("a sine is small")
    expect (near - (F64(angle) / 2.0).to_radians().sin()).abs() < 1e-15
    expect bounds.high.sub(bounds.low).to_int() == if angle is 0 | 60 | 180 { 0 } else { 2000 }
  }
}

// This ties every sine to the exact ones, far past a float's places, without pi or a series.
test "neighboring sines obey sin(a - h) + sin(a + h) = 2 sin a cos h, within their bounds" {
  step = cosine(1)
  for angle in 1..=180 {
    (before, after) = (sine(angle - 1), sine(if angle == 180 { 179 } else { angle + 1 }))
    least = sine(angle).low.mul(step.low).mul_int(2)
    most = sine(angle).high.mul(step.high).mul_int(2)
    expect before.low.add(after.low).mul(scale).compare(most) <= 0
    expect before.high.add(after.high).mul(scale).compare(least) >= 0
  }
}

test "the bounds hold the sines that mpmath gives" {
  (angle, digits) = each(
    (1, "8726535498373934964888213973584423034027667688047014652532"),
    (37, "317304656405092134377473428298882082159865515376957525557702"),
    (90, "707106781186547524400844362104849039284835937688474036588339"),
    (147, "958819734868193049761028541392598291049180918849058982894274"),
    (179, "999961923064171288737355164826983327055083217249295874267596"),
  )

  rounded_down = Integer.parse_decimal(digits) else panic("those are digits")
  expect sine(angle).low.compare(rounded_down) <= 0 and sine(angle).high.compare(rounded_down) > 0
}
