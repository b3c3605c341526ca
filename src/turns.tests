import ./geometry { Offset, max_coordinate }

fn nearest(run: Int, rise: Int) -> Int { Turn { run, rise, is_clockwise: true }.rounded().degrees }

test "a rounded turn is within half a degree, in the same direction" (x: Offset, y: Offset) {
  if x == 0 and y == 0 { return }
  turn = leveling(Vector { x, y })
  degrees = F64(y.abs()).atan2(F64(x.abs())).to_degrees()
  expect (F64(turn.rounded().degrees) - degrees).abs() <= 0.5 + 1e-12
  expect turn.rounded().is_clockwise == turn.is_clockwise
}

test "it's the true turn that's rounded, and not its three places" {
  expect nearest(100_000, 73_995) == 36  // This is 36.4996 degrees.
  expect nearest(100_000, 73_997) == 37  // And this is 36.5003.
}

// A continued fraction gives the slopes that come closest to an angle, by turns under and over it.
test "the slopes that are closest to each half degree are rounded the right way" {
  for below in 0..90 {
    (up, across) = (sines.sine(2 * below + 1), sines.cosine(2 * below + 1))
    var over = up.low, under = copy across.high, is_over = false
    var slope: (i128, i128) = (0, 1), earlier: (i128, i128) = (1, 0)
    loop {
      division = over.div_rem_floor(under) else panic("the tangent is no short fraction")
      times = division.quotient.to_i128() else panic("no slope is that close")
      (run, rise) = (times * slope.0 + earlier.0, times * slope.1 + earlier.1)
      if max(run, rise) > 2 * max_coordinate { break }

      // The other two bounds put the slope on the same side.
      expect (across.high.mul_int(Int(rise)).compare(up.low.mul_int(Int(run))) > 0) == is_over

      // The first few slopes are coarse, and may be more than a degree away.
      degrees = nearest(Int(run), Int(rise))
      expect (degrees > below) == is_over
      if max(run, rise) > 10 {
        expect degrees == if is_over { below + 1 } else { below }
      }

      earlier = replace(edit slope, (run, rise))
      over = replace(edit under, division.remainder)
      is_over = not is_over
    }

    expect max(slope.0, slope.1) > 1_000_000_000_000_000
  }
}
