#!/bin/sh
# Runs large jobs through the built program, $PROGRAM. Calipers that started over at each edge would
# need some 10^10 steps for the first one.
set -eu

# Two parabolas make a lens with 200,000 corners, all on its hull. It's 100,000 across at its tips.
awk 'BEGIN {
  n = 50000
  printf "strip snug 100000\npart lens"
  for (x = -n; x <= n; x++) printf " %d,%.0f %d,%.0f", x, n * n - x * x, x, x * x - n * n
  print ""
}' > job
"$PROGRAM" job > out
grep -qF 'width      ~100000.000 (squared: ' out
grep -qF 'span       5000000000 (squared: 25000000000000000000)' out
grep -qF 'strip      snug (100000 wide)' out

# At 90 degrees the lens is exactly as wide as its strip, and about 0.25 longer than its blank.
# Sheared, it needs its exact turn.
"$PROGRAM" --whole-degrees job > out
grep -qE '^  turn       90 degrees (counter)?clockwise; longer than its blank, so not for an order$' out
awk 'BEGIN {
  n = 50000
  printf "strip snug 100000\npart lens"
  for (x = -n; x <= n; x++) {
    y = n * n - x * x
    printf " %.0f,%.0f %.0f,%.0f", x + 2 * y, y, x - 2 * y, -y
  }
  print ""
}' > job
"$PROGRAM" --whole-degrees job > out 2>&1
grep -q "turn       ~26.565 degrees clockwise, to lay edge .*; don't round it$" out
test "$(tail -n 1 out)" = 'calipers: no rounded turn for 1 part'

# Each tilted square has a side of 5 times its number, and so fits exactly one of 100 strips.
awk 'BEGIN {
  for (n = 100; n >= 1; n--) print "strip s" n, 5 * n
  for (i = 0; i < 20000; i++) {
    n = i % 100 + 1
    print "part p" i, "0,0", 4 * n "," 3 * n, n "," 7 * n, (-3 * n) "," 4 * n
  }
}' > job
"$PROGRAM" job > out
test "$(grep -c 'with nothing to spare' out)" = 20000

# 10,000 parts, with a million copies in all. Each is over half a bar long, so each is tried in every
# bar that's been begun, and fits none. Trying them one by one would take some 10^11 steps.
awk 'BEGIN {
  print "strip bar 3 20002\nmargin 0.5\ngap 1"
  for (n = 10001; n <= 20000; n++) print "part p" n, "0,0", n ",0", n ",2 0,2\ncount p" n, 100
}' > job
"$PROGRAM" --order job > out
grep -qxF 'order bar (3 wide): 1000000 bars of 20002' out
test "$(grep -c '^  100 bars: p[0-9]* x1; offcut' out)" = 10000
