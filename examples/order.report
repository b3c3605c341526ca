part tab
  width      20 (squared: 400), from edge (0,0)-(30,0) to (30,20)
  span       ~36.056 (squared: 1300), from (0,0) to (30,20)
  rectangle  20 by 30, area 600, on edge (0,0)-(30,0), other sides at (30,0) (30,20) (0,20)
  strip      narrow (27 wide)
  turn       none, to lay edge (0,0)-(30,0) along the strip
  blank      30 long, count 3

part wedge
  width      24 (squared: 576), from edge (40,0)-(0,30) to (0,0)
  span       50 (squared: 2500), from (0,30) to (40,0)
  rectangle  24 by 50, area 1200, on edge (40,0)-(0,30), other sides at (0,30) (0,0) (40,0)
  strip      narrow (27 wide), with nothing to spare
  turn       ~36.870 degrees counterclockwise, to lay edge (40,0)-(0,30) along the strip
  blank      50 long, count 7

part hook
  width      ~3.148 (squared: 961/97), from edge (0,0)-(9,4) to (8,7)
  span       ~10.630 (squared: 113), from (0,0) to (8,7)
  rectangle  ~3.148 by ~10.153, area ~31.959 (exactly 3100/97), on edge (0,0)-(9,4), other sides at (8,7) (8,7) (0,0)
  strip      thin (8 wide)
  turn       ~23.962 degrees clockwise, to lay edge (0,0)-(9,4) along the strip
  blank      10.154 long, count 4

order narrow (27 wide): 3 bars of 200
  2 bars: wedge x3, tab x1; offcut 11
  1 bar: wedge x1, tab x1; offcut 115

order thin (8 wide): 49.616 of coil
  hook x4
