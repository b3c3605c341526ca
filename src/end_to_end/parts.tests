// The measures, the strip and the turn that are printed for each part.
import random
import server/scenarios { CommandResult, run_command }
import ../audit
import ../geometry { Point, max_coordinate }
import ../main { report_of, with_tool }
import ../printed { Block }
import ../samples { Sketches, drawn, points, scattered, written }

test "a part is laid by its narrowest width, even if its rectangle would stick out" with scenarios {
  with_tool(() => {
    expect run_command("", input: "strip s 4.3\npart p 0,0 5,0 5,1 1,5 0,5").stdout.lines() == [
      "part p",
      "  width      ~4.243 (squared: 18), from edge (5,1)-(1,5) to (0,0)",
      "  span       ~7.071 (squared: 50), from (5,0) to (0,5)",
      "  rectangle  5 by 5, area 25, on edge (0,0)-(5,0), other sides at (5,0) (1,5) (0,5)",
      "  strip      s (4.3 wide)",
      "  turn       45 degrees counterclockwise, to lay edge (5,1)-(1,5) along the strip",
    ]
  })
}

test "it's the width that leaves nothing to spare, and not the rectangle" with scenarios {
  (listed, said) = each(("57.6", "s (57.6 wide), with nothing to spare"), ("60", "s (60 wide)"))
  with_tool(() => {
    part = report_of("", "strip s {listed}\npart p 0,0 60,0 60,27 16,60 0,60").parts[0]
    expect part.rectangle.starts_with("60 by 60,") and part.strip == said
  })
}

test "a strip has to hold the part and its margins, both across and along" with scenarios {
  (strips, exit_code, said) = each(
    ("", 1, "no listed strip is wide enough"),
    ("strip tiny 63 1", 1, "no listed strip is wide enough"),
    ("strip stub 64 89.999", 1, "no listed strip is both wide and long enough"),
    ("strip crosswise 90 64", 1, "no listed strip is both wide and long enough"),
    ("strip stub 64 89.999\nstrip coil 65", 0, "coil (65 wide)"),
    (
      "strip stub 64 89.999\nstrip fits 64 90\nstrip coil 64",
      0,
      "fits (64 wide), with nothing to spare",
    ),
  )

  with_tool(() => {
    input = "strip sliver 10\nstrip under 63.9999\n{strips}\npart wedge 0,0 40,0 0,30\nmargin 20"
    ran = run_command("", input: input)
    expect ran.exit_code == exit_code and printed.read(ran.stdout).parts[0].strip == said
  })
}

test "a mirrored part has the same measures, at its own corners" with scenarios {
  input = """
    strip s 4.3
    part cut 0,0 5,0 5,1 1,5 0,5
    part acute 0,0 6,0 2,5
    part mirrored 100,-7 94,-7 98,-2
    """
  expected = """
    part cut
      width      ~4.243 (squared: 18), from edge (5,1)-(1,5) to (0,0)
      span       ~7.071 (squared: 50), from (5,0) to (0,5)
      rectangle  5 by 5, area 25, on edge (0,0)-(5,0), other sides at (5,0) (1,5) (0,5)
      strip      s (4.3 wide)
      turn       45 degrees counterclockwise, to lay edge (5,1)-(1,5) along the strip

    part acute
      width      ~4.685 (squared: 900/41), from edge (6,0)-(2,5) to (0,0)
      span       ~6.403 (squared: 41), from (2,5) to (6,0)
      rectangle  ~4.685 by ~6.403, area 30, on edge (6,0)-(2,5), other sides at (2,5) (0,0) (6,0)
      strip      no listed strip is wide enough
      turn       ~51.340 degrees counterclockwise, to lay edge (6,0)-(2,5) along the strip

    part mirrored
      width      ~4.685 (squared: 900/41), from edge (98,-2)-(94,-7) to (100,-7)
      span       ~6.403 (squared: 41), from (94,-7) to (98,-2)
      rectangle  ~4.685 by ~6.403, area 30, on edge (98,-2)-(94,-7), other sides at (94,-7) (100,-7) (98,-2)
      strip      no listed strip is wide enough
      turn       ~51.340 degrees clockwise, to lay edge (98,-2)-(94,-7) along the strip
    """
  with_tool(() => {
    expect run_command("", input: input) == CommandResult {
      exit_code: 1,
      stdout: "{expected}\n",
      stderr: "calipers: no strip holds 2 parts\n",
    }
  })
}

// Runs the outlines as one job, with strips that barely hold or barely miss each of them, and
// checks every figure, corner, strip and turn that's printed.
fn audit_job(outlines: [List<Point>], edit rng: random.Rng) {
  parts = outlines.filter(outline => audit.has_area(outline))
  var stock: audit.Stock = [], lines = List<Text>()
  for outline in parts {
    for width in audit.close_widths(outline, rng.below(25)) {
      for _ in 0..rng.below(3) { stock.push(("s{stock.size}", width)) }
    }
  }

  rng.shuffle(edit stock)
  for (name, width) in stock { lines.push("strip {name} {width}") }

  // The parts keep their order, and go anywhere among the strips.
  var position = 0
  for at, outline in parts {
    position += rng.below(lines.size - position + 1)
    lines.insert(position, "part p{at} {written(outline)}")
    position += 1
  }

  ran = run_command("", input: lines.join("\n"))
  expect ran.exit_code == if ran.stdout.contains("no listed strip") { 1 } else { 0 }

  (plain, ordered) = (printed.read(ran.stdout), report_of("--order", lines.join("\n")))
  expect plain.parts.size == parts.size and plain.order == "" and ordered.parts.size == parts.size
  for at, outline in parts {
    audit.check(plain.parts[at], "p{at}", outline, stock)
    audit.check_blank(ordered.parts[at].blank_line(), plain.parts[at].turn, outline)
  }
}

test "the report is true of small parts, where ties are common" (sketches: Sketches, seed: u64)
    with scenarios {
  var rng = random.new(seed)
  with_tool(() => audit_job(sketches.map(sketch => drawn(sketch)), edit rng))
}

test "the report is true of parts of every size" with scenarios {
  var rng = random.new(1)
  with_tool(
    () => for halvings in 0..60 {
      audit_job(
        List.filled_by(2, _ => scattered((2 * max_coordinate) >> halvings, edit rng)),
        edit rng,
      )
    }
  )
}

test "the report is true of slivers, and of parts that fill the grid" with scenarios {
  far = max_coordinate
  outlines: List<List<(Int, Int)>> = [
    [(-far, -far), (far, -far), (far, far), (-far, far)],
    [(-far, 0), (0, -far), (far, 0), (0, far)],
    [(-far, -far), (far, far - 1), (far - 1, far - 2)],  // Its turn is a hair under 45 degrees.
    [(-far, 0), (far, 1), (0, 1)],                       // This one's is a hair over 0.
    [(0, far), (1, -far), (1, 0)],                       // And this one's is a hair under 90.
    [(0, 0), (far, 0), (far / 3, far - 7)],              // Three rectangles tie.
  ]

  var rng = random.new(1)
  with_tool(() => audit_job(outlines.map(pairs => points(pairs)), edit rng))
}

// Returns a part's measures and strip, without the corners or the turn.
fn printed_measures(part: Block) -> List<Text> {
  lines = [part.width, part.span, part.rectangle, part.strip]
  lines.map(line => "{line.cut_text(", from ").0.cut_text(", on edge ").0}")
}

test "a shifted or mirrored part is printed with the same measures and strip" with scenarios {
  // An acute triangle's three rectangles tie. The other outline has a dent, and just fits.
  scale = each(1, 1_000_003, max_coordinate / 100)
  shapes: List<List<(Int, Int)>> = [[(0, 0), (6, 0), (2, 5)], [(0, 0), (16, 12), (9, 8), (-3, 4)]]
  far = max_coordinate - 16 * scale
  with_tool(
    () => for shape in shapes {
      var input = "strip wide {6 * scale}\nstrip first {5 * scale}\nstrip second {5 * scale}.0\n"
      for motion in 0..8 {
        moved = shape.map(((x, y)) => {
          (across, up) = if motion < 4 { (x, y) } else { (y, x) }
          Point {
            x: across * scale * (if motion % 2 == 0 { 1 } else { -1 }) + far / 7 * motion,
            y: up * scale * (if motion % 4 < 2 { 1 } else { -1 }) - far / 7 * motion,
          }
        })

        input.add("part p{motion} {written(moved)}\n")
      }

      plain = report_of("", input)
      first = plain.parts[0]
      expect plain.parts.size == 8 and plain.order == "" and first.strip.starts_with("first ")
      expect plain.parts.all(part => printed_measures(part) == printed_measures(first))
    }
  )
}
