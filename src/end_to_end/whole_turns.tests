// What --whole-degrees changes in the report.
import random
import server/scenarios { CommandResult, run_command }
import ../audit
import ../geometry { Point }
import ../main { refusal, report_of, with_tool }
import ../printed
import ../samples { Sketches, drawn, scattered, written }

const not_for_an_order = "; longer than its blank, so not for an order"

const kept_wedge =
  "~36.870 degrees counterclockwise, to lay edge (40,0)-(0,30) along the strip; don't round it"

// Expects these turns with --whole-degrees, and this message before any other. All else is just as
// it is without that option.
fn expect_turns(args: Str, input: Str, turns: [Str], message: Str? = none) {
  plain = run_command(args.replace("--whole-degrees", "").trim(), input: input)
  var expected = printed.read(plain.stdout)
  expect expected.parts.size == turns.size
  for at, turn in turns { expected.parts[at].turn = turn }

  stdout = expected.text()
  stderr = if message is some(text) { "calipers: {text}\n{plain.stderr}" } else { plain.stderr }
  expect run_command(args, input: input) == CommandResult { ..plain, stdout, stderr }
}

test "--whole-degrees rounds each turn, and names no edge" with scenarios {
  with_tool(() => {
    expect_turns("--whole-degrees", "strip wide 40\nstrip thin 20\npart wedge 0,0 40,0 0,30\n", [
      "37 degrees counterclockwise",
    ])

    kites = """
      strip flat 60
      part fin 0,0 120,50 50,60
      part sail 0,0 100,25 40,40
      part vane 0,0 90,-30 50,10
      part level 0,0 300,2 150,30
      part slight 0,0 300,-4 150,30
      part steep 0,0 -2,300 30,150
      """
    expect_turns("--whole-degrees", kites, [
      "23 degrees clockwise",
      "14 degrees clockwise",
      "18 degrees counterclockwise",
      "none",
      "1 degree counterclockwise",
      "90 degrees counterclockwise",
    ])

    plain = run_command("", input: kites).stdout
    expect plain.contains(" ~22.620 degrees clockwise, to lay edge (0,0)-(120,50) along the")
    expect plain.contains(" ~89.618 degrees counterclockwise, to lay edge (-2,300)-(0,0) along the")
    expect run_command("--help").stdout.contains("--whole-degrees  round each turn")
  })
}

test "--whole-degrees goes with --order, either way round" with scenarios {
  args = each("--whole-degrees --order", "--order --whole-degrees")
  with_tool(() => {
    whole_already = """
      strip flat 30
      part plate 0,0 50,0 50,20 0,20
      part post 0,0 20,0 20,70 0,70
      part slant 0,0 30,30 20,40 -10,10
      """
    expect_turns(args, whole_already, ["none", "90 degrees clockwise", "45 degrees clockwise"])

    on_bars = """
      margin 1
      gap 2
      strip bar 32 200
      part wedge 0,0 40,0 0,30
      count wedge 7
      part tab 0,0 25,0 25,10 0,10
      count tab 2
      """
    scenarios.write_file("shop.job", on_bars)
    expect_turns("{args} shop.job", "", ["37 degrees counterclockwise", "none"])
  })
}

test "a job with no parts has an empty report, with both options" with scenarios {
  input = "# No parts yet.\nstrip bar 25 3000\nmargin 1\n"
  with_tool(() => {
    expect run_command("--order --whole-degrees", input: input) == CommandResult {}
  })
}

test "--whole-degrees rounds a part that has no strip, and keeps the exit codes" with scenarios {
  args = each("--whole-degrees", "--whole-degrees --order")
  with_tool(() => {
    input = "strip thin 10\npart wedge 0,0 40,0 0,30\npart plate 0,0 40,30 28,46 -12,16\n"
    expect_turns(args, input, ["37 degrees counterclockwise", "37 degrees clockwise"])
    expect run_command(args, input: input).exit_code == 1
    expect run_command(
      args,
      input: "strip flat 60\npart wedge 0,0 40,0 0,30\npart line 0,0 1,1 2,2\n",
    ) == refusal("line 3: 'line' has no area, since its corners all lie on one line")
  })
}

test "a part that wouldn't fit at its rounded turn keeps the exact one, and is counted"
    with scenarios {
  (stock, corners, edge) = each(
    ("strip narrow 24\nstrip wide 40", "0,0 40,30 28,46 -12,16", "(0,0)-(40,30)"),
    ("strip s 100 1000\nstrip tight 24", "0,0 400,300 370,340 -30,40", "(0,0)-(400,300)"),
  )

  // The wedge would be too wide, and the plate too long for its blank. Its copies count as one.
  input = "{stock}\npart wedge 0,0 40,0 0,30\npart plate {corners}\ncount plate 2"
  warned = "37 degrees clockwise{not_for_an_order}"
  kept = "~36.870 degrees clockwise, to lay edge {edge} along the strip; don't round it"
  with_tool(() => {
    expect_turns("--whole-degrees", input, [kept_wedge, warned], "no rounded turn for 1 part")
    expect_turns(
      "--whole-degrees --order",
      input,
      [kept_wedge, kept],
      "no rounded turn for 2 parts",
    )
  })
}

test "the count of kept turns comes before that of parts with no strip" with scenarios {
  input = "strip s 24\npart wedge 0,0 40,0 0,30\n"
  with_tool(() => {
    expect_turns("--whole-degrees", input, [kept_wedge], "no rounded turn for 1 part")

    ran = run_command("--whole-degrees", input: "part big 0,0 400,0 0,300\n{input}")
    expect ran.exit_code == 1
    expect ran.stderr == "calipers: no rounded turn for 1 part\ncalipers: no strip holds 1 part\n"
  })
}

test "one report may have kept, warned and rounded turns, and a part with no strip" with scenarios {
  input = """
    margin 1
    strip short 23 52.045
    strip long 28 52.057
    part thin 0,0 40,30 28,46 -12,16
    part broad 0,0 40,30 25,50 -15,20
    part wedge 0,0 40,0 0,30
    part big 0,0 400,0 0,300
    """
  expected = """
    part thin
      width      20 (squared: 400), from edge (0,0)-(40,30) to (28,46)
      span       ~53.852 (squared: 2900), from (-12,16) to (40,30)
      rectangle  20 by 50, area 1000, on edge (-12,16)-(0,0), other sides at (0,0) (40,30) (28,46)
      strip      short (23 wide)
      turn       ~36.870 degrees clockwise, to lay edge (0,0)-(40,30) along the strip; don't round it

    part broad
      width      25 (squared: 625), from edge (0,0)-(40,30) to (25,50)
      span       ~55.902 (squared: 3125), from (-15,20) to (40,30)
      rectangle  25 by 50, area 1250, on edge (-15,20)-(0,0), other sides at (0,0) (40,30) (25,50)
      strip      long (28 wide)
      turn       37 degrees clockwise; longer than its blank, so not for an order

    part wedge
      width      24 (squared: 576), from edge (40,0)-(0,30) to (0,0)
      span       50 (squared: 2500), from (0,30) to (40,0)
      rectangle  24 by 50, area 1200, on edge (40,0)-(0,30), other sides at (0,30) (0,0) (40,0)
      strip      long (28 wide)
      turn       37 degrees counterclockwise

    part big
      width      240 (squared: 57600), from edge (400,0)-(0,300) to (0,0)
      span       500 (squared: 250000), from (0,300) to (400,0)
      rectangle  240 by 500, area 120000, on edge (400,0)-(0,300), other sides at (0,300) (0,0) (400,0)
      strip      no listed strip is wide enough
      turn       37 degrees counterclockwise
    """
  with_tool(() => {
    expect run_command("--whole-degrees", input: input) == CommandResult {
      exit_code: 1,
      stdout: "{expected}\n",
      stderr: "calipers: no rounded turn for 1 part\ncalipers: no strip holds 1 part\n",
    }
  })
}

test "a rounded turn that --order would withhold says so, on bars and coils" with scenarios {
  input = """
    strip s 100 1000
    strip coil 6
    part r 0,0 400,300 370,340 -30,40
    count r 2
    part wedge 0,0 40,0 0,30
    part slat 0,0 40,-30 43,-26 3,4
    part big 0,0 400,300 280,460 -120,160
    """
  with_tool(() => expect_turns("--whole-degrees", input, [
    "37 degrees clockwise{not_for_an_order}",
    "37 degrees counterclockwise",
    "37 degrees counterclockwise{not_for_an_order}",
    "37 degrees clockwise",  // It has no strip.
  ]))
}

fn first_number(line: Str) -> F64 {
  line.words().first()?.trim_prefix("~").to_float() else panic("expected a number")
}

test "a turn is rounded if, and only if, the drawn part then fits its stock" with scenarios {
  (with_order, is_bar) = (each(false, true), each(false, true))
  order = if with_order { "--order " } else { "" }
  var rng = random.new(1), kept = 0
  with_tool(
    () => for _ in 0..100 {
      outline = scattered(60, edit rng)
      if not audit.has_area(outline) { continue }
      part = "part p {written(outline)}\n"
      measured = report_of("--order", part).parts[0]
      blank = first_number(measured.blank_line())

      // There's about as much to spare as half a degree can take.
      margin = F64(rng.below(3))
      across = first_number(measured.width) + F64(1 + rng.below(300)) / 1000.0
      along = blank + F64(rng.below(100)) / 1000.0
      bar = if is_bar { (along + 2.0 * margin).to_fixed(3) } else { "" }
      input = "{part}margin {margin}\nstrip s {(across + 2.0 * margin).to_fixed(3)} {bar}"

      var expected = report_of(order.trim(), input)
      ran = run_command("{order}--whole-degrees", input: input)
      turn = printed.read(ran.stdout).parts[0].turn
      exact_turn = replace(edit expected.parts[0].turn, turn)
      expect ran.exit_code == 0 and ran.stdout == expected.text()

      audit.check_whole_turn(turn, exact_turn, outline, audit.Room {
        across,
        along: if is_bar { along } else { F64.infinity() },
        blank,
        with_order,
      })

      is_kept = turn.contains("~")
      expect ran.stderr == if is_kept { "calipers: no rounded turn for 1 part\n" } else { "" }
      if is_kept { kept += 1 }
    }
  )

  expect 10 <= kept <= 90  // Both answers were tried.
}

test "of the edges that tie, one that needs a turn of none, 45 or 90 gives the turn"
    with scenarios {
  with_tool(() => {
    // The kite has a level edge that's as narrow, but makes it longer.
    input = "strip s 30\npart b 0,0 50,0 40,-30\npart kite 0,0 50,0 70,20 40,30\n"
    kite = "~36.870 degrees clockwise, to lay edge (40,30)-(0,0) along the strip; don't round it"
    expect_turns("--whole-degrees", input, ["none", kite], "no rounded turn for 1 part")

    // These have room to spare, or no strip.
    ordered = """
      strip s 45
      part b 0,0 50,0 40,-30
      part gusset 0,0 70,10 50,50
      part lozenge 0,0 60,80 60,180 0,100
      """
    turns = ["none", "45 degrees clockwise", "90 degrees clockwise"]
    expect_turns("--order --whole-degrees", ordered, turns)
  })
}

test "of several whole turns that tie, the first is given" with scenarios {
  // All of the octagon's edges tie. The first is tilted, and the next is level.
  octagon = "part p 6,3 2,6 -3,6 -6,2 -6,-3 -2,-6 3,-6 6,-2"
  with_tool(() => expect_turns("--whole-degrees", "strip s 12\n{octagon}", ["none"]))
}

test "the other lines keep their edges, whichever edge gives the whole turn" with scenarios {
  input = """
    strip s 50
    part thirty 0,0 100,0 174,100
    part octagon 6,3 2,6 -3,6 -6,2 -6,-3 -2,-6 3,-6 6,-2
    """
  expected = """
    part thirty
      width      ~49.828 (squared: 25000000/10069), from edge (174,100)-(0,0) to (100,0)
      span       ~200.689 (squared: 40276), from (0,0) to (174,100)
      rectangle  ~49.828 by ~200.689, area 10000, on edge (174,100)-(0,0), other sides at (0,0) (100,0) (174,100)
      strip      s (50 wide)
      turn       30 degrees clockwise

    part octagon
      width      12 (squared: 144), from edge (-6,-3)-(-2,-6) to (6,3)
      span       ~13.416 (squared: 180), from (-6,-3) to (6,3)
      rectangle  12 by 12, area 144, on edge (-6,-3)-(-2,-6), other sides at (3,-6) (6,3) (-3,6)
      strip      s (50 wide)
      turn       none
    """
  with_tool(() => {
    expect run_command("--whole-degrees", input: input) == CommandResult { stdout: "{expected}\n" }
  })
}

// Runs the outlines as one job, with a coil that's wide enough at any turn or with no strip at all.
fn audit_whole_turns(outlines: [List<Point>], has_strip: Bool) {
  parts = outlines.filter(outline => audit.has_area(outline))
  var input = if has_strip { "strip s 100\n" } else { "" }
  for at, outline in parts { input.add("part p{at} {written(outline)}\n") }

  exact = report_of("--order", input).parts
  rounded = report_of("--whole-degrees", input).parts
  for at, outline in parts {
    blank = if has_strip { first_number(exact[at].blank_line()) } else { F64.infinity() }
    room = audit.Room { across: 100.0, along: F64.infinity(), blank, with_order: false }
    audit.check_whole_turn(rounded[at].turn, exact[at].turn, outline, room)
  }
}

test "a small part gets a whole turn that ties, if it has one" (sketches: Sketches, has_strip: Bool)
    with scenarios {
  with_tool(() => audit_whole_turns(sketches.map(sketch => drawn(sketch)), has_strip))
}

test "every small triangle gets a whole turn that ties, if it has one" with scenarios {
  has_strip = each(false, true)
  corners = List.filled_by(66, at => Point { x: at / 11, y: at % 11 - 5 })
  var triangles = List<List<Point>>()
  for at, second in corners {
    for third in corners[at + 1..] { triangles.push([Point { x: 0, y: 0 }, second, third]) }
  }

  with_tool(() => audit_whole_turns(triangles, has_strip))
}
