// What --order adds to the report.
import server/scenarios { CommandResult, run_command }
import ../main { refusal, report_of, with_tool }
import ../order_model { Shop }
import ../printed { Block, Report }

const order_job: Str = embed "../../examples/order.job"
const order_report: Str = embed "../../examples/order.report"

test "--order adds each part's blank, and what to buy" with scenarios {
  with_tool(() => {
    expect run_command("--order", input: order_job) == CommandResult { stdout: order_report }
    expect run_command("shop --order").stdout.ends_with("10.154 of coil\n  hook x1\n")
    expect run_command("--order", input: "strip unused 5 5\ngap 1") == CommandResult {}
    expect run_command("--order", input: "{order_job}count tab 3")
      == refusal("line 12: 'tab' already has a count")

    parts = printed.read(order_report).parts.map(part => Block { ..part, blank: none })
    expect report_of("", order_job) == Report { parts, order: "" }
  })
}

// Compares all of the report but each part's name, measures and turn.
fn expect_order(input: Str, exit_code: Int, expected: Str) {
  with_tool(() => {
    ran = run_command("--order", input: input)
    Report { parts, order } = printed.read(ran.stdout)
    kept = parts.map(part => "  strip      {part.strip}\n  blank      {part.blank_line()}\n")
    expect kept.join("") + order == "{expected}\n" and ran.exit_code == exit_code
  })
}

test "the longest blanks go first, and ties go in the order of their parts" with scenarios {
  input = """
    strip flat 10.0 100.00
    gap 1
    margin 0
    part small 0,0 19,0 19,10 0,10
    part zed 0,0 39,0 39,10 0,10
    part long 0,0 60,0 60,10 0,10
    part abe 0,0 39,0 39,9 0,9
    count long 2
    count abe 3
    count small 2
    """
  expected = """
      strip      flat (10.0 wide), with nothing to spare
      blank      19 long, count 2
      strip      flat (10.0 wide), with nothing to spare
      blank      39 long, count 1
      strip      flat (10.0 wide), with nothing to spare
      blank      60 long, count 2
      strip      flat (10.0 wide)
      blank      39 long, count 3

    order flat (10.0 wide): 4 bars of 100
      1 bar: long x1, zed x1; offcut 0
      1 bar: long x1, abe x1; offcut 0
      1 bar: abe x2, small x1; offcut 1
      1 bar: small x1; offcut 81
    """
  expect_order(input, 0, expected)
}

test "a part and its mirror image take the same blank" with scenarios {
  input = """
    strip s 40 100
    part left 0,0 40,30 40,50 0,50
    part right 0,0 -40,30 -40,50 0,50
    """
  expected = """
      strip      s (40 wide), with nothing to spare
      blank      50 long, count 1
      strip      s (40 wide), with nothing to spare
      blank      50 long, count 1

    order s (40 wide): 1 bar of 100
      1 bar: left x1, right x1; offcut 0
    """
  expect_order(input, 0, expected)
}

test "short bars are passed over, and parts with no strip aren't ordered" with scenarios {
  input = """
    strip short 24 49.999
    strip exact 24 50
    strip wide 40 120
    part plate 0,0 60,0 60,50 0,50
    part wedge 0,0 40,0 0,30
    part rail 0,0 121,0 121,5 0,5
    part stay 0,0 100,0 100,5 0,5
    count plate 2
    count wedge 2
    """
  expected = """
      strip      no listed strip is wide enough
      blank      60 long, count 2
      strip      exact (24 wide), with nothing to spare
      blank      50 long, count 2
      strip      no listed strip is both wide and long enough
      blank      121 long, count 1
      strip      wide (40 wide)
      blank      100 long, count 1

    order exact (24 wide): 2 bars of 50
      2 bars: wedge x1; offcut 0

    order wide (40 wide): 1 bar of 120
      1 bar: stay x1; offcut 20

    not ordered: plate x2, rail x1
    """
  expect_order(input, 1, expected)
}

test "one order may have both bars and a coil" with scenarios {
  input = """
    strip bar 1 10
    strip coil 2
    part three 0,0 3,0 3,1 0,1
    part four 0,0 4,0 4,1 0,1
    part short 0,0 5,0 5,2 0,2
    part long 0,0 11,0 11,1 0,1
    count three 004
    count four 2
    count short 3
    """
  expected = """
    part three
      width      1 (squared: 1), from edge (0,0)-(3,0) to (3,1)
      span       ~3.162 (squared: 10), from (0,0) to (3,1)
      rectangle  1 by 3, area 3, on edge (0,0)-(3,0), other sides at (3,0) (3,1) (0,1)
      strip      bar (1 wide), with nothing to spare
      turn       none, to lay edge (0,0)-(3,0) along the strip
      blank      3 long, count 4

    part four
      width      1 (squared: 1), from edge (0,0)-(4,0) to (4,1)
      span       ~4.123 (squared: 17), from (0,0) to (4,1)
      rectangle  1 by 4, area 4, on edge (0,0)-(4,0), other sides at (4,0) (4,1) (0,1)
      strip      bar (1 wide), with nothing to spare
      turn       none, to lay edge (0,0)-(4,0) along the strip
      blank      4 long, count 2

    part short
      width      2 (squared: 4), from edge (0,0)-(5,0) to (5,2)
      span       ~5.385 (squared: 29), from (0,0) to (5,2)
      rectangle  2 by 5, area 10, on edge (0,0)-(5,0), other sides at (5,0) (5,2) (0,2)
      strip      coil (2 wide), with nothing to spare
      turn       none, to lay edge (0,0)-(5,0) along the strip
      blank      5 long, count 3

    part long
      width      1 (squared: 1), from edge (0,0)-(11,0) to (11,1)
      span       ~11.045 (squared: 122), from (0,0) to (11,1)
      rectangle  1 by 11, area 11, on edge (0,0)-(11,0), other sides at (11,0) (11,1) (0,1)
      strip      coil (2 wide)
      turn       none, to lay edge (0,0)-(11,0) along the strip
      blank      11 long, count 1

    order bar (1 wide): 3 bars of 10
      1 bar: four x2; offcut 2
      1 bar: three x3; offcut 1
      1 bar: three x1; offcut 7

    order coil (2 wide): 26 of coil
      long x1, short x3
    """
  with_tool(() => {
    expect run_command("--order", input: input) == CommandResult { stdout: "{expected}\n" }
  })
}

test "a million of the longest part add up exactly" with scenarios {
  input = """
    strip coil 1
    gap 0.001
    part beam -1000000000000000000,0 1000000000000000000,0 1000000000000000000,1 -1000000000000000000,1
    count beam 1000000
    """
  expected = """
      strip      coil (1 wide), with nothing to spare
      blank      2000000000000000000 long, count 1000000

    order coil (1 wide): 2000000000000000000000999.999 of coil
      beam x1000000
    """
  expect_order(input, 0, expected)
}

test "numbers may still name bars and parts, and a comment may have any space" with scenarios {
  input = """
    strip 304 120 3000  # 120\u{a0}mm,\u{2009}in 3\u{202f}000 mm bars
    strip 24mm 24
    part 101 0,0 150,0 150,100 0,100
    part café 0,0 40,0 0,30
    count 101 2
    """
  expected = """
      strip      304 (120 wide)
      blank      150 long, count 2
      strip      24mm (24 wide), with nothing to spare
      blank      50 long, count 1

    order 304 (120 wide): 1 bar of 3000
      1 bar: 101 x2; offcut 2700

    order 24mm (24 wide): 50 of coil
      café x1
    """
  expect_order(input, 0, expected)
}

test "the order matches the model" (sample: Shop) with scenarios {
  expected = sample.order()
  with_tool(() => {
    ran = run_command("--order", input: sample.job())
    Report { parts, order } = printed.read(ran.stdout)
    expect parts.all(part => part.blank is not none) and order == expected
    expect ran.exit_code == if expected.contains("not ordered") { 1 } else { 0 }
  })
}
