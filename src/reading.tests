import big { Nat }
import ./samples { points, written }

// Reads a job from text. The tests of other modules use this too.
pub fn parse(text: [u8]) -> Job {
  var reader = Reader.new()
  for line in text.split('\n') { reader.add_line(line) }
  reader.finish()
}

test "strips and parts come in any order, among comments and blank lines" {
  listed = parse("# A job.\npart a#1 0,0\t+4,0  0,-3 # 9,9\n\n  strip a#1 2.40\n")
  outline = points([(0, 0), (4, 0), (0, -3)])
  expect listed.parts == [Part { name: "a#1", outline, line_number: 2 }]
  expect listed.strips.map(strip => "{strip.name} {strip.listed_width}") == ["a#1 2.40"]
  expect listed.strips[0].width.compare(Fraction.product_over(12, 1, 5)) == 0
}

test "any outline reads back" (first: [Point; 3], more: List<Point>) {
  outline = first + more
  expect parse("part a {written(outline)}").parts == [Part { name: "a", outline, line_number: 1 }]
}

// Adds the line to a job that has a strip s and a part p.
pub fn expect_refused(line: [u8], problem: Problem) {
  text = concat(["strip s 1\n\npart p 0,0 1,0 0,1\n", line])
  _ = parse(text) catch mistake {
    expect mistake == Mistake { line_number: 4, problem }
    return
  }

  panic("the line was accepted")
}

test "a line of the wrong form is refused" {
  expect_refused([0xff], :not_utf8)
  expect_refused("Strip t 1", :unknown_keyword("Strip"))
  expect_refused(each("strip", "strip t", "strip t 1 2 3", "strip t #1"), :incomplete_strip)
  expect_refused(each("part", "part q 0,0 1,0", "part 0,0 1,0 0,1"), :incomplete_part)
}

test "a width is a decimal above 0" {
  word = each("0", "0.00", "-1", "wide", "1/2")
  expect_refused("strip t {word}", :bad_width(word))
}

test "a strip is a coil, unless it has a length" {
  strips = parse("strip coil 1\nstrip bar 1.0001 2.5").strips
  expect strips[0].length is none and strips[1].length == Nat.from_u64(2500)
  word = each("0", "0.000", "-1", "long", "1.0001", "1.0000")
  expect_refused("strip t 1 {word}", :bad_length(word))
}

test "a job has at most one margin, of 0 or more" {
  expect parse(each("", "margin 0")).margin.is_zero()
  expect parse("margin 1.5").margin == Nat.from_u64(1500)
  expect parse("margin 0\nmargin 0") fails Mistake { line_number: 2, problem: :repeated_margin }
  expect_refused(each("margin", "margin 1 2"), :incomplete_margin)
  word = each("-1", ".5", "0.0625")
  expect_refused("margin {word}", :bad_spacing(word))
}

test "a job has at most one gap, of 0 or more" {
  expect parse(each("margin 1", "gap 0")).gap.is_zero()
  expect parse("margin 1\ngap 0.001").gap == Nat.from_u64(1)
  expect parse("gap 0\ngap 0") fails Mistake { line_number: 2, problem: :repeated_gap }
  expect_refused(each("gap", "gap 1 2"), :incomplete_gap)
  word = each("-1", ".5", "0.0625")
  expect_refused("gap {word}", :bad_spacing(word))
}

test "a count may come before or after its part, and is otherwise 1" {
  parts = "part a 0,0 1,0 0,1\npart b 0,0 1,0 0,1\npart c 0,0 1,0 0,1"
  listed = parse("count c 1000000\n{parts}\ncount a {"0".repeat(30)}7")
  expect listed.parts.map(part => Int(part.count)) == [7, 1, 1_000_000]
}

test "a count is from 1 to a million in digits, and a listed part has at most one" {
  word = each("0", "1000001", "+1", "-1", "1.0", "1,000", "1_000", "99999999999999999999")
  expect_refused("count p {word}", :bad_count(word))
  expect_refused(each("count", "count p", "count p 1 2"), :incomplete_count)
  expect_refused("count s 1", :unknown_part("s"))
  expect parse("count p 1\npart p 0,0 1,0 0,1\ncount p 1") fails Mistake {
    line_number: 3,
    problem: :repeated_count("p"),
  }
}

test "a corner may be 10^18 from the origin" {
  far = 1_000_000_000_000_000_000
  outline = points([(-far, -far), (far, -far), (far, far)])
  expect parse("part a {written(outline)}").parts[0].outline == outline
}

test "a corner is two whole numbers in range" {
  word = each("1", "1,", ",1", "1,2,3", "1.5,2", "1000000000000000001,0", "0,-1000000000000000001")
  for at in 0..=4 {
    var corners: List<Text> = ["0,0", "1,0", "1,1", "0,1"]
    corners.insert(at, word)
    expect_refused("part q {corners.join(" ")}", :bad_corner(word))
  }
}
