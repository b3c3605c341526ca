import big { Nat }
import ./samples { points, written }

// Reads a job from text. The tests of other modules use this too.
pub fn parse(text: [u8]) -> Job {
  var reader = Reader.new()
  for line in text.split('\n') { reader.add_line(line) }
  reader.finish()
}

test "strips and parts come in any order, among comments and blank lines" {
  listed = parse("# A job.\npart a#1 0,0\t+4,0  0,-3 # 9,9\n\n  strip a#1 2.40\n")
  outline = points([(0, 0), (4, 0), (0, -3)])
  expect listed.parts == [Part { name: "a#1", outline, line_number: 2 }]
  expect listed.strips.map(strip => "{strip.name} {strip.listed_width}") == ["a#1 2.40"]
  expect listed.strips[0].width.compare(Fraction.product_over(12, 1, 5)) == 0
}

test "a stray CR is harmless between words, or at either end of a line" {
  listed = parse("# A job.\r\r\n\rpart a 0,0\r 4,0\r 0,3\r# Pasted.\r \r\n")
  expect listed.parts
    == [Part { name: "a", outline: points([(0, 0), (4, 0), (0, 3)]), line_number: 2 }]
}

test "any outline reads back" (first: [Point; 3], more: List<Point>) {
  outline = first + more
  expect parse("part a {written(outline)}").parts == [Part { name: "a", outline, line_number: 1 }]
}

fn expect_refused(line: [u8], problem: Problem) {
  text = concat(["strip s 1\n\npart p 0,0 1,0 0,1\n", line])
  _ = parse(text) catch mistake {
    expect mistake == Mistake { line_number: 4, problem }
    return
  }

  panic("the line was accepted")
}

test "a line of the wrong form is refused" {
  expect_refused([0xff], :not_utf8)
  expect_refused("Strip t 1", :unknown_keyword("Strip"))
  expect_refused(each("strip", "strip t", "strip t 1 2 3", "strip t #1"), :incomplete_strip)
  expect_refused(each("part", "part q 0,0 1,0", "part 0,0 1,0 0,1"), :incomplete_part)
}

test "a part's first corner isn't taken for its name, even if that corner has a mistake" {
  word = each("0,0", "+1,-2", "0.5,0", "1000000000000000001,0", "(0,0)", "0,", "1,2,3")
  expect_refused("part {word} 40,0 40,30 0,30", :missing_name(word))
}

test "no outline is read without a name" (first: [Point; 4], more: List<Point>) {
  problem = Problem.missing_name("{first[0].x},{first[0].y}")
  expect_refused("part {written(first + more)}", problem)
}

test "a part's or a bar's name may be a number" {
  name = each("7", "24.5", "-1.5", "10-20", "(2)", "M3.5", "ø4")
  expect parse("part {name} 0,0 1,0 0,1").parts.map(part => part.name) == [name]
  expect parse("strip {name} 1 2").strips.map(strip => strip.name) == [name]
}

test "a coil's name may be anything but a plain number" {
  for name in ["24mm", "-24", "+24", "24.", ".5", "1.2.3", "1e3", "2,5", "２４"] {
    expect parse("strip {name} 3000").strips.map(strip => strip.name) == [name]
  }

  for name in ["0", "24", "024.50", "9".repeat(40)] {
    expect_refused("strip {name} 3000", :numbered_coil(name))
  }
}

test "a strip's name may have a comma, but a part's may not" {
  name = each("left,top", "M3,5", "ø4,5")
  expect parse("strip {name} 1").strips.map(strip => strip.name) == [name]
  expect_refused("part {name} 0,0 1,0 0,1", :missing_name(name))
}

test "a name is printable, and listed once" {
  expect_refused(each("strip t\u{1b}[2J 1", "part \u{202e}q 0,0 1,0 0,1"), :unprintable_name)
  expect_refused("strip s 2", :repeated_name("s"))
  expect_refused("part p 0,0 2,0 0,2", :repeated_name("p"))
}

test "a width is a decimal above 0" {
  word = each("0", "0.00", "-1", "wide", "1/2")
  expect_refused("strip t {word}", :bad_width(word))
}

test "a strip is a coil, unless it has a length" {
  strips = parse("strip coil 1\nstrip bar 1.0001 2.5").strips
  expect strips[0].length is none and strips[1].length == Nat.from_u64(2500)
  word = each("0", "0.000", "-1", "long", "1.0001", "1.0000")
  expect_refused("strip t 1 {word}", :bad_length(word))
}

test "a job has at most one margin, of 0 or more" {
  expect parse(each("", "margin 0")).margin.is_zero()
  expect parse("margin 1.5").margin == Nat.from_u64(1500)
  expect parse("margin 0\nmargin 0") fails Mistake { line_number: 2, problem: :repeated_margin }
  expect_refused(each("margin", "margin 1 2"), :incomplete_margin)
  word = each("-1", ".5", "0.0625")
  expect_refused("margin {word}", :bad_spacing(word))
}

test "a job has at most one gap, of 0 or more" {
  expect parse(each("margin 1", "gap 0")).gap.is_zero()
  expect parse("margin 1\ngap 0.001").gap == Nat.from_u64(1)
  expect parse("gap 0\ngap 0") fails Mistake { line_number: 2, problem: :repeated_gap }
  expect_refused(each("gap", "gap 1 2"), :incomplete_gap)
  word = each("-1", ".5", "0.0625")
  expect_refused("gap {word}", :bad_spacing(word))
}

test "a count may come before or after its part, and is otherwise 1" {
  parts = "part a 0,0 1,0 0,1\npart b 0,0 1,0 0,1\npart c 0,0 1,0 0,1"
  listed = parse("count c 1000000\n{parts}\ncount a {"0".repeat(30)}7")
  expect listed.parts.map(part => Int(part.count)) == [7, 1, 1_000_000]
}

test "a count is from 1 to a million in digits, and a listed part has at most one" {
  word = each("0", "1000001", "+1", "-1", "1.0", "1,000", "1_000", "99999999999999999999")
  expect_refused("count p {word}", :bad_count(word))
  expect_refused(each("count", "count p", "count p 1 2"), :incomplete_count)
  expect_refused("count s 1", :unknown_part("s"))
  expect parse("count p 1\npart p 0,0 1,0 0,1\ncount p 1") fails Mistake {
    line_number: 3,
    problem: :repeated_count("p"),
  }
}

test "a corner may be 10^18 from the origin" {
  far = 1_000_000_000_000_000_000
  outline = points([(-far, -far), (far, -far), (far, far)])
  expect parse("part a {written(outline)}").parts[0].outline == outline
}

test "a corner is two whole numbers in range" {
  word = each("1", "1,", ",1", "1,2,3", "1.5,2", "1000000000000000001,0", "0,-1000000000000000001")
  for at in 0..=4 {
    var corners: List<Text> = ["0,0", "1,0", "1,1", "0,1"]
    corners.insert(at, word)
    expect_refused("part q {corners.join(" ")}", :bad_corner(word))
  }
}

// All that an editor may show as the end of a line, by Unicode's rules.
table Ending          | written: Str {
  lf                  | "\n"
  cr_lf               | "\r\n"
  cr                  | "\r"
  vertical_tab        | "\u{b}"
  form_feed           | "\u{c}"
  next_line           | "\u{85}"
  line_separator      | "\u{2028}"
  paragraph_separator | "\u{2029}"
}

type Entry = blank | strip | part
data Row { entry: Entry, has_comment: Bool, ending: Ending }

fn Row.written(self, name: Str) -> Text {
  entry = match @entry {
    :blank => ""
    :strip => "strip {name} 1"
    :part => "part {name} 0,0 1,0 0,1"
  }

  "{entry}{if @has_comment { " # A note." } else { "" }}{@ending.written}"
}

test "a job that's accepted has every strip and part that its writer sees" (rows: List<Row>) {
  var text = ""
  for at, row in rows { text.add(row.written("n{at}")) }
  listed = parse(text) catch _ {
    expect rows.any(row => row.ending is not :lf | :cr_lf)
    return
  }

  expect listed.strips.size == rows.count(row => row.entry is :strip)
  expect listed.parts.size == rows.count(row => row.entry is :part)
}

fn mistake_in(text: Str) -> Text? {
  _ = parse(text) catch mistake { return "{mistake}" }
  none
}

// Unicode's White_Space characters beyond ASCII.
const foreign_spaces = [
  "0085", "00A0", "1680", "2000", "2001", "2002", "2003", "2004", "2005", "2006", "2007", "2008",
  "2009", "200A", "2028", "2029", "202F", "205F", "3000",
]

test "white space beyond ASCII is refused anywhere outside a comment, and the first is named" {
  line =
    each("", "strip t 1", "strip t 1 2", "part q 0,0 1,0 0,1", "count q 2", "margin 1", "gap 1")
  ending = each("", "\u{2003}", " # A\u{2003}note.", "# A note.", " # A note.\rgap 1")
  for code in foreign_spaces {
    space = Char.of(u32(code.parse_digits(16) else panic("it's hex"))) else panic("it's a char")
    for at in 0..=line.size {
      // It's put before a character, or in its place.
      for rest in [line[at..], line[min(at + 1, line.size)..]] {
        expect mistake_in("{line[..at]}{space}{rest}{ending}")
          == "line 1: expected a plain space, but found U+{code}"
      }
    }
  }
}

test "no name holds white space, in ASCII or beyond it" {
  (before, after) = each(("strip a", "2 3"), ("strip a", " 2 3"), ("part a", "b 0,0 1,0 0,1"))
  for code in 0..=0x3000 {
    space = Char.of(u32(code)) else continue
    if not space.is_space() { continue }
    listed = parse("{before}{space}{after}") catch _ { continue }
    expect listed.strips.map(strip => strip.name) + listed.parts.map(part => part.name) == ["a"]
  }
}

type Zeros = Int where 0 <= it <= 30
data Number { zeros: Zeros, whole: u64, places: u64? }

fn Number.written(self) -> Text {
  "{"0".repeat(@zeros)}{@whole}{@places.map(places => ".{places}") else ""}"
}

test "no strip or count is read without its name" (first: Number, length: u16?) {
  keyword = each("strip", "count")
  line = "{keyword} {first.written()} {length.map(units => "{units}") else ""}"
  expect parse("part p 0,0 1,0 0,1\n{line}") fails Mistake { line_number: 2, .. }
}
