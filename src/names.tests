import ./geometry { Point }
import ./mistakes { Mistake }
import ./reading { expect_refused, parse }
import ./samples { written }

test "a part's first corner isn't taken for its name, even if that corner has a mistake" {
  word = each("0,0", "+1,-2", "0.5,0", "1000000000000000001,0", "(0,0)", "0,", "1,2,3")
  expect_refused("part {word} 40,0 40,30 0,30", :missing_name(word))
}

test "no outline is read without a name" (first: [Point; 4], more: List<Point>) {
  problem = Problem.missing_name("{first[0].x},{first[0].y}")
  expect_refused("part {written(first + more)}", problem)
}

type Zeros = Int where 0 <= it <= 30
data Number { zeros: Zeros, whole: u64, places: u64? }

fn Number.written(self) -> Text {
  "{"0".repeat(@zeros)}{@whole}{@places.map(places => ".{places}") else ""}"
}

test "no strip or count is read without its name" (first: Number, length: u16?) {
  keyword = each("strip", "count")
  line = "{keyword} {first.written()} {length.map(units => "{units}") else ""}"
  expect parse("part p 0,0 1,0 0,1\n{line}") fails Mistake { line_number: 2, .. }
}

test "a part's or a bar's name may be a number" {
  name = each("7", "24.5", "-1.5", "10-20", "(2)", "M3.5", "ø4")
  expect parse("part {name} 0,0 1,0 0,1").parts.map(part => part.name) == [name]
  expect parse("strip {name} 1 2").strips.map(strip => strip.name) == [name]
}

test "a coil's name may be anything but a plain number" {
  for name in ["24mm", "-24", "+24", "24.", ".5", "1.2.3", "1e3", "2,5", "２４"] {
    expect parse("strip {name} 3000").strips.map(strip => strip.name) == [name]
  }

  for name in ["0", "24", "024.50", "9".repeat(40)] {
    expect_refused("strip {name} 3000", :numbered_coil(name))
  }
}

test "a strip's name may have a comma, but a part's may not" {
  name = each("left,top", "M3,5", "ø4,5")
  expect parse("strip {name} 1").strips.map(strip => strip.name) == [name]
  expect_refused("part {name} 0,0 1,0 0,1", :missing_name(name))
}

test "a name is printable, and listed once" {
  expect_refused(each("strip t\u{1b}[2J 1", "part \u{202e}q 0,0 1,0 0,1"), :unprintable_name)
  expect_refused("strip s 2", :repeated_name("s"))
  expect_refused("part p 0,0 2,0 0,2", :repeated_name("p"))
}

fn mistake_in(text: Str) -> Text? {
  _ = parse(text) catch mistake { return "{mistake}" }
  none
}

// Unicode's White_Space characters beyond ASCII.
const foreign_spaces = [
  "0085", "00A0", "1680", "2000", "2001", "2002", "2003", "2004", "2005", "2006", "2007", "2008",
  "2009", "200A", "2028", "2029", "202F", "205F", "3000",
]

test "white space beyond ASCII is refused anywhere outside a comment, and the first is named" {
  line =
    each("", "strip t 1", "strip t 1 2", "part q 0,0 1,0 0,1", "count q 2", "margin 1", "gap 1")
  ending = each("", "\u{2003}", " # A\u{2003}note.", "# A note.", " # A note.\rgap 1")
  for code in foreign_spaces {
    space = Char.of(u32(code.parse_digits(16) else panic("it's hex"))) else panic("it's a char")
    for at in 0..=line.size {
      // It's put before a character, or in its place.
      for rest in [line[at..], line[min(at + 1, line.size)..]] {
        expect mistake_in("{line[..at]}{space}{rest}{ending}")
          == "line 1: expected a plain space, but found U+{code}"
      }
    }
  }
}

test "no name holds white space, in ASCII or beyond it" {
  (before, after) = each(("strip a", "2 3"), ("strip a", " 2 3"), ("part a", "b 0,0 1,0 0,1"))
  for code in 0..=0x3000 {
    space = Char.of(u32(code)) else continue
    if not space.is_space() { continue }
    listed = parse("{before}{space}{after}") catch _ { continue }
    expect listed.strips.map(strip => strip.name) + listed.parts.map(part => part.name) == ["a"]
  }
}
