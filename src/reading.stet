// Reads a job, which has lines such as these, in any order:
//
//     strip narrow 12.7
//     strip bar 25 3000
//     margin 1.5
//     gap 2
//     count wedge 7
//     part wedge 0,0 40,0 0,30  # A comment.
import ./fraction { Fraction }
import ./geometry { Coordinate, Point }
import ./job { Count, Job, Part }
import ./lengths { Thousandths }
import ./lines
import ./mistakes { Mistake, Problem }
import ./names { Names }
import ./stock { Strip }

// Collects a job a line at a time.
pub type Reader {
  job: Job = Job {},
  line_number: Int = 0,
  names: Names = Names.new(),
  has_margin: Bool = false,
  has_gap: Bool = false,
  counts: Map<Text, CountLine> = Map(),  // By name, since a count may come before its part.
}

data CountLine { count: Count, line_number: Int }

pub fn Reader.new() -> Reader { Reader {} }

pub fn Reader.add_line(edit self, line: [u8]) {
  @line_number += 1
  @add_entry(line) catch problem { fail Mistake { line_number: @line_number, problem } }
}

pub fn Reader.finish(take self) -> Job {
  for name, line in @counts {
    if not @names.has_part(name) {
      fail Mistake { line_number: line.line_number, problem: :unknown_part(name) }
    }
  }

  for edit part in @job.parts {
    if @counts.get(part.name) is some(line) { part.count = line.count }
  }

  @job
}

fn Reader.add_entry(edit self, line: [u8]) {
  text = line.utf8() else fail Problem.not_utf8
  words = lines.words_of(text)
  match words {
    [] => {}
    ["strip", name, width] => @add_strip(name, width, none)
    ["strip", name, width, length] => @add_strip(name, width, length)
    ["strip", ..] => fail Problem.incomplete_strip
    ["part", ..] => @job.parts.push(parse_part(words[1..], @line_number, edit @names))
    ["margin", margin] => {
      if replace(edit @has_margin, true) { fail Problem.repeated_margin }
      @job.margin = parse_spacing(margin)
    }
    ["margin", ..] => fail Problem.incomplete_margin
    ["gap", gap] => {
      if replace(edit @has_gap, true) { fail Problem.repeated_gap }
      @job.gap = parse_spacing(gap)
    }
    ["gap", ..] => fail Problem.incomplete_gap
    ["count", name, word] => {
      if @counts.has(name) { fail Problem.repeated_count(name) }
      count = parse_count(word) else fail Problem.bad_count(word)
      @counts[name] = CountLine { count, line_number: @line_number }
    }
    ["count", ..] => fail Problem.incomplete_count
    [keyword, ..] => fail Problem.unknown_keyword(keyword)
  }
}

fn Reader.add_strip(edit self, name: Str, listed_width: Str, listed_length: Str?) {
  if listed_length is none { @names.add_coil(name) } else { @names.add_bar(name) }
  width = parse_width(listed_width)
  length = listed_length.map(word => parse_length(word))
  @job.strips.push(Strip { name, width, listed_width, length })
}

// Takes the words that follow `part`.
fn parse_part(words: [Str], line_number: Int, edit taken: Names) -> Part {
  // No corner is lost, since a part that lacked one could get a strip that it sticks out of. Any
  // word with a comma may have been meant as one.
  claim if succeeds {
    every word in words {
      if word.has(',') {
        any point in result.outline { spells(word, point) }
      }
    }
  }

  // And none is made up.
  claim if succeeds {
    every point in result.outline {
      any word in words { spells(word, point) }
    }
  }

  [name, _, _, _, ..] = words else fail Problem.incomplete_part
  taken.add_part(name)
  Part { name, outline: words[1..].map(word => parse_corner(word)), line_number }
}

fn parse_width(word: Str) -> Fraction {
  width = Fraction.parse_decimal(word) else fail Problem.bad_width(word)
  if width.numerator.is_zero() { fail Problem.bad_width(word) }
  width
}

fn parse_length(word: Str) -> Thousandths {
  length = lengths.parse(word) else fail Problem.bad_length(word)
  if length.is_zero() { fail Problem.bad_length(word) }
  length
}

fn parse_spacing(word: Str) -> Thousandths {
  lengths.parse(word) else fail Problem.bad_spacing(word)
}

fn parse_count(word: Str) -> Count? { Count.of(try word.parse_digits(10)) }

fn parse_corner(word: Str) -> Point { parse_point(word) else fail Problem.bad_corner(word) }

spec fn is_coordinate(text: [u8]) -> Bool {
  parsed_int(text) is some(number) and number.abs() <= 1_000_000_000_000_000_000
}

spec fn spells(word: Str, point: Point) -> Bool {
  word.cut(',') is (x, some(y)) and parsed_int(x) == point.x and parsed_int(y) == point.y
}

fn parse_point(word: Str) -> Point? {
  claim (result is not none)
    == (word.cut(',') is (x, some(y)) and is_coordinate(x) and is_coordinate(y))
  claim if result is some(point) { spells(word, point) }

  (x, y) = word.cut(',')
  Point { x: try parse_coordinate(x), y: try parse_coordinate(try y) }
}

fn parse_coordinate(text: Str) -> Coordinate? { Coordinate.of(try text.to_int()) }
