// What can be wrong with a job, and what's said about it.

pub type Problem =
  | not_utf8
  | foreign_space(Char)
  | break_in_comment
  | unknown_keyword(Text)
  | incomplete_strip
  | incomplete_part
  | incomplete_margin
  | incomplete_gap
  | incomplete_count
  | repeated_margin
  | repeated_gap
  | repeated_count(Text)
  | missing_name(Text)
  | numbered_coil(Text)
  | unprintable_name
  | repeated_name(Text)
  | bad_width(Text)
  | bad_length(Text)
  | bad_spacing(Text)
  | bad_corner(Text)
  | bad_count(Text)
  | unknown_part(Text)
  | no_area(Text)

pub data Mistake { line_number: Int, problem: Problem }

pub Mistake is Shown {
  fn text(self) -> Text { "line {@line_number}: {describe(@problem)}" }
}

fn describe(problem: Problem) -> Text {
  match problem {
    :not_utf8 => "the text isn't UTF-8"
    :foreign_space(space) => "expected a plain space, but found U+{Int(space).hex(4).upper_ascii()}"
    :break_in_comment => "a comment runs on past a line break that isn't LF or CR LF"
    :unknown_keyword(word) =>
      "expected 'strip', 'part', 'count', 'margin' or 'gap', but found '{word}'"
    :incomplete_strip => "expected 'strip NAME WIDTH' or 'strip NAME WIDTH LENGTH'"
    :incomplete_part => "expected 'part NAME X,Y X,Y X,Y ...', with at least three corners"
    :incomplete_margin => "expected 'margin M'"
    :incomplete_gap => "expected 'gap G'"
    :incomplete_count => "expected 'count PART N'"
    :repeated_margin => "the job already has a margin"
    :repeated_gap => "the job already has a gap"
    :repeated_count(name) => "'{name}' already has a count"
    :missing_name(word) => "expected the part's name, which can't have a comma, but found '{word}'"
    :numbered_coil(word) =>
      "the name may be missing, since a coil's can't be a number like '{word}'"
    :unprintable_name => "the name has a control character"
    :repeated_name(name) => "'{name}' is already listed"
    :bad_width(word) => "expected a width above 0, such as 25 or 12.7, but found '{word}'"
    :bad_length(word) => "expected a length above 0, to at most three places, but found '{word}'"
    :bad_spacing(word) => "expected 0 or more, to at most three places, but found '{word}'"
    :bad_corner(word) => "expected X,Y in whole numbers from -10^18 to 10^18, but found '{word}'"
    :bad_count(word) => "expected a count from 1 to 1000000, in digits, but found '{word}'"
    :unknown_part(name) => "'{name}' has a count, but isn't a listed part"
    :no_area(name) => "'{name}' has no area, since its corners all lie on one line"
  }
}
