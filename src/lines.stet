// Splits one line of a job into words, and drops its comment.
import unicode
import ./mistakes { Problem }
import ./names

// Returns the words that come before any comment. Refuses a line that its writer may see split in
// another way: first for white space beyond ASCII among the words, and then for a line break inside
// the comment.
pub fn words_of(line: Str) -> List<Str> {
  at = comment_start(line)
  (entry, comment) = (line[..at], line[at..])
  names.refuse_foreign_spaces(entry)
  refuse_hidden_lines(comment)
  entry.words().list()
}

// Returns the line's size if it has no comment.
fn comment_start(line: Str) -> Size {
  for at, byte in line.bytes {
    if byte == '#' and (at == 0 or line[at - 1].is_space()) { return at }
  }

  line.size
}

// An editor may or may not start a new line at a break such as a lone CR, so there's no telling
// whether the text after one was meant as part of the comment.
fn refuse_hidden_lines(comment: Str) {
  if unicode.trim(comment).chars.any(is_line_break) { fail Problem.break_in_comment }
}

fn is_line_break(char: Char) -> Bool {
  char is '\r' | '\u{b}' | '\u{c}' | '\u{85}' | '\u{2028}' | '\u{2029}'
}
