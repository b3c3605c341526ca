// The rules for the names of strips and parts. Most are there to catch a slip that would otherwise
// leave a valid line with another meaning.
import ./fraction { Fraction }
import ./mistakes { Problem }

// The names that a job has listed so far. A strip and a part may share one.
pub type Names { strips: Set<Text> = Set(), parts: Set<Text> = Set() }

pub fn Names.new() -> Names { Names {} }

pub fn Names.has_part(self, name: Str) -> Bool { @parts.has(name) }

pub fn Names.add_bar(edit self, name: Str) { register(edit @strips, name) }

pub fn Names.add_coil(edit self, name: Str) {
  // A bar whose name was left out would pass for a coil that's as wide as the bar is long.
  if Fraction.parse_decimal(name) is not none { fail Problem.numbered_coil(name) }
  register(edit @strips, name)
}

pub fn Names.add_part(edit self, name: Str) {
  // If the name was left out, the first corner would pass for it, and be lost.
  if name.has(',') { fail Problem.missing_name(name) }
  register(edit @parts, name)
}

// The report tells strips and parts apart only by their names.
fn register(edit taken: Set<Text>, name: Str) {
  if name.char_list().any(char => char.is_unsafe_to_print()) { fail Problem.unprintable_name }
  if taken.has(name) { fail Problem.repeated_name(name) }
  taken.add(name)
}

// Rule 9 of NOTES.md. Words are split only at ASCII's white space. Any other kind looks like the
// end of a word, but would join a name to the word that follows it. Takes a line without its
// comment.
pub fn refuse_foreign_spaces(entry: Str) {
  // This test is only for speed. Decoding every character slowed the largest outlines by some 6%.
  if entry.bytes.is_ascii() { return }

  for char in entry.chars {
    if char > '\u{7f}' and char.is_space() { fail Problem.foreign_space(char) }
  }
}
