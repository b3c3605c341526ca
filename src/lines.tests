import ./job { Part }
import ./reading { parse }
import ./samples { points }

test "a stray CR is harmless between words, or at either end of a line" {
  listed = parse("# A job.\r\r\n\rpart a 0,0\r 4,0\r 0,3\r# Pasted.\r \r\n")
  expect listed.parts
    == [Part { name: "a", outline: points([(0, 0), (4, 0), (0, 3)]), line_number: 2 }]
}

// All that an editor may show as the end of a line, by Unicode's rules.
table Ending          | written: Str {
  lf                  | "\n"
  cr_lf               | "\r\n"
  cr                  | "\r"
  vertical_tab        | "\u{b}"
  form_feed           | "\u{c}"
  next_line           | "\u{85}"
  line_separator      | "\u{2028}"
  paragraph_separator | "\u{2029}"
}

type Entry = blank | strip | part
data Row { entry: Entry, has_comment: Bool, ending: Ending }

fn Row.written(self, name: Str) -> Text {
  entry = match @entry {
    :blank => ""
    :strip => "strip {name} 1"
    :part => "part {name} 0,0 1,0 0,1"
  }

  "{entry}{if @has_comment { " # A note." } else { "" }}{@ending.written}"
}

test "a job that's accepted has every strip and part that its writer sees" (rows: List<Row>) {
  var text = ""
  for at, row in rows { text.add(row.written("n{at}")) }
  listed = parse(text) catch _ {
    expect rows.any(row => row.ending is not :lf | :cr_lf)
    return
  }

  expect listed.strips.size == rows.count(row => row.entry is :strip)
  expect listed.parts.size == rows.count(row => row.entry is :part)
}
