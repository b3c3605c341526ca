// Splits a printed report, so that tests can pick a line by its name. It shares no code with the
// program.

// One part's lines, without their labels. There's a blank only with --order.
pub data Block {
  name: Text,
  width: Text,
  span: Text,
  rectangle: Text,
  strip: Text,
  turn: Text,
  blank: Text?,
}

pub data Report {
  parts: List<Block>,
  order: Text,  // All that follows the last part's block.
}

// Fails the test unless `text()` of the result is exactly what was printed.
pub fn read(stdout: Str) -> Report {
  blocks = stdout.split_text("\n\n").filter(block => block.starts_with("part "))
  parts = blocks.map(block => read_block(block))
  order = stdout.strip_prefix(Report { parts, order: "" }.text())
    else panic("expected the parts' blocks first, each with its lines in order")
  Report { parts, order }
}

fn read_block(text: Str) -> Block {
  Block {
    name: required(text, "part "),
    width: required(text, "  width      "),
    span: required(text, "  span       "),
    rectangle: required(text, "  rectangle  "),
    strip: required(text, "  strip      "),
    turn: required(text, "  turn       "),
    blank: line_after(text, "  blank      "),
  }
}

fn line_after(text: Str, label: Str) -> Text? {
  for line in text.lines() {
    if line.strip_prefix(label) is some(rest) { return rest }
  }

  none
}

fn required(text: Str, label: Str) -> Text {
  line_after(text, label) else panic("expected a line that begins with '{label}'")
}

pub fn Report.text(self) -> Text { @parts.map(block => block.text()).join("\n") + @order }

fn Block.text(self) -> Text {
  "part {@name}\n"
    + "  width      {@width}\n"
    + "  span       {@span}\n"
    + "  rectangle  {@rectangle}\n"
    + "  strip      {@strip}\n"
    + "  turn       {@turn}\n"
    + (@blank.map(blank => "  blank      {blank}\n") else "")
}

// For a run that has --order.
pub fn Block.blank_line(self) -> Text { @blank else panic("expected a blank") }
