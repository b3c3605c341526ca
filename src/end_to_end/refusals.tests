// Jobs that have a mistake, and what the command says about them.
import tasks
import server/scenarios { run_command }
import ../main { refusal, shop, with_tool }
import ../plan
import ../reading
import ../report

test "after a mistake, no part gets an answer" with scenarios {
  with_tool(() => {
    expect run_command("", input: "{shop}part rod 0,0 2,1 4,2")
      == refusal("line 6: 'rod' has no area, since its corners all lie on one line")
    expect run_command("", input: "{shop}strip thin 4")
      == refusal("line 6: 'thin' is already listed")
    expect run_command("", input: "{shop}part 0,0 40,0 40,30 0,30")
      == refusal("line 6: expected the part's name, which can't have a comma, but found '0,0'")
    expect run_command("", input: "{shop}part hook 0,0 1,0 0,1")
      == refusal("line 6: 'hook' is already listed")
    expect run_command("missing") == refusal("\"missing\": no such file or folder")
  })
}

// A line for each kind of mistake, and what's said about it.
const mistakes: List<(Text, Text)> = [
  ("prat q 0,0 1,0 0,1", "expected 'strip', 'part', 'count', 'margin' or 'gap', but found 'prat'"),
  ("# A note.\rstrip t 1", "a comment runs on past a line break that isn't LF or CR LF"),
  ("strip t\u{202f}1 2", "expected a plain space, but found U+202F"),
  ("strip 25", "expected 'strip NAME WIDTH' or 'strip NAME WIDTH LENGTH'"),
  ("strip 25 90", "the name may be missing, since a coil's can't be a number like '25'"),
  ("strip t 2,5", "expected a width above 0, such as 25 or 12.7, but found '2,5'"),
  ("strip t\u{7} 1", "the name has a control character"),
  ("strip t 1 0", "expected a length above 0, to at most three places, but found '0'"),
  ("gap 0.0625", "expected 0 or more, to at most three places, but found '0.0625'"),
  ("gap", "expected 'gap G'"),
  ("margin", "expected 'margin M'"),
  ("count a", "expected 'count PART N'"),
  ("count a 0", "expected a count from 1 to 1000000, in digits, but found '0'"),
  ("count q 3", "'q' has a count, but isn't a listed part"),
  ("part q 0,0 1,0", "expected 'part NAME X,Y X,Y X,Y ...', with at least three corners"),
  ("part 0,0 4,0 4,3 0,3", "expected the part's name, which can't have a comma, but found '0,0'"),
  ("part q 0,0 4,0 0,3 4", "expected X,Y in whole numbers from -10^18 to 10^18, but found '4'"),
  ("part q 0,0 2,1 4,2", "'q' has no area, since its corners all lie on one line"),
]

test "a mistake is reported with its own line, wherever it is" with scenarios {
  others = [
    "# A job.",
    "",
    "strip s 3",
    "part a 0,0 1,0 0,1",
    " \t",
    "part b 0,0 9,0 0,9 # Too wide.",
  ]
  ending = each("\n", "\r\n")
  with_tool(
    () => for (line, message) in mistakes {
      for at in 0..=others.size {
        var lines = others.map(other => "{other}")
        lines.insert(at, line)
        expect run_command("", input: lines.join(ending)) == refusal("line {at + 1}: {message}")
      }
    }
  )
}

test "the first count with no part comes after unreadable lines, and before flat parts"
    with scenarios {
  input = "strip s 24\npart flat 0,0 1,1 2,2\npart wedge 0,0 40,0 0,30\ncount wegde 3\ncount a 1\n"
  with_tool(() => {
    expect run_command("", input: input)
      == refusal("line 4: 'wegde' has a count, but isn't a listed part")
    expect run_command("", input: "{input}gap 1\ngap 1")
      == refusal("line 7: the job already has a gap")
  })
}

test "a part with no name is reported before an earlier one with no area" with scenarios {
  input = "strip left,top 40\npart flat 0,0 1,1 2,2\npart 0,0 40,0 40,30 0,30\n"
  with_tool(() => {
    expect run_command("", input: input)
      == refusal("line 3: expected the part's name, which can't have a comma, but found '0,0'")
  })
}

test "a file that isn't UTF-8 is refused at that line" with scenarios {
  with_tool(() => {
    scenarios.write_file("latin", concat([shop, "part caf", [0xe9], " 0,0 1,0 0,1\n"]))
    expect run_command("latin") == refusal("line 6: the text isn't UTF-8")
  })
}

test "a comment doesn't hide the lines that follow a lone CR" with scenarios {
  (input, line) = each(
    ("# A job.\rstrip s 24\rpart plate 0,0 40,0 40,30 0,30\r", 1),
    ("part wedge 0,0 40,0 0,30\nstrip wide 40  # Steel.\rstrip narrow 24\n", 2),
  )

  with_tool(() => {
    ran = run_command("", input: input)
    expect ran.exit_code == 2 and ran.stdout == ""
    expect ran.stderr.starts_with("calipers: line {line}: ")
  })
}

test "a plate whose first corner runs into its name gets no strip" with scenarios {
  // The space is missing, or is a no-break space, or there's no name and the minus is typeset.
  (start, expected) = each(
    ("plate0,0", "the part's name"),
    ("plate\u{a0}0,0", "a plain space"),
    ("\u{2212}1,0", "the part's name"),
  )

  with_tool(() => {
    ran = run_command("", input: "strip narrow 24\nstrip wide 30\npart {start} 40,0 40,30 0,30")
    expect ran.stdout == "" and ran.exit_code == 2
    expect ran.stderr.starts_with("calipers: line 3: expected {expected}")
  })
}

test "a pasted space doesn't turn a bar's length into its width" with scenarios {
  plate = "part plate 0,0 150,0 150,100 0,100\n"
  with_tool(() => {
    expect run_command("--order", input: "strip flat\u{a0}24 3000\n{plate}")
      == refusal("line 1: expected a plain space, but found U+00A0")

    // A comment may have one.
    input =
      "strip flat 120  # From\u{a0}the page.\n{plate}part plate\u{3000} 0,0 40,0 0,30\nstrip 24"
    expect run_command("", input: input)
      == refusal("line 3: expected a plain space, but found U+3000")
  })
}

test "a forgotten name doesn't turn a bar's length into its width" with scenarios {
  width = each("24", "24.5")
  input = "strip flat 40 3000\nstrip {width} 3000\npart plate 0,0 150,0 150,100 0,100\n"
  with_tool(() => {
    expect run_command("--order", input: input)
      == refusal("line 2: the name may be missing, since a coil's can't be a number like '{width}'")
  })
}

fn answer(input: [u8]) -> List<Text> {
  listed = reading.parse(input)
  plan.place_all(listed).map(placement => report.describe("part", placement, listed, none))
}

// Changes one byte of a valid input, or truncates the input there.
test "damaged input neither hangs nor crashes the program" (position: u16, new_byte: u8?) {
  var input = copy shop.bytes
  index = Int(position) % input.size
  if new_byte is some(byte) { input[index] = byte } else { input.truncate(index) }
  _ = tasks.isolated(
    limits: tasks.Limits { cpu: :total(1s), memory: 1 << 28 },
    () => answer(input).size catch _ { 0 },
  )
}
