// These tests run the real main on a simulated machine. They cover the command line and the exit
// codes, and those in end_to_end/ cover each of the other subjects.
import server/scenarios { CommandResult, run_command, start_command }
import ./printed

pub const shop: Str = embed "../examples/shop.job"
const shop_report: Str = embed "../examples/shop.report"

pub fn with_tool(scene: fn()) {
  scenarios.run(main, autostart: false, files: [("shop", shop)], scene)
}

pub fn refusal(message: Str) -> CommandResult {
  CommandResult { exit_code: 2, stderr: "calipers: {message}\n" }
}

// Runs a job, and splits its report.
pub fn report_of(args: Str, input: Str) -> printed.Report {
  printed.read(run_command(args, input: input).stdout)
}

test "a job is read from a file or from standard input" with scenarios {
  with_tool(() => {
    expected = CommandResult { stdout: shop_report }
    expect run_command("shop") == expected
    expect run_command("", input: shop) == expected
    expect run_command("-", input: "\u{feff}" + shop.replace("\n", "\r\n")) == expected
    expect run_command("", input: "strip unused 5\n") == CommandResult {}
    expect run_command("--help").stdout.contains("part wedge")
  })
}

test "a job may have a byte-order mark, CR LF, tabs, signs and repeated corners" with scenarios {
  input = "\u{feff}# Saved with CR LF.\r\nstrip under 23.9999999999999999999999\r\nstrip first 24.0\r\n\r\n"
    + "strip second 24\r\npart wedge#2\t0,0 +40,0 0,30 10,10 20,0 0,0  # It has a dent.\r\n"
  expected = """
    part wedge#2
      width      24 (squared: 576), from edge (40,0)-(0,30) to (0,0)
      span       50 (squared: 2500), from (0,30) to (40,0)
      rectangle  24 by 50, area 1200, on edge (40,0)-(0,30), other sides at (0,30) (0,0) (40,0)
      strip      first (24.0 wide), with nothing to spare
      turn       ~36.870 degrees counterclockwise, to lay edge (40,0)-(0,30) along the strip
    """
  with_tool(() => {
    expect run_command("-", input: input) == CommandResult { stdout: "{expected}\n" }
  })
}

test "a part that fits no strip is still measured, and so are those after it" with scenarios {
  with_tool(() => {
    ran = run_command("", input: "strip s 2.399\npart big 0,0 4,0 0,3\npart small 0,0 1,0 0,1")
    expect ran.exit_code == 1 and ran.stderr == "calipers: no strip holds 1 part\n"
    expect printed.read(ran.stdout).parts.map(part => part.strip)
      == ["no listed strip is wide enough", "s (2.399 wide)"]
  })
}

test "the exit code is 1 however many parts fit no strip" with scenarios {
  with_tool(() => {
    for count in [2, 3, 256] {
      parts = List.filled_by(count, at => "part big{at} 0,0 4,0 0,3\n").join("")
      ran = run_command("", input: "strip s 2\n{parts}part small 0,0 1,0 0,1")
      expect ran.exit_code == 1 and ran.stderr == "calipers: no strip holds {count} parts\n"
      expect ran.stdout.count("no listed strip is wide enough") == count
    }

    expect run_command("", input: "part alone 0,0 1,0 0,1").exit_code == 1
  })
}

test "a wrong command line exits with 2, and reports no part" with scenarios {
  with_tool(() => {
    ran = run_command(each("shop shop", "--metric shop"), input: shop)
    expect ran.exit_code == 2 and ran.stdout == "" and ran.stderr != ""
  })
}

test "a reader that goes away ends the tool with 141" with scenarios {
  with_tool(() => {
    process = start_command("shop")
    process.close_output()
    expect process.wait_for_exit(1m) == 141
  })
}
