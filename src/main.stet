// calipers [FILE]
//
// Reads a job from the file or from standard input, and prints each part's measures and strip.
import cli
import io
import system
import ./job { Job, Mistake }
import ./plan { Placement }
import ./report

// Measures outlines, and picks the narrowest strip that holds each one. FILE, or standard input,
// has lines such as "strip narrow 12.7" and "part wedge 0,0 40,0 0,30". Exits with 1 if some part
// fits no strip.
data Options { file: cli.FileOrDash? }

Options is cli.Cli { file as "FILE" }

table Exit    | code: u8 {
  all_placed  | 0
  too_wide    | 1
  bad_input   | 2
  output_lost | 3
}

fn read_job(file: cli.FileOrDash?) -> Job {
  var reader = job.Reader.new()
  io.reader_or_stdin(file?.path()).each_line(line => reader.add_line(line))
  reader.job
}

fn print_report(listed: Job, placements: [Placement]) {
  io.with_stdout(
    add => for at, part in listed.parts {
      if at > 0 { add("\n") }
      add(report.describe(part.name, placements[at]))
    }
  )
}

// Prints the message on standard error, with any control characters escaped.
fn stop(exit: Exit, message: Str) -> u8 {
  io.report(exit.code, "calipers: {system.unquoted_line(message)}")
}

fn main() -> u8 {
  options = cli.read<Options>("calipers") catch e { return cli.report(e) }
  listed = read_job(options.file) catch e { return stop(:bad_input, "{e}") }
  placements = plan.place_all(listed) catch e { return stop(:bad_input, "{e}") }
  print_report(listed, placements) catch e {
    return stop(:output_lost, "the output is incomplete: {e}")
  }

  too_wide = placements.count(placement => placement.strip is none)
  if too_wide > 0 {
    return stop(:too_wide, "no strip holds {too_wide.with_noun("part", "parts")}")
  }

  Exit.all_placed.code
}
