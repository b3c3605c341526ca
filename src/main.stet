// calipers [--order] [--whole-degrees] [FILE]
//
// Reads a job from the file or from standard input, and prints each part's measures and strip.
// With --order, it also prints what to buy. With --whole-degrees, it rounds the turns.
import cli
import io
import system
import ./job { Job, Part }
import ./order
import ./plan { Placement }
import ./reading { Reader }
import ./report
import ./whole_degrees { Rounding }

// Measures outlines, and picks the narrowest strip that holds each one. FILE, or standard input,
// has lines such as "strip narrow 12.7" and "part wedge 0,0 40,0 0,30". It may also have
// "strip NAME WIDTH LENGTH" for bars, "count PART N", "margin M" and "gap G". Exits with 1 if some
// part fits no strip.
data Options {
  file: cli.FileOrDash?,
  order: Bool,          // also say how much stock to order, and what to cut from it
  whole_degrees: Bool,  // round each turn to a whole degree, unless the part would then not fit
}

Options is cli.Cli { file as "FILE" }

table Exit    | code: u8 {
  all_placed  | 0
  no_strip    | 1
  bad_input   | 2
  output_lost | 3
}

fn read_job(file: cli.FileOrDash?) -> Job {
  // What was read before an error or a mistake never passes for the whole job.
  claim if succeeds {
    io.Reader.each_line returned _ and Reader.add_line never failed _ and Reader.finish returned _
  }

  var reader = Reader.new()
  io.reader_or_stdin(file?.path()).each_line(line => reader.add_line(line))
  reader.finish()
}

// Returns none without --whole-degrees.
fn round_turn(part: Part, placement: Placement, listed: Job, options: Options) -> Rounding? {
  if not options.whole_degrees { return none }
  whole_degrees.choose_turn(part.outline, placement, listed, options.order)
}

// Asks for each part's rounding only as it comes to that part, so that a reader who stops early, as
// `head` does, doesn't wait for the rest.
fn print_report(
  listed: Job,
  placements: [Placement],
  with_order: Bool,
  rounding_at: fn(Size) -> Rounding?,
) {
  io.with_stdout(add => {
    for at, part in listed.parts {
      if at > 0 { add("\n") }
      add(report.describe(part.name, placements[at], listed, rounding_at(at)))
      if with_order { add(report.blank_line(placements[at], part.count)) }
    }

    if with_order {
      add(report.describe_order(order.for_job(listed, placements), listed))
    }
  })
}

// Prints the message on standard error, with any control characters escaped.
fn stop(exit: Exit, message: Str) -> u8 {
  io.report(exit.code, "calipers: {system.unquoted_line(message)}")
}

fn main() -> u8 {
  // Rule 6 of NOTES.md: nothing is reported until the whole job has been read and placed.
  claim never uses Stdout except [print_report, cli.read, cli.report]  // Those two print the help.
  claim before print_report(listed, placements, _, _) {
    read_job returned listed and plan.place_all(listed) returned placements
  }

  // A job that has no mistake is reported.
  claim cli.read called
  claim after cli.read<Options> returned options { read_job(options.file) called }
  claim after read_job returned listed { plan.place_all(listed) called }
  claim after plan.place_all returned _ { print_report called }

  // README.md's exit codes.
  claim if read_job failed _ or plan.place_all failed _ {
    result == 2 and print_report never called
  }

  claim if print_report failed _ { result == 3 }
  claim every print_report(_, placements, _, _) returned _ {
    result == if placements.all(placement => placement.strip is not none) { 0 } else { 1 }
  }

  options = cli.read<Options>("calipers") catch e { return cli.report(e) }
  listed = read_job(options.file) catch e { return stop(:bad_input, "{e}") }
  placements = plan.place_all(listed) catch e { return stop(:bad_input, "{e}") }

  var withheld = 0
  print_report(listed, placements, options.order, at => {
    rounding = round_turn(listed.parts[at], placements[at], listed, options)
    if rounding is some(:withheld) { withheld += 1 }
    rounding
  }) catch e {
    return stop(:output_lost, "the output is incomplete: {e}")
  }

  if withheld > 0 {
    Log.line("calipers: no rounded turn for {system.unquoted_line(withheld.with_noun("part"))}")
  }

  no_strip = placements.count(placement => placement.strip is none)
  if no_strip > 0 {
    return stop(:no_strip, "no strip holds {no_strip.with_noun("part", "parts")}")
  }

  Exit.all_placed.code
}
