// The command that drives the library in hiring/.
import cli
import io
import json
import system
import time { Date }
import zone
import ./hiring/jobs
import ./hiring/log
import ./hiring/standing { Replay }
import ./render

// Lists each application's stage, its missing evidence and the person who is holding it up.
data Options {
  jobs: cli.File,    // the jobs, as a JSON list
  log: cli.File,     // what has happened, with one JSON entry on each line
  on: Date?,         // report as of the end of this day, instead of today
  scorecards: Bool,  // also list the scorecards behind each application in progress
}

Options is cli.Cli { jobs as "JOBS", log as "LOG", on as "--on DATE" }

data BadInput { message: Text }

fn local_date() -> Date {
  here = zone.local(system.time_zone()) catch e { fail BadInput { message: "{e}" } }
  here.to_local(Clock.now()).date
}

// Some editors begin a file with a byte-order mark.
fn read(file: cli.File) -> Text {
  text = io.read_text(file.path()) catch e { fail BadInput { message: "{e}" } }
  text.trim_prefix("\u{feff}")
}

fn bad_file(file: cli.File, reason: Str) -> BadInput {
  BadInput { message: "{file.text()}: {reason}" }
}

fn play(options: Options) -> Replay {
  all_jobs = jobs.parse(read(options.jobs)) catch json.Error(e) {
    fail bad_file(options.jobs, "{e}")
  }

  lines = log.parse(read(options.log)) catch log.BadLine(e) { fail bad_file(options.log, "{e}") }
  today = options.on else local_date()
  standing.replay(all_jobs, lines, today) catch e { fail bad_file(options.jobs, "{e}") }
}

// Prints the message on standard error, with any control characters escaped, and returns the code.
fn report_error(exit_code: u8, message: Str) -> u8 {
  io.report(exit_code, "standing: {system.unquoted_line(message)}")
}

fn main() -> u8 {
  options = cli.read<Options>("standing") catch e { return cli.report(e) }
  played = play(options) catch e { return report_error(2, e.message) }
  var text = render.overview(played)
  if options.scorecards { text += render.scorecards(played.report.standings) }
  io.with_stdout(add => add(text)) catch e {
    return report_error(3, "the output is incomplete: {e}")
  }

  if played.refused.is_empty() { 0 } else { 1 }
}
