// The command that drives the library in hiring/.
import cli
import io
import system
import ./hiring/jobs

// Checks a file of jobs.
data Options {
  jobs: cli.File,  // the jobs, as a JSON list
}

Options is cli.Cli { jobs as "JOBS" }

// Prints the message on standard error, with any control characters escaped, and returns the code.
fn report_error(exit_code: u8, message: Str) -> u8 {
  io.report(exit_code, "standing: {system.unquoted_line(message)}")
}

fn main() -> u8 {
  options = cli.read<Options>("standing") catch e { return cli.report(e) }
  source = io.read(options.jobs.path()) catch e { return report_error(2, "{e}") }
  openings = jobs.parse(source) catch e { return report_error(2, "{options.jobs.text()}: {e}") }
  Console.print(openings.size.with_noun("job", "jobs"))
  0
}
