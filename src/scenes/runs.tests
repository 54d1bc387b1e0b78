// Runs the real main on a simulated machine, which has the example's files as "jobs" and "log".
import server/scenarios { CommandResult, run_command, write_file }
import ../main

pub const example_jobs: [u8] = embed "../../example/jobs.json"
pub const example_log: [u8] = embed "../../example/log.jsonl"

pub fn with_example(scene: fn()) {
  scenarios.run(
    main.main,
    autostart: false,
    files: [("jobs", example_jobs), ("log", example_log)],
    scene,
  )
}

pub fn bad_input(message: Str) -> CommandResult {
  CommandResult { exit_code: 2, stderr: "standing: {message}\n" }
}

// Runs a log, against the example's jobs by default, and compares all that's printed. `later` is
// how the title ends, and `printed` is all that's below it.
pub fn expect_report(
  entries: [Text],
  exit_code: Int,
  printed: Str,
  flags: Str = "",
  on: Str = "2027-01-06",
  later: Str = "",
  all_jobs: [u8] = example_jobs,
) {
  with_example(() => {
    write_file("jobs", all_jobs)
    write_file("log", entries.join("\n"))
    run = run_command("jobs log --on {on} {flags}")
    expect run.stdout == "Standing on {on}{later}\n\n{printed}\n"
    expect run.exit_code == exit_code and run.stderr == ""
  })
}
