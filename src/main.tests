// These tests run the real main on a simulated machine.
import server/scenarios { CommandResult, run_command }

test "a file that can't be read, or isn't a list of jobs, ends the command with 2" with scenarios {
  scenarios.run(main, autostart: false, files: [("empty", "[]"), ("bad", `[{"id": " "}]`)], () => {
    expect run_command("empty") == CommandResult { stdout: "0 jobs\n" }
    expect run_command("x")
      == CommandResult { exit_code: 2, stderr: "standing: \"x\": no such file or folder\n" }
    expect run_command("bad") == CommandResult {
      exit_code: 2,
      stderr: "standing: bad: \"[0].id\": must be a name that isn't blank, with no control characters\n",
    }
  })
}
