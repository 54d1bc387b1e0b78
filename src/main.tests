// Tests the command's options, input and exit codes, by running the real main on a simulated
// machine. The tests in scenes/ run it on logs that show the hiring rules, a topic to each file.
import server/scenarios { CommandResult, run_command, start_command, write_file }
import ./scenes/runs { bad_input, example_jobs, example_log, with_example }

const before_offers: Str = """
  Standing on 2027-01-06, without 5 later entries

  JOB      CANDIDATE  STAGE                  HELD UP BY  NEXT STEP                MISSING
  backend  ada        onsite                 mona        hold the debrief
  backend  ben        onsite                 ann         break the tie on coding  coding (split)
  backend  eve        onsite                 bob         interview for coding     coding (2)
  backend  finn       rejected 2026-12-07
  mobile   ada        panel                  dee         interview for design     design (1)
  support  eve        job closed 2026-12-01

  Waiting periods
    finn was rejected for backend on 2026-12-07, and has to wait until 2027-03-07

  """

const after_offers: Str = """
  Standing on 2027-01-12

  JOB      CANDIDATE  STAGE                        HELD UP BY  NEXT STEP                MISSING
  backend  ada        hired 2027-01-12
  backend  ben        onsite                       ann         break the tie on coding  coding (split)
  backend  eve        onsite                       bob         interview for coding     coding (2)
  backend  finn       rejected 2026-12-07
  mobile   ada        took another job 2027-01-12
  support  eve        job closed 2026-12-01

  Waiting periods
    finn was rejected for backend on 2026-12-07, and has to wait until 2027-03-07

  Refused
    line 19: ann has yet to break the tie on coding
    line 20: the candidate was rejected for backend on 2026-12-07, and has to wait until 2027-03-07

  """

const scorecards: Str = """

  ada for backend
    teamwork: yes from ann on 2026-12-04 (s2)
    coding: yes from bob on 2026-12-10 (s5)
    coding: yes from cy on 2026-12-10 (s6)

  ben for backend
    teamwork: yes from ann on 2026-12-04 (s3)
    coding: yes from bob on 2026-12-15 (s7)
    coding: no from cy on 2026-12-15 (s8)
    coding: needs a tie-breaker; ask ann

  eve for backend
    teamwork: yes from bob on 2026-11-25 (s1, from support)
    coding: needs 2 more scorecards; ask bob or cy or ann

  ada for mobile
    coding: yes from cy on 2026-12-10 (s6, from backend)
    coding: yes from bob on 2026-12-10 (s5, from backend) doesn't count, as the interviewer isn't eligible
    design: needs 1 more scorecard; ask dee

  """

test "the report lists each application, and exits with 1 if an entry was refused" with scenarios {
  with_example(() => {
    expect run_command("jobs log --on 2027-01-06") == CommandResult { stdout: before_offers }
    expect run_command("jobs log --on 2027-01-12")
      == CommandResult { exit_code: 1, stdout: after_offers }
    expect run_command("jobs log --on 2027-01-11").stdout
      .starts_with("Standing on 2027-01-11, without 1 later entry\n")
    expect run_command("jobs log --on 2027-01-07").stdout.contains("ready for offer")
    expect run_command("jobs log --on 2027-01-08").stdout.contains("offered 2027-01-08")
  })
}

test "--scorecards shows what was reused, and why a scorecard doesn't count" with scenarios {
  with_example(() => {
    expect run_command("jobs log --on 2027-01-06 --scorecards")
      == CommandResult { stdout: before_offers + scorecards }
    expect run_command("jobs log --on 2027-01-10 --scorecards").stdout
      .contains("(s6, from backend) doesn't count, as it has expired")

    write_file("jobs", example_jobs.replace(`["bob", "cy", "ann"]`, `["bob", "cy"]`))
    expect run_command("jobs log --on 2027-01-06 --scorecards").stdout
      .contains("needs a tie-breaker; everyone who is eligible has been heard")
  })
}

test "the report is for today in the user's time zone" with scenarios {
  with_example(() => {
    write_file("log", "\u{feff}")
    (zone_rule, offset) = each(("EAST-14", 14h), ("WEST12", -12h))
    today = time.date(Clock.now() + offset)
    expect run_command("TZ={zone_rule} jobs log")
      == CommandResult { stdout: "Standing on {today}\n\nNo applications.\n" }
  })
}

test "input that can't be read ends the command with 2, and no report" with scenarios {
  with_example(() => {
    expect run_command("x log") == bad_input("\"x\": no such file or folder")
    expect run_command("jobs log --on 2027-02-30").exit_code == 2
    expect run_command("TZ=No/Where jobs log") is CommandResult { exit_code: 2, stdout: "", .. }

    write_file("bad", `[{"id": " "}]`)
    expect run_command("bad log")
      == bad_input("bad: \"[0].id\": must be a name that isn't blank, with no control characters")

    write_file("bad", example_jobs.replace("mobile", "Backend"))
    expect run_command("bad log") == bad_input("bad: two jobs have the id backend")

    write_file("bad", example_log.replace(`"verdict": "no"`, `"verdict": "maybe"`))
    expect run_command("jobs bad") == bad_input("bad: line 10: \"verdict\": must be yes or no")
  })
}

test "a reader that goes away ends the command with 141" with scenarios {
  with_example(() => {
    process = start_command("jobs log")
    process.close_output()
    expect process.wait_for_exit(1m) == 141
  })
}
