// Tests the command's options, input and exit codes, by running the real main on a simulated
// machine. The tests in scenes/ run it on logs that show the hiring rules, a topic to each file.
import server/scenarios { CommandResult, run_command, start_command, write_file }
import ./scenes/lines { change_line, debrief_line, departure_line, scorecard_line, seating_line }
import ./scenes/runs { bad_input, example_jobs, example_log, expect_report, with_example }

const before_offers: Str = """
  Standing on 2027-01-06, without 5 later entries

  JOB      CANDIDATE  STAGE                  HELD UP BY  NEXT STEP                MISSING
  backend  ada        onsite                 mona        hold the debrief
  backend  ben        onsite                 ann         break the tie on coding  coding (split)
  backend  eve        onsite                 bob         interview for coding     coding (2)
  backend  finn       rejected 2026-12-07
  mobile   ada        panel                  dee         interview for design     design (1)
  support  eve        job closed 2026-12-01

  Waiting periods
    finn was rejected for backend on 2026-12-07, and has to wait until 2027-03-07

  """

const after_offers: Str = """
  Standing on 2027-01-12

  JOB      CANDIDATE  STAGE                        HELD UP BY  NEXT STEP                MISSING
  backend  ada        hired 2027-01-12
  backend  ben        onsite                       ann         break the tie on coding  coding (split)
  backend  eve        onsite                       bob         interview for coding     coding (2)
  backend  finn       rejected 2026-12-07
  mobile   ada        took another job 2027-01-12
  support  eve        job closed 2026-12-01

  Waiting periods
    finn was rejected for backend on 2026-12-07, and has to wait until 2027-03-07

  Refused
    line 19: ann has yet to break the tie on coding
    line 20: the candidate was rejected for backend on 2026-12-07, and has to wait until 2027-03-07

  """

test "the report lists each application, and exits with 1 if an entry was refused" with scenarios {
  with_example(() => {
    expect run_command("jobs log --on 2027-01-06") == CommandResult { stdout: before_offers }
    expect run_command("jobs log --on 2027-01-12")
      == CommandResult { exit_code: 1, stdout: after_offers }
    expect run_command("jobs log --on 2027-01-11").stdout
      .starts_with("Standing on 2027-01-11, without 1 later entry\n")
    expect run_command("jobs log --on 2027-01-07").stdout.contains("ready for offer")
    expect run_command("jobs log --on 2027-01-08").stdout.contains("offered 2027-01-08")
  })
}

const scorecards: Str = """

  ada for backend
    teamwork: yes from ann on 2026-12-04 (s2)
    coding: yes from bob on 2026-12-10 (s5)
    coding: yes from cy on 2026-12-10 (s6)

  ben for backend
    teamwork: yes from ann on 2026-12-04 (s3)
    coding: yes from bob on 2026-12-15 (s7)
    coding: no from cy on 2026-12-15 (s8)
    coding: needs a tie-breaker; ask ann

  eve for backend
    teamwork: yes from bob on 2026-11-25 (s1, from support)
    coding: needs 2 more scorecards; ask bob or cy or ann

  ada for mobile
    coding: yes from cy on 2026-12-10 (s6, from backend)
    coding: yes from bob on 2026-12-10 (s5, from backend) doesn't count, as the interviewer isn't eligible
    design: needs 1 more scorecard; ask dee

  """

test "--scorecards shows what was reused, and why a scorecard doesn't count" with scenarios {
  with_example(() => {
    expect run_command("jobs log --on 2027-01-06 --scorecards")
      == CommandResult { stdout: before_offers + scorecards }
    expect run_command("jobs log --on 2027-01-10 --scorecards").stdout
      .contains("(s6, from backend) doesn't count, as it has expired")

    write_file("jobs", example_jobs.replace(`["bob", "cy", "ann"]`, `["bob", "cy"]`))
    expect run_command("jobs log --on 2027-01-06 --scorecards").stdout
      .contains("needs a tie-breaker; everyone who is eligible has been heard")
  })
}

test "the report is for today in the user's time zone" with scenarios {
  with_example(() => {
    write_file("log", "\u{feff}")
    (zone_rule, offset) = each(("EAST-14", 14h), ("WEST12", -12h))
    today = time.date(Clock.now() + offset)
    expect run_command("TZ={zone_rule} jobs log")
      == CommandResult { stdout: "Standing on {today}\n\nNo applications.\n" }
  })
}

test "input that can't be read ends the command with 2, and no report" with scenarios {
  with_example(() => {
    expect run_command("x log") == bad_input("\"x\": no such file or folder")
    expect run_command("jobs log --on 2027-02-30").exit_code == 2
    expect run_command("TZ=No/Where jobs log") is CommandResult { exit_code: 2, stdout: "", .. }

    write_file("bad", `[{"id": " "}]`)
    expect run_command("bad log")
      == bad_input("bad: \"[0].id\": must be a name that isn't blank, with no control characters")

    write_file("bad", example_jobs.replace("mobile", "Backend"))
    expect run_command("bad log") == bad_input("bad: two jobs have the id backend")

    write_file("bad", example_log.replace(`"verdict": "no"`, `"verdict": "maybe"`))
    expect run_command("jobs bad") == bad_input("bad: line 10: \"verdict\": must be yes or no")
  })
}

test "a reader that goes away ends the command with 141" with scenarios {
  with_example(() => {
    process = start_command("jobs log")
    process.close_output()
    expect process.wait_for_exit(1m) == 141
  })
}

// The example's jobs, and a new one that lists bob.
fn with_sales() -> List<u8> {
  sales = `{"id": "sales", "recruiter": "raj", "manager": "max", "fresh_days": 30, "wait_days": 30,`
    + `"stages": [{"name": "chat", "skills": [{"name": "teamwork", "panel": ["ann", "bob"]}]}]}`
  concat([example_jobs.cut_last(']').0, ", {sales}]"])
}

// Bob departed, and came back only to support, so he isn't on the panel for sales.
fn no_from_returner() -> List<Text> {
  [
    departure_line("bob", on: "2026-03-01"),
    seating_line("join", "bob", "support", "teamwork", on: "2026-09-01"),
    change_line("apply", "ada", "sales", on: "2027-01-04"),
    scorecard_line("ada", "sales", "s1 teamwork ann yes", on: "2027-01-04"),
    scorecard_line("ada", "sales", "s2 teamwork bob no", on: "2027-01-04"),
    change_line("offer", "ada", "sales"),
  ]
}

test "an ineligible no is listed once the application is ready for offer" with scenarios {
  printed = """
    JOB    CANDIDATE  STAGE            HELD UP BY  NEXT STEP       MISSING
    sales  ada        ready for offer  raj         make the offer

    Noes that no debrief has seen
      ada for sales, teamwork: no from bob on 2027-01-04 (s2)
    """
  later = ", without 1 later entry"
  expect_report(
    no_from_returner(),
    0,
    printed,
    on: "2027-01-04",
    later: later,
    all_jobs: with_sales(),
  )
}

test "an ineligible no doesn't stop an offer, and is listed beside it" with scenarios {
  printed = """
    JOB    CANDIDATE  STAGE               HELD UP BY  NEXT STEP         MISSING
    sales  ada        offered 2027-01-05  ada         answer the offer

    Noes that no debrief has seen
      ada for sales, teamwork: no from bob on 2027-01-04 (s2)
    """
  expect_report(no_from_returner(), 0, printed, all_jobs: with_sales())
}

test "a no counts, and isn't listed, if somebody who came back has joined the panel"
    with scenarios {
  entries =
    no_from_returner() + [seating_line("join", "bob", "sales", "teamwork", on: "2027-01-03")]
  printed = """
    JOB    CANDIDATE  STAGE  HELD UP BY  NEXT STEP                              MISSING
    sales  ada        chat   max         find another interviewer for teamwork  teamwork (split)

    Refused
      line 6: max has yet to find another interviewer for teamwork
    """
  expect_report(entries, 1, printed, all_jobs: with_sales())
}

fn no_after_offer() -> List<Text> {
  [
    change_line("apply", "ada", "mobile", on: "2027-01-04"),
    scorecard_line("ada", "mobile", "s1 coding cy yes", on: "2027-01-04"),
    scorecard_line("ada", "mobile", "s2 design dee yes", on: "2027-01-04"),
    change_line("offer", "ada", "mobile"),
    scorecard_line("ada", "mobile", "s3 coding dee no", interviewed: "2027-01-04"),
  ]
}

test "a no that's filed after the offer is listed, with or without --scorecards" with scenarios {
  printed = """
    JOB     CANDIDATE  STAGE               HELD UP BY  NEXT STEP         MISSING
    mobile  ada        offered 2027-01-05  ada         answer the offer

    Noes that no debrief has seen
      ada for mobile, coding: no from dee on 2027-01-04 (s3)
    """
  expect_report(no_after_offer(), 0, printed, each("", "--scorecards"))
}

test "a no isn't listed once the offer is accepted" with scenarios {
  printed = """
    JOB     CANDIDATE  STAGE             HELD UP BY  NEXT STEP  MISSING
    mobile  ada        hired 2027-01-06
    """
  expect_report(
    no_after_offer() + [change_line("accept", "ada", "mobile", on: "2027-01-06")],
    0,
    printed,
  )
}

fn debriefed_no() -> List<Text> {
  [
    change_line("apply", "ada", "support", on: "2027-01-04"),
    scorecard_line("ada", "support", "s1 teamwork bob no", on: "2027-01-04"),
    debrief_line("ada", "support", "chat"),
    change_line("offer", "ada", "support"),
  ]
}

test "a no that a debrief has seen isn't listed, even after it expires" with scenarios {
  printed = """
    JOB      CANDIDATE  STAGE               HELD UP BY  NEXT STEP         MISSING
    support  ada        offered 2027-01-05  ada         answer the offer
    """
  expect_report(debriefed_no(), 0, printed, on: each("2027-01-06", "2027-03-01"))
}

test "a no isn't listed while its debrief is still due" with scenarios {
  printed = """
    JOB      CANDIDATE  STAGE  HELD UP BY  NEXT STEP         MISSING
    support  ada        chat   sam         hold the debrief
    """
  expect_report(debriefed_no(), 0, printed, on: "2027-01-04", later: ", without 2 later entries")
}

test "noes are listed by row and then as they were played, but not if refused" with scenarios {
  entries = [
    change_line("apply", "ben", "support", on: "2027-01-04"),
    scorecard_line("ben", "support", "s1 teamwork ann no", on: "2027-01-04"),
    scorecard_line("ben", "support", "s2 teamwork bob yes", on: "2027-01-04"),
    change_line("apply", "ada", "support", on: "2027-01-04"),
    scorecard_line("ada", "support", "s3 teamwork bob yes", on: "2027-01-04"),
    scorecard_line("ada", "support", "s4 teamwork ann no", on: "2027-01-04"),
    scorecard_line(
      "ada",
      "support",
      "s5 teamwork bob no",
      on: "2027-01-04",
      interviewed: "2026-01-04",
    ),
    scorecard_line("ada", "support", "s6 teamwork bobb no", on: "2027-01-04"),
    change_line("apply", "eve", "support", on: "2027-01-04"),
    scorecard_line("eve", "support", "s7 teamwork ann no", on: "2027-01-04"),
  ]
  printed = """
    JOB      CANDIDATE  STAGE            HELD UP BY  NEXT STEP               MISSING
    support  ada        ready for offer  raj         make the offer
    support  ben        ready for offer  raj         make the offer
    support  eve        chat             bob         interview for teamwork  teamwork (1)

    Noes that no debrief has seen
      ada for support, teamwork: no from ann on 2027-01-04 (s4)
      ada for support, teamwork: no from bob on 2026-01-04 (s5)
      ben for support, teamwork: no from ann on 2027-01-04 (s1)

    Refused
      line 8: no job has bobb on its panel for teamwork
    """
  expect_report(entries, 1, printed)
}

test "an earlier application's no is listed despite its debrief, but not another job's"
    with scenarios {
  entries = [
    change_line("apply", "ada", "support", on: "2026-11-02"),
    scorecard_line("ada", "support", "s1 teamwork bob no", on: "2026-11-02"),
    debrief_line("ada", "support", "chat", on: "2026-11-02"),
    change_line("withdraw", "ada", "support", on: "2026-11-02"),
    change_line("apply", "ada", "backend", on: "2027-01-04"),
    scorecard_line("ada", "backend", "s2 teamwork ann no", on: "2027-01-04"),
    change_line("apply", "ada", "support", on: "2027-01-04"),
    scorecard_line("ada", "support", "s3 teamwork bob yes", on: "2027-01-04"),
  ]
  printed = """
    JOB      CANDIDATE  STAGE                HELD UP BY  NEXT STEP                              MISSING
    backend  ada        screen               mona        find another interviewer for teamwork  teamwork (split), coding (2)
    support  ada        withdrew 2026-11-02
    support  ada        ready for offer      raj         make the offer

    Noes that no debrief has seen
      ada for support, teamwork: no from bob on 2026-11-02 (s1)
    """
  expect_report(entries, 0, printed)
}
