// Handing a job to another manager or recruiter.
import server/scenarios { run_command, write_file }
import ./lines {
  change_line, closing_line, debrief_line, departure_line, handover_line, scorecard_line,
}
import ./runs { bad_input, expect_report, with_example }
import ./samples { offer_from_support }

// Ada has all of mobile's scorecards, and one is a no.
fn awaiting_debrief() -> List<Text> {
  [
    change_line("apply", "ada", "mobile", on: "2027-01-04"),
    scorecard_line("ada", "mobile", "s1 coding cy no", on: "2027-01-04"),
    scorecard_line("ada", "mobile", "s2 design dee yes", on: "2027-01-04"),
  ]
}

// Ada has support's offer, and then this person becomes its recruiter.
fn offer_then_handover(to: Str) -> List<Text> {
  offer_from_support() + [handover_line("support", "recruiter", to)]
}

test "a new manager holds a debrief that was already due, from the handover on" with scenarios {
  entries = awaiting_debrief() + [handover_line("mobile", "manager", "mia")]
  (on, later, manager) =
    each(("2027-01-06", "", "mia"), ("2027-01-04", ", without 1 later entry", "max"))
  printed = """
    JOB     CANDIDATE  STAGE  HELD UP BY  NEXT STEP         MISSING
    mobile  ada        panel  {manager}         hold the debrief
    """
  expect_report(entries, 0, printed, on: on, later: later)
}

test "a refusal names whoever was the manager at that entry" with scenarios {
  offer = change_line("offer", "ada", "mobile")
  entries = awaiting_debrief() + [offer, handover_line("mobile", "manager", " Mia "), offer]
  printed = """
    JOB     CANDIDATE  STAGE  HELD UP BY  NEXT STEP         MISSING
    mobile  ada        panel  mia         hold the debrief

    Refused
      line 4: max has yet to hold the debrief
      line 6: mia has yet to hold the debrief
    """
  expect_report(entries, 1, printed)
}

test "handing over both roles keeps a debrief, and leaves another job alone" with scenarios {
  entries = awaiting_debrief() + [
    debrief_line("ada", "mobile", "panel", on: "2027-01-04"),
    change_line("apply", "ada", "support", on: "2027-01-04"),
    scorecard_line("ada", "support", "s3 teamwork bob yes", on: "2027-01-04"),
    handover_line("mobile", "manager", "mia"),
    handover_line("mobile", "recruiter", "mia"),
  ]
  printed = """
    JOB      CANDIDATE  STAGE            HELD UP BY  NEXT STEP       MISSING
    mobile   ada        ready for offer  mia         make the offer
    support  ada        ready for offer  raj         make the offer
    """
  expect_report(entries, 0, printed)
}

test "an offer outlasts a handover, even one to its own candidate" with scenarios {
  printed = """
    JOB      CANDIDATE  STAGE               HELD UP BY  NEXT STEP         MISSING
    support  ada        offered 2027-01-04  ada         answer the offer
    """
  expect_report(offer_then_handover(each("rita", "ada")), 0, printed)
}

test "an offer can be accepted after a handover" with scenarios {
  entries = offer_then_handover(each("rita", "ada"))
    + [change_line("accept", "ada", "support", on: "2027-01-06")]
  printed = """
    JOB      CANDIDATE  STAGE             HELD UP BY  NEXT STEP  MISSING
    support  ada        hired 2027-01-06
    """
  expect_report(entries, 0, printed)
}

test "a handover to the candidate undoes an offer, if it's dated before they applied"
    with scenarios {
  entries = offer_from_support() + [handover_line("support", "manager", "ada", on: "2027-01-03")]
  printed = """
    No applications.

    Refused
      line 1: the candidate is this job's manager
      line 2: the candidate never applied for this job
      line 3: the candidate has no open application for this job
    """
  expect_report(entries, 1, printed)
}

test "a former manager may apply, and their successor finds the interviewer" with scenarios {
  entries = [
    handover_line("support", "manager", "mia", on: "2027-01-04"),
    change_line("apply", "sam", "support", on: "2027-01-04"),
    departure_line("bob"),
  ]
  printed = """
    JOB      CANDIDATE  STAGE  HELD UP BY  NEXT STEP                              MISSING
    support  sam        chat   mia         find another interviewer for teamwork  teamwork (1)

    sam for support
      teamwork: needs 1 more scorecard; nobody is on the panel
    """
  expect_report(entries, 0, printed, "--scorecards")
}

test "a handover is refused with its reason, and a job may be handed back" with scenarios {
  entries = [
    handover_line("mobile", "manager", "MAX"),
    handover_line("mobile", "recruiter", "raj"),
    handover_line("sales", "manager", "mia"),
    closing_line("support"),
    handover_line("support", "manager", "mia"),
    handover_line("mobile", "manager", "mia"),
    handover_line("mobile", "manager", "max"),
  ]
  printed = """
    No applications.

    Refused
      line 1: max is already this job's manager
      line 2: raj is already this job's recruiter
      line 3: there's no job called sales
      line 5: the job closed on 2027-01-05
    """
  expect_report(entries, 1, printed)
}

test "a job can't be handed to a candidate until their application has ended" with scenarios {
  role = each("manager", "recruiter")
  entries = awaiting_debrief() + [
    handover_line("mobile", role, "Ada"),
    handover_line("support", role, "ada"),
    change_line("withdraw", "ada", "mobile"),
    handover_line("mobile", role, "ada"),
    change_line("apply", "ada", "mobile"),
  ]
  printed = """
    JOB     CANDIDATE  STAGE                HELD UP BY  NEXT STEP  MISSING
    mobile  ada        withdrew 2027-01-05

    Refused
      line 4: ada has an application in progress for this job
      line 8: the candidate is this job's {role}
    """
  expect_report(entries, 1, printed)
}

test "a handover of an unknown role can't be read" with scenarios {
  with_example(() => {
    write_file("log", handover_line("mobile", "owner", "mia"))
    expect run_command("jobs log --on 2027-01-06")
      == bad_input("log: line 1: \"role\": must be manager or recruiter")
  })
}
