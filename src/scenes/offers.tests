// What it takes to reach an offer, and what can undo or end one.
import server/scenarios
import ./lines { change_line, closing_line, debrief_line, scorecard_line }
import ./runs { expect_report }
import ./samples { offer_from_mobile, offer_from_support }

// Backend's second stage is interviewed and debriefed before its first.
fn onsite_before_screen() -> List<Text> {
  [
    change_line("apply", "ada", "backend", on: "2027-01-04"),
    scorecard_line("ada", "backend", "s1 coding bob yes", on: "2027-01-04"),
    scorecard_line("ada", "backend", "s2 coding cy yes", on: "2027-01-04"),
    debrief_line("ada", "backend", "onsite", on: "2027-01-04"),
  ]
}

// Ada accepts mobile's offer, and then dee's no from the day before it is logged with this date.
fn no_after_hire(dated: Str) -> List<Text> {
  offer_from_mobile() + [
    change_line("accept", "ada", "mobile"),
    scorecard_line("ada", "mobile", "s3 coding dee no", on: dated, interviewed: "2027-01-04"),
  ]
}

// After this entry, ada tries to accept support's offer, and applies for backend.
fn accepting_after(ending: Str) -> List<Text> {
  offer_from_support()
    + [ending, change_line("accept", "ada", "support"), change_line("apply", "ada", "backend")]
}

test "a later stage's debrief doesn't pass an earlier stage" with scenarios {
  printed = """
    JOB      CANDIDATE  STAGE   HELD UP BY  NEXT STEP               MISSING
    backend  ada        screen  ann         interview for teamwork  teamwork (1)
    """
  expect_report(onsite_before_screen(), 0, printed)
}

test "a later stage's debrief still stands once the earlier stage is passed" with scenarios {
  entries = onsite_before_screen() + [scorecard_line("ada", "backend", "s3 teamwork ann yes")]
  printed = """
    JOB      CANDIDATE  STAGE            HELD UP BY  NEXT STEP       MISSING
    backend  ada        ready for offer  rita        make the offer
    """
  expect_report(entries, 0, printed)
}

test "a no that's dated before the offer undoes the offer and the hire" with scenarios {
  printed = """
    JOB     CANDIDATE  STAGE  HELD UP BY  NEXT STEP                            MISSING
    mobile  ada        panel  max         find another interviewer for coding  coding (split)

    Refused
      line 4: max has yet to find another interviewer for coding
      line 5: the candidate has no offer for this job
    """
  expect_report(no_after_hire(dated: "2027-01-04"), 1, printed)
}

test "a no that's dated after the hire leaves it, though its interview was before" with scenarios {
  printed = """
    JOB     CANDIDATE  STAGE             HELD UP BY  NEXT STEP  MISSING
    mobile  ada        hired 2027-01-05
    """
  expect_report(no_after_hire(dated: "2027-01-06"), 0, printed)
}

test "closing a job ends its offer, and starts no waiting period" with scenarios {
  printed = """
    JOB      CANDIDATE  STAGE                  HELD UP BY  NEXT STEP             MISSING
    backend  ada        onsite                 bob         interview for coding  coding (2)
    support  ada        job closed 2027-01-05

    Refused
      line 5: the job closed on 2027-01-05
    """
  expect_report(accepting_after(closing_line("support")), 1, printed)
}

test "a rejection ends an offer, and starts a waiting period" with scenarios {
  wait = "was rejected for support on 2027-01-05, and has to wait until 2027-02-04"
  printed = """
    JOB      CANDIDATE  STAGE                HELD UP BY  NEXT STEP  MISSING
    support  ada        rejected 2027-01-05

    Waiting periods
      ada {wait}

    Refused
      line 5: the candidate has no open application for this job
      line 6: the candidate {wait}
    """
  expect_report(accepting_after(change_line("reject", "ada", "support")), 1, printed)
}

test "an id in capitals is the same id, and a hire can't be withdrawn" with scenarios {
  entries = offer_from_support() + [
    scorecard_line("ada", "support", "S1 teamwork bob no", on: "2027-01-04"),
    change_line("accept", "ada", "support"),
    change_line("withdraw", "ada", "support", on: "2027-01-06"),
  ]
  printed = """
    JOB      CANDIDATE  STAGE             HELD UP BY  NEXT STEP  MISSING
    support  ada        hired 2027-01-05

    Refused
      line 4: scorecard s1 has been filed already
      line 6: the candidate has no open application for this job
    """
  expect_report(entries, 1, printed)
}
