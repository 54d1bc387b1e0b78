// The report's list of noes that no debrief has seen.
import server/scenarios
import ./lines { change_line, debrief_line, departure_line, scorecard_line, seating_line }
import ./runs { expect_report }
import ./samples { offer_from_mobile, with_sales }

// Bob departed, and came back only to support, so he isn't on the panel for sales.
fn no_from_returner() -> List<Text> {
  [
    departure_line("bob", on: "2026-03-01"),
    seating_line("join", "bob", "support", "teamwork", on: "2026-09-01"),
    change_line("apply", "ada", "sales", on: "2027-01-04"),
    scorecard_line("ada", "sales", "s1 teamwork ann yes", on: "2027-01-04"),
    scorecard_line("ada", "sales", "s2 teamwork bob no", on: "2027-01-04"),
    change_line("offer", "ada", "sales"),
  ]
}

fn no_after_offer() -> List<Text> {
  offer_from_mobile()
    + [scorecard_line("ada", "mobile", "s3 coding dee no", interviewed: "2027-01-04")]
}

fn debriefed_no() -> List<Text> {
  [
    change_line("apply", "ada", "support", on: "2027-01-04"),
    scorecard_line("ada", "support", "s1 teamwork bob no", on: "2027-01-04"),
    debrief_line("ada", "support", "chat"),
    change_line("offer", "ada", "support"),
  ]
}

test "an ineligible no is listed once the application is ready for offer" with scenarios {
  printed = """
    JOB    CANDIDATE  STAGE            HELD UP BY  NEXT STEP       MISSING
    sales  ada        ready for offer  raj         make the offer

    Noes that no debrief has seen
      ada for sales, teamwork: no from bob on 2027-01-04 (s2)
    """
  later = ", without 1 later entry"
  expect_report(
    no_from_returner(),
    0,
    printed,
    on: "2027-01-04",
    later: later,
    all_jobs: with_sales(["ann", "bob"]),
  )
}

test "an ineligible no doesn't stop an offer, and is listed beside it" with scenarios {
  printed = """
    JOB    CANDIDATE  STAGE               HELD UP BY  NEXT STEP         MISSING
    sales  ada        offered 2027-01-05  ada         answer the offer

    Noes that no debrief has seen
      ada for sales, teamwork: no from bob on 2027-01-04 (s2)
    """
  expect_report(no_from_returner(), 0, printed, all_jobs: with_sales(["ann", "bob"]))
}

test "a no counts, and isn't listed, if somebody who came back has joined the panel"
    with scenarios {
  entries =
    no_from_returner() + [seating_line("join", "bob", "sales", "teamwork", on: "2027-01-03")]
  printed = """
    JOB    CANDIDATE  STAGE  HELD UP BY  NEXT STEP                              MISSING
    sales  ada        chat   max         find another interviewer for teamwork  teamwork (split)

    Refused
      line 6: max has yet to find another interviewer for teamwork
    """
  expect_report(entries, 1, printed, all_jobs: with_sales(["ann", "bob"]))
}

test "a tie ends when its no expires, and the no is listed beside the offer" with scenarios {
  entries = [
    change_line("apply", "ada", "mobile", on: "2026-12-06"),
    scorecard_line("ada", "mobile", "s1 coding cy no", on: "2026-12-06"),
    scorecard_line("ada", "mobile", "s2 coding dee yes", on: "2026-12-07"),
    scorecard_line("ada", "mobile", "s3 design dee yes", on: "2026-12-07"),
    change_line("offer", "ada", "mobile"),
    change_line("offer", "ada", "mobile", on: "2027-01-06"),
  ]
  printed = """
    JOB     CANDIDATE  STAGE               HELD UP BY  NEXT STEP         MISSING
    mobile  ada        offered 2027-01-06  ada         answer the offer

    Noes that no debrief has seen
      ada for mobile, coding: no from cy on 2026-12-06 (s1)

    Refused
      line 5: max has yet to find another interviewer for coding
    """
  expect_report(entries, 1, printed)
}

test "a no that's filed after the offer is listed, with or without --scorecards" with scenarios {
  printed = """
    JOB     CANDIDATE  STAGE               HELD UP BY  NEXT STEP         MISSING
    mobile  ada        offered 2027-01-05  ada         answer the offer

    Noes that no debrief has seen
      ada for mobile, coding: no from dee on 2027-01-04 (s3)
    """
  expect_report(no_after_offer(), 0, printed, each("", "--scorecards"))
}

test "a no that's filed under another job after the offer isn't listed" with scenarios {
  entries = offer_from_mobile()
    + [change_line("apply", "ada", "backend"), scorecard_line("ada", "backend", "s3 coding cy no")]
  printed = """
    JOB      CANDIDATE  STAGE               HELD UP BY  NEXT STEP               MISSING
    backend  ada        screen              ann         interview for teamwork  teamwork (1), coding (1)
    mobile   ada        offered 2027-01-05  ada         answer the offer
    """
  expect_report(entries, 0, printed)
}

test "a no isn't listed once the offer is accepted" with scenarios {
  printed = """
    JOB     CANDIDATE  STAGE             HELD UP BY  NEXT STEP  MISSING
    mobile  ada        hired 2027-01-06
    """
  expect_report(
    no_after_offer() + [change_line("accept", "ada", "mobile", on: "2027-01-06")],
    0,
    printed,
  )
}

test "a no that a debrief has seen isn't listed, even after it expires" with scenarios {
  printed = """
    JOB      CANDIDATE  STAGE               HELD UP BY  NEXT STEP         MISSING
    support  ada        offered 2027-01-05  ada         answer the offer
    """
  expect_report(debriefed_no(), 0, printed, on: each("2027-01-06", "2027-03-01"))
}

test "a no isn't listed while its debrief is still due" with scenarios {
  printed = """
    JOB      CANDIDATE  STAGE  HELD UP BY  NEXT STEP         MISSING
    support  ada        chat   sam         hold the debrief
    """
  expect_report(debriefed_no(), 0, printed, on: "2027-01-04", later: ", without 2 later entries")
}

test "noes are listed by row and then as they were played, but not if refused" with scenarios {
  entries = [
    change_line("apply", "ben", "support", on: "2027-01-04"),
    scorecard_line("ben", "support", "s1 teamwork ann no", on: "2027-01-04"),
    scorecard_line("ben", "support", "s2 teamwork bob yes", on: "2027-01-04"),
    change_line("apply", "ada", "support", on: "2027-01-04"),
    scorecard_line("ada", "support", "s3 teamwork bob yes", on: "2027-01-04"),
    scorecard_line("ada", "support", "s4 teamwork ann no", on: "2027-01-04"),
    scorecard_line(
      "ada",
      "support",
      "s5 teamwork bob no",
      on: "2027-01-04",
      interviewed: "2026-01-04",
    ),
    scorecard_line("ada", "support", "s6 teamwork bobb no", on: "2027-01-04"),
    change_line("apply", "eve", "support", on: "2027-01-04"),
    scorecard_line("eve", "support", "s7 teamwork ann no", on: "2027-01-04"),
  ]
  printed = """
    JOB      CANDIDATE  STAGE            HELD UP BY  NEXT STEP               MISSING
    support  ada        ready for offer  raj         make the offer
    support  ben        ready for offer  raj         make the offer
    support  eve        chat             bob         interview for teamwork  teamwork (1)

    Noes that no debrief has seen
      ada for support, teamwork: no from ann on 2027-01-04 (s4)
      ada for support, teamwork: no from bob on 2026-01-04 (s5)
      ben for support, teamwork: no from ann on 2027-01-04 (s1)

    Refused
      line 8: no job has bobb on its panel for teamwork
    """
  expect_report(entries, 1, printed)
}

test "an earlier application's no is listed despite its debrief, but not another job's"
    with scenarios {
  entries = [
    change_line("apply", "ada", "support", on: "2026-11-02"),
    scorecard_line("ada", "support", "s1 teamwork bob no", on: "2026-11-02"),
    debrief_line("ada", "support", "chat", on: "2026-11-02"),
    change_line("withdraw", "ada", "support", on: "2026-11-02"),
    change_line("apply", "ada", "backend", on: "2027-01-04"),
    scorecard_line("ada", "backend", "s2 teamwork ann no", on: "2027-01-04"),
    change_line("apply", "ada", "support", on: "2027-01-04"),
    scorecard_line("ada", "support", "s3 teamwork bob yes", on: "2027-01-04"),
  ]
  printed = """
    JOB      CANDIDATE  STAGE                HELD UP BY  NEXT STEP                              MISSING
    backend  ada        screen               mona        find another interviewer for teamwork  teamwork (split), coding (2)
    support  ada        withdrew 2026-11-02
    support  ada        ready for offer      raj         make the offer

    Noes that no debrief has seen
      ada for support, teamwork: no from bob on 2026-11-02 (s1)
    """
  expect_report(entries, 0, printed)
}
