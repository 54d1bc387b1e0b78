// Interviewers who join a panel, leave it, depart or go away.
import server/scenarios
import ./lines {
  absence_line, change_line, closing_line, departure_line, scorecard_line, seating_line,
}
import ./runs { expect_report }

// Both members of mobile's coding panel have been heard, and they disagree.
fn tied_panel() -> List<Text> {
  [
    change_line("apply", "ada", "mobile", on: "2027-01-04"),
    scorecard_line("ada", "mobile", "s1 coding cy yes", on: "2027-01-04"),
    scorecard_line("ada", "mobile", "s2 coding dee no", on: "2027-01-04"),
    scorecard_line("ada", "mobile", "s3 design dee yes", on: "2027-01-04"),
  ]
}

fn interview_before_joining(joined: Str) -> List<Text> {
  [
    change_line("apply", "ada", "mobile", on: "2027-01-04"),
    scorecard_line("ada", "mobile", "s1 coding bob yes", on: "2027-01-04"),
    seating_line("join", "bob", "mobile", "coding", on: joined),
  ]
}

fn whole_panel_away() -> List<Text> {
  [
    change_line("apply", "ada", "mobile", on: "2027-01-04"),
    absence_line("cy", back: "2027-01-08", on: "2027-01-04"),
    absence_line("dee", back: "2027-01-07"),
  ]
}

test "somebody who joins a tied panel is asked to break the tie" with scenarios {
  entries = tied_panel() + [seating_line("join", "ann", "mobile", "coding")]
  printed = """
    JOB     CANDIDATE  STAGE  HELD UP BY  NEXT STEP                MISSING
    mobile  ada        panel  ann         break the tie on coding  coding (split)
    """
  expect_report(entries, 0, printed)
}

test "somebody who has joined a tied panel can break the tie" with scenarios {
  entries = tied_panel() + [
    seating_line("join", "ann", "mobile", "coding"),
    scorecard_line("ada", "mobile", "s4 coding ann yes", on: "2027-01-06"),
  ]
  printed = """
    JOB     CANDIDATE  STAGE  HELD UP BY  NEXT STEP         MISSING
    mobile  ada        panel  max         hold the debrief
    """
  expect_report(entries, 0, printed)
}

test "joining doesn't make an earlier day's interview count" with scenarios {
  printed = """
    JOB     CANDIDATE  STAGE  HELD UP BY  NEXT STEP             MISSING
    mobile  ada        panel  cy          interview for coding  coding (1), design (1)

    ada for mobile
      coding: yes from bob on 2027-01-04 (s1) doesn't count, as the interviewer isn't eligible
      coding: needs 1 more scorecard; ask cy or dee or bob
      design: needs 1 more scorecard; ask dee
    """
  expect_report(interview_before_joining("2027-01-05"), 0, printed, "--scorecards")
}

test "joining makes the same day's interview count" with scenarios {
  printed = """
    JOB     CANDIDATE  STAGE  HELD UP BY  NEXT STEP             MISSING
    mobile  ada        panel  dee         interview for design  design (1)

    ada for mobile
      coding: yes from bob on 2027-01-04 (s1)
      design: needs 1 more scorecard; ask dee
    """
  expect_report(interview_before_joining("2027-01-04"), 0, printed, "--scorecards")
}

test "a leaver's later yes doesn't replace their no for the job that they left" with scenarios {
  entries = [
    change_line("apply", "ada", "mobile", on: "2027-01-04"),
    change_line("apply", "ada", "backend", on: "2027-01-04"),
    scorecard_line("ada", "mobile", "s1 coding cy no", on: "2027-01-04"),
    seating_line("leave", "cy", "mobile", "coding", on: "2027-01-04"),
    scorecard_line("ada", "backend", "s2 coding cy yes"),
  ]
  printed = """
    JOB      CANDIDATE  STAGE   HELD UP BY  NEXT STEP               MISSING
    backend  ada        screen  ann         interview for teamwork  teamwork (1), coding (1)
    mobile   ada        panel   dee         interview for design    design (1)

    ada for backend
      teamwork: needs 1 more scorecard; ask ann or bob
      coding: yes from cy on 2027-01-05 (s2)
      coding: no from cy on 2027-01-04 (s1, from mobile) doesn't count, as the interviewer has a later one
      coding: needs 1 more scorecard; ask bob or ann

    ada for mobile
      coding: no from cy on 2027-01-04 (s1)
      coding: yes from cy on 2027-01-05 (s2, from backend) doesn't count, as the interviewer isn't eligible
      design: needs 1 more scorecard; ask dee
    """
  expect_report(entries, 0, printed, "--scorecards")
}

test "departing doesn't clear a tie" with scenarios {
  entries = tied_panel() + [departure_line("dee"), change_line("offer", "ada", "mobile")]
  printed = """
    JOB     CANDIDATE  STAGE  HELD UP BY  NEXT STEP                            MISSING
    mobile  ada        panel  max         find another interviewer for coding  coding (split)

    Refused
      line 6: max has yet to find another interviewer for coding

    ada for mobile
      coding: yes from cy on 2027-01-04 (s1)
      coding: no from dee on 2027-01-04 (s2)
      coding: needs a tie-breaker; everyone who is eligible has been heard
      design: yes from dee on 2027-01-04 (s3)
    """
  expect_report(entries, 1, printed, "--scorecards")
}

test "a scorecard counts if it's for the day of departing, and is refused after" with scenarios {
  entries = [
    change_line("apply", "ada", "support", on: "2027-01-02"),
    departure_line("bob", on: "2027-01-03"),
    scorecard_line(
      "ada",
      "support",
      "s1 teamwork bob yes",
      on: "2027-01-04",
      interviewed: "2027-01-03",
    ),
    change_line("offer", "ada", "support", on: "2027-01-04"),
    change_line("accept", "ada", "support", on: "2027-01-04"),
    change_line("apply", "ben", "support", on: "2027-01-04"),
    scorecard_line("ben", "support", "s2 teamwork bob yes", on: "2027-01-04"),
  ]
  printed = """
    JOB      CANDIDATE  STAGE             HELD UP BY  NEXT STEP                              MISSING
    support  ada        hired 2027-01-04
    support  ben        chat              sam         find another interviewer for teamwork  teamwork (1)

    Refused
      line 7: no job has bob on its panel for teamwork on 2027-01-04
    """
  expect_report(entries, 1, printed)
}

test "a tie whose whole panel has left says that nobody is on it" with scenarios {
  entries = tied_panel() + [departure_line("dee"), seating_line("leave", "cy", "mobile", "coding")]
  printed = """
    JOB     CANDIDATE  STAGE  HELD UP BY  NEXT STEP                            MISSING
    mobile  ada        panel  max         find another interviewer for coding  coding (split)

    ada for mobile
      coding: yes from cy on 2027-01-04 (s1)
      coding: no from dee on 2027-01-04 (s2)
      coding: needs a tie-breaker; nobody is on the panel
      design: yes from dee on 2027-01-04 (s3)
    """
  expect_report(entries, 0, printed, "--scorecards")
}

test "a panel isn't empty while the candidate is on it" with scenarios {
  printed = """
    JOB      CANDIDATE  STAGE  HELD UP BY  NEXT STEP                              MISSING
    support  bob        chat   sam         find another interviewer for teamwork  teamwork (1)

    bob for support
      teamwork: needs 1 more scorecard; everyone who is eligible has been heard
    """
  expect_report([change_line("apply", "bob", "support")], 0, printed, "--scorecards")
}

test "the manager has to find an interviewer while the whole panel is away" with scenarios {
  printed = """
    JOB     CANDIDATE  STAGE  HELD UP BY  NEXT STEP                            MISSING
    mobile  ada        panel  max         find another interviewer for coding  coding (1), design (1)

    Away
      cy is back on 2027-01-08
      dee is back on 2027-01-07

    ada for mobile
      coding: needs 1 more scorecard; everyone who is left to ask is away
      design: needs 1 more scorecard; everyone who is left to ask is away
    """
  expect_report(whole_panel_away(), 0, printed, "--scorecards")
}

test "somebody is asked on the day that they're back" with scenarios {
  printed = """
    JOB     CANDIDATE  STAGE  HELD UP BY  NEXT STEP             MISSING
    mobile  ada        panel  dee         interview for coding  coding (1), design (1)

    Away
      cy is back on 2027-01-08
    """
  expect_report(whole_panel_away(), 0, printed, on: "2027-01-07")
}

test "the list of those who are away is left out once everybody is back" with scenarios {
  printed = """
    JOB     CANDIDATE  STAGE  HELD UP BY  NEXT STEP             MISSING
    mobile  ada        panel  cy          interview for coding  coding (1), design (1)
    """
  expect_report(whole_panel_away(), 0, printed, on: "2027-01-08")
}

test "an absence can end early, and a scorecard from during one counts" with scenarios {
  entries = whole_panel_away() + [
    absence_line("cy", back: "2027-01-06", on: "2027-01-06"),
    scorecard_line("ada", "mobile", "s1 design dee yes", on: "2027-01-06"),
  ]
  printed = """
    JOB     CANDIDATE  STAGE  HELD UP BY  NEXT STEP             MISSING
    mobile  ada        panel  cy          interview for coding  coding (1)

    Away
      dee is back on 2027-01-07

    ada for mobile
      coding: needs 1 more scorecard; ask cy
      design: yes from dee on 2027-01-06 (s1)
    """
  expect_report(entries, 0, printed, "--scorecards")
}

test "each entry about an interviewer is refused with its reason" with scenarios {
  entries = [
    seating_line("join", " CY ", "mobile", "coding"),
    seating_line("leave", "cy", "mobile", "design"),
    seating_line("join", "cy", "mobile", "teamwork"),
    absence_line("de", back: "2027-01-08"),
    absence_line("dee", back: "2027-01-04"),
    closing_line("support"),
    seating_line("join", "ann", "support", "teamwork"),
    departure_line("dee"),
    departure_line("dee"),
  ]
  printed = """
    No applications.

    Refused
      line 1: cy is already on this job's panel for coding
      line 2: cy isn't on this job's panel for design
      line 3: the job has no skill called teamwork
      line 4: de isn't on any panel
      line 5: the absence ends before it begins
      line 7: the job closed on 2027-01-05
      line 9: dee isn't on any panel
    """
  expect_report(entries, 1, printed)
}
