// Which scorecards are kept, and how to correct one that's refused.
import server/scenarios
import ./lines { change_line, closing_line, scorecard_line }
import ./runs { expect_report }

// Dee's no is logged as "de".
fn misspelled_no() -> List<Text> {
  [
    change_line("apply", "ada", "mobile"),
    scorecard_line("ada", "mobile", "s1 coding cy yes"),
    scorecard_line("ada", "mobile", "s2 design dee yes"),
    scorecard_line("ada", "mobile", "s3 coding de no"),
  ]
}

test "a no from a misspelled interviewer is refused, and changes nothing" with scenarios {
  printed = """
    JOB     CANDIDATE  STAGE            HELD UP BY  NEXT STEP       MISSING
    mobile  ada        ready for offer  raj         make the offer

    Refused
      line 4: no job has de on its panel for coding

    ada for mobile
      coding: yes from cy on 2027-01-05 (s1)
      design: yes from dee on 2027-01-05 (s2)
    """
  expect_report(misspelled_no(), 1, printed, "--scorecards")
}

test "a corrected scorecard can have the refused one's id, and holds up the offer" with scenarios {
  entries = misspelled_no()
    + [scorecard_line("ada", "mobile", "s3 coding dee no"), change_line("offer", "ada", "mobile")]
  printed = """
    JOB     CANDIDATE  STAGE  HELD UP BY  NEXT STEP                            MISSING
    mobile  ada        panel  max         find another interviewer for coding  coding (split)

    Refused
      line 4: no job has de on its panel for coding
      line 6: max has yet to find another interviewer for coding
    """
  expect_report(entries, 1, printed)
}

test "a scorecard is refused if its interviewer is only on other skills' panels" with scenarios {
  entries = [
    change_line("apply", "ada", "mobile"),
    scorecard_line("ada", "mobile", "s1 design cy no"),
  ]
  printed = """
    JOB     CANDIDATE  STAGE  HELD UP BY  NEXT STEP             MISSING
    mobile  ada        panel  cy          interview for coding  coding (1), design (1)

    Refused
      line 2: no job has cy on its panel for design
    """
  expect_report(entries, 1, printed)
}

test "a scorecard from somebody on another job's panel is kept for that job" with scenarios {
  entries = [
    change_line("apply", "ada", "mobile"),
    scorecard_line("ada", "mobile", "s1 coding bob yes"),
    change_line("apply", "ada", "backend"),
  ]
  printed = """
    JOB      CANDIDATE  STAGE   HELD UP BY  NEXT STEP               MISSING
    backend  ada        screen  ann         interview for teamwork  teamwork (1), coding (1)
    mobile   ada        panel   cy          interview for coding    coding (1), design (1)
    """
  expect_report(entries, 0, printed)
}

test "a scorecard from somebody on a closed job's panel isn't refused" with scenarios {
  entries = [
    closing_line("backend"),
    change_line("apply", "ada", "mobile"),
    scorecard_line("ada", "mobile", "s1 coding bob yes"),
  ]
  printed = """
    JOB     CANDIDATE  STAGE  HELD UP BY  NEXT STEP             MISSING
    mobile  ada        panel  cy          interview for coding  coding (1), design (1)
    """
  expect_report(entries, 0, printed)
}
