// Which scorecards are kept, and how to correct one that's refused.
import server/scenarios
import ./lines { change_line, closing_line, scorecard_line }
import ./runs { expect_report }
import ./samples { with_sales }

// Dee's no is logged as "de".
fn misspelled_no() -> List<Text> {
  [
    change_line("apply", "ada", "mobile"),
    scorecard_line("ada", "mobile", "s1 coding cy yes"),
    scorecard_line("ada", "mobile", "s2 design dee yes"),
    scorecard_line("ada", "mobile", "s3 coding de no"),
  ]
}

// Bob's yes is logged as "rob", with the id s1, and corrected under this id. Then ada is hired.
fn hire_after_correction(id: Str) -> List<Text> {
  [
    change_line("apply", "ada", "support", on: "2027-01-04"),
    scorecard_line("ada", "support", "s1 teamwork rob yes", on: "2027-01-04"),
    scorecard_line("ada", "support", "{id} teamwork bob yes", on: "2027-01-04"),
    change_line("offer", "ada", "support"),
    change_line("accept", "ada", "support"),
  ]
}

test "a no from a misspelled interviewer is refused, and changes nothing" with scenarios {
  printed = """
    JOB     CANDIDATE  STAGE            HELD UP BY  NEXT STEP       MISSING
    mobile  ada        ready for offer  raj         make the offer

    Refused
      line 4: no job has de on its panel for coding

    ada for mobile
      coding: yes from cy on 2027-01-05 (s1)
      design: yes from dee on 2027-01-05 (s2)
    """
  expect_report(misspelled_no(), 1, printed, "--scorecards")
}

test "a corrected scorecard can have the refused one's id, and holds up the offer" with scenarios {
  entries = misspelled_no()
    + [scorecard_line("ada", "mobile", "s3 coding dee no"), change_line("offer", "ada", "mobile")]
  printed = """
    JOB     CANDIDATE  STAGE  HELD UP BY  NEXT STEP                            MISSING
    mobile  ada        panel  max         find another interviewer for coding  coding (split)

    Refused
      line 4: no job has de on its panel for coding
      line 6: max has yet to find another interviewer for coding
    """
  expect_report(entries, 1, printed)
}

test "a correction under the same id supports a hire while no job lists the typo" with scenarios {
  printed = """
    JOB      CANDIDATE  STAGE             HELD UP BY  NEXT STEP  MISSING
    support  ada        hired 2027-01-05

    Refused
      line 2: no job has rob on its panel for teamwork
    """
  expect_report(hire_after_correction("s1"), 1, printed)
}

test "a new job that lists the typo undoes a correction under the same id" with scenarios {
  printed = """
    JOB      CANDIDATE  STAGE  HELD UP BY  NEXT STEP               MISSING
    support  ada        chat   bob         interview for teamwork  teamwork (1)

    Refused
      line 3: scorecard s1 has been filed already
      line 4: bob has yet to interview for teamwork
      line 5: the candidate has no offer for this job
    """
  expect_report(hire_after_correction("s1"), 1, printed, all_jobs: with_sales(["rob"]))
}

test "a correction under a new id outlasts a new job that lists the typo" with scenarios {
  printed = """
    JOB      CANDIDATE  STAGE             HELD UP BY  NEXT STEP  MISSING
    support  ada        hired 2027-01-05
    """
  expect_report(hire_after_correction("s2"), 0, printed, all_jobs: with_sales(["rob"]))
}

test "a scorecard is refused if its interviewer is only on other skills' panels" with scenarios {
  entries = [
    change_line("apply", "ada", "mobile"),
    scorecard_line("ada", "mobile", "s1 design cy no"),
  ]
  printed = """
    JOB     CANDIDATE  STAGE  HELD UP BY  NEXT STEP             MISSING
    mobile  ada        panel  cy          interview for coding  coding (1), design (1)

    Refused
      line 2: no job has cy on its panel for design
    """
  expect_report(entries, 1, printed)
}

test "a scorecard from somebody on another job's panel is kept for that job" with scenarios {
  entries = [
    change_line("apply", "ada", "mobile"),
    scorecard_line("ada", "mobile", "s1 coding bob yes"),
    change_line("apply", "ada", "backend"),
  ]
  printed = """
    JOB      CANDIDATE  STAGE   HELD UP BY  NEXT STEP               MISSING
    backend  ada        screen  ann         interview for teamwork  teamwork (1), coding (1)
    mobile   ada        panel   cy          interview for coding    coding (1), design (1)
    """
  expect_report(entries, 0, printed)
}

test "a scorecard from somebody on a closed job's panel isn't refused" with scenarios {
  entries = [
    closing_line("backend"),
    change_line("apply", "ada", "mobile"),
    scorecard_line("ada", "mobile", "s1 coding bob yes"),
  ]
  printed = """
    JOB     CANDIDATE  STAGE  HELD UP BY  NEXT STEP             MISSING
    mobile  ada        panel  cy          interview for coding  coding (1), design (1)
    """
  expect_report(entries, 0, printed)
}
