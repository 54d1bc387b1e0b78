// Who may apply for a job, and how their names are matched and shown.
import server/scenarios
import ./lines { change_line, debrief_line, scorecard_line }
import ./runs { expect_report }

test "a manager can't apply for their own job, and so can't pass themselves" with scenarios {
  entries = [
    change_line("apply", "sam", "support"),
    scorecard_line("sam", "support", "s1 teamwork bob no"),
    debrief_line("sam", "support", "chat"),
    change_line("offer", "sam", "support"),
  ]
  printed = """
    No applications.

    Refused
      line 1: the candidate is this job's manager
      line 2: the candidate never applied for this job
      line 3: the candidate has no open application for this job
      line 4: the candidate has no open application for this job
    """
  expect_report(entries, 1, printed)
}

test "a recruiter or manager is refused for their own job, and for no other" with scenarios {
  entries = [
    change_line("apply", " RAJ ", "mobile"),
    change_line("apply", "raj", "backend"),
    change_line("apply", "max", "support"),
  ]
  printed = """
    JOB      CANDIDATE  STAGE   HELD UP BY  NEXT STEP               MISSING
    backend  raj        screen  ann         interview for teamwork  teamwork (1), coding (2)
    support  max        chat    bob         interview for teamwork  teamwork (1)

    Refused
      line 1: the candidate is this job's recruiter
    """
  expect_report(entries, 1, printed)
}

test "a panel member may apply, and their own scorecard is kept but doesn't count" with scenarios {
  entries = [
    change_line("apply", "cy", "mobile"),
    scorecard_line("cy", "mobile", "s1 coding cy yes"),
  ]
  printed = """
    JOB     CANDIDATE  STAGE  HELD UP BY  NEXT STEP             MISSING
    mobile  cy         panel  dee         interview for coding  coding (1), design (1)

    cy for mobile
      coding: yes from cy on 2027-01-05 (s1) doesn't count, as the interviewer isn't eligible
      coding: needs 1 more scorecard; ask dee
      design: needs 1 more scorecard; ask dee
    """
  expect_report(entries, 0, printed, "--scorecards")
}

test "somebody who was hired can't apply for that job again, but can for another" with scenarios {
  entries = [
    change_line("apply", "ada", "mobile", on: "2027-01-04"),
    change_line("apply", "ada", "support", on: "2027-01-04"),
    scorecard_line("ada", "support", "s1 teamwork bob yes", on: "2027-01-04"),
    change_line("offer", "ada", "support", on: "2027-01-04"),
    change_line("accept", "ada", "support", on: "2027-01-04"),
    change_line("apply", "ada", "support"),
    change_line("offer", "ada", "support"),
    change_line("accept", "ada", "support"),
    change_line("apply", "ada", "mobile"),
  ]
  printed = """
    JOB      CANDIDATE  STAGE                        HELD UP BY  NEXT STEP             MISSING
    mobile   ada        took another job 2027-01-04
    mobile   ada        panel                        cy          interview for coding  coding (1), design (1)
    support  ada        hired 2027-01-04

    Refused
      line 6: the candidate was hired for this job on 2027-01-04
      line 7: the candidate has no open application for this job
      line 8: the candidate has no open application for this job
    """
  expect_report(entries, 1, printed)
}

test "a curly apostrophe doesn't get around a waiting period, and is shown plain" with scenarios {
  entries = [
    change_line("apply", "O'Neil", "support", on: "2027-01-04"),
    change_line("reject", "O'Neil", "support", on: "2027-01-04"),
    change_line("apply", "O\u{2019}Neil", "mobile"),
    change_line("apply", "O\u{2018}Neil", "mobile"),
    change_line("apply", "O\u{2bc}Neil", "mobile"),
    change_line("apply", "ONeil", "mobile"),
    change_line("apply", "D\u{2019}Arcy", "mobile"),
  ]
  wait = "was rejected for support on 2027-01-04, and has to wait until 2027-02-03"
  printed = """
    JOB      CANDIDATE  STAGE                HELD UP BY  NEXT STEP             MISSING
    mobile   d'arcy     panel                cy          interview for coding  coding (1), design (1)
    mobile   oneil      panel                cy          interview for coding  coding (1), design (1)
    support  o'neil     rejected 2027-01-04

    Waiting periods
      o'neil {wait}

    Refused
      line 3: the candidate {wait}
      line 4: the candidate {wait}
      line 5: the candidate {wait}
    """
  expect_report(entries, 1, printed)
}

test "a Greek name is shown with its final sigmas, and ß is shown as ss" with scenarios {
  people = [
    "Νίκος Παππάς", "ΝΊΚΟΣ ΠΑΠΠΆΣ", "νίκοσ παππάσ", "Σ. Κώστας-Λέκκας", "Jan Weiß", "JAN WEISS",
  ]
  printed = """
    JOB      CANDIDATE         STAGE  HELD UP BY  NEXT STEP               MISSING
    support  jan weiss         chat   bob         interview for teamwork  teamwork (1)
    support  νίκος παππάς      chat   bob         interview for teamwork  teamwork (1)
    support  σ. κώστας-λέκκας  chat   bob         interview for teamwork  teamwork (1)

    Refused
      line 2: the candidate already has an open application for this job
      line 3: the candidate already has an open application for this job
      line 6: the candidate already has an open application for this job
    """
  expect_report(
    people.map(person => change_line("apply", person, "support", on: "2027-01-04")),
    1,
    printed,
  )
}
