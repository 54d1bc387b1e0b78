// Shorthand and sample jobs for the library's tests.
import time { Date }
import ./evidence { Scorecard, Verdict }
import ./jobs { Job, Quorum, Skill, Stage }
import ./log { Change, Closing, Entry, Filing }
import ./names { Name }
import ./panels { Panels }

pub fn name(text: Str) -> Name { Name.read(text) else panic("a test's names are valid") }

// Day 1 is 2027-01-01.
pub fn day(number: Int) -> Date {
  Date.of(2026, 12, 31)?.plus_days(number) else panic("a test's days are on the calendar")
}

fn skill(title: Str, panel: Str, scorecards: Quorum) -> Skill {
  Skill { name: name(title), panel: Set.of(panel.words().map(word => name(word))), scorecards }
}

// A screen, and then a panel of two that always ends in a debrief.
pub fn backend() -> Job {
  Job {
    id: name("backend"),
    recruiter: name("rita"),
    manager: name("mona"),
    fresh_days: 30,
    wait_days: 20,
    stages: [
      Stage { name: name("screen"), skills: [skill("teamwork", "ann bob", 1)] },
      Stage { name: name("onsite"), skills: [skill("coding", "ann bob cy", 2)], debrief: true },
    ],
  }
}

// One stage, which shares a skill and two interviewers with backend, and has shorter limits.
pub fn mobile() -> Job {
  Job {
    id: name("mobile"),
    recruiter: name("raj"),
    manager: name("max"),
    fresh_days: 10,
    wait_days: 5,
    stages: [
      Stage {
        name: name("panel"),
        skills: [skill("coding", "cy bob", 1), skill("design", "dee", 1)],
      },
    ],
  }
}

pub fn starting_panels() -> Panels { Panels.new([backend(), mobile()]) }

// A scorecard from an interview for backend.
pub fn card(skill_name: Str, interviewer: Str, on: Int, verdict: Verdict = :yes) -> Scorecard {
  Scorecard {
    id: name("{skill_name}-{interviewer}-{on}-{verdict}"),
    job: name("backend"),
    skill: name(skill_name),
    interviewer: name(interviewer),
    date: day(on),
    verdict,
  }
}

pub fn change(candidate: Str, job: Str, on: Int) -> Change {
  Change { date: day(on), job: name(job), candidate: name(candidate) }
}

pub fn closing(job: Str, on: Int) -> Entry { :close(Closing { date: day(on), job: name(job) }) }

pub fn filing(candidate: Str, scorecard: Scorecard, on: Int) -> Entry {
  Scorecard { id, job, skill: assessed, interviewer, date, verdict } = scorecard
  :scorecard(Filing {
    date: day(on),
    job,
    candidate: name(candidate),
    id,
    skill: assessed,
    interviewer,
    verdict,
    interviewed: date,
  })
}
