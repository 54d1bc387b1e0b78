// Says where every application stands on a given day. `report` asks a pipeline, and `replay`, which
// is in replay.stet, plays a log first.

pub module

part replay, replay_proofs, replay_specs, standing_specs

import time { Date }
import ./candidates { Application, Candidate, Status }
import ./evidence { Assessment, Dossier, Scorecard }
import ./jobs { Job, Staff }
import ./log { Change, Line }
import ./names { Name }
import ./panels { Away, Panels, Seat }
import ./pipeline { DuplicateJob, Pipeline }
import ./progress { Step }
import ./refusals { Refusal, Wait }

pub data Standing {
  job: Name,
  candidate: Name,
  applied: Date,
  status: Status,
  since: Date,
  next: Step?,               // This is none once the application has ended.
  skills: List<Assessment>,  // One for each of the job's skills, while it's in progress.

  // While it's ready for offer or offered, the noes that were filed under its job and that none of
  // its debriefs has seen, in the order that they were recorded. They needn't count.
  unseen_noes: List<Scorecard>,
}

pub data Waiting { candidate: Name, wait: Wait }

pub data Report {
  date: Date,
  standings: List<Standing>,  // In order of job, then candidate, then when they applied.
  waiting: List<Waiting>,     // In order of candidate.
  away: List<Away>,           // In order of interviewer.
}

fn standing_of(
  candidate: Candidate,
  application: Application,
  staff: Staff,
  panels: Panels,
  today: Date,
) -> Standing {
  claim result.shows(candidate, application, staff, panels, today)
  claim result.shows_only(candidate.dossier.scorecards)
  claim if candidate.dossier.scorecards.all_distinct(card => card.id) { result.counts_each_once() }
  claim (result.next is not none) == result.status.is_open
  claim result.hears(candidate.dossier.scorecards, application.job, panels, today)
  claim if application.status != :in_progress or not staff.includes(candidate.dossier.candidate) {
    result.is_impartial()
  }

  claim result.asks_only_available(panels, today)

  prove if candidate.dossier.scorecards.all_distinct(card => card.id) {
    every card in candidate.dossier.scorecards {
      every other in candidate.dossier.scorecards { card.id != other.id or card == other }
    }
  }

  job = application.job
  skills: List<Assessment> = if application.status == :in_progress {
    candidate.dossier.assess_job(job, panels, today)
  } else {
    []
  }

  next = candidate.next_step(application, staff, panels, today)
  unseen_noes: List<Scorecard> = if next?.action is some(:make_offer | :answer_offer) {
    candidate.unseen_noes(application)
  } else {
    []
  }

  Standing {
    job: job.id,
    candidate: candidate.dossier.candidate,
    applied: application.applied,
    status: application.status,
    since: application.since,
    next,
    skills,
    unseen_noes,
  }
}

// Fails for a day before the pipeline's latest entry. To look back, use `replay`.
pub fn report(hiring: Pipeline, today: Date) -> Report fails Refusal {
  claim fails == (hiring.latest is some(latest) and today < latest)

  // Every application is listed, once, and nothing else is.
  claim if succeeds {
    every _, candidate in hiring.candidates {
      every application in candidate.applications {
        hiring.staff(application.job.id) is some(staff) and any row in result.standings {
          row.shows(candidate, application, staff, hiring.panels, today)
        }
      }
    }
  }

  claim if succeeds {
    every row in result.standings {
      any _, candidate in hiring.candidates {
        any application in candidate.applications {
          hiring.staff(application.job.id) is some(staff)
            and row.shows(candidate, application, staff, hiring.panels, today)
        }
      }
    }
  }

  claim if succeeds {
    result.standings.size == hiring.candidates.values().sum(each => each.applications.size)
  }

  // A row shows only scorecards that were filed for its candidate, and counts none twice.
  claim if succeeds {
    every row in result.standings {
      row.shows_only(hiring.scorecards_of(row.candidate)) and row.counts_each_once()
    }
  }

  // A row leaves out no eligible interviewer who has a current scorecard for its candidate.
  claim if succeeds {
    every row in result.standings {
      hiring.job(row.job) is some(job)
        and row.hears(hiring.scorecards_of(row.candidate), job, hiring.panels, today)
    }
  }

  // Whoever is listed with an offer had evidence of each of that job's skills when it was made.
  claim if succeeds {
    every row in result.standings {
      if row.status == :offered {
        hiring.job(row.job) is some(job)
          and hiring.candidates.get(row.candidate) is some(candidate)
          and candidate.dossier.covers(job, hiring.panels, row.since)
      }
    }
  }

  // Those who are listed as waiting are just those who would be refused for it.
  claim if succeeds {
    every each in result.waiting {
      hiring.candidates.get(each.candidate) is some(candidate)
        and candidate.is_waiting(today)
        and candidate.wait(today) == each.wait
    }
  }

  claim if succeeds {
    every name, candidate in hiring.candidates {
      if candidate.is_waiting(today) {
        any each in result.waiting { each.candidate == name }
      }
    }
  }

  // Every open application that's listed has a next step, and so somebody who has to take it.
  claim if succeeds {
    every standing in result.standings { (standing.next is not none) == standing.status.is_open }
  }

  // Nobody is named to hold their own debrief, find their own interviewer or make their own offer.
  claim if succeeds {
    every row in result.standings { row.is_impartial() }
  }

  // Nobody is asked for an interview while they're away or off that panel.
  claim if succeeds {
    every row in result.standings { row.asks_only_available(hiring.panels, today) }
  }

  // Just those who are away are listed, each with the first day on which they aren't.
  claim if succeeds {
    every each in result.away {
      today < each.back and every day: Date {
        hiring.panels.is_away(each.interviewer, day) == (day < each.back)
      }
    }
  }

  claim if succeeds {
    every person: Name {
      if hiring.panels.is_away(person, today) {
        any each in result.away { each.interviewer == person }
      }
    }
  }

  if hiring.latest is some(latest) and today < latest { fail Refusal.out_of_order(latest) }
  var standings = List<Standing>(), waiting = List<Waiting>()
  for name, candidate in hiring.candidates {
    invariant every each in waiting {
      hiring.candidates.get(each.candidate) is some(other)
        and other.is_waiting(today)
        and other.wait(today) == each.wait
    }

    for application in candidate.applications {
      staff = hiring.staff(application.job.id) else panic("an application's job exists")
      standings.push(standing_of(candidate, application, staff, hiring.panels, today))
    }

    if candidate.wait(today) is some(wait) { waiting.push(Waiting { candidate: name, wait }) }
  }

  standings.sort_with((a, b) => if a.job == b.job {
    a.candidate < b.candidate
  } else {
    a.job < b.job
  })

  waiting.sort_with((a, b) => a.candidate < b.candidate)
  Report { date: today, standings, waiting, away: hiring.panels.away(today) }
}
