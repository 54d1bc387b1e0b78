// Says where every application stands on a given day.

pub module

import time { Date }
import ./candidates { Application, Candidate, Status }
import ./evidence { Assessment, Dossier, Scorecard }
import ./jobs { Job, Staff }
import ./log { Change, Line }
import ./names { Name }
import ./panels { Away, Panels, Seat }
import ./pipeline { DuplicateJob, Pipeline }
import ./progress { Step }
import ./refusals { Refusal, Wait }

pub data Standing {
  job: Name,
  candidate: Name,
  applied: Date,
  status: Status,
  since: Date,
  next: Step?,               // This is none once the application has ended.
  skills: List<Assessment>,  // One for each of the job's skills, while it's in progress.

  // While it's ready for offer or offered, the noes that were filed under its job and that none of
  // its debriefs has seen, in the order that they were recorded. They needn't count.
  unseen_noes: List<Scorecard>,
}

pub data Waiting { candidate: Name, wait: Wait }

pub data Report {
  date: Date,
  standings: List<Standing>,  // In order of job, then candidate, then when they applied.
  waiting: List<Waiting>,     // In order of candidate.
  away: List<Away>,           // In order of interviewer.
}

// A row that gives an application's job, candidate, status and dates, the step that's due, and the
// noes that its recruiter has to see.
pub spec fn Standing.shows(
  self,
  candidate: Candidate,
  application: Application,
  staff: Staff,
  panels: Panels,
  today: Date,
) -> Bool {
  @job == application.job.id
    and @candidate == candidate.dossier.candidate
    and @applied == application.applied
    and @status == application.status
    and @since == application.since
    and @next == candidate.next_step(application, staff, panels, today)
    and @lists_unseen_noes(candidate.dossier.scorecards, application.debriefed)
    and if @status == :in_progress {
      identical(@skills, candidate.dossier.assess_job(application.job, panels, today))
    } else {
      @skills.is_empty()
    }
}

// While the row's offer can be made or taken back, it lists just the noes that were filed under its
// job and that no debrief has seen. At any other time it lists none.
pub spec fn Standing.lists_unseen_noes(
  self,
  scorecards: [Scorecard],
  debriefed: Set<Name>,
) -> Bool {
  opaque
  if @status == :offered or @next?.action == :make_offer {
    every card: Scorecard {
      @unseen_noes.has(card)
        == (scorecards.has(card)
          and card.job == @job
          and card.verdict == :no
          and not debriefed.has(card.id))
    }
  } else {
    @unseen_noes.is_empty()
  }
}

// Every scorecard that the row shows is one of these, with nothing changed.
pub spec fn Standing.shows_only(self, scorecards: [Scorecard]) -> Bool {
  every skill in @skills {
    every card in skill.counted { scorecards.has(card) }
      and every each in skill.set_aside { scorecards.has(each.scorecard) }
  } and every card in @unseen_noes { scorecards.has(card) }
}

// While the application is in progress, the row passes over none of these scorecards' interviewers.
pub spec fn Standing.hears(
  self,
  scorecards: [Scorecard],
  job: Job,
  panels: Panels,
  today: Date,
) -> Bool {
  @status != :in_progress or every card in scorecards {
    evidence.is_heard(card, @skills, @candidate, job, panels, today)
  }
}

// No scorecard's id counts twice in the row, for one skill or for two.
pub spec fn Standing.counts_each_once(self) -> Bool {
  every at, skill in @skills {
    skill.counted.all_distinct(card => card.id) and every earlier in 0..at {
      every card in skill.counted {
        every other in @skills[earlier].counted { card.id != other.id }
      }
    }
  }
}

// The only step that the row leaves to its own candidate is to answer an offer.
pub spec fn Standing.is_impartial(self) -> Bool {
  if @next is some(step) { step.holder != @candidate or step.action == :answer_offer } else { true }
}

// Whoever the row asks for an interview is on that panel now, and isn't away.
pub spec fn Standing.asks_only_available(self, panels: Panels, today: Date) -> Bool {
  every skill in @skills { skill.asks_only_available(@job, panels, today) }
    and if @next is some(step) and step.action is :interview(skill) | :break_tie(skill) {
      panels.is_available(Seat { job: @job, skill, interviewer: step.holder }, today)
    }
}

fn standing_of(
  candidate: Candidate,
  application: Application,
  staff: Staff,
  panels: Panels,
  today: Date,
) -> Standing {
  claim result.shows(candidate, application, staff, panels, today)
  claim result.shows_only(candidate.dossier.scorecards)
  claim if candidate.dossier.scorecards.all_distinct(card => card.id) { result.counts_each_once() }
  claim (result.next is not none) == result.status.is_open
  claim result.hears(candidate.dossier.scorecards, application.job, panels, today)
  claim if application.status != :in_progress or not staff.includes(candidate.dossier.candidate) {
    result.is_impartial()
  }

  claim result.asks_only_available(panels, today)

  prove if candidate.dossier.scorecards.all_distinct(card => card.id) {
    every card in candidate.dossier.scorecards {
      every other in candidate.dossier.scorecards { card.id != other.id or card == other }
    }
  }

  job = application.job
  skills: List<Assessment> = if application.status == :in_progress {
    candidate.dossier.assess_job(job, panels, today)
  } else {
    []
  }

  next = candidate.next_step(application, staff, panels, today)
  unseen_noes: List<Scorecard> = if next?.action is some(:make_offer | :answer_offer) {
    candidate.unseen_noes(application)
  } else {
    []
  }

  Standing {
    job: job.id,
    candidate: candidate.dossier.candidate,
    applied: application.applied,
    status: application.status,
    since: application.since,
    next,
    skills,
    unseen_noes,
  }
}

// Fails for a day before the pipeline's latest entry. To look back, use `replay`.
pub fn report(hiring: Pipeline, today: Date) -> Report fails Refusal {
  claim fails == (hiring.latest is some(latest) and today < latest)

  // Every application is listed, once, and nothing else is.
  claim if succeeds {
    every _, candidate in hiring.candidates {
      every application in candidate.applications {
        hiring.staff(application.job.id) is some(staff) and any row in result.standings {
          row.shows(candidate, application, staff, hiring.panels, today)
        }
      }
    }
  }

  claim if succeeds {
    every row in result.standings {
      any _, candidate in hiring.candidates {
        any application in candidate.applications {
          hiring.staff(application.job.id) is some(staff)
            and row.shows(candidate, application, staff, hiring.panels, today)
        }
      }
    }
  }

  claim if succeeds {
    result.standings.size == hiring.candidates.values().sum(each => each.applications.size)
  }

  // A row shows only scorecards that were filed for its candidate, and counts none twice.
  claim if succeeds {
    every row in result.standings {
      row.shows_only(hiring.scorecards_of(row.candidate)) and row.counts_each_once()
    }
  }

  // A row leaves out no eligible interviewer who has a current scorecard for its candidate.
  claim if succeeds {
    every row in result.standings {
      hiring.job(row.job) is some(job)
        and row.hears(hiring.scorecards_of(row.candidate), job, hiring.panels, today)
    }
  }

  // Whoever is listed with an offer had evidence of each of that job's skills when it was made.
  claim if succeeds {
    every row in result.standings {
      if row.status == :offered {
        hiring.job(row.job) is some(job)
          and hiring.candidates.get(row.candidate) is some(candidate)
          and candidate.dossier.covers(job, hiring.panels, row.since)
      }
    }
  }

  // Those who are listed as waiting are just those who would be refused for it.
  claim if succeeds {
    every each in result.waiting {
      hiring.candidates.get(each.candidate) is some(candidate)
        and candidate.is_waiting(today)
        and candidate.wait(today) == each.wait
    }
  }

  claim if succeeds {
    every name, candidate in hiring.candidates {
      if candidate.is_waiting(today) {
        any each in result.waiting { each.candidate == name }
      }
    }
  }

  // Every open application that's listed has a next step, and so somebody who has to take it.
  claim if succeeds {
    every standing in result.standings { (standing.next is not none) == standing.status.is_open }
  }

  // Nobody is named to hold their own debrief, find their own interviewer or make their own offer.
  claim if succeeds {
    every row in result.standings { row.is_impartial() }
  }

  // Nobody is asked for an interview while they're away or off that panel.
  claim if succeeds {
    every row in result.standings { row.asks_only_available(hiring.panels, today) }
  }

  // Just those who are away are listed, each with the first day on which they aren't.
  claim if succeeds {
    every each in result.away {
      today < each.back and every day: Date {
        hiring.panels.is_away(each.interviewer, day) == (day < each.back)
      }
    }
  }

  claim if succeeds {
    every person: Name {
      if hiring.panels.is_away(person, today) {
        any each in result.away { each.interviewer == person }
      }
    }
  }

  if hiring.latest is some(latest) and today < latest { fail Refusal.out_of_order(latest) }
  var standings = List<Standing>(), waiting = List<Waiting>()
  for name, candidate in hiring.candidates {
    invariant every each in waiting {
      hiring.candidates.get(each.candidate) is some(other)
        and other.is_waiting(today)
        and other.wait(today) == each.wait
    }

    for application in candidate.applications {
      staff = hiring.staff(application.job.id) else panic("an application's job exists")
      standings.push(standing_of(candidate, application, staff, hiring.panels, today))
    }

    if candidate.wait(today) is some(wait) { waiting.push(Waiting { candidate: name, wait }) }
  }

  standings.sort_with((a, b) => if a.job == b.job {
    a.candidate < b.candidate
  } else {
    a.job < b.job
  })

  waiting.sort_with((a, b) => a.candidate < b.candidate)
  Report { date: today, standings, waiting, away: hiring.panels.away(today) }
}

pub data Refused { line: Line, refusal: Refusal }

pub data Replay {
  report: Report,
  refused: List<Refused>,
  later: Int,  // How many entries were left out for being dated after the report.
}

// A line of the log files this scorecard for this person, with this date and verdict.
pub spec fn is_logged(lines: [Line], person: Name, card: Scorecard) -> Bool {
  any line in lines {
    line.entry is :scorecard(filing) and filing.candidate == person and filing.is_source_of(card)
  }
}

// A line of the log rejects this person, and its job's waiting period is running.
pub spec fn is_recently_rejected(
  all_jobs: [Job],
  lines: [Line],
  person: Name,
  today: Date,
) -> Bool {
  any line in lines {
    line.entry is :reject(change)
      and change.candidate == person
      and change.date <= today
      and any job in all_jobs {
        job.id == change.job and time.days_between(change.date, today) < job.wait_days
      }
  }
}

pub spec fn is_refused(refused: [Refused], line: Line) -> Bool {
  any each in refused { each.line == line }
}

// The seat was listed, or joined by this day, and wasn't then vacated before it. This goes by dates
// alone, so it overlooks a seat that's vacated on the day that it was joined.
pub spec fn may_have_held(
  seat: Seat,
  day: Date,
  all_jobs: [Job],
  lines: [Line],
  refused: [Refused],
) -> Bool {
  (seat.is_listed(all_jobs) and every end in lines {
    if end.entry.vacates(seat) and end.entry.date() < day { is_refused(refused, end) }
  })
    or any start in lines {
      start.entry.fills(seat) and start.entry.date() <= day and every end in lines {
        if end.entry.vacates(seat) and start.entry.date() < end.entry.date() < day {
          is_refused(refused, end)
        }
      }
    }
}

// The seat was listed, or joined by this day, and no line vacates it from then to the day before.
pub spec fn must_have_held(
  seat: Seat,
  day: Date,
  all_jobs: [Job],
  lines: [Line],
  refused: [Refused],
) -> Bool {
  (seat.is_listed(all_jobs)
      and every end in lines { not (end.entry.vacates(seat) and end.entry.date() < day) })
    or any start in lines {
      start.entry.fills(seat)
        and start.entry.date() <= day
        and not is_refused(refused, start)
        and every end in lines {
          not (end.entry.vacates(seat) and start.entry.date() <= end.entry.date() < day)
        }
    }
}

// Up to today, these panels are as the jobs and the log say. With no entry that changes a panel,
// they're exactly as the jobs list them.
pub spec fn are_as_logged(
  panels: Panels,
  all_jobs: [Job],
  lines: [Line],
  refused: [Refused],
  today: Date,
) -> Bool {
  opaque
  every seat: Seat {
    every day: Date {
      if day <= today {
        if panels.was_held(seat, day) {
          may_have_held(seat, day, all_jobs, lines, refused)
        } else {
          not must_have_held(seat, day, all_jobs, lines, refused)
        }
      }
    }
  }
}

// The same, for every day, of the lines that have been played.
spec fn are_as_played(panels: Panels, all_jobs: [Job], played: [Line], refused: [Refused]) -> Bool {
  opaque
  every seat: Seat {
    every day: Date {
      if panels.was_held(seat, day) {
        may_have_held(seat, day, all_jobs, played, refused)
      } else {
        not must_have_held(seat, day, all_jobs, played, refused)
      }
    }
  }
}

proof fn panels_start(panels: Panels, all_jobs: [Job]) {
  require pipeline.are_as_listed(panels, all_jobs)
  claim are_as_played(panels, all_jobs, [], [])
}

proof fn panels_after_record(
  before: Pipeline,
  after: Pipeline,
  all_jobs: [Job],
  played: [Line],
  refused: [Refused],
  line: Line,
) {
  require are_as_played(before.panels, all_jobs, played, refused)
  require after.panels_follow(before, line.entry)
  require every each in played {
    is_refused(refused, each) or each.entry.date() <= line.entry.date()
  }

  claim are_as_played(after.panels, all_jobs, played + [line], refused)
}

proof fn panels_after_refusal(
  panels: Panels,
  all_jobs: [Job],
  played: [Line],
  refused: [Refused],
  added: Refused,
) {
  require are_as_played(panels, all_jobs, played, refused)
  claim are_as_played(panels, all_jobs, played + [added.line], refused + [added])
}

proof fn panels_at_end(
  panels: Panels,
  all_jobs: [Job],
  lines: [Line],
  due: [Line],
  refused: [Refused],
  today: Date,
) {
  require are_as_played(panels, all_jobs, due, refused)
  require every line in due { lines.has(line) }
  require every line in lines {
    if line.entry.date() <= today { due.has(line) }
  }

  claim are_as_logged(panels, all_jobs, lines, refused, today)
}

// For each of the job's skills, the log has a scorecard from an eligible interviewer that was
// current on this day.
pub spec fn is_covered(lines: [Line], person: Name, job: Job, panels: Panels, day: Date) -> Bool {
  opaque
  every stage in job.stages {
    every skill in stage.skills {
      any card: Scorecard {
        is_logged(lines, person, card)
          and evidence.is_evidence(card, person, job, skill, panels, day)
      }
    }
  }
}

proof fn log_covers(lines: [Line], dossier: Dossier, job: Job, panels: Panels, day: Date) {
  require dossier.covers(job, panels, day)
  require every card in dossier.scorecards { is_logged(lines, dossier.candidate, card) }
  claim is_covered(lines, dossier.candidate, job, panels, day)
}

// The row hears each of its candidate's scorecards in the log that's due and isn't refused.
pub spec fn Standing.hears_log(
  self,
  lines: [Line],
  refused: [Refused],
  job: Job,
  panels: Panels,
  today: Date,
) -> Bool {
  opaque
  every line in lines {
    if line.entry is :scorecard(filing)
        and filing.date <= today
        and filing.candidate == @candidate {
      is_refused(refused, line)
        or evidence.is_heard(filing.scorecard(), @skills, @candidate, job, panels, today)
    }
  }
}

// Some job may have had the interviewer on its panel for the skill on the day of the interview.
pub spec fn may_be_eligible(
  card: Scorecard,
  all_jobs: [Job],
  lines: [Line],
  refused: [Refused],
) -> Bool {
  opaque
  any job in all_jobs {
    may_have_held(
      Seat { job: job.id, skill: card.skill, interviewer: card.interviewer },
      card.date,
      all_jobs,
      lines,
      refused,
    )
  }
}

proof fn log_seats(
  card: Scorecard,
  panels: Panels,
  all_jobs: [Job],
  lines: [Line],
  refused: [Refused],
  today: Date,
) {
  require are_as_logged(panels, all_jobs, lines, refused, today), card.date <= today
  require panels.was_panelist(card.interviewer, card.skill, card.date)
  require every seat: Seat {
    if panels.was_held(seat, card.date) {
      any job in all_jobs { job.id == seat.job }
    }
  }

  claim may_be_eligible(card, all_jobs, lines, refused)
}

// The waiting period that this rejection starts is over.
pub spec fn has_served(all_jobs: [Job], rejection: Change, today: Date) -> Bool {
  any job in all_jobs {
    job.id == rejection.job and time.days_between(rejection.date, today) >= job.wait_days
  }
}

// Plays a log up to the end of a day. It goes in order of date, and within a day in the order of
// the lines, so that several recruiters' logs can be joined end to end.
pub fn replay(all_jobs: [Job], lines: [Line], today: Date) -> Replay fails DuplicateJob {
  // Only two jobs with one id make it fail.
  claim fails == any i in 0..all_jobs.size {
    any j in 0..i { all_jobs[i].id == all_jobs[j].id }
  }

  // Whoever is listed with an offer had evidence of every skill on the day that it was made.
  claim if succeeds {
    any panels: Panels {
      are_as_logged(panels, all_jobs, lines, result.refused, today)
        and every row in result.report.standings {
          if row.status == :offered {
            any job in all_jobs {
              job.id == row.job and is_covered(lines, row.candidate, job, panels, row.since)
            }
          }
        }
    }
  }

  // Every application in the log, up to that day, is either listed or refused.
  claim if succeeds {
    every line in lines {
      if line.entry is :apply(change) and change.date <= today {
        any each in result.refused { each.line == line } or any row in result.report.standings {
          row.job == change.job and row.candidate == change.candidate and row.applied == change.date
        }
      }
    }
  }

  // Every scorecard that's shown is as the log has it, and counts once for an application.
  claim if succeeds {
    every row in result.report.standings {
      row.counts_each_once() and every skill in row.skills {
        every card in skill.counted { is_logged(lines, row.candidate, card) }
          and every each in skill.set_aside { is_logged(lines, row.candidate, each.scorecard) }
      }
    }
  }

  claim if succeeds {
    every row in result.report.standings {
      every card in row.unseen_noes { is_logged(lines, row.candidate, card) }
    }
  }

  // Nobody waits unless the log rejects them, so nobody waits because a job closed.
  claim if succeeds {
    every each in result.report.waiting {
      is_recently_rejected(all_jobs, lines, each.candidate, today)
    }
  }

  // No rejection is lost. Unless it's refused, its candidate is listed until their wait is over.
  claim if succeeds {
    every line in lines {
      if line.entry is :reject(change) and change.date <= today {
        any each in result.refused { each.line == line }
          or has_served(all_jobs, change, today)
          or any each in result.report.waiting { each.candidate == change.candidate }
      }
    }
  }

  // No interviewer goes unheard, whatever their verdict and whichever job they gave it for.
  claim if succeeds {
    any panels: Panels {
      are_as_logged(panels, all_jobs, lines, result.refused, today)
        and every row in result.report.standings {
          if row.status == :in_progress {
            any job in all_jobs {
              job.id == row.job and row.hears_log(lines, result.refused, job, panels, today)
            }
          }
        }
    }
  }

  // No scorecard passes in silence when no job would listen to its interviewer.
  claim if succeeds {
    every line in lines {
      if line.entry is :scorecard(filing) and filing.date <= today {
        is_refused(result.refused, line)
          or may_be_eligible(filing.scorecard(), all_jobs, lines, result.refused)
      }
    }
  }

  // Nobody is named to hold their own debrief, find their own interviewer or make their own offer.
  claim if succeeds {
    every row in result.report.standings { row.is_impartial() }
  }

  var due = lines.filter(line => line.entry.date() <= today)
  due.sort_by_int(line => line.entry.date().day_number())

  var hiring = Pipeline.new(all_jobs), refused = List<Refused>()
  prove every line in due { lines.has(line) and line.entry.date() <= today }
  prove every line in lines {
    if line.entry.date() <= today { due.has(line) }
  }

  proof panels_start(hiring.panels, all_jobs)
  for at, line in due {
    invariant every played in due[..at] {
      if played.entry is :apply(change) {
        any each in refused { each.line == played }
          or any application in hiring.applications_of(change.candidate) {
            application.job.id == change.job and application.applied == change.date
          }
      }
    }

    invariant every played in due[..at] {
      if played.entry is :reject(change) {
        any each in refused { each.line == played }
          or has_served(all_jobs, change, today)
          or hiring.is_waiting(change.candidate, today)
      }
    }

    invariant every played in due[..at] {
      if played.entry is :scorecard(filing) {
        any each in refused { each.line == played }
          or hiring.scorecards_of(filing.candidate).has(filing.scorecard())
      }
    }

    invariant every seat: Seat {
      every day: Date {
        if hiring.panels.was_held(seat, day) { hiring.job(seat.job) is not none }
      }
    }

    invariant are_as_played(hiring.panels, all_jobs, due[..at], refused)
    invariant every played in due[..at] {
      is_refused(refused, played) or hiring.has_reached(played.entry.date())
    }

    invariant every id: Name {
      if hiring.job(id) is some(kept) {
        any job in all_jobs { job.id == id and identical(kept, Frozen.of(job)) }
      }
    }

    invariant every person: Name {
      every card in hiring.scorecards_of(person) { is_logged(lines, person, card) }
    }

    invariant every person: Name {
      if hiring.is_waiting(person, today) { is_recently_rejected(all_jobs, lines, person, today) }
    }

    spec before = hiring
    prove identical(due[..at + 1], due[..at] + [line])
    hiring.record(line.entry) catch refusal {
      proof panels_after_refusal(hiring.panels, all_jobs, due[..at], refused, Refused {
        line,
        refusal,
      })

      refused.push(Refused { line, refusal })
      continue
    }

    proof panels_after_record(before, hiring, all_jobs, due[..at], refused, line)
  }

  proof panels_at_end(hiring.panels, all_jobs, lines, due, refused, today)

  current = report(hiring, today) catch _ { panic("no later entry was recorded") }
  prove every row in current.standings {
    if row.status == :offered {
      hiring.job(row.job) is some(job)
        and is_covered(lines, row.candidate, job, hiring.panels, row.since)
    }
  } by {
    if hiring.job(row.job) is some(job)
        and hiring.candidates.get(row.candidate) is some(candidate) {
      log_covers(lines, candidate.dossier, job, hiring.panels, row.since)
    }
  }

  prove every row in current.standings {
    if row.status == :in_progress {
      hiring.job(row.job) is some(job) and row.hears_log(lines, refused, job, hiring.panels, today)
    }
  }

  prove every person: Name {
    every application in hiring.applications_of(person) {
      any row in current.standings {
        row.job == application.job.id
          and row.candidate == person
          and row.applied == application.applied
      }
    }
  }

  prove every person: Name {
    every card in hiring.scorecards_of(person) { may_be_eligible(card, all_jobs, lines, refused) }
  } by {
    log_seats(card, hiring.panels, all_jobs, lines, refused, today)
  }

  Replay { report: current, refused, later: lines.size - due.size }
}
