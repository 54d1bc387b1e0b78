// The lemmas behind `replay`'s proof. They're hints for the prover, and add no rule.

part of standing

// Each line that has been played was refused, or else the pipeline has reached its date, and has
// the application, waiting period or scorecard that it brought.
spec fn has_lost_nothing(
  hiring: Pipeline,
  all_jobs: [Job],
  played: [Line],
  refused: [Refused],
  today: Date,
) -> Bool {
  every line in played {
    is_refused(refused, line) or hiring.has_reached(line.entry.date())
  }
    and every line in played {
      if line.entry is :apply(change) {
        is_refused(refused, line) or any application in hiring.applications_of(change.candidate) {
          application.job.id == change.job and application.applied == change.date
        }
      }
    }
    and every line in played {
      if line.entry is :reject(change) {
        is_refused(refused, line)
          or has_served(all_jobs, change, today)
          or hiring.is_waiting(change.candidate, today)
      }
    }
    and every line in played {
      if line.entry is :scorecard(filing) {
        is_refused(refused, line) or hiring.scorecards_of(filing.candidate).has(filing.scorecard())
      }
    }
}

// The pipeline's jobs are from the list, and its seats are in those jobs. Its scorecards and
// waiting periods are from the log.
spec fn has_invented_nothing(
  hiring: Pipeline,
  all_jobs: [Job],
  lines: [Line],
  today: Date,
) -> Bool {
  every id: Name {
    if hiring.job(id) is some(kept) {
      any job in all_jobs { job.id == id and identical(kept, Frozen.of(job)) }
    }
  }
    and every seat: Seat {
      every day: Date {
        if hiring.panels.was_held(seat, day) { hiring.job(seat.job) is not none }
      }
    }
    and every person: Name {
      every card in hiring.scorecards_of(person) { is_logged(lines, person, card) }
    }
    and every person: Name {
      if hiring.is_waiting(person, today) { is_recently_rejected(all_jobs, lines, person, today) }
    }
}

// What `are_as_logged` says, but for every day, and of the lines that have been played.
spec fn are_as_played(panels: Panels, all_jobs: [Job], played: [Line], refused: [Refused]) -> Bool {
  opaque
  every seat: Seat {
    every day: Date {
      if panels.was_held(seat, day) {
        may_have_held(seat, day, all_jobs, played, refused)
      } else {
        not must_have_held(seat, day, all_jobs, played, refused)
      }
    }
  }
}

// The panels stay as played after one more line, whether it's recorded or refused.
proof fn panels_after_line(
  before: Pipeline,
  after: Pipeline,
  all_jobs: [Job],
  due: [Line],
  at: Int,
  refused_before: [Refused],
  refused: [Refused],
) {
  require 0 <= at < due.size, are_as_played(before.panels, all_jobs, due[..at], refused_before)
  require if identical(refused, refused_before) {
    after.panels_follow(before, due[at].entry) and every line in due[..at] {
      is_refused(refused, line) or line.entry.date() <= due[at].entry.date()
    }
  } else {
    identical(after.panels, before.panels)
      and refused.last() is some(added)
      and added.line == due[at]
      and identical(refused, refused_before + [added])
  }

  claim are_as_played(after.panels, all_jobs, due[..at + 1], refused)

  if identical(refused, refused_before) {
    panels_after_record(before, after, all_jobs, due[..at], refused, due[at])
  } else {
    panels_after_refusal(
      before.panels,
      all_jobs,
      due[..at],
      refused_before,
      refused[refused.size - 1],
    )
  }
}

// A recorded line changes the panels as it says, and no recorded line is dated after it.
proof fn panels_after_record(
  before: Pipeline,
  after: Pipeline,
  all_jobs: [Job],
  played: [Line],
  refused: [Refused],
  line: Line,
) {
  require are_as_played(before.panels, all_jobs, played, refused)
  require after.panels_follow(before, line.entry)
  require every each in played {
    is_refused(refused, each) or each.entry.date() <= line.entry.date()
  }

  claim are_as_played(after.panels, all_jobs, played + [line], refused)
}

// A refused line changes no panel, and both bounds allow for that.
proof fn panels_after_refusal(
  panels: Panels,
  all_jobs: [Job],
  played: [Line],
  refused: [Refused],
  added: Refused,
) {
  require are_as_played(panels, all_jobs, played, refused)
  claim are_as_played(panels, all_jobs, played + [added.line], refused + [added])
}

// The lines that weren't played are dated after today, so they can't affect a day up to it.
proof fn panels_at_end(
  panels: Panels,
  all_jobs: [Job],
  lines: [Line],
  due: [Line],
  refused: [Refused],
  today: Date,
) {
  require are_as_played(panels, all_jobs, due, refused)
  require every line in due { lines.has(line) }
  require every line in lines {
    if line.entry.date() <= today { due.has(line) }
  }

  claim are_as_logged(panels, all_jobs, lines, refused, today)
}

// If a dossier covers a job, so does the log that its scorecards came from.
proof fn log_covers(lines: [Line], dossier: Dossier, job: Job, panels: Panels, day: Date) {
  require dossier.covers(job, panels, day)
  require every card in dossier.scorecards { is_logged(lines, dossier.candidate, card) }
  claim is_covered(lines, dossier.candidate, job, panels, day)
}

// Somebody who was on a panel in the pipeline may have been on one by the log.
proof fn log_seats(
  card: Scorecard,
  panels: Panels,
  all_jobs: [Job],
  lines: [Line],
  refused: [Refused],
  today: Date,
) {
  require are_as_logged(panels, all_jobs, lines, refused, today), card.date <= today
  require panels.was_panelist(card.interviewer, card.skill, card.date)
  require every seat: Seat {
    if panels.was_held(seat, card.date) {
      any job in all_jobs { job.id == seat.job }
    }
  }

  claim may_be_eligible(card, all_jobs, lines, refused)
}

// Carries what `report` claims of the pipeline over to the log that was played into it.
proof fn report_agrees_with_log(
  hiring: Pipeline,
  current: Report,
  all_jobs: [Job],
  lines: [Line],
  due: [Line],
  refused: [Refused],
  today: Date,
) {
  require report(hiring, today) returns reported and identical(reported, current)
  require has_lost_nothing(hiring, all_jobs, due, refused, today)
  require has_invented_nothing(hiring, all_jobs, lines, today)
  require are_as_logged(hiring.panels, all_jobs, lines, refused, today)
  require not (hiring.latest is some(latest) and today < latest)
  require every line in lines {
    if line.entry.date() <= today { due.has(line) }
  }

  // Each offer's evidence is in the log.
  claim every row in current.standings {
    if row.status == :offered {
      hiring.job(row.job) is some(job)
        and is_covered(lines, row.candidate, job, hiring.panels, row.since)
    }
  } by {
    if hiring.job(row.job) is some(job)
        and hiring.candidates.get(row.candidate) is some(candidate) {
      log_covers(lines, candidate.dossier, job, hiring.panels, row.since)
    }
  }

  // Each row in progress hears the log's scorecards.
  claim every row in current.standings {
    if row.status == :in_progress {
      hiring.job(row.job) is some(job) and row.hears_log(lines, refused, job, hiring.panels, today)
    }
  }

  // Each row shows only the log's scorecards.
  claim every row in current.standings { row.shows_only_logged(lines) }

  // Each application that was recorded has a row.
  claim every person: Name {
    every application in hiring.applications_of(person) {
      any row in current.standings {
        row.job == application.job.id
          and row.candidate == person
          and row.applied == application.applied
      }
    }
  }

  // Each scorecard that was recorded is from somebody whom the log may have had on a panel.
  claim every person: Name {
    every card in hiring.scorecards_of(person) { may_be_eligible(card, all_jobs, lines, refused) }
  } by {
    log_seats(card, hiring.panels, all_jobs, lines, refused, today)
  }
}
