// The lemmas behind `replay`'s proof. They're hints for the prover, and add no rule.

part of standing

// The same, for every day, of the lines that have been played.
spec fn are_as_played(panels: Panels, all_jobs: [Job], played: [Line], refused: [Refused]) -> Bool {
  opaque
  every seat: Seat {
    every day: Date {
      if panels.was_held(seat, day) {
        may_have_held(seat, day, all_jobs, played, refused)
      } else {
        not must_have_held(seat, day, all_jobs, played, refused)
      }
    }
  }
}

proof fn panels_start(panels: Panels, all_jobs: [Job]) {
  require pipeline.are_as_listed(panels, all_jobs)
  claim are_as_played(panels, all_jobs, [], [])
}

proof fn panels_after_record(
  before: Pipeline,
  after: Pipeline,
  all_jobs: [Job],
  played: [Line],
  refused: [Refused],
  line: Line,
) {
  require are_as_played(before.panels, all_jobs, played, refused)
  require after.panels_follow(before, line.entry)
  require every each in played {
    is_refused(refused, each) or each.entry.date() <= line.entry.date()
  }

  claim are_as_played(after.panels, all_jobs, played + [line], refused)
}

proof fn panels_after_refusal(
  panels: Panels,
  all_jobs: [Job],
  played: [Line],
  refused: [Refused],
  added: Refused,
) {
  require are_as_played(panels, all_jobs, played, refused)
  claim are_as_played(panels, all_jobs, played + [added.line], refused + [added])
}

proof fn panels_at_end(
  panels: Panels,
  all_jobs: [Job],
  lines: [Line],
  due: [Line],
  refused: [Refused],
  today: Date,
) {
  require are_as_played(panels, all_jobs, due, refused)
  require every line in due { lines.has(line) }
  require every line in lines {
    if line.entry.date() <= today { due.has(line) }
  }

  claim are_as_logged(panels, all_jobs, lines, refused, today)
}

proof fn log_covers(lines: [Line], dossier: Dossier, job: Job, panels: Panels, day: Date) {
  require dossier.covers(job, panels, day)
  require every card in dossier.scorecards { is_logged(lines, dossier.candidate, card) }
  claim is_covered(lines, dossier.candidate, job, panels, day)
}

proof fn log_seats(
  card: Scorecard,
  panels: Panels,
  all_jobs: [Job],
  lines: [Line],
  refused: [Refused],
  today: Date,
) {
  require are_as_logged(panels, all_jobs, lines, refused, today), card.date <= today
  require panels.was_panelist(card.interviewer, card.skill, card.date)
  require every seat: Seat {
    if panels.was_held(seat, card.date) {
      any job in all_jobs { job.id == seat.job }
    }
  }

  claim may_be_eligible(card, all_jobs, lines, refused)
}
