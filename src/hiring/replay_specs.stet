// The terms that `replay`'s claims use. They speak of the jobs and the log's lines, and not of the
// pipeline that played them. None of this runs.

part of standing

pub spec fn is_refused(refused: [Refused], line: Line) -> Bool {
  any each in refused { each.line == line }
}

// A line of the log files this scorecard for this person, with this date and verdict.
pub spec fn is_logged(lines: [Line], person: Name, card: Scorecard) -> Bool {
  any line in lines {
    line.entry is :scorecard(filing) and filing.candidate == person and filing.is_source_of(card)
  }
}

// The log files each scorecard that the row shows for that row's candidate.
spec fn Standing.shows_only_logged(self, lines: [Line]) -> Bool {
  every skill in @skills {
    every card in skill.counted { is_logged(lines, @candidate, card) }
      and every each in skill.set_aside { is_logged(lines, @candidate, each.scorecard) }
  } and every card in @unseen_noes { is_logged(lines, @candidate, card) }
}

// A line of the log rejects this person, and its job's waiting period is running.
pub spec fn is_recently_rejected(
  all_jobs: [Job],
  lines: [Line],
  person: Name,
  today: Date,
) -> Bool {
  any line in lines {
    line.entry is :reject(change)
      and change.candidate == person
      and change.date <= today
      and any job in all_jobs {
        job.id == change.job and time.days_between(change.date, today) < job.wait_days
      }
  }
}

// The waiting period that this rejection starts is over.
pub spec fn has_served(all_jobs: [Job], rejection: Change, today: Date) -> Bool {
  any job in all_jobs {
    job.id == rejection.job and time.days_between(rejection.date, today) >= job.wait_days
  }
}

// It takes two specs to describe a panel, since these can't always tell who held a seat. They see a
// line's date but not its place in that day, and `is_refused` can't tell two equal lines apart. So
// they give bounds, which only differ after a refused join, leave or depart, or for a seat that's
// joined and vacated on one day. `may_have_held` is the upper one, and keeps an outsider's
// scorecard from supporting an offer. `must_have_held` is the lower one, and keeps a panel member's
// from being overlooked.

// The seat was listed, or joined by this day, and wasn't then vacated before it. This goes by dates
// alone, so it overlooks a seat that's vacated on the day that it was joined.
pub spec fn may_have_held(
  seat: Seat,
  day: Date,
  all_jobs: [Job],
  lines: [Line],
  refused: [Refused],
) -> Bool {
  (seat.is_listed(all_jobs) and every end in lines {
    if end.entry.vacates(seat) and end.entry.date() < day { is_refused(refused, end) }
  })
    or any start in lines {
      start.entry.fills(seat) and start.entry.date() <= day and every end in lines {
        if end.entry.vacates(seat) and start.entry.date() < end.entry.date() < day {
          is_refused(refused, end)
        }
      }
    }
}

// The seat was listed, or joined by this day, and no line vacates it from then to the day before.
pub spec fn must_have_held(
  seat: Seat,
  day: Date,
  all_jobs: [Job],
  lines: [Line],
  refused: [Refused],
) -> Bool {
  (seat.is_listed(all_jobs)
      and every end in lines { not (end.entry.vacates(seat) and end.entry.date() < day) })
    or any start in lines {
      start.entry.fills(seat)
        and start.entry.date() <= day
        and not is_refused(refused, start)
        and every end in lines {
          not (end.entry.vacates(seat) and start.entry.date() <= end.entry.date() < day)
        }
    }
}

// Up to today, these panels are as the jobs and the log say. With no entry that changes a panel,
// they're exactly as the jobs list them.
pub spec fn are_as_logged(
  panels: Panels,
  all_jobs: [Job],
  lines: [Line],
  refused: [Refused],
  today: Date,
) -> Bool {
  opaque
  every seat: Seat {
    every day: Date {
      if day <= today {
        if panels.was_held(seat, day) {
          may_have_held(seat, day, all_jobs, lines, refused)
        } else {
          not must_have_held(seat, day, all_jobs, lines, refused)
        }
      }
    }
  }
}

// For each of the job's skills, the log has a scorecard from an eligible interviewer that was
// current on this day.
pub spec fn is_covered(lines: [Line], person: Name, job: Job, panels: Panels, day: Date) -> Bool {
  opaque
  every stage in job.stages {
    every skill in stage.skills {
      any card: Scorecard {
        is_logged(lines, person, card)
          and evidence.is_evidence(card, person, job, skill, panels, day)
      }
    }
  }
}

// The row hears each of its candidate's scorecards in the log that's due and isn't refused.
pub spec fn Standing.hears_log(
  self,
  lines: [Line],
  refused: [Refused],
  job: Job,
  panels: Panels,
  today: Date,
) -> Bool {
  opaque
  every line in lines {
    if line.entry is :scorecard(filing)
        and filing.date <= today
        and filing.candidate == @candidate {
      is_refused(refused, line)
        or evidence.is_heard(filing.scorecard(), @skills, @candidate, job, panels, today)
    }
  }
}

// Some job may have had the interviewer on its panel for the skill on the day of the interview.
pub spec fn may_be_eligible(
  card: Scorecard,
  all_jobs: [Job],
  lines: [Line],
  refused: [Refused],
) -> Bool {
  opaque
  any job in all_jobs {
    may_have_held(
      Seat { job: job.id, skill: card.skill, interviewer: card.interviewer },
      card.date,
      all_jobs,
      lines,
      refused,
    )
  }
}
