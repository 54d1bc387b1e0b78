// Plays a whole log, and reports on how things stand at the end.

part of standing

pub data Refused { line: Line, refusal: Refusal }

pub data Replay {
  report: Report,
  refused: List<Refused>,
  later: Int,  // How many entries were left out for being dated after the report.
}

// Plays a log up to the end of a day. It goes in order of date, and within a day in the order of
// the lines, so that several recruiters' logs can be joined end to end.
pub fn replay(all_jobs: [Job], lines: [Line], today: Date) -> Replay fails DuplicateJob {
  // Only two jobs with one id make it fail.
  claim fails == any i in 0..all_jobs.size {
    any j in 0..i { all_jobs[i].id == all_jobs[j].id }
  }

  // Whoever is listed with an offer had evidence of every skill on the day that it was made.
  claim if succeeds {
    any panels: Panels {
      are_as_logged(panels, all_jobs, lines, result.refused, today)
        and every row in result.report.standings {
          if row.status == :offered {
            any job in all_jobs {
              job.id == row.job and is_covered(lines, row.candidate, job, panels, row.since)
            }
          }
        }
    }
  }

  // Every application in the log, up to that day, is either listed or refused.
  claim if succeeds {
    every line in lines {
      if line.entry is :apply(change) and change.date <= today {
        is_refused(result.refused, line) or any row in result.report.standings {
          row.job == change.job and row.candidate == change.candidate and row.applied == change.date
        }
      }
    }
  }

  // Every scorecard that's shown is as the log has it, whether it counts, is set aside or is an
  // unseen no.
  claim if succeeds {
    every row in result.report.standings { row.shows_only_logged(lines) }
  }

  // No scorecard counts twice for an application.
  claim if succeeds {
    every row in result.report.standings { row.counts_each_once() }
  }

  // Nobody waits unless the log rejects them, so nobody waits because a job closed.
  claim if succeeds {
    every each in result.report.waiting {
      is_recently_rejected(all_jobs, lines, each.candidate, today)
    }
  }

  // No rejection is lost. Unless it's refused, its candidate is listed until their wait is over.
  claim if succeeds {
    every line in lines {
      if line.entry is :reject(change) and change.date <= today {
        is_refused(result.refused, line)
          or has_served(all_jobs, change, today)
          or any each in result.report.waiting { each.candidate == change.candidate }
      }
    }
  }

  // No interviewer goes unheard, whatever their verdict and whichever job they gave it for.
  claim if succeeds {
    any panels: Panels {
      are_as_logged(panels, all_jobs, lines, result.refused, today)
        and every row in result.report.standings {
          if row.status == :in_progress {
            any job in all_jobs {
              job.id == row.job and row.hears_log(lines, result.refused, job, panels, today)
            }
          }
        }
    }
  }

  // No scorecard passes in silence when no job would listen to its interviewer.
  claim if succeeds {
    every line in lines {
      if line.entry is :scorecard(filing) and filing.date <= today {
        is_refused(result.refused, line)
          or may_be_eligible(filing.scorecard(), all_jobs, lines, result.refused)
      }
    }
  }

  // Nobody is named to hold their own debrief, find their own interviewer or make their own offer.
  claim if succeeds {
    every row in result.report.standings { row.is_impartial() }
  }

  var due = lines.filter(line => line.entry.date() <= today)
  due.sort_by_int(line => line.entry.date().day_number())

  var hiring = Pipeline.new(all_jobs), refused = List<Refused>()
  prove every line in due { lines.has(line) and line.entry.date() <= today }
  prove every line in lines {
    if line.entry.date() <= today { due.has(line) }
  }

  proof panels_start(hiring.panels, all_jobs)
  for at, line in due {
    invariant every played in due[..at] {
      if played.entry is :apply(change) {
        is_refused(refused, played) or any application in hiring.applications_of(change.candidate) {
          application.job.id == change.job and application.applied == change.date
        }
      }
    }

    invariant every played in due[..at] {
      if played.entry is :reject(change) {
        is_refused(refused, played)
          or has_served(all_jobs, change, today)
          or hiring.is_waiting(change.candidate, today)
      }
    }

    invariant every played in due[..at] {
      if played.entry is :scorecard(filing) {
        is_refused(refused, played)
          or hiring.scorecards_of(filing.candidate).has(filing.scorecard())
      }
    }

    invariant every seat: Seat {
      every day: Date {
        if hiring.panels.was_held(seat, day) { hiring.job(seat.job) is not none }
      }
    }

    invariant are_as_played(hiring.panels, all_jobs, due[..at], refused)
    invariant every played in due[..at] {
      is_refused(refused, played) or hiring.has_reached(played.entry.date())
    }

    invariant every id: Name {
      if hiring.job(id) is some(kept) {
        any job in all_jobs { job.id == id and identical(kept, Frozen.of(job)) }
      }
    }

    invariant every person: Name {
      every card in hiring.scorecards_of(person) { is_logged(lines, person, card) }
    }

    invariant every person: Name {
      if hiring.is_waiting(person, today) { is_recently_rejected(all_jobs, lines, person, today) }
    }

    spec before = hiring
    prove identical(due[..at + 1], due[..at] + [line])
    hiring.record(line.entry) catch refusal {
      proof panels_after_refusal(hiring.panels, all_jobs, due[..at], refused, Refused {
        line,
        refusal,
      })

      refused.push(Refused { line, refusal })
      continue
    }

    proof panels_after_record(before, hiring, all_jobs, due[..at], refused, line)
  }

  proof panels_at_end(hiring.panels, all_jobs, lines, due, refused, today)

  current = report(hiring, today) catch _ { panic("no later entry was recorded") }
  prove every row in current.standings {
    if row.status == :offered {
      hiring.job(row.job) is some(job)
        and is_covered(lines, row.candidate, job, hiring.panels, row.since)
    }
  } by {
    if hiring.job(row.job) is some(job)
        and hiring.candidates.get(row.candidate) is some(candidate) {
      log_covers(lines, candidate.dossier, job, hiring.panels, row.since)
    }
  }

  prove every row in current.standings {
    if row.status == :in_progress {
      hiring.job(row.job) is some(job) and row.hears_log(lines, refused, job, hiring.panels, today)
    }
  }

  prove every person: Name {
    every application in hiring.applications_of(person) {
      any row in current.standings {
        row.job == application.job.id
          and row.candidate == person
          and row.applied == application.applied
      }
    }
  }

  prove every person: Name {
    every card in hiring.scorecards_of(person) { may_be_eligible(card, all_jobs, lines, refused) }
  } by {
    log_seats(card, hiring.panels, all_jobs, lines, refused, today)
  }

  Replay { report: current, refused, later: lines.size - due.size }
}
