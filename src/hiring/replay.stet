// Plays a whole log, and reports on how things stand at the end.

part of standing

pub data Refused { line: Line, refusal: Refusal }

pub data Replay {
  report: Report,
  refused: List<Refused>,
  later: Int,  // How many entries were left out for being dated after the report.
}

// Plays a log up to the end of a day. It goes in order of date, and within a day in the order of
// the lines, so that several recruiters' logs can be joined end to end.
pub fn replay(all_jobs: [Job], lines: [Line], today: Date) -> Replay fails DuplicateJob {
  // Only two jobs with one id make it fail.
  claim fails == any i in 0..all_jobs.size {
    any j in 0..i { all_jobs[i].id == all_jobs[j].id }
  }

  // Whoever is listed with an offer had evidence of every skill on the day that it was made.
  claim if succeeds {
    any panels: Panels {
      are_as_logged(panels, all_jobs, lines, result.refused, today)
        and every row in result.report.standings {
          if row.status == :offered {
            any job in all_jobs {
              job.id == row.job and is_covered(lines, row.candidate, job, panels, row.since)
            }
          }
        }
    }
  }

  // Every application in the log, up to that day, is either listed or refused.
  claim if succeeds {
    every line in lines {
      if line.entry is :apply(change) and change.date <= today {
        is_refused(result.refused, line) or any row in result.report.standings {
          row.job == change.job and row.candidate == change.candidate and row.applied == change.date
        }
      }
    }
  }

  // Every scorecard that's shown is as the log has it, whether it counts, is set aside or is an
  // unseen no.
  claim if succeeds {
    every row in result.report.standings { row.shows_only_logged(lines) }
  }

  // No scorecard counts twice for an application.
  claim if succeeds {
    every row in result.report.standings { row.counts_each_once() }
  }

  // Nobody waits unless the log rejects them, so nobody waits because a job closed.
  claim if succeeds {
    every each in result.report.waiting {
      is_recently_rejected(all_jobs, lines, each.candidate, today)
    }
  }

  // No rejection is lost. Unless it's refused, its candidate is listed until their wait is over.
  claim if succeeds {
    every line in lines {
      if line.entry is :reject(change) and change.date <= today {
        is_refused(result.refused, line)
          or has_served(all_jobs, change, today)
          or any each in result.report.waiting { each.candidate == change.candidate }
      }
    }
  }

  // No interviewer goes unheard, whatever their verdict and whichever job they gave it for.
  claim if succeeds {
    any panels: Panels {
      are_as_logged(panels, all_jobs, lines, result.refused, today)
        and every row in result.report.standings {
          if row.status == :in_progress {
            any job in all_jobs {
              job.id == row.job and row.hears_log(lines, result.refused, job, panels, today)
            }
          }
        }
    }
  }

  // No scorecard passes in silence when no job would listen to its interviewer.
  claim if succeeds {
    every line in lines {
      if line.entry is :scorecard(filing) and filing.date <= today {
        is_refused(result.refused, line)
          or may_be_eligible(filing.scorecard(), all_jobs, lines, result.refused)
      }
    }
  }

  // Nobody is named to hold their own debrief, find their own interviewer or make their own offer.
  claim if succeeds {
    every row in result.report.standings { row.is_impartial() }
  }

  due = lines_due(lines, today)
  var hiring = Pipeline.new(all_jobs), refused = List<Refused>()
  for at, line in due {
    invariant has_lost_nothing(hiring, all_jobs, due[..at], refused, today)
    invariant has_invented_nothing(hiring, all_jobs, lines, today)

    // The prover can find this one by itself, but the lemmas about panels make no sense without it.
    invariant are_as_played(hiring.panels, all_jobs, due[..at], refused)

    spec before = hiring
    spec refused_before = refused
    hiring.record(line.entry) catch refusal { refused.push(Refused { line, refusal }) }
    proof panels_after_line(before, hiring, all_jobs, due, at, refused_before, refused)
  }

  current = report(hiring, today) catch _ { panic("no later entry was recorded") }
  proof panels_at_end(hiring.panels, all_jobs, lines, due, refused, today)
  proof report_agrees_with_log(hiring, current, all_jobs, lines, due, refused, today)
  Replay { report: current, refused, later: lines.size - due.size }
}

// Returns the lines that are dated up to today, in the order to play them.
fn lines_due(lines: [Line], today: Date) -> List<Line> {
  claim every line in result { lines.has(line) and line.entry.date() <= today }
  claim every line in lines {
    if line.entry.date() <= today { result.has(line) }
  }

  var due = lines.filter(line => line.entry.date() <= today)
  due.sort_by_int(line => line.entry.date().day_number())
  due
}
