// The lemmas behind Pipeline's proofs. They're hints for the prover, and add no rule.

part of pipeline

// An offer's skills stay covered when more scorecards are filed. The prover needs telling, since
// `covers` is opaque, and each skill's evidence has to be found again in the longer list.
proof fn filing_keeps_cover(before: Dossier, after: Dossier, job: Job, panels: Panels, day: Date) {
  require before.covers(job, panels, day), after.candidate == before.candidate
  require every card in before.scorecards { after.scorecards.has(card) }
  claim after.covers(job, panels, day)
}

// The people are the same, and all that's new is that their open applications for the job ended.
spec fn are_closed_out(now: Map<Name, Candidate>, before: Pipeline, closing: Closing) -> Bool {
  now.keys() == before.candidates.keys() and every name, candidate in now {
    before.candidates.get(name) is some(was)
      and candidate.has_moved(was, closing.job, :job_closed, closing.date)
      and identical(candidate.dossier, was.dossier)
  }
}

// Gives what it takes for the claims below Pipeline's type to outlast a closing.
proof fn closing_keeps_claims(before: Pipeline, now: Map<Name, Candidate>, closing: Closing) {
  require are_closed_out(now, before, closing)

  // Each application keeps its job's rules, and its place among that job's applicants.
  claim every name, candidate in now {
    every application in candidate.applications {
      before.openings.get(application.job.id) is some(opening)
        and identical(application.job, opening.job)
        and opening.applicants.has(name)
    }
  }

  // One that's still open is for another job, which is still hiring.
  claim every _, candidate in now {
    every application in candidate.applications {
      if application.status.is_open {
        before.is_hiring(application.job.id) and application.job.id != closing.job
      }
    }
  }

  // One that's still in progress isn't its own candidate's to judge.
  claim every name, candidate in now {
    every application in candidate.applications {
      if application.status == :in_progress {
        before.staff(application.job.id) is some(staff) and not staff.includes(name)
      }
    }
  }

  // An offer that still stands has the evidence that it had.
  claim every _, candidate in now {
    every application in candidate.applications {
      if application.status == :offered {
        candidate.dossier.covers(application.job, before.panels, application.since)
      }
    }
  }
}

// Gives the three parts of a closing's outcome that take a look at every application.
proof fn closing_follows(before: Pipeline, after: Pipeline, closing: Closing) {
  require are_closed_out(after.candidates, before, closing)
  claim after.applications_follow(before, :close(closing))
  claim after.debriefs_follow(before, :close(closing))
  claim after.waits_follow(before, :close(closing))
}
