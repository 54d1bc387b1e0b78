// The terms that claims use about a row of the report. None of this runs.

part of standing

// A row that gives an application's job, candidate, status and dates, the step that's due, and the
// noes that its recruiter has to see.
pub spec fn Standing.shows(
  self,
  candidate: Candidate,
  application: Application,
  staff: Staff,
  panels: Panels,
  today: Date,
) -> Bool {
  @job == application.job.id
    and @candidate == candidate.dossier.candidate
    and @applied == application.applied
    and @status == application.status
    and @since == application.since
    and @next == candidate.next_step(application, staff, panels, today)
    and @lists_unseen_noes(candidate.dossier.scorecards, application.debriefed)
    and if @status == :in_progress {
      identical(@skills, candidate.dossier.assess_job(application.job, panels, today))
    } else {
      @skills.is_empty()
    }
}

// While the row's offer can be made or taken back, it lists just the noes that were filed under its
// job and that no debrief has seen. At any other time it lists none.
pub spec fn Standing.lists_unseen_noes(
  self,
  scorecards: [Scorecard],
  debriefed: Set<Name>,
) -> Bool {
  opaque
  if @status == :offered or @next?.action == :make_offer {
    every card: Scorecard {
      @unseen_noes.has(card)
        == (scorecards.has(card)
          and card.job == @job
          and card.verdict == :no
          and not debriefed.has(card.id))
    }
  } else {
    @unseen_noes.is_empty()
  }
}

// Every scorecard that the row shows is one of these, with nothing changed.
pub spec fn Standing.shows_only(self, scorecards: [Scorecard]) -> Bool {
  every skill in @skills {
    every card in skill.counted { scorecards.has(card) }
      and every each in skill.set_aside { scorecards.has(each.scorecard) }
  } and every card in @unseen_noes { scorecards.has(card) }
}

// While the application is in progress, the row passes over none of these scorecards' interviewers.
pub spec fn Standing.hears(
  self,
  scorecards: [Scorecard],
  job: Job,
  panels: Panels,
  today: Date,
) -> Bool {
  @status != :in_progress or every card in scorecards {
    evidence.is_heard(card, @skills, @candidate, job, panels, today)
  }
}

// No scorecard's id counts twice in the row, for one skill or for two.
pub spec fn Standing.counts_each_once(self) -> Bool {
  every at, skill in @skills {
    skill.counted.all_distinct(card => card.id) and every earlier in 0..at {
      every card in skill.counted {
        every other in @skills[earlier].counted { card.id != other.id }
      }
    }
  }
}

// The only step that the row leaves to its own candidate is to answer an offer.
pub spec fn Standing.is_impartial(self) -> Bool {
  if @next is some(step) { step.holder != @candidate or step.action == :answer_offer } else { true }
}

// Whoever the row asks for an interview is on that panel now, and isn't away.
pub spec fn Standing.asks_only_available(self, panels: Panels, today: Date) -> Bool {
  every skill in @skills { skill.asks_only_available(@job, panels, today) }
    and if @next is some(step) and step.action is :interview(skill) | :break_tie(skill) {
      panels.is_available(Seat { job: @job, skill, interviewer: step.holder }, today)
    }
}
