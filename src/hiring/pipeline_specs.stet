// The terms that Pipeline's claims use. First come the questions that they ask of a pipeline, then
// which entries are valid (`allows`), and then what a valid one changes (`is_outcome`). None of
// this runs, and it's kept apart from the code that it checks, so that one slip can't change both.

part of pipeline

pub spec fn Pipeline.has_reached(self, day: Date) -> Bool {
  @latest is some(latest) and day <= latest
}

// Each panel is as its job lists it, now and on every day.
pub spec fn are_as_listed(panels: Panels, all_jobs: [Job]) -> Bool {
  every seat: Seat {
    panels.is_held(seat) == seat.is_listed(all_jobs)
      and every day: Date { panels.was_held(seat, day) == seat.is_listed(all_jobs) }
  }
}

pub spec fn Pipeline.is_waiting(self, person: Name, day: Date) -> Bool {
  @candidates.get(person) is some(candidate) and candidate.is_waiting(day)
}

pub spec fn Pipeline.has_hired(self, person: Name, job: Name) -> Bool {
  @candidates.get(person) is some(candidate) and candidate.was_hired(job)
}

pub spec fn Pipeline.job(self, id: Name) -> Frozen<Job>? {
  opening = @openings.get(id) else return none
  opening.job
}

pub spec fn Pipeline.applications_of(self, person: Name) -> [Application] {
  candidate = @candidates.get(person) else return []
  candidate.applications
}

pub spec fn Pipeline.scorecards_of(self, person: Name) -> [Scorecard] {
  candidate = @candidates.get(person) else return []
  candidate.dossier.scorecards
}

pub spec fn Pipeline.has_filed(self, id: Name) -> Bool { @scorecard_ids.has(id) }

pub spec fn Pipeline.is_hiring(self, job: Name) -> Bool {
  @openings.get(job) is some(opening) and opening.closed is none
}

pub spec fn Pipeline.open_status(self, person: Name, job: Name) -> Status? {
  candidate = @candidates.get(person) else return none
  candidate.open_status(job)
}

spec fn Pipeline.can_file(self, filing: Filing) -> Bool {
  @openings.get(filing.job) is some(opening)
    and any stage in opening.job.stages {
      any skill in stage.skills { skill.name == filing.skill }
    }
    and (filing.interviewed else filing.date) <= filing.date
    and not @has_filed(filing.id)
    and @panels.was_panelist(filing.interviewer, filing.skill, filing.interviewed else filing.date)
    and @candidates.get(filing.candidate) is some(candidate)
    and candidate.has_applied(filing.job)
}

spec fn Pipeline.has_open_panel(self, job: Name, skill: Name) -> Bool {
  @is_hiring(job) and @job(job) is some(rules) and rules.requires(skill)
}

// They're on some panel now, even if it's a closed job's.
spec fn Pipeline.is_interviewer(self, person: Name) -> Bool {
  any seat: Seat { seat.interviewer == person and @panels.is_held(seat) }
}

// All that an entry has to meet, apart from coming in order of date.
pub spec fn Pipeline.allows(self, entry: Entry) -> Bool {
  match entry {
    :apply(change) => @is_hiring(change.job)
      and @staff(change.job) is some(staff)
      and not staff.includes(change.candidate)
      and not @is_waiting(change.candidate, change.date)
      and @open_status(change.candidate, change.job) is none
      and not @has_hired(change.candidate, change.job)
    :scorecard(filing) => @can_file(filing)
    :debrief(debrief) => @is_hiring(debrief.job)
      and @candidates.get(debrief.candidate) is some(candidate)
      and candidate.can_debrief(debrief.job, debrief.stage, @panels, debrief.date)
    :offer(change) => @is_hiring(change.job)
      and @candidates.get(change.candidate) is some(candidate)
      and candidate.is_ready(change.job, @panels, change.date)
    :accept(change) =>
      @is_hiring(change.job) and @open_status(change.candidate, change.job) == :offered
    :withdraw(change) | :reject(change) =>
      @is_hiring(change.job) and @open_status(change.candidate, change.job) is not none
    :close(closing) => @is_hiring(closing.job)
    :join(seating) =>
      @has_open_panel(seating.job, seating.skill) and not @panels.is_held(seating.seat())
    :leave(seating) =>
      @has_open_panel(seating.job, seating.skill) and @panels.is_held(seating.seat())
    :depart(departure) => @is_interviewer(departure.interviewer)
    :away(absence) => @is_interviewer(absence.interviewer) and absence.back >= absence.date
    :handover(handover) => @is_hiring(handover.job)
      and @staff(handover.job) is some(staff)
      and staff.holder(handover.role) != handover.to
      and @open_status(handover.to, handover.job) != :in_progress
  }
}

// The status that an entry gives to one of a person's applications, or none if it leaves it alone.
pub spec fn new_status(entry: Entry, person: Name, application: Application) -> Status? {
  if not application.status.is_open { return none }
  job = application.job.id
  match entry {
    :offer(change) if change.candidate == person and change.job == job => :offered
    :accept(change) if change.candidate == person => if change.job == job {
      :hired
    } else {
      :hired_elsewhere
    }
    :withdraw(change) if change.candidate == person and change.job == job => :withdrawn
    :reject(change) if change.candidate == person and change.job == job => :rejected
    :close(closing) if closing.job == job => :job_closed
    else => none
  }
}

pub spec fn is_updated(now: Application, was: Application, person: Name, entry: Entry) -> Bool {
  now.job.id == was.job.id
    and now.applied == was.applied
    and if new_status(entry, person, was) is some(status) {
      now.status == status and now.since == entry.date()
    } else {
      now.status == was.status and now.since == was.since
    }
}

// Only applying adds an application, which is in progress from that day. Each earlier one gets the
// status that the entry gives it, or keeps the one that it had.
pub spec fn Pipeline.applications_follow(self, before: Pipeline, entry: Entry) -> Bool {
  every person: Name {
    @applications_of(person).size
      == before.applications_of(person).size
        + if entry is :apply(change) and change.candidate == person { 1 } else { 0 }
  }
    and every person: Name {
      every at, was in before.applications_of(person) {
        @applications_of(person).get(at) is some(now) and is_updated(now, was, person, entry)
      }
    }
    and if entry is :apply(change) {
      @applications_of(change.candidate).last() is some(added)
        and added.job.id == change.job
        and added.status == :in_progress
        and added.applied == change.date
        and added.since == change.date
    }
}

// Filing a scorecard adds it, once, to that person's. No other entry touches anybody's.
pub spec fn Pipeline.scorecards_follow(self, before: Pipeline, entry: Entry) -> Bool {
  every person: Name {
    if entry is :scorecard(filing) and filing.candidate == person {
      identical(@scorecards_of(person), before.scorecards_of(person) + [filing.scorecard()])
    } else {
      identical(@scorecards_of(person), before.scorecards_of(person))
    }
  }
    and every id: Name {
      @has_filed(id) == (before.has_filed(id) or (entry is :scorecard(filing) and filing.id == id))
    }
}

// Whether the entry is a debrief of this application that sees the scorecard with this id.
pub spec fn Pipeline.sees(
  self,
  entry: Entry,
  person: Name,
  application: Application,
  id: Name,
) -> Bool {
  entry is :debrief(debrief)
    and debrief.candidate == person
    and debrief.job == application.job.id
    and application.status.is_open
    and application.job.stages.first_where(stage => stage.name == debrief.stage) is some(stage)
    and @candidates.get(person) is some(candidate)
    and candidate.dossier.counts(id, application.job, stage, @panels, debrief.date)
}

// Only an application's own debrief marks a scorecard as seen for it.
pub spec fn Pipeline.debriefs_follow(self, before: Pipeline, entry: Entry) -> Bool {
  every person: Name {
    every at, now in @applications_of(person) {
      if before.applications_of(person).get(at) is some(was) {
        every id: Name {
          now.debriefed.has(id) == (was.debriefed.has(id) or before.sees(entry, person, was, id))
        }
      } else {
        now.debriefed.is_empty()
      }
    }
  }
}

// A job's rules never change, and it's hiring until it's closed.
pub spec fn Pipeline.jobs_follow(self, before: Pipeline, entry: Entry) -> Bool {
  every id: Name { identical(@job(id), before.job(id)) } and every id: Name {
    @is_hiring(id)
      == (before.is_hiring(id) and not (entry is :close(closing) and closing.job == id))
  }
}

// A handover gives one role in one job to somebody else. No other entry changes who runs a job.
pub spec fn Pipeline.staff_follow(self, before: Pipeline, entry: Entry) -> Bool {
  every id: Name {
    if entry is :handover(handover) and handover.job == id {
      before.staff(id) is some(was)
        and @staff(id) == match handover.role {
          :manager => Staff { ..was, manager: handover.to }
          :recruiter => Staff { ..was, recruiter: handover.to }
        }
    } else {
      @staff(id) == before.staff(id)
    }
  }
}

// Somebody is on a panel from the day that they join it through the day that they leave.
pub spec fn Pipeline.panels_follow(self, before: Pipeline, entry: Entry) -> Bool {
  every seat: Seat {
    @panels.is_held(seat)
      == (entry.fills(seat) or (before.panels.is_held(seat) and not entry.vacates(seat)))
  }
    and every seat: Seat {
      every day: Date {
        @panels.was_held(seat, day)
          == if entry.fills(seat) {
            before.panels.was_held(seat, day) or day >= entry.date()
          } else if entry.vacates(seat) {
            before.panels.was_held(seat, day) and day <= entry.date()
          } else {
            before.panels.was_held(seat, day)
          }
      }
    }
}

// An absence replaces that person's last, and departing ends it. Nothing else changes one.
pub spec fn Pipeline.absences_follow(self, before: Pipeline, entry: Entry) -> Bool {
  every person: Name {
    every day: Date {
      @panels.is_away(person, day) == match entry {
        :away(absence) if absence.interviewer == person => day < absence.back
        :depart(departure) if departure.interviewer == person => false
        else => before.panels.is_away(person, day)
      }
    }
  }
}

// A rejection adds its job's waiting period to any that the person has. Nothing else changes one.
pub spec fn Pipeline.waits_follow(self, before: Pipeline, entry: Entry) -> Bool {
  every person: Name {
    every day: Date {
      if entry is :reject(change) and change.candidate == person {
        before.job(change.job) is some(job)
          and @is_waiting(person, day)
            == (before.is_waiting(person, day)
              or time.days_between(change.date, day) < job.wait_days)
      } else {
        @is_waiting(person, day) == before.is_waiting(person, day)
      }
    }
  }
}

// The entry had all of its effects if it's allowed, and otherwise none. Each kind of entry has a
// method that claims this, since one proof of them all is too long.
spec fn Pipeline.is_outcome(self, before: Pipeline, entry: Entry, was_recorded: Bool) -> Bool {
  opaque
  was_recorded == before.allows(entry)
    and if was_recorded {
      @latest == before.latest
        and @applications_follow(before, entry)
        and @scorecards_follow(before, entry)
        and @debriefs_follow(before, entry)
        and @jobs_follow(before, entry)
        and @staff_follow(before, entry)
        and @panels_follow(before, entry)
        and @absences_follow(before, entry)
        and @waits_follow(before, entry)
    } else {
      identical(self, before)
    }
}
