// One person's applications and scorecards, and the rules for changing them.

pub module

import time { Date }
import ./evidence { Dossier, Scorecard }
import ./jobs { Job, Staff }
import ./names { Name }
import ./panels { Panels }
import ./progress { Step }
import ./refusals { Refusal, Wait }

pub table Status  | is_open: Bool {
  in_progress     | true
  offered         | true
  hired           | false
  hired_elsewhere | false
  withdrawn       | false
  rejected        | false
  job_closed      | false
}

pub data Application {
  job: Frozen<Job>,
  applied: Date,
  status: Status,
  since: Date,                   // The day on which it got that status.
  debriefed: Set<Name> = Set(),  // The ids of the scorecards that its debriefs have seen.
}

fn Application.is_open_for(self, job: Name) -> Bool { @status.is_open and @job.id == job }

fn Application.change_status(edit self, status: Status, today: Date) {
  @status = status
  @since = today
}

pub spec fn Application.with_status(self, status: Status, today: Date) -> Application {
  Application { ..self, status, since: today }
}

// Callers may read one, but its methods are internal, since it takes Pipeline to refuse a used
// scorecard id, a closed job or a date that's out of order.
pub type Candidate {
  pub readonly dossier: Dossier,
  pub readonly applications: List<Application> = [],
}
  // Nobody has two open applications for one job.
  claim every at, application in @applications {
    every earlier in 0..at {
      not (application.status.is_open and @applications[earlier].is_open_for(application.job.id))
    }
  }

  // Nobody is hired twice for one job, or is still being considered for a job that hired them.
  claim every at, application in @applications {
    every other_at, other in @applications {
      if application.status == :hired and other.job.id == application.job.id and other_at != at {
        other.status != :hired and not other.status.is_open
      }
    }
  }

  // There's no other way to an offer than `offer`, which also waits for ties and debriefs.
  claim every method except [offer] {
    every at, application in @applications {
      if application.status == :offered {
        at < (old @applications).size and (old @applications)[at].status == :offered
      }
    }
  }

  // Nothing but filing one touches the scorecards, so applying again can't copy or refresh them.
  claim every method except [file] { identical(@dossier, old @dossier) }

  // Only a rejection starts a waiting period, and nothing cuts one short.
  claim every method except [reject] {
    every day: Date { @is_waiting(day) == (old self).is_waiting(day) }
  }

  // No application is lost, or moves to another job.
  claim every method {
    (old @applications).size <= @applications.size and every at, was in old @applications {
      identical(@applications[at].job, was.job) and @applications[at].applied == was.applied
    }
  }

  // Only applying adds an application, and one that has ended is never reopened.
  claim every method except [apply] {
    every at, application in @applications {
      (old @applications).get(at) is some(was)
        and identical(application.job, was.job)
        and (was.status.is_open or not application.status.is_open)
    }
  }

  // Only a debrief marks a scorecard as seen, and a new application has seen none.
  claim every method except [debrief] {
    every at, application in @applications {
      if at < (old @applications).size {
        identical(application.debriefed, (old @applications)[at].debriefed)
      } else {
        application.debriefed.is_empty()
      }
    }
  }

internal fn Candidate.new(name: Name) -> Candidate {
  Candidate { dossier: Dossier { candidate: name } }
}

pub spec fn Candidate.is_waiting(self, day: Date) -> Bool {
  any application in @applications {
    application.status == :rejected
      and time.days_between(application.since, day) < application.job.wait_days
  }
}

pub spec fn Candidate.has_applied(self, job: Name) -> Bool {
  any application in @applications { application.job.id == job }
}

pub spec fn Candidate.was_hired(self, job: Name) -> Bool {
  any application in @applications { application.job.id == job and application.status == :hired }
}

// The status of the candidate's open application for a job, if they have one.
pub spec fn Candidate.open_status(self, job: Name) -> Status? {
  at = @find_open(job) else return none
  @applications[at].status
}

// The open application for this job got a new status, and every other is as it was.
pub spec fn Candidate.has_moved(
  self,
  before: Candidate,
  job: Name,
  status: Status,
  today: Date,
) -> Bool {
  @applications.size == before.applications.size and every at, was in before.applications {
    identical(
      @applications[at],
      if was.is_open_for(job) { was.with_status(status, today) } else { was },
    )
  }
}

// Returns the waiting period that has longest to run, if any is running.
internal fn Candidate.wait(self, today: Date) -> Wait? {
  claim (result is not none) == @is_waiting(today)

  // It ends on the first day that the candidate is free to apply.
  claim if result is some(wait) {
    every day: Date {
      @is_waiting(day) == (time.days_between(wait.rejected, day) < wait.days)
    }
  }

  var longest: Wait? = none
  for application in @applications {
    if application.status != :rejected { continue }
    wait = Wait {
      job: application.job.id,
      rejected: application.since,
      days: application.job.wait_days,
    }

    if time.days_between(wait.rejected, today) >= wait.days { continue }
    if longest is some(other)
        and wait.days - other.days <= time.days_between(wait.rejected, other.rejected) {
      continue
    }

    longest = wait
  }

  longest
}

fn Candidate.find_open(self, job: Name) -> Int? {
  claim (result is not none) == any each in @applications {
    each.job.id == job and each.status is :in_progress | :offered
  }

  claim if result is some(at) {
    0 <= at < @applications.size
      and @applications[at].job.id == job
      and @applications[at].status is :in_progress | :offered
  }

  @applications.find_where(application => application.is_open_for(job))
}

internal fn Candidate.is_in_progress(self, job: Name) -> Bool {
  claim result == (@open_status(job) == :in_progress)

  @applications.any(each => each.job.id == job and each.status == :in_progress)
}

internal fn Candidate.apply(edit self, take job: Frozen<Job>, today: Date) {
  // Nobody can apply during a waiting period, and nobody is kept waiting after it.
  claim fails
    == ((old self).is_waiting(today)
      or (old self).find_open((old job).id) is not none
      or (old self).was_hired((old job).id))
  claim if succeeds {
    identical(
      @applications,
      old @applications
        + [Application { job: old job, applied: today, status: :in_progress, since: today }],
    )
  }

  if @find_open(job.id) is not none { fail Refusal.already_applied }

  // This never lapses, so it's given before a waiting period, which names a day to apply again.
  if @applications.first_where(each => each.job.id == job.id and each.status == :hired)
      is some(hire) {
    fail Refusal.already_hired(hire.since)
  }

  if @wait(today) is some(wait) { fail Refusal.waiting(wait) }
  @applications.push(Application { job, applied: today, status: :in_progress, since: today })
}

// An interview still took place if its application has since ended, so its scorecard is kept.
internal fn Candidate.file(edit self, take card: Scorecard) {
  claim succeeds == (old self).has_applied((old card).job)
  claim @dossier.scorecards
    == if succeeds { old @dossier.scorecards + [old card] } else { old @dossier.scorecards }

  if not @applications.any(application => application.job.id == card.job) {
    fail Refusal.never_applied
  }

  @dossier.scorecards.push(card)
}

// Returns an application's next step, or none if it has ended.
internal fn Candidate.next_step(
  self,
  application: Application,
  staff: Staff,
  panels: Panels,
  today: Date,
) -> Step? {
  claim (result is not none) == application.status.is_open
  claim if application.status == :in_progress {
    result
      == progress.next_step(application.job, staff, @dossier, application.debriefed, panels, today)
  }

  claim if application.status == :offered {
    result is some(step) and step.action == :answer_offer and step.holder == @dossier.candidate
  }

  match application.status {
    :in_progress =>
      progress.next_step(application.job, staff, @dossier, application.debriefed, panels, today)
    :offered => Step { stage: none, action: :answer_offer, holder: @dossier.candidate }
    :hired | :hired_elsewhere | :withdrawn | :rejected | :job_closed => none
  }
}

// Returns the noes filed under an application's job that its debriefs haven't seen, whether or not
// they count.
internal fn Candidate.unseen_noes(self, application: Application) -> List<Scorecard> {
  @dossier.scorecards.filter(card => {
    card.verdict == :no
      and card.job == application.job.id
      and not application.debriefed.has(card.id)
  })
}

fn Candidate.find_in_progress(self, job: Name) -> Int {
  at = @find_open(job) else fail Refusal.no_open_application
  if @applications[at].status == :offered { fail Refusal.already_offered }
  at
}

// The application is in progress, and every skill of the stage has enough scorecards and no tie.
pub spec fn Candidate.can_debrief(
  self,
  job: Name,
  stage_name: Name,
  panels: Panels,
  today: Date,
) -> Bool {
  at = @find_open(job) else return false
  application = @applications[at]
  stage = application.job.stages.first_where(stage => stage.name == stage_name) else return false
  application.status == :in_progress and every skill in stage.skills {
    evidence.finding(skill, @dossier.counted(application.job, skill, panels, today)) == :settled
  }
}

// Records that the manager has seen a stage's scorecards, and wants to go on.
internal fn Candidate.debrief(
  edit self,
  job: Name,
  stage_name: Name,
  staff: Staff,
  panels: Panels,
  today: Date,
) {
  // A debrief is held exactly when its stage's interviews are done.
  claim succeeds == (old self).can_debrief(job, stage_name, panels, today)

  // It sees every scorecard that counts for its stage, and no other.
  claim if succeeds {
    (old self).find_open(job) is some(at)
      and (old @applications).get(at) is some(was)
      and was.job.stages.first_where(stage => stage.name == stage_name) is some(stage)
      and every id: Name {
        @applications[at].debriefed.has(id)
          == (was.debriefed.has(id) or @dossier.counts(id, was.job, stage, panels, today))
      }
  }

  // Nothing else changes.
  claim if succeeds {
    (old self).find_open(job) is some(at)
      and identical(@applications, (old @applications).with_item_at(at, Application {
        ..(old @applications)[at],
        debriefed: @applications[at].debriefed,
      }))
  }

  at = @find_in_progress(job)
  application = @applications[at]
  stage = application.job.stages.first_where(stage => stage.name == stage_name)
    else fail Refusal.unknown_stage(stage_name)
  if progress.next_interview(application.job, staff, stage, @dossier, panels, today) is some(step) {
    fail Refusal.too_early(step)
  }

  seen = @dossier.counted_ids(application.job, stage, panels, today)
  @applications[at].debriefed.extend(seen)
}

pub spec fn Candidate.is_ready(self, job: Name, panels: Panels, today: Date) -> Bool {
  at = @find_open(job) else return false
  application = @applications[at]
  application.status == :in_progress and every stage in application.job.stages {
    every skill in stage.skills {
      progress.is_passed(
        stage,
        skill,
        @dossier.counted(application.job, skill, panels, today),
        application.debriefed,
      )
    }
  }
}

internal fn Candidate.offer(edit self, job: Name, staff: Staff, panels: Panels, today: Date) {
  // An open application gets its offer exactly when every skill of every stage is passed.
  claim succeeds == (old self).is_ready(job, panels, today)
  claim if succeeds { @has_moved(old self, job, :offered, today) }
  claim if succeeds {
    every application in @applications {
      if application.is_open_for(job) { @dossier.covers(application.job, panels, today) }
    }
  }

  at = @find_in_progress(job)
  application = @applications[at]
  step = progress.next_step(application.job, staff, @dossier, application.debriefed, panels, today)
  if step.action != :make_offer { fail Refusal.too_early(step) }
  @applications[at].change_status(:offered, today)
}

// Accepting an offer ends the candidate's other applications, so nobody goes on interviewing them.
internal fn Candidate.accept(edit self, job: Name, today: Date) {
  claim succeeds == ((old self).open_status(job) == :offered)
  claim if succeeds {
    @applications.size == (old @applications).size and every at, was in old @applications {
      identical(
        @applications[at],
        if was.status.is_open {
          was.with_status(if was.job.id == job { :hired } else { :hired_elsewhere }, today)
        } else {
          was
        },
      )
    }
  }

  claim if succeeds {
    every application in @applications { not application.status.is_open }
  }

  at = @find_open(job) else fail Refusal.no_open_application
  if @applications[at].status != :offered { fail Refusal.no_offer }
  @applications[at].change_status(:hired, today)
  for edit other in @applications {
    if other.status.is_open { other.change_status(:hired_elsewhere, today) }
  }
}

// This is also how a candidate declines an offer.
internal fn Candidate.withdraw(edit self, job: Name, today: Date) {
  claim succeeds == ((old self).open_status(job) is not none)
  claim if succeeds { @has_moved(old self, job, :withdrawn, today) }

  at = @find_open(job) else fail Refusal.no_open_application
  @applications[at].change_status(:withdrawn, today)
}

internal fn Candidate.reject(edit self, job: Name, today: Date) {
  claim succeeds == ((old self).open_status(job) is not none)
  claim if succeeds { @has_moved(old self, job, :rejected, today) }

  // A rejection adds its job's waiting period to any that's running.
  claim if succeeds {
    (old self).find_open(job) is some(at) and every day: Date {
      @is_waiting(day)
        == ((old self).is_waiting(day)
          or time.days_between(today, day) < (old @applications)[at].job.wait_days)
    }
  }

  at = @find_open(job) else fail Refusal.no_open_application
  @applications[at].change_status(:rejected, today)
}

// Ends the candidate's application for a job that has closed, if it's still open.
internal fn Candidate.close_job(edit self, job: Name, today: Date) {
  claim @has_moved(old self, job, :job_closed, today)

  if @find_open(job) is some(at) { @applications[at].change_status(:job_closed, today) }
}
