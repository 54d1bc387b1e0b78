// One person's applications and scorecards, and the rules for changing them.
import time { Date }
import ./evidence { Dossier }
import ./jobs { Job }
import ./names { Name }
import ./refusals { Refusal, Wait }

pub table Status | is_open: Bool {
  in_progress    | true
  withdrawn      | false
  rejected       | false
  job_closed     | false
}

pub data Application {
  job: Frozen<Job>,
  applied: Date,
  status: Status,
  since: Date,  // The day on which it got that status.
}

fn Application.is_open_for(self, job: Name) -> Bool { @status.is_open and @job.id == job }

fn Application.change_status(edit self, status: Status, today: Date) {
  @status = status
  @since = today
}

pub type Candidate {
  pub readonly dossier: Dossier,
  pub readonly applications: List<Application> = [],
}
  // Only a rejection starts a waiting period, and nothing cuts one short.
  claim every method except [reject] {
    every day: Date { @is_waiting(day) == (old self).is_waiting(day) }
  }

pub fn Candidate.new(name: Name) -> Candidate { Candidate { dossier: Dossier { candidate: name } } }

pub spec fn Candidate.is_waiting(self, day: Date) -> Bool {
  any application in @applications {
    application.status == :rejected
      and time.days_between(application.since, day) < application.job.wait_days
  }
}

// Returns the waiting period that has longest to run, if any is running.
pub fn Candidate.wait(self, today: Date) -> Wait? {
  claim (result is not none) == @is_waiting(today)

  var longest: Wait? = none
  for application in @applications {
    if application.status != :rejected { continue }
    wait = Wait {
      job: application.job.id,
      rejected: application.since,
      days: application.job.wait_days,
    }

    if time.days_between(wait.rejected, today) >= wait.days { continue }
    if longest is some(other)
        and wait.days - other.days <= time.days_between(wait.rejected, other.rejected) {
      continue
    }

    longest = wait
  }

  longest
}

fn Candidate.find_open(self, job: Name) -> Int? {
  @applications.find_where(application => application.is_open_for(job))
}

pub fn Candidate.apply(edit self, take job: Frozen<Job>, today: Date) {
  // Nobody can apply during a waiting period, and nobody is kept waiting after it.
  claim fails == ((old self).is_waiting(today) or (old self).find_open((old job).id) is not none)

  if @find_open(job.id) is not none { fail Refusal.already_applied }
  if @wait(today) is some(wait) { fail Refusal.waiting(wait) }
  @applications.push(Application { job, applied: today, status: :in_progress, since: today })
}

pub fn Candidate.withdraw(edit self, job: Name, today: Date) {
  at = @find_open(job) else fail Refusal.no_open_application
  @applications[at].change_status(:withdrawn, today)
}

pub fn Candidate.reject(edit self, job: Name, today: Date) {
  // A rejection adds its job's waiting period to any that's running.
  claim if succeeds {
    (old self).find_open(job) is some(at) and every day: Date {
      @is_waiting(day)
        == ((old self).is_waiting(day)
          or time.days_between(today, day) < (old @applications)[at].job.wait_days)
    }
  }

  at = @find_open(job) else fail Refusal.no_open_application
  @applications[at].change_status(:rejected, today)
}

// Ends the candidate's application for a job that has closed, if it's still open.
pub fn Candidate.close_job(edit self, job: Name, today: Date) {
  if @find_open(job) is some(at) { @applications[at].change_status(:job_closed, today) }
}
