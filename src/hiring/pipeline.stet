// Every job and every candidate. This is where a user of the library starts.
import time { Date }
import ./candidates { Application, Candidate, Status }
import ./jobs { Job }
import ./log { Change, Closing, Entry, Filing }
import ./names { Name }
import ./refusals { Refusal }

type Opening { job: Frozen<Job>, closed: Date? = none, applicants: Set<Name> = Set() }

pub type Pipeline {
  openings: Map<Name, Opening>,
  pub readonly candidates: Map<Name, Candidate> = Map(),
  scorecard_ids: Set<Name> = Set(),
  pub readonly latest: Date? = none,  // The date of the last entry that was recorded.
}
  claim every id, opening in @openings { opening.job.id == id }
  claim every name, candidate in @candidates { candidate.dossier.candidate == name }

  // Every application is judged by its own job's rules, and ends if that job closes.
  claim every name, candidate in @candidates {
    every application in candidate.applications {
      @openings.get(application.job.id) is some(opening)
        and identical(application.job, opening.job)
        and opening.applicants.has(name)
        and (opening.closed is none or not application.status.is_open)
    }
  }

pub data DuplicateJob { id: Name }

pub DuplicateJob is Shown {
  fn text(self) -> Text { "two jobs have the id {@id}" }
}

pub fn Pipeline.new(all_jobs: [Job]) -> Pipeline {
  claim fails == any i in 0..all_jobs.size {
    any j in 0..i { all_jobs[i].id == all_jobs[j].id }
  }

  claim if succeeds { result.candidates.is_empty() and result.latest is none }

  // It's hiring for just these jobs, by the rules that they give.
  claim if succeeds {
    every job in all_jobs { result.is_hiring(job.id) }
  }

  claim if succeeds {
    every id: Name {
      if result.job(id) is some(kept) {
        any job in all_jobs { identical(kept, Frozen.of(job)) }
      }
    }
  }

  var openings = Map<Name, Opening>()
  for job in all_jobs {
    if openings.has(job.id) { fail DuplicateJob { id: job.id } }
    openings[job.id] = Opening { job: Frozen.of(job) }
  }

  Pipeline { openings }
}

pub spec fn Pipeline.is_waiting(self, person: Name, day: Date) -> Bool {
  @candidates.get(person) is some(candidate) and candidate.is_waiting(day)
}

pub spec fn Pipeline.job(self, id: Name) -> Frozen<Job>? {
  opening = @openings.get(id) else return none
  opening.job
}

pub spec fn Pipeline.applications_of(self, person: Name) -> [Application] {
  candidate = @candidates.get(person) else return []
  candidate.applications
}

pub spec fn Pipeline.is_hiring(self, job: Name) -> Bool {
  @openings.get(job) is some(opening) and opening.closed is none
}

pub spec fn Pipeline.open_status(self, person: Name, job: Name) -> Status? {
  candidate = @candidates.get(person) else return none
  candidate.open_status(job)
}

spec fn Pipeline.can_file(self, filing: Filing) -> Bool {
  @openings.get(filing.job) is some(opening)
    and any stage in opening.job.stages {
      any skill in stage.skills { skill.name == filing.skill }
    }
    and (filing.interviewed else filing.date) <= filing.date
    and not @scorecard_ids.has(filing.id)
    and @candidates.get(filing.candidate) is some(candidate)
    and candidate.has_applied(filing.job)
}

// All that an entry has to meet, apart from coming in order of date.
pub spec fn Pipeline.allows(self, entry: Entry) -> Bool {
  match entry {
    :apply(change) => @is_hiring(change.job)
      and not @is_waiting(change.candidate, change.date)
      and @open_status(change.candidate, change.job) is none
    :scorecard(filing) => @can_file(filing)
    :debrief(debrief) => @is_hiring(debrief.job)
      and @candidates.get(debrief.candidate) is some(candidate)
      and candidate.can_debrief(debrief.job, debrief.stage, debrief.date)
    :offer(change) => @is_hiring(change.job)
      and @candidates.get(change.candidate) is some(candidate)
      and candidate.is_ready(change.job, change.date)
    :accept(change) =>
      @is_hiring(change.job) and @open_status(change.candidate, change.job) == :offered
    :withdraw(change) | :reject(change) =>
      @is_hiring(change.job) and @open_status(change.candidate, change.job) is not none
    :close(closing) => @is_hiring(closing.job)
  }
}

// The status that an entry gives to one of a person's applications, or none if it leaves it alone.
pub spec fn new_status(entry: Entry, person: Name, application: Application) -> Status? {
  if not application.status.is_open { return none }
  job = application.job.id
  match entry {
    :offer(change) if change.candidate == person and change.job == job => :offered
    :accept(change) if change.candidate == person => if change.job == job {
      :hired
    } else {
      :hired_elsewhere
    }
    :withdraw(change) if change.candidate == person and change.job == job => :withdrawn
    :reject(change) if change.candidate == person and change.job == job => :rejected
    :close(closing) if closing.job == job => :job_closed
    else => none
  }
}

pub spec fn is_updated(now: Application, was: Application, person: Name, entry: Entry) -> Bool {
  now.job.id == was.job.id
    and now.applied == was.applied
    and if new_status(entry, person, was) is some(status) {
      now.status == status and now.since == entry.date()
    } else {
      now.status == was.status and now.since == was.since
    }
}

// Records what happened, or fails with a Refusal. Entries have to come in order of date.
pub fn Pipeline.record(edit self, entry: Entry) {
  claim if fails { identical(self, old self) }

  // Every valid entry is recorded, and no other.
  claim succeeds
    == ((old self).allows(entry) and not (old @latest is some(latest) and entry.date() < latest))
  claim if succeeds { @latest == entry.date() }

  // Nobody's waiting period starts or ends early, unless this entry rejects them. So closing a job
  // never starts one.
  claim every person: Name {
    every day: Date {
      (entry is :reject(change) and change.candidate == person)
        or @is_waiting(person, day) == (old self).is_waiting(person, day)
    }
  }

  // A rejection adds its job's waiting period to any that's running.
  claim if succeeds and entry is :reject(change) {
    @job(change.job) is some(job) and every day: Date {
      @is_waiting(change.candidate, day)
        == ((old self).is_waiting(change.candidate, day)
          or time.days_between(change.date, day) < job.wait_days)
    }
  }

  // Only applying adds an application, and it's in progress from that day.
  claim if succeeds {
    every person: Name {
      @applications_of(person).size
        == (old self).applications_of(person).size
          + if entry is :apply(change) and change.candidate == person { 1 } else { 0 }
    }
  }

  claim if succeeds and entry is :apply(change) {
    @applications_of(change.candidate).last() is some(added)
      and added.job.id == change.job
      and added.status == :in_progress
      and added.applied == change.date
      and added.since == change.date
  }

  // Each earlier application gets the status that the entry gives it, or keeps the one that it had.
  claim if succeeds {
    every person: Name {
      every at, was in (old self).applications_of(person) {
        @applications_of(person).get(at) is some(now) and is_updated(now, was, person, entry)
      }
    }
  }

  // The jobs' rules never change, and a job is hiring until it's closed.
  claim every id: Name { identical(@job(id), (old self).job(id)) }
  claim if succeeds {
    every id: Name {
      @is_hiring(id)
        == ((old self).is_hiring(id) and not (entry is :close(closing) and closing.job == id))
    }
  }

  claim if succeeds and entry is :apply(change) {
    not (old self).is_waiting(change.candidate, change.date)
  }

  claim if succeeds and entry is :offer(change) {
    (old @candidates).get(change.candidate) is some(candidate)
      and candidate.is_ready(change.job, change.date)
  }

  if @latest is some(latest) and entry.date() < latest { fail Refusal.out_of_order(latest) }
  match entry {
    :apply(change) => @apply(change)
    :scorecard(filing) => @file(filing)
    :debrief(debrief) =>
      @applicant(debrief.job, debrief.candidate).debrief(debrief.job, debrief.stage, debrief.date)
    :offer(change) => @applicant(change.job, change.candidate).offer(change.job, change.date)
    :accept(change) => @applicant(change.job, change.candidate).accept(change.job, change.date)
    :withdraw(change) => @applicant(change.job, change.candidate).withdraw(change.job, change.date)
    :reject(change) => @applicant(change.job, change.candidate).reject(change.job, change.date)
    :close(closing) => @close(closing)
  }

  @latest = entry.date()
}

fn Pipeline.check_open(self, job: Name) {
  opening = @openings.get(job) else fail Refusal.unknown_job(job)
  if opening.closed is some(date) { fail Refusal.job_closed(date) }
}

// Returns a candidate whose application for an open job is about to change.
fn Pipeline.applicant(self, job: Name, person: Name) -> edit Candidate fails Refusal {
  @check_open(job)
  @candidates.get(person) else fail Refusal.no_open_application
}

fn Pipeline.apply(edit self, change: Change) {
  @check_open(change.job)
  edit opening = @openings[change.job]
  @candidates.get_or_insert(change.candidate, Candidate.new(change.candidate))
    .apply(opening.job, change.date)
  opening.applicants.add(change.candidate)
}

// A scorecard is accepted after its job has closed, since other jobs can reuse it.
fn Pipeline.file(edit self, filing: Filing) {
  card = filing.scorecard()
  opening = @openings.get(card.job) else fail Refusal.unknown_job(card.job)
  if not opening.job.requires(card.skill) { fail Refusal.unknown_skill(card.skill) }
  if card.date > filing.date { fail Refusal.filed_before_interview }
  if @scorecard_ids.has(card.id) { fail Refusal.already_filed(card.id) }
  edit candidate = @candidates.get(filing.candidate) else fail Refusal.never_applied
  candidate.file(card)
  @scorecard_ids.add(filing.id)
}

fn Pipeline.close(edit self, closing: Closing) {
  @check_open(closing.job)
  edit opening = @openings[closing.job]
  opening.closed = closing.date
  for person in opening.applicants {
    invariant @candidates.keys() == old @candidates.keys()
    invariant every name, candidate in @candidates {
      (old @candidates).get(name) is some(was)
        and if opening.applicants.has(name) and not _rest.has(name) {
          candidate.has_moved(was, closing.job, :job_closed, closing.date)
            and identical(candidate.dossier, was.dossier)
        } else {
          identical(candidate, was)
        }
    }

    @candidates[person].close_job(closing.job, closing.date)
  }
}
