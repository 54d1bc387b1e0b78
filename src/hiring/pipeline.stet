// Every job and every candidate. This is where a user of the library starts.

pub module

part pipeline_proofs, pipeline_specs

import time { Date }
import ./candidates { Application, Candidate, Status }
import ./evidence { Dossier, Scorecard }
import ./jobs { Job, Staff }
import ./log { Absence, Change, Closing, Debrief, Departure, Entry, Filing, Handover, Seating }
import ./names { Name }
import ./panels { Panels, Seat }
import ./refusals { Refusal }

type Opening { job: Frozen<Job>, staff: Staff, closed: Date? = none, applicants: Set<Name> = Set() }

pub type Pipeline {
  openings: Map<Name, Opening>,
  pub readonly panels: Panels,
  pub readonly candidates: Map<Name, Candidate> = Map(),
  scorecard_ids: Set<Name> = Set(),
  pub readonly latest: Date? = none,  // The date of the last entry that was recorded.
}
  claim every id, opening in @openings { opening.job.id == id }
  claim every name, candidate in @candidates { candidate.dossier.candidate == name }

  // Every application is judged by its own job's rules, and ends if that job closes.
  claim every name, candidate in @candidates {
    every application in candidate.applications {
      @openings.get(application.job.id) is some(opening)
        and identical(application.job, opening.job)
        and opening.applicants.has(name)
        and (opening.closed is none or not application.status.is_open)
    }
  }

  // Nobody has an application in progress for a job whose debriefs or offers are theirs.
  claim every name, candidate in @candidates {
    every application in candidate.applications {
      if application.status == :in_progress {
        @staff(application.job.id) is some(staff) and not staff.includes(name)
      }
    }
  }

  // However an application came to have an offer, its skills were covered on that day.
  claim every _, candidate in @candidates {
    every application in candidate.applications {
      if application.status == :offered {
        candidate.dossier.covers(application.job, @panels, application.since)
      }
    }
  }

  // No interview or offer is dated after the log, so no later leaving can reach back to it.
  claim every _, candidate in @candidates {
    every card in candidate.dossier.scorecards { @has_reached(card.date) }
  }

  claim every _, candidate in @candidates {
    every application in candidate.applications {
      if application.status == :offered { @has_reached(application.since) }
    }
  }

  // Those who are on a panel now, and no others, are eligible for an interview that's yet to come.
  claim every seat: Seat {
    every day: Date {
      if not @has_reached(day) { @panels.was_held(seat, day) == @panels.is_held(seat) }
    }
  }

  // Every scorecard is from somebody who was on some job's panel for its skill that day.
  claim every _, candidate in @candidates {
    every card in candidate.dossier.scorecards {
      @panels.was_panelist(card.interviewer, card.skill, card.date)
    }
  }

  // Every scorecard's id is taken, so that it can't be filed again with a new date.
  claim every _, candidate in @candidates {
    every card in candidate.dossier.scorecards { @scorecard_ids.has(card.id) }
  }

  // A debrief remembers ids, so two scorecards with one id could get a no past it unseen.
  claim every _, candidate in @candidates {
    candidate.dossier.scorecards.all_distinct(card => card.id)
  }

pub data DuplicateJob { id: Name }

pub DuplicateJob is Shown {
  fn text(self) -> Text { "two jobs have the id {@id}" }
}

pub fn Pipeline.new(all_jobs: [Job]) -> Pipeline fails DuplicateJob {
  claim fails == any i in 0..all_jobs.size {
    any j in 0..i { all_jobs[i].id == all_jobs[j].id }
  }

  claim if succeeds { result.candidates.is_empty() and result.latest is none }
  claim if succeeds {
    every id: Name { not result.has_filed(id) }
  }

  // It's hiring for just these jobs, by the rules that they give.
  claim if succeeds {
    every job in all_jobs { result.is_hiring(job.id) }
  }

  claim if succeeds {
    every id: Name {
      if result.job(id) is some(kept) {
        any job in all_jobs { identical(kept, Frozen.of(job)) }
      }
    }
  }

  // Each job starts with the manager and recruiter that it names.
  claim if succeeds {
    every job in all_jobs { result.staff(job.id) == job.first_staff() }
  }

  // Each panel starts as its job lists it.
  claim if succeeds { are_as_listed(result.panels, all_jobs) }
  claim if succeeds {
    every person: Name {
      every day: Date { not result.panels.is_away(person, day) }
    }
  }

  var openings = Map<Name, Opening>()
  for at, job in all_jobs {
    invariant every id, _ in openings {
      any earlier in 0..at { all_jobs[earlier].id == id }
    }

    if openings.has(job.id) { fail DuplicateJob { id: job.id } }
    openings[job.id] = Opening { job: Frozen.of(job), staff: job.first_staff() }
  }

  Pipeline { openings, panels: Panels.new(all_jobs) }
}

// Returns a job's manager and recruiter, as of the latest entry.
pub fn Pipeline.staff(self, job: Name) -> read Staff? {
  opening = try @openings.get(job)
  opening.staff
}

// Records what happened, or fails with a Refusal. Entries have to come in order of date.
pub fn Pipeline.record(edit self, entry: Entry) fails Refusal {
  claim if fails { identical(self, old self) }

  // Every valid entry is recorded, and no other.
  claim succeeds
    == ((old self).allows(entry) and not (old @latest is some(latest) and entry.date() < latest))
  claim if succeeds { @latest == entry.date() }
  claim if succeeds { @applications_follow(old self, entry) }
  claim if succeeds { @scorecards_follow(old self, entry) }
  claim if succeeds { @debriefs_follow(old self, entry) }
  claim if succeeds { @jobs_follow(old self, entry) }
  claim if succeeds { @staff_follow(old self, entry) }
  claim if succeeds { @panels_follow(old self, entry) }
  claim if succeeds { @absences_follow(old self, entry) }
  claim if succeeds { @waits_follow(old self, entry) }

  // Nobody's waiting period starts or ends early, unless this entry rejects them. So closing a job
  // never starts one.
  claim every person: Name {
    every day: Date {
      (entry is :reject(change) and change.candidate == person)
        or @is_waiting(person, day) == (old self).is_waiting(person, day)
    }
  }

  // `allows` implies the next two claims. They're stated without it so that a slip there, even one
  // that the code shares, can't let anybody apply while waiting, or get an offer before it's due.
  claim if succeeds and entry is :apply(change) {
    not (old self).is_waiting(change.candidate, change.date)
  }

  claim if succeeds and entry is :offer(change) {
    (old @candidates).get(change.candidate) is some(candidate)
      and candidate.is_ready(change.job, old @panels, change.date)
  }

  // Only a join changes who was eligible for a scorecard that's been filed, and it only adds to
  // them. So leaving, departing or going away never stops one from counting.
  claim every person: Name {
    every card in (old self).scorecards_of(person) {
      every seat: Seat {
        @panels.was_held(seat, card.date) == (old @panels).was_held(seat, card.date)
          or (entry is :join(_) and card.date == entry.date() and @panels.was_held(seat, card.date))
      }
    }
  }

  // A handover undoes no debrief, offer or hire, and touches nothing that scorecards are judged by.
  claim if entry is :handover(_) {
    identical(@candidates, old @candidates)
      and identical(@panels, old @panels)
      and every id: Name { identical(@job(id), (old self).job(id)) }
  }

  // Nor does it change any other job.
  claim if entry is :handover(handover) {
    every id: Name {
      @is_hiring(id) == (old self).is_hiring(id)
        and (id == handover.job or @staff(id) == (old self).staff(id))
    }
  }

  previous = @latest
  if previous is some(latest) and entry.date() < latest { fail Refusal.out_of_order(latest) }

  // The date moves first, since nothing in a pipeline may be dated after it.
  @latest = entry.date()
  @play(entry) catch refusal {
    @latest = previous
    fail refusal
  }
}

fn Pipeline.play(edit self, entry: Entry) {
  proved require @latest == entry.date()

  claim @is_outcome(old self, entry, succeeds)

  match entry {
    :apply(change) => @apply(change)
    :scorecard(filing) => @file(filing)
    :debrief(debrief) => @debrief(debrief)
    :offer(change) => @offer(change)
    :accept(change) => @accept(change)
    :withdraw(change) => @withdraw(change)
    :reject(change) => @reject(change)
    :close(closing) => @close(closing)
    :join(seating) => @join(seating)
    :leave(seating) => @leave(seating)
    :depart(departure) => @depart(departure)
    :away(absence) => @go_away(absence)
    :handover(handover) => @hand_over(handover)
  }
}

fn Pipeline.check_open(self, job: Name) {
  opening = @openings.get(job) else fail Refusal.unknown_job(job)
  if opening.closed is some(date) { fail Refusal.job_closed(date) }
}

// Returns a candidate whose application for an open job is about to change.
fn Pipeline.applicant(self, job: Name, person: Name) -> edit Candidate fails Refusal {
  @check_open(job)
  @candidates.get(person) else fail Refusal.no_open_application
}

fn Pipeline.apply(edit self, change: Change) {
  claim @is_outcome(old self, :apply(change), succeeds)

  @check_open(change.job)
  edit opening = @openings[change.job]
  if change.candidate == opening.staff.manager { fail Refusal.is_manager }
  if change.candidate == opening.staff.recruiter { fail Refusal.is_recruiter }
  @candidates.get_or_insert(change.candidate, Candidate.new(change.candidate))
    .apply(opening.job, change.date)
  opening.applicants.add(change.candidate)

  // Every application is an old one or is for this job, so the claims below Pipeline's type still
  // hold. They're slow to prove without this step.
  prove every name, candidate in @candidates {
    every at, application in candidate.applications {
      if (old self).applications_of(name).get(at) is some(was) {
        identical(application, was)
      } else {
        name == change.candidate and identical(application.job, opening.job)
      }
    }
  }
}

// A scorecard is accepted after its job has closed, since other jobs can reuse it.
fn Pipeline.file(edit self, filing: Filing) {
  proved require @latest == filing.date

  claim @is_outcome(old self, :scorecard(filing), succeeds)

  card = filing.scorecard()
  opening = @openings.get(card.job) else fail Refusal.unknown_job(card.job)
  if not opening.job.requires(card.skill) { fail Refusal.unknown_skill(card.skill) }
  if card.date > filing.date { fail Refusal.filed_before_interview }
  if @scorecard_ids.has(card.id) { fail Refusal.already_filed(card.id) }

  // Its own job is tried first, since the interviewer may have left a great many others.
  own_seat = Seat { job: card.job, skill: card.skill, interviewer: card.interviewer }
  if not @panels.was_held(own_seat, card.date)
      and not @panels.was_panelist(card.interviewer, card.skill, card.date) {
    if @panels.was_ever_panelist(card.interviewer, card.skill) {
      fail Refusal.off_panel(card.interviewer, card.skill, card.date)
    }

    fail Refusal.on_no_panel(card.interviewer, card.skill)
  }

  edit candidate = @candidates.get(filing.candidate) else fail Refusal.never_applied
  candidate.file(card)
  @scorecard_ids.add(filing.id)

  // Pipeline claims that every offer had its evidence, and the new scorecard takes none away.
  prove every name, now in @candidates {
    every application in now.applications {
      if application.status == :offered {
        now.dossier.covers(application.job, @panels, application.since)
      }
    }
  } by {
    if (old @candidates).get(name) is some(was) {
      filing_keeps_cover(was.dossier, now.dossier, application.job, @panels, application.since)
    }
  }
}

fn Pipeline.debrief(edit self, debrief: Debrief) {
  claim @is_outcome(old self, :debrief(debrief), succeeds)

  @applicant(debrief.job, debrief.candidate)
    .debrief(debrief.job, debrief.stage, @openings[debrief.job].staff, @panels, debrief.date)
}

fn Pipeline.offer(edit self, change: Change) {
  proved require @latest == change.date

  claim @is_outcome(old self, :offer(change), succeeds)

  @applicant(change.job, change.candidate)
    .offer(change.job, @openings[change.job].staff, @panels, change.date)
}

fn Pipeline.accept(edit self, change: Change) {
  claim @is_outcome(old self, :accept(change), succeeds)

  @applicant(change.job, change.candidate).accept(change.job, change.date)
}

fn Pipeline.withdraw(edit self, change: Change) {
  claim @is_outcome(old self, :withdraw(change), succeeds)

  @applicant(change.job, change.candidate).withdraw(change.job, change.date)
}

fn Pipeline.reject(edit self, change: Change) {
  claim @is_outcome(old self, :reject(change), succeeds)

  @applicant(change.job, change.candidate).reject(change.job, change.date)
}

fn Pipeline.close(edit self, closing: Closing) {
  claim @is_outcome(old self, :close(closing), succeeds)

  @check_open(closing.job)
  edit opening = @openings[closing.job]
  opening.closed = closing.date
  for person in opening.applicants {
    invariant @candidates.keys() == old @candidates.keys()
    invariant every name, candidate in @candidates {
      (old @candidates).get(name) is some(was)
        and if opening.applicants.has(name) and not _rest.has(name) {
          candidate.has_moved(was, closing.job, :job_closed, closing.date)
            and identical(candidate.dossier, was.dossier)
        } else {
          identical(candidate, was)
        }
    }

    @candidates[person].close_job(closing.job, closing.date)
  }

  // The first lemma is for the claims below Pipeline's type, and the second for this method's own.
  proof closing_keeps_claims(old self, @candidates, closing)
  proof closing_follows(old self, self, closing)
}

fn Pipeline.check_panel(self, job: Name, skill: Name) {
  @check_open(job)
  if not @openings[job].job.requires(skill) { fail Refusal.unknown_skill(skill) }
}

fn Pipeline.join(edit self, seating: Seating) {
  proved require @latest == seating.date

  claim @is_outcome(old self, :join(seating), succeeds)

  @check_panel(seating.job, seating.skill)
  @panels.join(seating.seat(), seating.date)
}

fn Pipeline.leave(edit self, seating: Seating) {
  proved require @latest == seating.date

  claim @is_outcome(old self, :leave(seating), succeeds)

  @check_panel(seating.job, seating.skill)
  @panels.leave(seating.seat(), seating.date)
}

fn Pipeline.depart(edit self, departure: Departure) {
  proved require @latest == departure.date

  claim @is_outcome(old self, :depart(departure), succeeds)

  @panels.depart(departure.interviewer, departure.date)
}

fn Pipeline.go_away(edit self, absence: Absence) {
  claim @is_outcome(old self, :away(absence), succeeds)

  @panels.go_away(absence.interviewer, absence.back, absence.date)
}

fn Pipeline.hand_over(edit self, handover: Handover) {
  claim @is_outcome(old self, :handover(handover), succeeds)

  Handover { job, role, to, .. } = handover
  @check_open(job)
  edit staff = @openings[job].staff
  if staff.holder(role) == to { fail Refusal.already_in_role(to, role) }

  // They'd hold their own debrief or make their own offer. Once it's made, neither step comes
  // again.
  if @candidates.get(to) is some(candidate) and candidate.is_in_progress(job) {
    fail Refusal.is_candidate(to)
  }

  match role {
    :manager => staff.manager = to
    :recruiter => staff.recruiter = to
  }
}
