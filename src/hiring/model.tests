// A slow, plain model of the rules in README.md and NOTES.md. It shares the library's data types,
// so that whole reports can be compared, but calls none of its code.
import time { Date }
import ./candidates { Status }
import ./evidence { Assessment, Finding, Flaw, Scorecard, SetAside }
import ./jobs { Job, Skill, Stage }
import ./log {
  Absence, Change, Closing, Debrief, Departure, Entry, Filing, Handover, Line, Seating,
}
import ./names { Name }
import ./panels { Away }
import ./progress { Action, Step }
import ./refusals { Refusal, Wait }
import ./standing { Refused, Replay, Report, Standing, Waiting }

data Row {
  person: Name,
  job: Name,
  applied: Date,
  status: Status,
  since: Date,
  seen: List<Scorecard> = [],
}

// An unbroken time on a panel. It has no first day if the job lists it, and no last one until it
// ends.
pub data Spell { job: Name, skill: Name, who: Name, first: Date? = none, last: Date? = none }

fn Spell.includes(self, day: Date) -> Bool { (@first else day) <= day <= (@last else day) }

pub data Model {
  all_jobs: List<Job>,
  spells: List<Spell>,  // In the order that they began.
  rows: List<Row> = [],
  filings: List<Filing> = [],
  closings: List<Closing> = [],
  absences: List<Absence> = [],
  latest: Date? = none,
}

pub fn Model.new(all_jobs: [Job]) -> Model {
  var spells = List<Spell>()
  for job in all_jobs {
    for skill in job.stages.flat_map(stage => stage.skills) {
      for who in skill.panel { spells.push(Spell { job: job.id, skill: skill.name, who }) }
    }
  }

  Model { all_jobs: copy all_jobs, spells }
}

fn Row.is_open(self) -> Bool { @status == :in_progress or @status == :offered }

fn Row.move_to(edit self, status: Status, today: Date) {
  @status = status
  @since = today
}

fn Model.job(self, id: Name) -> read Job? { @all_jobs.first_where(job => job.id == id) }

fn Model.job_of(self, row: Row) -> read Job { @job(row.job) else panic("a row's job exists") }

fn Model.find_open(self, person: Name, job: Name) -> Int? {
  @rows.find_where(row => row.person == person and row.job == job and row.is_open())
}

fn end_of(wait: Wait) -> Int { wait.rejected.day_number() + wait.days }

fn Model.wait(self, person: Name, today: Date) -> Wait? {
  waits = @rows
    .filter(row => row.person == person and row.status == :rejected)
    .map(row => Wait { job: row.job, rejected: row.since, days: @job_of(row).wait_days })
    .filter(wait => today.day_number() < end_of(wait))
  waits.first_where(wait => waits.all(other => end_of(other) <= end_of(wait)))
}

// A person's scorecards, in the order that they were filed.
fn Model.cards(self, person: Name) -> List<Scorecard> {
  @filings.filter(each => each.candidate == person).map(each => Scorecard {
    id: each.id,
    job: each.job,
    skill: each.skill,
    interviewer: each.interviewer,
    date: each.interviewed else each.date,
    verdict: each.verdict,
  })
}

fn Model.away(self, today: Date) -> List<Away> {
  @absences
    .filter(each => each.date <= today < each.back)
    .sorted_by(each => "{each.interviewer}")
    .map(each => Away { interviewer: each.interviewer, back: each.back })
}

fn Model.assess(self, row: Row, skill: Skill, today: Date) -> Assessment {
  spells = @spells.filter(
    each => each.job == row.job and each.skill == skill.name and each.who != row.person
  )
  cards = @cards(row.person).filter(card => card.skill == skill.name)
  eligible = cards.filter(
    card => spells.any(each => each.who == card.interviewer and each.includes(card.date))
  )
  var votes = List<Scorecard>(), set_aside = List<SetAside>()
  for at, card in cards {
    is_replaced = cards[..at].any(
      other => eligible.has(other)
        and other.interviewer == card.interviewer
        and other.date > card.date
    )
      or cards[at + 1..].any(
        other => eligible.has(other)
          and other.interviewer == card.interviewer
          and other.date >= card.date
      )
    flaw: Flaw = if not eligible.has(card) {
      :ineligible
    } else if card.date.day_number() + @job_of(row).fresh_days < today.day_number() {
      :not_current
    } else if is_replaced {
      :superseded
    } else {
      votes.push(card)
      continue
    }

    set_aside.push(SetAside { scorecard: card, flaw })
  }

  finding: Finding = if votes.size < skill.scorecards {
    :missing(skill.scorecards - votes.size)
  } else if votes.sum(card => if card.verdict == :yes { 1 } else { -1 }) == 0 {
    :split
  } else {
    :settled
  }

  panel = spells.filter(each => each.last is none).map(each => each.who)
  unheard = panel.filter(who => votes.all(card => card.interviewer != who))
  absent = @away(today).map(each => each.interviewer)
  Assessment {
    skill: skill.name,
    finding,
    counted: votes.sorted_by(
      card => spells.find_last_where(each => each.who == card.interviewer)
        else panic("an eligible interviewer has a spell")
    ),
    set_aside,
    unheard: unheard.filter(who => not absent.has(who)),
    away: unheard.filter(who => absent.has(who)),
    is_panel_empty: @spells.all(
      each => each.job != row.job or each.skill != skill.name or each.last is not none
    ),
  }
}

fn Model.votes(self, row: Row, stage: Stage, today: Date) -> List<Scorecard> {
  stage.skills.flat_map(skill => @assess(row, skill, today).counted)
}

fn Model.interview_due(self, row: Row, stage: Stage, today: Date) -> Step? {
  assessments = stage.skills.map(skill => @assess(row, skill, today))
  gap = try assessments.first_where(each => each.finding != :settled)
  if gap.unheard.is_empty() {
    return Step {
      stage: stage.name,
      action: :find_interviewer(gap.skill),
      holder: @job_of(row).manager,
    }
  }

  action: Action = if gap.finding == :split { :break_tie(gap.skill) } else { :interview(gap.skill) }
  Step { stage: stage.name, action, holder: gap.unheard[0] }
}

fn Model.next(self, row: Row, today: Date) -> Step? {
  if row.status == :offered {
    return Step { stage: none, action: :answer_offer, holder: row.person }
  }

  if not row.is_open() { return none }
  job = @job_of(row)
  for stage in job.stages {
    if @interview_due(row, stage, today) is some(step) { return step }
    unseen = @votes(row, stage, today).filter(card => not row.seen.has(card))
    if unseen.any(card => stage.debrief or card.verdict == :no) {
      return Step { stage: stage.name, action: :debrief, holder: job.manager }
    }
  }

  Step { stage: none, action: :make_offer, holder: job.recruiter }
}

fn Model.unseen_noes(self, row: Row, today: Date) -> List<Scorecard> {
  if row.status != :offered and @next(row, today)?.action != :make_offer { return [] }
  @cards(row.person)
    .filter(card => card.job == row.job and card.verdict == :no)
    .filter(card => not row.seen.has(card))
}

pub fn Model.report(self, today: Date) -> Report {
  standings = @rows.sorted_by(row => ("{row.job}", "{row.person}")).map(row => Standing {
    job: row.job,
    candidate: row.person,
    applied: row.applied,
    status: row.status,
    since: row.since,
    next: @next(row, today),
    skills: @job_of(row).stages
      .filter(_ => row.status == :in_progress)
      .flat_map(stage => stage.skills.map(skill => @assess(row, skill, today))),
    unseen_noes: @unseen_noes(row, today),
  })

  people = Set.of(@rows.map(row => row.person)).keys().sorted_by(person => "{person}")
  waiting = people.filter_map(person => @wait(person, today)
    .map(wait => Waiting { candidate: person, wait }))
  Report { date: today, standings, waiting, away: @away(today) }
}

fn Model.check_job(self, job: Name) {
  if @job(job) is none { fail Refusal.unknown_job(job) }
  if @closings.first_where(each => each.job == job) is some(closing) {
    fail Refusal.job_closed(closing.date)
  }
}

fn Model.open_row(self, person: Name, job: Name) -> Int {
  @check_job(job)
  @find_open(person, job) else fail Refusal.no_open_application
}

fn Model.apply(edit self, change: Change) {
  Change { date, job, candidate } = change
  @check_job(job)
  if @job(job)?.manager == candidate { fail Refusal.is_manager }
  if @job(job)?.recruiter == candidate { fail Refusal.is_recruiter }
  if @find_open(candidate, job) is not none { fail Refusal.already_applied }
  for row in @rows {
    if row.person == candidate and row.job == job and row.status == :hired {
      fail Refusal.already_hired(row.since)
    }
  }

  if @wait(candidate, date) is some(wait) { fail Refusal.waiting(wait) }
  @rows.push(Row { person: candidate, job, applied: date, status: :in_progress, since: date })
}

fn Model.check_skill(self, id: Name, wanted: Name) {
  job = @job(id) else fail Refusal.unknown_job(id)
  if not job.stages.flat_map(stage => stage.skills.map(skill => skill.name)).has(wanted) {
    fail Refusal.unknown_skill(wanted)
  }
}

fn Model.file(edit self, filing: Filing) {
  @check_skill(filing.job, filing.skill)
  if filing.interviewed is some(date) and date > filing.date { fail Refusal.filed_before_interview }
  if @filings.any(other => other.id == filing.id) { fail Refusal.already_filed(filing.id) }
  spells = @spells.filter(each => each.who == filing.interviewer and each.skill == filing.skill)
  if spells.is_empty() { fail Refusal.on_no_panel(filing.interviewer, filing.skill) }
  interviewed = filing.interviewed else filing.date
  if not spells.any(each => each.includes(interviewed)) {
    fail Refusal.off_panel(filing.interviewer, filing.skill, interviewed)
  }

  if not @rows.any(row => row.person == filing.candidate and row.job == filing.job) {
    fail Refusal.never_applied
  }

  @filings.push(filing)
}

fn Model.debrief(edit self, debrief: Debrief) {
  at = @open_row(debrief.candidate, debrief.job)
  row = @rows[at]
  if row.status == :offered { fail Refusal.already_offered }
  stage = @job_of(row).stages.first_where(stage => stage.name == debrief.stage)
    else fail Refusal.unknown_stage(debrief.stage)
  if @interview_due(row, stage, debrief.date) is some(step) { fail Refusal.too_early(step) }
  seen = @votes(row, stage, debrief.date)
  @rows[at].seen.extend(seen)
}

fn Model.offer(edit self, change: Change) {
  at = @open_row(change.candidate, change.job)
  if @rows[at].status == :offered { fail Refusal.already_offered }
  if @next(@rows[at], change.date) is some(step) and step.action != :make_offer {
    fail Refusal.too_early(step)
  }

  @rows[at].move_to(:offered, change.date)
}

fn Model.accept(edit self, change: Change) {
  at = @open_row(change.candidate, change.job)
  if @rows[at].status != :offered { fail Refusal.no_offer }
  for edit row in @rows {
    if row.person == change.candidate and row.is_open() {
      row.move_to(:hired_elsewhere, change.date)
    }
  }

  @rows[at].move_to(:hired, change.date)
}

fn Model.end(edit self, change: Change, status: Status) {
  at = @open_row(change.candidate, change.job)
  @rows[at].move_to(status, change.date)
}

fn Model.close(edit self, closing: Closing) {
  @check_job(closing.job)
  @closings.push(closing)
  for edit row in @rows {
    if row.job == closing.job and row.is_open() { row.move_to(:job_closed, closing.date) }
  }
}

fn Model.find_spell(self, seating: Seating) -> Int? {
  Seating { job, skill, interviewer, .. } = seating
  @check_job(job)
  @check_skill(job, skill)
  @spells.find_where(
    each => each.job == job
      and each.skill == skill
      and each.who == interviewer
      and each.last is none
  )
}

fn Model.join(edit self, seating: Seating) {
  Seating { date, job, skill, interviewer } = seating
  if @find_spell(seating) is not none { fail Refusal.already_on_panel(interviewer, skill) }
  @spells.push(Spell { job, skill, who: interviewer, first: date })
}

fn Model.leave(edit self, seating: Seating) {
  at = @find_spell(seating) else fail Refusal.not_on_panel(seating.interviewer, seating.skill)
  @spells[at].last = seating.date
}

fn Model.check_interviewer(self, who: Name) {
  if not @spells.any(each => each.who == who and each.last is none) {
    fail Refusal.not_on_any_panel(who)
  }
}

fn Model.depart(edit self, departure: Departure) {
  @check_interviewer(departure.interviewer)
  for edit spell in @spells {
    if spell.who == departure.interviewer and spell.last is none { spell.last = departure.date }
  }

  @absences.retain(each => each.interviewer != departure.interviewer)
}

fn Model.go_away(edit self, absence: Absence) {
  @check_interviewer(absence.interviewer)
  if absence.back < absence.date { fail Refusal.back_before_away }
  @absences.retain(each => each.interviewer != absence.interviewer)
  @absences.push(absence)
}

// From here on, the model's copy of the job names the successor.
fn Model.hand_over(edit self, handover: Handover) {
  Handover { job, role, to, .. } = handover
  @check_job(job)
  holder = if role == :manager { @job(job)?.manager } else { @job(job)?.recruiter }
  if holder == to { fail Refusal.already_in_role(to, role) }
  if @rows.any(row => row.person == to and row.job == job and row.status == :in_progress) {
    fail Refusal.is_candidate(to)
  }

  for edit each in @all_jobs {
    if each.id == job and role == :manager { each.manager = to }
    if each.id == job and role == :recruiter { each.recruiter = to }
  }
}

fn date_of(entry: Entry) -> Date {
  match entry {
    :apply(Change { date, .. }) | :offer(Change { date, .. }) | :accept(Change { date, .. }) => date
    :withdraw(Change { date, .. }) | :reject(Change { date, .. }) => date
    :scorecard(Filing { date, .. })
      | :debrief(Debrief { date, .. })
      | :close(Closing { date, .. }) => date
    :join(Seating { date, .. }) | :leave(Seating { date, .. }) => date
    :depart(Departure { date, .. }) | :away(Absence { date, .. }) => date
    :handover(Handover { date, .. }) => date
  }
}

// Returns why the entry is refused, or none if it's recorded.
pub fn Model.play(edit self, entry: Entry) -> Refusal? {
  today = date_of(entry)
  if @latest is some(latest) and today < latest { return :out_of_order(latest) }
  {
    match entry {
      :apply(change) => @apply(change)
      :scorecard(filing) => @file(filing)
      :debrief(debrief) => @debrief(debrief)
      :offer(change) => @offer(change)
      :accept(change) => @accept(change)
      :withdraw(change) => @end(change, :withdrawn)
      :reject(change) => @end(change, :rejected)
      :close(closing) => @close(closing)
      :join(seating) => @join(seating)
      :leave(seating) => @leave(seating)
      :depart(departure) => @depart(departure)
      :away(absence) => @go_away(absence)
      :handover(handover) => @hand_over(handover)
    }
  } catch refusal {
    return refusal
  }

  @latest = today
  none
}

// Plays a log a day at a time, up to the end of `today`.
pub fn replay(all_jobs: [Job], lines: [Line], today: Date) -> Replay {
  var plain = Model.new(all_jobs), refused = List<Refused>()
  dates = Set.of(lines.map(line => date_of(line.entry))).keys().filter(date => date <= today)
  for date in dates.sorted() {
    for line in lines.filter(line => date_of(line.entry) == date) {
      if plain.play(line.entry) is some(refusal) { refused.push(Refused { line, refusal }) }
    }
  }

  later = lines.count(line => date_of(line.entry) > today)
  Replay { report: plain.report(today), refused, later }
}
