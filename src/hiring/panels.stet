// Who is on each panel now, who was on it on any day, and who is away.

pub module

import time { Date }
import ./jobs { Job }
import ./names { Name }
import ./refusals { Refusal }

// An interviewer's place on one job's panel for one skill.
pub data Seat { job: Name, skill: Name, interviewer: Name }

// One of these jobs starts with somebody in this seat.
pub spec fn Seat.is_listed(self, all_jobs: [Job]) -> Bool {
  any job in all_jobs { job.id == @job and job.has_on_panel(@interviewer, @skill) }
}

type Move = listed | joined(Date) | left(Date)

// The days of joining and of leaving are both spent on the panel.
fn Move.is_in_effect(self, day: Date) -> Bool {
  match self {
    :listed => true
    :joined(date) => date <= day
    :left(date) => date < day
  }
}

// How somebody came and went from one seat, oldest first.
data Tenure { moves: List<Move> = [] }

fn Tenure.is_running(self) -> Bool { @moves.last() is some(:listed | :joined(_)) }

fn Tenure.includes(self, day: Date) -> Bool {
  @moves.last_where(move => move.is_in_effect(day)) is some(:listed | :joined(_))
}

pub data Away { interviewer: Name, back: Date }

// Every job's panels, open or closed.
pub type Panels {
  tenures: Map<Name, Map<Name, Map<Name, Tenure>>> = Map(),  // By interviewer, skill and job.
  rosters: Map<(Name, Name), Set<Name>> = Map(),  // By job and skill.
  back_on: Map<Name, Date> = Map(),  // When each person's latest absence ends.
}

internal fn Panels.new(all_jobs: [Job]) -> Panels {
  var panels = Panels {}
  for job in all_jobs {
    for (interviewer, skill) in job.panelists() {
      panels.add(Seat { job: job.id, skill, interviewer }, :listed)
    }
  }

  panels
}

fn Panels.tenure(self, seat: Seat) -> read Tenure? {
  @tenures.get(seat.interviewer)?.get(seat.skill)?.get(seat.job)
}

internal fn Panels.is_held(self, seat: Seat) -> Bool {
  @tenure(seat) is some(tenure) and tenure.is_running()
}

internal fn Panels.was_held(self, seat: Seat, day: Date) -> Bool {
  @tenure(seat) is some(tenure) and tenure.includes(day)
}

const nobody: Set<Name> = Set()

// Returns everybody who is or has been on a panel, in the order that they last joined it.
internal fn Panels.roster(self, job: Name, skill: Name) -> read Set<Name> {
  @rosters.get((job, skill)) else nobody
}

// Whether any job had the interviewer on its panel for the skill on that day.
internal fn Panels.was_panelist(self, interviewer: Name, skill: Name, day: Date) -> Bool {
  @tenures.get(interviewer)?.get(skill) is some(by_job)
    and by_job.any((_, tenure) => tenure.includes(day))
}

internal fn Panels.was_ever_panelist(self, interviewer: Name, skill: Name) -> Bool {
  @tenures.get(interviewer) is some(by_skill) and by_skill.has(skill)
}

internal fn Panels.is_on_any(self, interviewer: Name) -> Bool {
  @tenures.get(interviewer) is some(by_skill)
    and by_skill.any((_, by_job) => by_job.any((_, tenure) => tenure.is_running()))
}

// Only the latest absence is kept, so this can't look back to a day before that began.
internal fn Panels.is_away(self, interviewer: Name, today: Date) -> Bool {
  @back_on.get(interviewer) is some(back) and today < back
}

// Returns those who are away, in order of name.
internal fn Panels.away(self, today: Date) -> List<Away> {
  var away = List<Away>()
  for interviewer, back in @back_on {
    if today < back { away.push(Away { interviewer, back }) }
  }

  away.sort_with((a, b) => a.interviewer < b.interviewer)
  away
}

fn Panels.add(edit self, seat: Seat, move: Move) {
  @rosters.get_or_insert((seat.job, seat.skill), Set()).add(seat.interviewer)
  edit by_skill = @tenures.get_or_insert(seat.interviewer, Map())
  edit by_job = by_skill.get_or_insert(seat.skill, Map())
  by_job.get_or_insert(seat.job, Tenure {}).moves.push(move)
}

// Puts the interviewer last on the panel, even if they've been on it before.
internal fn Panels.join(edit self, seat: Seat, today: Date) {
  if @is_held(seat) { fail Refusal.already_on_panel(seat.interviewer, seat.skill) }
  if edit @rosters.get((seat.job, seat.skill)) is some(roster) and roster.has(seat.interviewer) {
    roster.retain(name => name != seat.interviewer)
  }

  @add(seat, :joined(today))
}

internal fn Panels.leave(edit self, seat: Seat, today: Date) {
  if not @is_held(seat) { fail Refusal.not_on_panel(seat.interviewer, seat.skill) }
  @add(seat, :left(today))
}

internal fn Panels.depart(edit self, interviewer: Name, today: Date) {
  if not @is_on_any(interviewer) { fail Refusal.not_on_any_panel(interviewer) }
  for _, edit by_job in @tenures[interviewer] {
    for _, edit tenure in by_job {
      if tenure.is_running() { tenure.moves.push(:left(today)) }
    }
  }

  _ = @back_on.swap_remove(interviewer)
}

internal fn Panels.go_away(edit self, interviewer: Name, back: Date, today: Date) {
  if not @is_on_any(interviewer) { fail Refusal.not_on_any_panel(interviewer) }
  if back < today { fail Refusal.back_before_away }
  @back_on[interviewer] = back
}
