// Who is on each panel now, who was on it on any day, and who is away.

pub module

import time { Date }
import ./jobs { Job }
import ./names { Name }
import ./refusals { Refusal }

// An interviewer's place on one job's panel for one skill.
pub data Seat { job: Name, skill: Name, interviewer: Name }

// One of these jobs starts with somebody in this seat.
pub spec fn Seat.is_listed(self, all_jobs: [Job]) -> Bool {
  any job in all_jobs { job.id == @job and job.has_on_panel(@interviewer, @skill) }
}

// Returns the seats that a job starts with, in the order of its panels.
fn listed_seats(job: Job) -> List<Seat> {
  claim every seat in result {
    seat.job == job.id and job.has_on_panel(seat.interviewer, seat.skill)
  }

  claim every stage in job.stages {
    every skill in stage.skills {
      every interviewer in skill.panel {
        result.has(Seat { job: job.id, skill: skill.name, interviewer })
      }
    }
  }

  var seats = List<Seat>()
  for stage in job.stages {
    for skill in stage.skills {
      for interviewer in skill.panel {
        seats.push(Seat { job: job.id, skill: skill.name, interviewer })
      }
    }
  }

  seats
}

type Move = joined(Date) | left(Date)

// The days of joining and of leaving are both spent on the panel.
fn Move.is_in_effect(self, day: Date) -> Bool {
  match self {
    :joined(date) => date <= day
    :left(date) => date < day
  }
}

// How somebody came and went from one seat.
internal type Tenure {
  is_listed: Bool = false,
  moves: List<Move> = [],  // Oldest first.
}

internal fn Tenure.is_running(self) -> Bool {
  move = @moves.last() else return @is_listed
  move is :joined(_)
}

fn Tenure.includes(self, day: Date) -> Bool {
  move = @moves.last_where(each => each.is_in_effect(day)) else return @is_listed
  move is :joined(_)
}

// Everybody who is or has been on one panel, in the order that they last joined it.
internal type Roster = Map<Name, Tenure>

pub data Away { interviewer: Name, back: Date }

// Every job's panels, open or closed.
pub type Panels {
  rosters: Map<(Name, Name), Roster> = Map(),  // By job and skill.
  // Whose rosters have each interviewer, by skill.
  jobs_of: Map<Name, Map<Name, Set<Name>>> = Map(),
  back_on: Map<Name, Date> = Map(),  // When each person's latest absence ends.
}
  claim every seat: Seat {
    if @tenure(seat) is not none { @is_indexed(seat) }
  }

spec fn Panels.is_indexed(self, seat: Seat) -> Bool {
  @jobs_of.get(seat.interviewer) is some(by_skill)
    and by_skill.get(seat.skill) is some(ids)
    and ids.has(seat.job)
}

internal fn Panels.new(all_jobs: [Job]) -> Panels {
  claim every seat: Seat { result.is_held(seat) == seat.is_listed(all_jobs) }
  claim every seat: Seat {
    every day: Date { result.was_held(seat, day) == seat.is_listed(all_jobs) }
  }

  claim every person: Name {
    every day: Date { not result.is_away(person, day) }
  }

  var panels = Panels {}
  for at, job in all_jobs {
    invariant every seat: Seat {
      (panels.tenure(seat) is not none) == seat.is_listed(all_jobs[..at])
    }

    invariant every seat: Seat {
      if panels.tenure(seat) is some(tenure) { tenure.is_listed and tenure.moves.is_empty() }
    }

    seats = listed_seats(job)
    for done, listed in seats {
      invariant every seat: Seat {
        (panels.tenure(seat) is not none)
          == (seat.is_listed(all_jobs[..at]) or seats[..done].has(seat))
      }

      panels.put(listed, Tenure { is_listed: true })
    }
  }

  panels
}

const nobody: Roster = Map()

internal fn Panels.roster(self, job: Name, skill: Name) -> read Roster {
  @rosters.get((job, skill)) else nobody
}

fn Panels.tenure(self, seat: Seat) -> read Tenure? {
  @rosters.get((seat.job, seat.skill))?.get(seat.interviewer)
}

internal fn Panels.is_held(self, seat: Seat) -> Bool {
  @tenure(seat) is some(tenure) and tenure.is_running()
}

internal fn Panels.was_held(self, seat: Seat, day: Date) -> Bool {
  @tenure(seat) is some(tenure) and tenure.includes(day)
}

// Whether any job had the interviewer on its panel for the skill on that day.
internal fn Panels.was_panelist(self, interviewer: Name, skill: Name, day: Date) -> Bool {
  claim result == any job: Name { @was_held(Seat { job, skill, interviewer }, day) }

  @jobs_of.get(interviewer)?.get(skill) is some(ids)
    and ids.any(job => @was_held(Seat { job, skill, interviewer }, day))
}

internal fn Panels.was_ever_panelist(self, interviewer: Name, skill: Name) -> Bool {
  @jobs_of.get(interviewer) is some(by_skill) and by_skill.has(skill)
}

internal fn Panels.is_on_any(self, interviewer: Name) -> Bool {
  claim result == any seat: Seat { seat.interviewer == interviewer and @is_held(seat) }

  @jobs_of.get(interviewer) is some(by_skill)
    and by_skill.any((skill, ids) => ids.any(job => @is_held(Seat { job, skill, interviewer })))
}

fn Panels.seats_of(self, interviewer: Name) -> List<Seat> {
  claim every seat in result { seat.interviewer == interviewer }
  claim every seat: Seat {
    if seat.interviewer == interviewer and @is_indexed(seat) { result.has(seat) }
  }

  by_skill = @jobs_of.get(interviewer) else return []
  var seats = List<Seat>()
  for skill, ids in by_skill {
    invariant every done, earlier in by_skill {
      if not _rest.has(done) {
        every job in earlier { seats.has(Seat { job, skill: done, interviewer }) }
      }
    }

    seats.append(ids.keys().map(job => Seat { job, skill, interviewer }))
  }

  seats
}

// Only the latest absence is kept, so this can't look back to a day before that began.
internal fn Panels.is_away(self, interviewer: Name, today: Date) -> Bool {
  @back_on.get(interviewer) is some(back) and today < back
}

pub spec fn Panels.is_available(self, seat: Seat, today: Date) -> Bool {
  @is_held(seat) and not @is_away(seat.interviewer, today)
}

// Returns those who are away, in order of name.
internal fn Panels.away(self, today: Date) -> List<Away> {
  claim every each in result {
    today < each.back and every day: Date { @is_away(each.interviewer, day) == (day < each.back) }
  }

  claim every person: Name {
    if @is_away(person, today) {
      any each in result { each.interviewer == person }
    }
  }

  var away = List<Away>()
  for interviewer, back in @back_on {
    invariant every person, ends in @back_on {
      if today < ends and not _rest.has(person) {
        any each in away { each.interviewer == person }
      }
    }

    if today < back { away.push(Away { interviewer, back }) }
  }

  away.sort_with((a, b) => a.interviewer < b.interviewer)
  away
}

// Every seat but this one is as it was, and so is every absence.
spec fn Panels.differs_only_in(self, before: Panels, seat: Seat) -> Bool {
  identical(@back_on, before.back_on)
    and every other: Seat { other == seat or @tenure(other) == before.tenure(other) }
}

fn Panels.put(edit self, seat: Seat, take tenure: Tenure) {
  claim @differs_only_in(old self, seat)
  claim @tenure(seat) == old tenure

  @rosters.get_or_insert((seat.job, seat.skill), Map())[seat.interviewer] = tenure
  @jobs_of.get_or_insert(seat.interviewer, Map()).get_or_insert(seat.skill, Set()).add(seat.job)
}

// Puts the interviewer last on the panel, even if they've been on it before.
internal fn Panels.join(edit self, seat: Seat, today: Date) {
  claim fails == (old self).is_held(seat)
  claim if fails { identical(self, old self) }
  claim @differs_only_in(old self, seat)
  claim if succeeds {
    @is_held(seat) and every day: Date {
      @was_held(seat, day) == ((old self).was_held(seat, day) or day >= today)
    }
  }

  if @is_held(seat) { fail Refusal.already_on_panel(seat.interviewer, seat.skill) }
  var tenure = Tenure {}
  if edit @rosters.get((seat.job, seat.skill)) is some(roster)
      and roster.get(seat.interviewer) is some(earlier) {
    tenure = earlier
    roster.retain((name, _) => name != seat.interviewer)
  }

  tenure.moves.push(:joined(today))
  @put(seat, tenure)
}

fn Panels.vacate(edit self, seat: Seat, today: Date) {
  proved require @is_held(seat)

  claim @differs_only_in(old self, seat)
  claim not @is_held(seat)
  claim every day: Date {
    @was_held(seat, day) == ((old self).was_held(seat, day) and day <= today)
  }

  @rosters[(seat.job, seat.skill)][seat.interviewer].moves.push(:left(today))
}

internal fn Panels.leave(edit self, seat: Seat, today: Date) {
  if not @is_held(seat) { fail Refusal.not_on_panel(seat.interviewer, seat.skill) }
  @vacate(seat, today)
}

internal fn Panels.depart(edit self, interviewer: Name, today: Date) {
  claim succeeds == (old self).is_on_any(interviewer)
  claim if fails { identical(self, old self) }
  claim if succeeds {
    every seat: Seat {
      @is_held(seat) == ((old self).is_held(seat) and seat.interviewer != interviewer)
    }
  }

  claim if succeeds {
    every seat: Seat {
      every day: Date {
        @was_held(seat, day)
          == ((old self).was_held(seat, day)
            and (day <= today or @is_held(seat) == (old self).is_held(seat)))
      }
    }
  }

  claim if succeeds {
    every person: Name {
      every day: Date {
        @is_away(person, day) == ((old self).is_away(person, day) and person != interviewer)
      }
    }
  }

  if not @is_on_any(interviewer) { fail Refusal.not_on_any_panel(interviewer) }
  seats = @seats_of(interviewer)
  for done, seat in seats {
    invariant identical(@back_on, old @back_on)
    invariant every each: Seat {
      @is_held(each) == ((old self).is_held(each) and not seats[..done].has(each))
    }

    invariant every each: Seat {
      every day: Date {
        @was_held(each, day)
          == ((old self).was_held(each, day)
            and (day <= today or @is_held(each) == (old self).is_held(each)))
      }
    }

    if @is_held(seat) { @vacate(seat, today) }
  }

  _ = @back_on.swap_remove(interviewer)
}

internal fn Panels.go_away(edit self, interviewer: Name, back: Date, today: Date) {
  if not @is_on_any(interviewer) { fail Refusal.not_on_any_panel(interviewer) }
  if back < today { fail Refusal.back_before_away }
  @back_on[interviewer] = back
}
