// The log of what has happened, which has one JSON object on each line.

pub module

import json { Json }
import time { Date }
import ./evidence { Scorecard, Verdict }
import ./jobs { Role }
import ./names { Name }
import ./panels { Seat }

pub type Entry =
  | apply(Change)
  | scorecard(Filing)
  | debrief(Debrief)
  | offer(Change)
  | accept(Change)
  | withdraw(Change)
  | reject(Change)
  | close(Closing)
  | join(Seating)
  | leave(Seating)
  | depart(Departure)
  | away(Absence)
  | handover(Handover)

pub Entry is Json { tag = :member("event") }

pub data Change { date: Date, job: Name, candidate: Name }
pub data Debrief { date: Date, job: Name, candidate: Name, stage: Name }
pub data Closing { date: Date, job: Name }
pub data Seating { date: Date, job: Name, skill: Name, interviewer: Name }
pub data Departure { date: Date, interviewer: Name }
pub data Absence { date: Date, interviewer: Name, back: Date }
pub data Handover { date: Date, job: Name, role: Role, to: Name }

pub fn Seating.seat(self) -> Seat { Seat { job: @job, skill: @skill, interviewer: @interviewer } }

pub data Filing {
  date: Date,
  job: Name,
  candidate: Name,
  id: Name,
  skill: Name,
  interviewer: Name,
  verdict: Verdict,
  interviewed: Date? = none,  // The day of the interview, if the scorecard was filed later.
}

// The scorecard says just what this entry does, and is dated by the interview.
pub spec fn Filing.is_source_of(self, card: Scorecard) -> Bool {
  card.id == @id
    and card.job == @job
    and card.skill == @skill
    and card.interviewer == @interviewer
    and card.verdict == @verdict
    and if @interviewed is some(day) { card.date == day } else { card.date == @date }
}

pub fn Filing.scorecard(self) -> Scorecard {
  claim @is_source_of(result)

  Scorecard {
    id: @id,
    job: @job,
    skill: @skill,
    interviewer: @interviewer,
    date: @interviewed else @date,
    verdict: @verdict,
  }
}

pub fn Entry.date(self) -> Date {
  // A scorecard takes its place in the log by the day it was filed, and not by its interview.
  claim if self is :scorecard(filing) { result == filing.date }

  match self {
    :apply(change) | :offer(change) | :accept(change) | :withdraw(change) | :reject(change) =>
      change.date
    :scorecard(filing) => filing.date
    :debrief(debrief) => debrief.date
    :close(closing) => closing.date
    :join(seating) | :leave(seating) => seating.date
    :depart(departure) => departure.date
    :away(absence) => absence.date
    :handover(handover) => handover.date
  }
}

spec fn Seating.is_about(self, seat: Seat) -> Bool {
  @job == seat.job and @skill == seat.skill and @interviewer == seat.interviewer
}

pub spec fn Entry.fills(self, seat: Seat) -> Bool {
  self is :join(seating) and seating.is_about(seat)
}

pub spec fn Entry.vacates(self, seat: Seat) -> Bool {
  (self is :leave(seating) and seating.is_about(seat))
    or (self is :depart(departure) and departure.interviewer == seat.interviewer)
}

pub data Line { number: Int, entry: Entry }
pub data BadLine { number: Int, reason: Text }

pub BadLine is Shown {
  fn text(self) -> Text { "line {@number}: {@reason}" }
}

// Skips blank lines. One line that can't be read fails the whole log, since it might be a rejection
// or a no that later entries depend on.
pub fn parse(source: Str) -> List<Line> fails BadLine {
  var lines = List<Line>()
  for index, text in source.lines() {
    if text.is_blank() { continue }
    number = index + 1
    entry = json.decode_strict<Entry>(text) catch e {
      // The decoder only sees this line, and so takes it for the first.
      fail BadLine { number, reason: "{e}".trim_prefix("line 1: ") }
    }

    lines.push(Line { number, entry })
  }

  lines
}
