// Looks in random histories for things that must never happen. No test here asks the model what's
// right, since it could share a mistake with the library.
import time { Date }
import ./evidence { Assessment }
import ./histories { random_history }
import ./jobs { Job, Role }
import ./log { Change, Debrief, Entry, Filing, Handover }
import ./names { Name }
import ./panels { Seat }
import ./playback { Played, play }
import ./progress { Step }
import ./standing { Report, Standing }

// The day of an entry and two later ones, on which a change could show as scorecards expire.
fn days_from(played: Played) -> List<Date> {
  [0, 1, 12].map(
    days => played.today.plus_days(days) else panic("a test's days are on the calendar")
  )
}

// All that a report makes of the scorecards, which leaves out who is there to ask.
fn judgments(report: Report) -> List<Assessment> {
  report.standings
    .flat_map(row => row.skills)
    .map(skill => Assessment { ..skill, unheard: [], away: [], is_panel_empty: false })
}

// Whether the last of these recorded entries to say so has them away, or off that panel.
fn is_unavailable(recorded: [Entry], seat: Seat, today: Date) -> Bool {
  var is_off = false, is_away = false
  for entry in recorded {
    match entry {
      :join(seating) if seating.seat() == seat => is_off = false
      :leave(seating) if seating.seat() == seat => is_off = true
      :depart(departure) if departure.interviewer == seat.interviewer => {
        is_off = true
        is_away = false
      }
      :away(absence) if absence.interviewer == seat.interviewer => is_away = today < absence.back
      else => {}
    }
  }

  is_off or is_away
}

// Returns the row with any step of this role left to the successor.
fn handed_over(row: Standing, handover: Handover) -> Standing {
  step = row.next else return row
  role: Role = match step.action {
    :debrief | :find_interviewer(_) => :manager
    :make_offer => :recruiter
    :interview(_) | :break_tie(_) | :answer_offer => return row
  }

  if row.job != handover.job or role != handover.role { return row }
  Standing { ..row, next: Step { ..step, holder: handover.to } }
}

// The ids of the scorecards that the report puts before the manager at this debrief.
fn shown_at(debrief: Debrief, report: Report, all_jobs: [Job]) -> List<Name> {
  skills = all_jobs
    .filter(job => job.id == debrief.job)
    .flat_map(job => job.stages.filter(stage => stage.name == debrief.stage))
    .flat_map(stage => stage.skills.map(skill => skill.name))
  report.standings
    .filter(row => row.job == debrief.job and row.candidate == debrief.candidate)
    .flat_map(row => row.skills.filter(each => skills.has(each.skill)))
    .flat_map(each => each.counted.map(card => card.id))
}

// A refusal names people too, so this looks at those as well as the report.
test "nobody is told to take a step in their own hiring, but to answer an offer" (seed: u64) {
  for played in play(random_history(seed)) {
    if played.refusal is some(:too_early(step)) {
      expect played.entry is :offer(Change { candidate, .. }) | :debrief(Debrief { candidate, .. })
        and step.holder != candidate
    }

    for row in played.report().standings {
      expect row.next?.holder != row.candidate or row.next?.action == :answer_offer
    }
  }
}

test "leaving, departing or going away changes no scorecard's standing, then or later" (seed: u64) {
  for played in play(random_history(seed)) {
    if played.entry is not :leave(_) | :depart(_) | :away(_) { continue }
    for on in days_from(played) {
      expect judgments(standing.report(played.after, on))
        == judgments(standing.report(played.before, on))
    }
  }
}

test "neither a report nor a refusal asks for somebody who is away or has left" (seed: u64) {
  var recorded = List<Entry>()
  for played in play(random_history(seed)) {
    if played.refusal is none { recorded.push(played.entry) }
    if played.refusal
        is some(:too_early(Step { action: :interview(skill) | :break_tie(skill), holder, .. })) {
      expect played.entry is :offer(Change { job, date, .. }) | :debrief(Debrief { job, date, .. })
        and not is_unavailable(recorded, Seat { job, skill, interviewer: holder }, date)
    }

    for row in played.report().standings {
      var asked = row.skills.flat_map(each => each.unheard.map(who => (each.skill, who)))
      if row.next is some(Step { action: :interview(skill) | :break_tie(skill), holder, .. }) {
        asked.push((skill, holder))
      }

      for (skill, interviewer) in asked {
        expect not is_unavailable(recorded, Seat { job: row.job, skill, interviewer }, played.today)
      }
    }
  }
}

// Comparing whole reports covers debriefs, offers, hires, scorecards and other jobs.
test "a handover changes nothing in a report but who holds that role's steps" (seed: u64) {
  for played in play(random_history(seed)) {
    if played.refusal is not none { continue }
    :handover(handover) = played.entry else continue
    for on in days_from(played) {
      was = standing.report(played.before, on)
      expect standing.report(played.after, on)
        == Report { ..was, standings: was.standings.map(row => handed_over(row, handover)) }
    }
  }
}

// This follows each no from its entry, whatever becomes of it.
test "no offer is due or standing over a no that nobody has been shown" (seed: u64) {
  history = random_history(seed)
  var noes = List<Filing>(), debriefed = Map<(Name, Name), List<Name>>()
  for played in play(history) {
    if played.refusal is none {
      match played.entry {
        :scorecard(filing) if filing.verdict == :no => noes.push(filing)
        :apply(change) => debriefed[(change.candidate, change.job)] = []
        :debrief(debrief) => debriefed[(debrief.candidate, debrief.job)].append(
          shown_at(debrief, standing.report(played.after, debrief.date), history.all_jobs)
        )
        else => {}
      }
    }

    for row in played.report().standings {
      if row.status != :offered and row.next?.action != :make_offer { continue }
      shown = row.unseen_noes.map(card => card.id) + debriefed[(row.candidate, row.job)]
      for no in noes {
        if no.candidate == row.candidate and no.job == row.job { expect shown.has(no.id) }
      }
    }
  }
}

// This counts the rows, as a recruiter who is counting seats would.
test "no report has one person hired twice for one job" (seed: u64) {
  for played in play(random_history(seed)) {
    hires = played.report().standings
      .filter(row => row.status == :hired)
      .map(row => (row.job, row.candidate))
    expect Set.of(hires).size == hires.size
  }
}
