// Compares the library with the plain model on random histories, and checks that those histories
// reach enough for the comparison to mean something.
import ./candidates { Status }
import ./evidence { Flaw }
import ./histories { History, Input, Turn, random_history, random_input, random_input_over_years }
import ./model
import ./playback
import ./samples { name }
import ./standing

fn compare(history: History) {
  for at, played in playback.play(history) {
    expect played.refusal == history.turns[at].refusal
    expect played.report() == history.turns[at].report
  }
}

test "the library agrees with the model" (seed: u64) { compare(random_history(seed)) }

test "a replay agrees with the model, whatever the order of the dates" (seed: u64) {
  Input { all_jobs, lines, today } = random_input(seed)
  expect standing.replay(all_jobs, lines, today) == model.replay(all_jobs, lines, today)
}

test "a replay agrees with the model when the dates are years apart" (seed: u64) {
  Input { all_jobs, lines, today } = random_input_over_years(seed)
  expect standing.replay(all_jobs, lines, today) == model.replay(all_jobs, lines, today)
}

// Some history has to reach each of these. Each is a part of what `steps` says, of a refusal's
// text, or of what `sights` says.
const wanted_steps: List<Text> = [
  "interview for",
  "break the tie",
  "find another",
  "hold the debrief at round 3",
  "make the offer",
  "answer the offer",
  "mia to find another interviewer",
  "mia to hold the debrief",
  "mia to make the offer",
]

const wanted_refusals: List<Text> = [
  "the log has already reached 2027-01-02",
  "there's no job called unknown",
  "the job closed on 2027-01-02",
  "the job has no skill called coding",
  "the scorecard was filed before its interview",
  "has been filed already",
  "no job has ann on its panel for coding",
  "no job has ann on its panel for coding on 2027-01-",
  "no job has de on its panel for",
  "the candidate is this job's manager",
  "the candidate is this job's recruiter",
  "the candidate already has an open application for this job",
  "the candidate was hired for this job on 2027-01-",
  "the candidate was rejected for",
  "the candidate never applied for this job",
  "the candidate has no open application for this job",
  "the job has no stage called lunch",
  "has yet to",
  "the candidate already has an offer for this job",
  "the candidate has no offer for this job",
  "flo is already on this job's panel for",
  "ann isn't on this job's panel for",
  "ann isn't on any panel",
  "the absence ends before it begins",
  "mia is already this job's manager",
  "mia is already this job's recruiter",
  "ada has an application in progress for this job",
  "mia has yet to hold the debrief",
]

const wanted_sights: List<Text> = [
  "passed 7 skills",
  "has 7 gaps",
  "counts 5",
  "reuses",
  "lists several noes while in_progress",
  "lists several noes while offered",
  "lists a later no",
  "all who are left are away",
  "the panel is empty",
  "handed to one who is offered",
  "handed to one who is hired",
]

// Describes the steps that are due after a turn. Mia only holds one if a job was handed to her.
fn steps(turn: Turn) -> List<Text> {
  turn.report.standings
    .filter_map(row => row.next)
    .map(step => "{step.holder} to {step.action} at {step.stage else name("the end")}")
}

// Describes what a turn came to, apart from its steps and its refusal.
fn sights(turn: Turn) -> List<Text> {
  var seen = List<Text>()
  for row in turn.report.standings {
    seen.push("is {row.status}.")
    if turn.refusal is none
        and turn.entry is :handover(handover)
        and (handover.job, handover.to) == (row.job, row.candidate) {
      seen.push("handed to one who is {row.status}")
    }

    if row.next?.action == :make_offer { seen.push("passed {row.skills.size} skills") }
    if row.unseen_noes.size > 1 { seen.push("lists several noes while {row.status}") }
    for card in row.unseen_noes {
      if card.date > row.since and row.status == :offered { seen.push("lists a later no") }
      for each in row.skills.flat_map(skill => skill.set_aside) {
        if each.scorecard == card { seen.push("lists a no that's {each.flaw}") }
      }
    }

    seen.push("has {row.skills.count(skill => skill.finding != :settled)} gaps")
    for skill in row.skills {
      seen.push("counts {skill.counted.size}")
      if skill.unheard.is_empty() and skill.away.size > 1 { seen.push("all who are left are away") }
      if skill.is_panel_empty and skill.finding != :settled { seen.push("the panel is empty") }
      if skill.counted.any(card => card.job != row.job) { seen.push("reuses") }
      seen.extend(skill.set_aside.map(each => "{each.flaw}"))
    }
  }

  seen
}

fn unreached(wanted: [Text], reached: Set<Text>) -> List<Text> {
  wanted.filter(words => not reached.any(text => text.contains(words)))
}

test "random histories reach every status, step and refusal, even with long jobs" {
  set_time_limit(120s)
  var all_steps = Set<Text>(), all_refusals = Set<Text>(), all_sights = Set<Text>()
  for seed in 0..200 {
    history = random_history(u64(seed))
    compare(history)
    for turn in history.turns {
      all_steps.extend(steps(turn))
      if turn.refusal is some(refusal) { all_refusals.add("{refusal}") }
      all_sights.extend(sights(turn))
    }
  }

  statuses = Status.all.map(status => "is {status}.")
  flaws = Flaw.all.flat_map(flaw => ["{flaw}", "lists a no that's {flaw}"])
  expect unreached(wanted_steps, all_steps) == []
  expect unreached(wanted_refusals, all_refusals) == []
  expect unreached(statuses + flaws + wanted_sights, all_sights) == []
}
