// Compares the library with the plain model on random jobs and histories.
import random { Rng }
import time { Date }
import ./candidates { Status }
import ./evidence { Flaw }
import ./jobs { Job, Quorum, Role, Skill, Stage }
import ./log {
  Absence, Change, Closing, Debrief, Departure, Entry, Filing, Handover, Line, Seating,
}
import ./model { Model }
import ./names { Name }
import ./playback
import ./refusals { Refusal }
import ./samples { day, name }
import ./standing { Report }

fn pick<T: Copy>(edit rng: Rng, choices: [T]) -> T { choices[rng.below(choices.size)] }

fn names(words: Str) -> List<Name> { words.words().map(word => name(word)) }

fn shuffled(edit rng: Rng, words: Str) -> List<Name> {
  var all = names(words)
  rng.shuffle(edit all)
  all
}

// There are few enough of each for jobs to share them. Bob is both a candidate and an interviewer.
const people: Str = "ada bob zoë"
const interviewers: Str = "ann bob cy dee ed"
const skill_names: Str = "coding design teamwork testing writing planning support"

fn random_skill(edit rng: Rng, title: Name) -> Skill {
  panel = Set.of(shuffled(edit rng, interviewers)[..1 + rng.below(5)])
  wanted = min(pick(edit rng, [1, 1, 1, 2, 2, 3, 4]), panel.size)
  Skill { name: title, panel, scorecards: Quorum(wanted) }
}

// Now and then it's one of the candidates, who may have both of a job's roles.
fn random_staff(edit rng: Rng, job: Name, role: Str) -> Name {
  if rng.below(5) == 0 { pick(edit rng, names(people)) } else { name("{job} {role}") }
}

// Has up to seven skills, which may all be in one stage or each in its own.
fn random_job(edit rng: Rng, id: Name) -> Job {
  var stages = List<Stage>()
  for title in shuffled(edit rng, skill_names)[..pick(edit rng, [1, 2, 2, 3, 4, 5, 7])] {
    skill = random_skill(edit rng, title)
    if stages.is_empty() or rng.below(3) == 0 {
      stages.push(Stage {
        name: name("round {stages.size + 1}"),
        skills: [skill],
        debrief: rng.below(2) == 0,
      })
    } else {
      stages[stages.size - 1].skills.push(skill)
    }
  }

  Job {
    id,
    recruiter: random_staff(edit rng, id, "recruiter"),
    manager: random_staff(edit rng, id, "manager"),
    fresh_days: pick(edit rng, [0, 3, 10, 30, 30, 400]),
    wait_days: pick(edit rng, [0, 1, 5, 5, 20]),
    stages,
  }
}

type Kind = apply | scorecard | debrief | offer | accept | withdraw | reject | close

// Evenly drawn steps would close every job long before anybody got an offer.
table kind_for(percent: Int) -> Kind {
  0..=24  => :apply
  25..=54 => :scorecard
  55..=66 => :debrief
  67..=78 => :offer
  79..=84 => :accept
  85..=89 => :withdraw
  90..=97 => :reject
  else    => :close
}

fn random_filing(edit rng: Rng, about: Change, skill: Name, interviewer: Name) -> Filing {
  Filing {
    date: about.date,
    job: about.job,
    candidate: about.candidate,
    id: name("s{rng.below(1_000_000)}"),
    skill,
    interviewer,
    verdict: if rng.below(4) > 0 { :yes } else { :no },
    interviewed: if rng.below(2) == 0 { about.date.plus_days(-rng.below(3)) } else { none },
  }
}

// Takes a step that the report asks for. Chance alone would get nobody through a long job.
fn helpful_entry(edit rng: Rng, report: Report) -> Entry? {
  open = report.standings.filter(row => row.next is not none)
  if open.is_empty() { return none }
  row = open[min(rng.below(open.size), rng.below(open.size))]
  step = try row.next
  about = Change { date: report.date, job: row.job, candidate: row.candidate }
  match step.action {
    :interview(skill) | :break_tie(skill) =>
      :scorecard(random_filing(edit rng, about, skill, step.holder))
    :find_interviewer(_) => none
    :debrief => :debrief(Debrief {
      date: about.date,
      job: row.job,
      candidate: row.candidate,
      stage: try step.stage,
    })
    :make_offer => :offer(about)
    :answer_offer => if rng.below(4) == 0 { :accept(about) } else { none }
  }
}

// Returns any entry, which is often one that has to be refused.
fn random_entry(edit rng: Rng, plain: Model, today: Int) -> Entry {
  opening = pick(edit rng, plain.all_jobs)
  stage = pick(edit rng, opening.stages)
  date = day(if rng.below(30) == 0 { today - 1 } else { today })
  job = if rng.below(30) == 0 { name("unknown") } else { opening.id }
  candidate = pick(edit rng, names(people))
  about = Change { date, job, candidate }
  match kind_for(rng.below(100)) {
    :apply => :apply(about)
    :scorecard => {
      skill = pick(edit rng, stage.skills.map(each => each.name))
      interviewer = pick(edit rng, names(interviewers))
      var filing = random_filing(edit rng, about, skill, interviewer)
      if rng.below(20) == 0 { filing.interviewer = name("de") }
      if rng.below(10) == 0 { filing.skill = pick(edit rng, names(skill_names)) }
      if rng.below(10) == 0 {
        filing.interviewed = date.plus_days(pick(edit rng, [1, -11, -31]))
      }

      if rng.below(10) == 0 and not plain.filings.is_empty() {
        filing.id = pick(edit rng, plain.filings).id
      }

      :scorecard(filing)
    }
    :debrief => :debrief(Debrief {
      date,
      job,
      candidate,
      stage: if rng.below(8) == 0 { name("lunch") } else { stage.name },
    })
    :offer => :offer(about)
    :accept => :accept(about)
    :withdraw => :withdraw(about)
    :reject => :reject(about)
    :close => :close(Closing { date, job })
  }
}

// Returns an entry about an interviewer. Flo is on no panel until she joins one.
fn random_panel_entry(edit rng: Rng, plain: Model, today: Int) -> Entry {
  spell = pick(edit rng, plain.spells)
  date = day(if rng.below(30) == 0 { today - 1 } else { today })
  var seating = Seating { date, job: spell.job, skill: spell.skill, interviewer: spell.who }
  if rng.below(3) == 0 {
    seating.interviewer = pick(edit rng, names("{interviewers} flo"))
  }

  if rng.below(20) == 0 { seating.job = name("unknown") }
  if rng.below(20) == 0 { seating.skill = pick(edit rng, names(skill_names)) }
  match rng.below(14) {
    0 => :depart(Departure { date, interviewer: seating.interviewer })
    1..=3 => :leave(seating)
    4..=7 => :away(Absence {
      date,
      interviewer: seating.interviewer,
      back: day(today + pick(edit rng, [-1, 0, 1, 2, 5, 40])),
    })
    else => :join(seating)
  }
}

// Hands a job to a candidate, a newcomer, or somebody who runs it now or did at first.
fn random_handover(edit rng: Rng, plain: Model, today: Int) -> Entry {
  job = pick(edit rng, plain.all_jobs)
  staff = [job.manager, job.recruiter, name("{job.id} manager"), name("{job.id} recruiter")]
  :handover(Handover {
    date: day(if rng.below(30) == 0 { today - 1 } else { today }),
    job: if rng.below(20) == 0 { name("unknown") } else { job.id },
    role: pick(edit rng, Role.all),
    to: pick(edit rng, names("{people} mia") + staff),
  })
}

type Topic = hiring | panels | staff

// An entry, and what the model made of it.
pub data Turn { entry: Entry, refusal: Refusal?, report: Report }
pub data History { all_jobs: List<Job>, turns: List<Turn> }

pub fn random_history(seed: u64) -> History {
  var rng = random.new(seed), today = 1, turns = List<Turn>()
  all_jobs = shuffled(edit rng, "backend mobile data web")[..1 + rng.below(4)]
    .map(id => random_job(edit rng, id))
  var plain = Model.new(all_jobs), report = plain.report(day(today))

  // Entries about interviewers come on top of 100 others, and a third of the histories have none.
  // The same goes for handovers.
  var topics = List.filled(100, Topic.hiring)
  topics.grow_by(pick(edit rng, [0, 10, 40]), :panels)
  topics.grow_by(pick(edit rng, [0, 5, 20]), :staff)
  rng.shuffle(edit topics)
  for topic in topics {
    if rng.below(6) == 0 { today += pick(edit rng, [1, 1, 1, 4]) }
    report.date = day(today)
    entry = match topic {
      :panels => random_panel_entry(edit rng, plain, today)
      :staff => random_handover(edit rng, plain, today)
      :hiring => {
        helpful = if rng.below(2) == 0 { helpful_entry(edit rng, report) } else { none }
        helpful else random_entry(edit rng, plain, today)
      }
    }

    refusal = plain.play(entry)
    report = plain.report(day(today))
    turns.push(Turn { entry, refusal, report })
  }

  History { all_jobs, turns }
}

fn compare(history: History) {
  for at, played in playback.play(history) {
    expect played.refusal == history.turns[at].refusal
    expect played.report() == history.turns[at].report
  }
}

test "the library agrees with the model" (seed: u64) { compare(random_history(seed)) }

// What the command is given.
pub data Input { all_jobs: List<Job>, lines: List<Line>, today: Date }

// Deals a history into two recruiters' logs and joins them, so that the dates are out of order. The
// day of the report may be in the middle of it, or after its end.
pub fn random_input(seed: u64) -> Input {
  History { all_jobs, turns } = random_history(seed)
  var rng = random.new(~seed), lines = List<Line>()
  recruiters = turns.map(turn => (rng.below(2), turn.entry))
  for (_, entry) in recruiters.sorted_by(((recruiter, _)) => recruiter) {
    lines.push(Line { number: lines.size + 1, entry })
  }

  Input { all_jobs, lines, today: day(1 + rng.below(45)) }
}

test "a replay agrees with the model, whatever the order of the dates" (seed: u64) {
  Input { all_jobs, lines, today } = random_input(seed)
  expect standing.replay(all_jobs, lines, today) == model.replay(all_jobs, lines, today)
}

test "a replay agrees with the model when the dates are years apart" (seed: u64) {
  var rng = random.new(seed), lines = List<Line>()
  plain = Model.new([random_job(edit rng, name("backend"))])
  for number in 1..=65 {
    on = rng.below(40_000) - 25_000
    entry = if number <= 50 {
      random_entry(edit rng, plain, on)
    } else if number <= 60 {
      random_panel_entry(edit rng, plain, on)
    } else {
      random_handover(edit rng, plain, on)
    }

    lines.push(Line { number, entry })
  }

  today = day(rng.below(15_000))
  expect standing.replay(plain.all_jobs, lines, today) == model.replay(plain.all_jobs, lines, today)
}

// Describes what a turn came to.
fn sights(turn: Turn) -> List<Text> {
  var seen = List<Text>()
  if turn.refusal is some(refusal) { seen.push("{refusal}") }
  for row in turn.report.standings {
    seen.push("is {row.status}.")
    if row.next is some(step) {
      seen.push("{step.action} at {step.stage else name("the end")}")
    }

    if row.next is some(step) and step.holder == name("mia") { seen.push("mia to {step.action}") }
    if turn.refusal is none
        and turn.entry is :handover(handover)
        and (handover.job, handover.to) == (row.job, row.candidate) {
      seen.push("handed to one who is {row.status}")
    }

    if row.next?.action == :make_offer { seen.push("passed {row.skills.size} skills") }
    if row.unseen_noes.size > 1 { seen.push("lists several noes while {row.status}") }
    for card in row.unseen_noes {
      if card.date > row.since and row.status == :offered { seen.push("lists a later no") }
      for each in row.skills.flat_map(skill => skill.set_aside) {
        if each.scorecard == card { seen.push("lists a no that's {each.flaw}") }
      }
    }

    seen.push("has {row.skills.count(skill => skill.finding != :settled)} gaps")
    for skill in row.skills {
      seen.push("counts {skill.counted.size}")
      if skill.unheard.is_empty() and skill.away.size > 1 { seen.push("all who are left are away") }
      if skill.is_panel_empty and skill.finding != :settled { seen.push("the panel is empty") }
      if skill.counted.any(card => card.job != row.job) { seen.push("reuses") }
      seen.extend(skill.set_aside.map(each => "{each.flaw}"))
    }
  }

  seen
}

test "random histories reach every status, step and refusal, even with long jobs" {
  set_time_limit(120s)
  var reached = Set<Text>()
  for seed in 0..200 {
    history = random_history(u64(seed))
    compare(history)
    for turn in history.turns { reached.extend(sights(turn)) }
  }

  wanted = Status.all.map(status => "is {status}.")
    + Flaw.all.flat_map(flaw => ["{flaw}", "lists a no that's {flaw}"])
    + [
      "interview for",
      "break the tie",
      "find another",
      "hold the debrief at round 3",
      "make the offer",
      "answer the offer",
      "passed 7 skills",
      "has 7 gaps",
      "counts 5",
      "reuses",
      "lists several noes while in_progress",
      "lists several noes while offered",
      "lists a later no",
      "the log has already reached 2027-01-02",
      "there's no job called unknown",
      "the job closed on 2027-01-02",
      "the job has no skill called coding",
      "the scorecard was filed before its interview",
      "has been filed already",
      "no job has ann on its panel for coding",
      "no job has de on its panel for",
      "the candidate is this job's manager",
      "the candidate is this job's recruiter",
      "the candidate already has an open application for this job",
      "the candidate was hired for this job on 2027-01-",
      "the candidate was rejected for",
      "the candidate never applied for this job",
      "the candidate has no open application for this job",
      "the job has no stage called lunch",
      "has yet to",
      "the candidate already has an offer for this job",
      "the candidate has no offer for this job",
      "flo is already on this job's panel for",
      "ann isn't on this job's panel for",
      "ann isn't on any panel",
      "the absence ends before it begins",
      "all who are left are away",
      "the panel is empty",
      "mia is already this job's manager",
      "mia is already this job's recruiter",
      "ada has an application in progress for this job",
      "mia has yet to hold the debrief",
      "mia to find another interviewer",
      "mia to hold the debrief",
      "mia to make the offer",
      "handed to one who is offered",
      "handed to one who is hired",
      "no job has ann on its panel for coding on 2027-01-",
    ]
  expect wanted.filter(words => not reached.any(sight => sight.contains(words))) == []
}
