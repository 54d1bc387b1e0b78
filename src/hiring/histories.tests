// Draws random jobs and histories, for the tests in comparisons.tests and harms.tests.
import random { Rng }
import time { Date }
import ./jobs { Job, Quorum, Role, Skill, Stage }
import ./log {
  Absence, Change, Closing, Debrief, Departure, Entry, Filing, Handover, Line, Seating,
}
import ./model { Model }
import ./names { Name }
import ./refusals { Refusal }
import ./samples { day, name }
import ./standing { Report }

fn pick<T: Copy>(edit rng: Rng, choices: [T]) -> T { choices[rng.below(choices.size)] }

fn names(words: Str) -> List<Name> { words.words().map(word => name(word)) }

fn shuffled(edit rng: Rng, words: Str) -> List<Name> {
  var all = names(words)
  rng.shuffle(edit all)
  all
}

// There are few enough of each for jobs to share them. Bob is both a candidate and an interviewer.
const people: Str = "ada bob zoë"
const interviewers: Str = "ann bob cy dee ed"
const skill_names: Str = "coding design teamwork testing writing planning support"

fn random_skill(edit rng: Rng, title: Name) -> Skill {
  panel = Set.of(shuffled(edit rng, interviewers)[..1 + rng.below(5)])
  wanted = min(pick(edit rng, [1, 1, 1, 2, 2, 3, 4]), panel.size)
  Skill { name: title, panel, scorecards: Quorum(wanted) }
}

// Now and then it's one of the candidates, who may have both of a job's roles.
fn random_staff(edit rng: Rng, job: Name, role: Str) -> Name {
  if rng.below(5) == 0 { pick(edit rng, names(people)) } else { name("{job} {role}") }
}

// Has up to seven skills, which may all be in one stage or each in its own.
fn random_job(edit rng: Rng, id: Name) -> Job {
  var stages = List<Stage>()
  for title in shuffled(edit rng, skill_names)[..pick(edit rng, [1, 2, 2, 3, 4, 5, 7])] {
    skill = random_skill(edit rng, title)
    if stages.is_empty() or rng.below(3) == 0 {
      stages.push(Stage {
        name: name("round {stages.size + 1}"),
        skills: [skill],
        debrief: rng.below(2) == 0,
      })
    } else {
      stages[stages.size - 1].skills.push(skill)
    }
  }

  Job {
    id,
    recruiter: random_staff(edit rng, id, "recruiter"),
    manager: random_staff(edit rng, id, "manager"),
    fresh_days: pick(edit rng, [0, 3, 10, 30, 30, 400]),
    wait_days: pick(edit rng, [0, 1, 5, 5, 20]),
    stages,
  }
}

type HiringEvent = apply | scorecard | debrief | offer | accept | withdraw | reject | close

// Evenly drawn events would close every job long before anybody got an offer.
table hiring_event(percent: Int) -> HiringEvent {
  0..=24  => :apply
  25..=54 => :scorecard
  55..=66 => :debrief
  67..=78 => :offer
  79..=84 => :accept
  85..=89 => :withdraw
  90..=97 => :reject
  else    => :close
}

fn random_filing(edit rng: Rng, about: Change, skill: Name, interviewer: Name) -> Filing {
  Filing {
    date: about.date,
    job: about.job,
    candidate: about.candidate,
    id: name("s{rng.below(1_000_000)}"),
    skill,
    interviewer,
    verdict: if rng.below(4) > 0 { :yes } else { :no },
    interviewed: if rng.below(2) == 0 { about.date.plus_days(-rng.below(3)) } else { none },
  }
}

// Takes a step that the report asks for. Chance alone would get nobody through a long job.
fn helpful_entry(edit rng: Rng, report: Report) -> Entry? {
  open = report.standings.filter(row => row.next is not none)
  if open.is_empty() { return none }
  row = open[min(rng.below(open.size), rng.below(open.size))]
  step = try row.next
  about = Change { date: report.date, job: row.job, candidate: row.candidate }
  match step.action {
    :interview(skill) | :break_tie(skill) =>
      :scorecard(random_filing(edit rng, about, skill, step.holder))
    :find_interviewer(_) => none
    :debrief => :debrief(Debrief {
      date: about.date,
      job: row.job,
      candidate: row.candidate,
      stage: try step.stage,
    })
    :make_offer => :offer(about)
    :answer_offer => if rng.below(4) == 0 { :accept(about) } else { none }
  }
}

// Returns an entry about an application, or one that closes a job. It often has to be refused.
fn random_hiring_entry(edit rng: Rng, plain: Model, today: Int) -> Entry {
  chosen = pick(edit rng, plain.all_jobs)
  stage = pick(edit rng, chosen.stages)
  date = day(if rng.below(30) == 0 { today - 1 } else { today })
  job = if rng.below(30) == 0 { name("unknown") } else { chosen.id }
  candidate = pick(edit rng, names(people))
  about = Change { date, job, candidate }
  match hiring_event(rng.below(100)) {
    :apply => :apply(about)
    :scorecard => {
      skill = pick(edit rng, stage.skills.map(each => each.name))
      interviewer = pick(edit rng, names(interviewers))
      var filing = random_filing(edit rng, about, skill, interviewer)
      if rng.below(20) == 0 { filing.interviewer = name("de") }
      if rng.below(10) == 0 { filing.skill = pick(edit rng, names(skill_names)) }
      if rng.below(10) == 0 {
        filing.interviewed = date.plus_days(pick(edit rng, [1, -11, -31]))
      }

      if rng.below(10) == 0 and not plain.filings.is_empty() {
        filing.id = pick(edit rng, plain.filings).id
      }

      :scorecard(filing)
    }
    :debrief => :debrief(Debrief {
      date,
      job,
      candidate,
      stage: if rng.below(8) == 0 { name("lunch") } else { stage.name },
    })
    :offer => :offer(about)
    :accept => :accept(about)
    :withdraw => :withdraw(about)
    :reject => :reject(about)
    :close => :close(Closing { date, job })
  }
}

// Returns an entry about an interviewer. Flo is on no panel until she joins one.
fn random_panel_entry(edit rng: Rng, plain: Model, today: Int) -> Entry {
  spell = pick(edit rng, plain.spells)
  date = day(if rng.below(30) == 0 { today - 1 } else { today })
  var seating = Seating { date, job: spell.job, skill: spell.skill, interviewer: spell.who }
  if rng.below(3) == 0 {
    seating.interviewer = pick(edit rng, names("{interviewers} flo"))
  }

  if rng.below(20) == 0 { seating.job = name("unknown") }
  if rng.below(20) == 0 { seating.skill = pick(edit rng, names(skill_names)) }
  match rng.below(14) {
    0 => :depart(Departure { date, interviewer: seating.interviewer })
    1..=3 => :leave(seating)
    4..=7 => :away(Absence {
      date,
      interviewer: seating.interviewer,
      back: day(today + pick(edit rng, [-1, 0, 1, 2, 5, 40])),
    })
    else => :join(seating)
  }
}

// Hands a job to a candidate, a newcomer, or somebody who runs it now or did at first.
fn random_handover(edit rng: Rng, plain: Model, today: Int) -> Entry {
  job = pick(edit rng, plain.all_jobs)
  staff = [job.manager, job.recruiter, name("{job.id} manager"), name("{job.id} recruiter")]
  :handover(Handover {
    date: day(if rng.below(30) == 0 { today - 1 } else { today }),
    job: if rng.below(20) == 0 { name("unknown") } else { job.id },
    role: pick(edit rng, Role.all),
    to: pick(edit rng, names("{people} mia") + staff),
  })
}

type Topic = hiring | panels | staff

// An entry, and what the model made of it.
pub data Turn { entry: Entry, refusal: Refusal?, report: Report }
pub data History { all_jobs: List<Job>, turns: List<Turn> }

pub fn random_history(seed: u64) -> History {
  var rng = random.new(seed), today = 1, turns = List<Turn>()
  all_jobs = shuffled(edit rng, "backend mobile data web")[..1 + rng.below(4)]
    .map(id => random_job(edit rng, id))
  var plain = Model.new(all_jobs), report = plain.report(day(today))

  // Entries about interviewers come on top of 100 others, and a third of the histories have none.
  // The same goes for handovers.
  var topics = List.filled(100, Topic.hiring)
  topics.grow_by(pick(edit rng, [0, 10, 40]), :panels)
  topics.grow_by(pick(edit rng, [0, 5, 20]), :staff)
  rng.shuffle(edit topics)
  for topic in topics {
    if rng.below(6) == 0 { today += pick(edit rng, [1, 1, 1, 4]) }
    report.date = day(today)
    entry = match topic {
      :panels => random_panel_entry(edit rng, plain, today)
      :staff => random_handover(edit rng, plain, today)
      :hiring => {
        helpful = if rng.below(2) == 0 { helpful_entry(edit rng, report) } else { none }
        helpful else random_hiring_entry(edit rng, plain, today)
      }
    }

    refusal = plain.play(entry)
    report = plain.report(day(today))
    turns.push(Turn { entry, refusal, report })
  }

  History { all_jobs, turns }
}

// What the command is given.
pub data Input { all_jobs: List<Job>, lines: List<Line>, today: Date }

// Deals a history into two recruiters' logs and joins them, so that the dates are out of order. The
// day of the report may be in the middle of it, or after its end.
pub fn random_input(seed: u64) -> Input {
  History { all_jobs, turns } = random_history(seed)
  var rng = random.new(~seed), lines = List<Line>()
  recruiters = turns.map(turn => (rng.below(2), turn.entry))
  for (_, entry) in recruiters.sorted_by(((recruiter, _)) => recruiter) {
    lines.push(Line { number: lines.size + 1, entry })
  }

  Input { all_jobs, lines, today: day(1 + rng.below(45)) }
}

// Draws a log whose entries are years apart, on both sides of 1970, and in no order.
pub fn random_input_over_years(seed: u64) -> Input {
  var rng = random.new(seed), lines = List<Line>()
  plain = Model.new([random_job(edit rng, name("backend"))])
  for number in 1..=65 {
    on = rng.below(40_000) - 25_000
    entry = if number <= 50 {
      random_hiring_entry(edit rng, plain, on)
    } else if number <= 60 {
      random_panel_entry(edit rng, plain, on)
    } else {
      random_handover(edit rng, plain, on)
    }

    lines.push(Line { number, entry })
  }

  Input { all_jobs: plain.all_jobs, lines, today: day(rng.below(15_000)) }
}
