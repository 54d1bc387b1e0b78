// Compares the library with the plain model on random histories.
import random { Rng }
import ./jobs { Job }
import ./log { Change, Closing, Debrief, Entry, Filing }
import ./model { Model }
import ./pipeline { Pipeline }
import ./refusals { Refusal }
import ./samples { backend, day, mobile, name }
import ./standing { Standing }

type Kind = apply | scorecard | debrief | offer | accept | withdraw | reject | close

// Evenly drawn steps would close every job long before anybody got an offer.
table kind_for(percent: Int) -> Kind {
  0..=11  => :apply
  12..=59 => :scorecard
  60..=73 => :debrief
  74..=87 => :offer
  88..=93 => :accept
  94..=95 => :withdraw
  96..=98 => :reject
  else    => :close
}

fn pick<T: Copy>(edit rng: Rng, choices: [T]) -> T { choices[rng.below(choices.size)] }

fn random_entry(edit rng: Rng, plain: Model, step: Int, today: Int) -> Entry {
  job = pick(edit rng, plain.all_jobs)
  stage = pick(edit rng, job.stages)
  skill = pick(edit rng, stage.skills)
  candidate = name(pick(edit rng, ["ada", "bob"]))  // Bob is also an interviewer.
  date = day(today)
  about = Change { date, job: job.id, candidate }
  match kind_for(rng.below(100)) {
    :apply => :apply(about)
    :scorecard => :scorecard(Filing {
      date,
      job: job.id,
      candidate,
      id: if rng.below(20) == 0 and not plain.filings.is_empty() {
        pick(edit rng, plain.filings).id
      } else {
        name("s{step}")
      },
      skill: skill.name,
      interviewer: pick(edit rng, skill.panel.keys() + [name("ann")]),
      verdict: if rng.below(4) > 0 { :yes } else { :no },
      interviewed: if rng.below(4) > 0 { day(today - rng.below(3)) } else { none },
    })
    :debrief => :debrief(Debrief { date, job: job.id, candidate, stage: stage.name })
    :offer => :offer(about)
    :accept => :accept(about)
    :withdraw => :withdraw(about)
    :reject => :reject(about)
    :close => :close(Closing { date, job: job.id })
  }
}

fn Pipeline.refusal(edit self, entry: Entry) -> Refusal? {
  @record(entry) catch refusal { return refusal }
  none
}

fn describe(row: Standing) -> Text {
  "{row.status} {row.next.map(step => "{step.holder}: {step.action}") else ""}"
}

// Plays a random history on both, and returns a description of every standing on the way.
fn play(seed: u64) -> Set<Text> {
  all_jobs: List<Job> = [backend(), mobile()]
  var rng = random.new(seed), today = 1, reached = Set<Text>()
  var hiring = Pipeline.new(all_jobs), plain = Model { all_jobs }
  for step in 0..100 {
    today += pick(edit rng, [0, 0, 0, 0, 0, 1, 1, 4])
    entry = random_entry(edit rng, plain, step, today)
    expect hiring.refusal(entry) == plain.play(entry, day(today))

    report = standing.report(hiring, day(today))
    expect report == plain.report(day(today))
    reached.extend(report.standings.map(describe))
  }

  reached
}

test "the library agrees with the model" (seed: u64) { _ = play(seed) }

test "random histories reach every status and every kind of step" {
  var reached = Set<Text>()
  for seed in 0..200 { reached.add_all(play(u64(seed))) }
  wanted = [
    "hired ",
    "hired_elsewhere",
    "withdrawn",
    "rejected",
    "job_closed",
    ": interview for",
    "break the tie",
    "find another",
    "hold the debrief",
    "rita: make the offer",
    "raj: make the offer",
    "answer the offer",
  ]
  expect wanted.filter(words => not reached.any(row => row.contains(words))) == []
}
