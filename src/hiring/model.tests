// Compares the library with a slow, plain model of README.md's rules, which calls none of its code.
import random
import ./evidence { Scorecard }
import ./log { Debrief, Entry }
import ./pipeline { Pipeline }
import ./samples { backend, change, closing, day, filing, mobile, name }
import ./standing { Standing }

// The two sample jobs again, as plain tables.
table Role | fresh: Int | wait: Int | recruiter: Str | manager: Str {
  backend  | 30         | 20        | "rita"         | "mona"
  mobile   | 10         | 5         | "raj"          | "max"
}

table Need       | role: Role | stage: Str | skill: Str | panel: Str   | quorum: Int | debrief: Bool {
  teamwork       | :backend   | "screen"   | "teamwork" | "ann bob"    | 1           | false
  backend_coding | :backend   | "onsite"   | "coding"   | "ann bob cy" | 2           | true
  mobile_coding  | :mobile    | "panel"    | "coding"   | "cy bob"     | 1           | false
  design         | :mobile    | "panel"    | "design"   | "dee"        | 1           | false
}

type Person = ada | bob  // Bob is also an interviewer.
type Kind = apply | scorecard | debrief | offer | accept | withdraw | reject | close

data Card { id: Int, person: Person, skill: Text, by: Text, day: Int, is_yes: Bool }
data Row { person: Person, role: Role, status: Text = "in_progress", seen: List<Int> = [] }

data Model {
  today: Int = 1,
  rows: List<Row> = [],
  cards: List<Card> = [],
  closed: List<Role> = [],
  barred_until: List<(Person, Int)> = [],
}

fn Row.is_open(self) -> Bool { @status == "in_progress" or @status == "offered" }

fn Model.is_barred(self, person: Person) -> Bool {
  @barred_until.any(((who, until)) => who == person and @today < until)
}

fn Model.votes(self, person: Person, need: Need) -> List<Card> {
  theirs = @cards.filter(card => card.person == person and card.skill == need.skill)
  theirs.filter(card => {
    is_latest =
      theirs.all(other => other.by != card.by or (other.day, other.id) <= (card.day, card.id))
    is_latest
      and need.panel.words().has(card.by)
      and card.by != person.name
      and card.day + need.role.fresh >= @today
  })
}

fn stage_needs(role: Role, stage: Str) -> List<Need> {
  Need.all.filter(need => need.role == role and need.stage == stage)
}

fn Model.interview_due(self, row: Row, stage: Str) -> Text? {
  for need in stage_needs(row.role, stage) {
    votes = @votes(row.person, need)
    is_short = votes.size < need.quorum
    if not is_short and votes.sum(card => if card.is_yes { 1 } else { -1 }) != 0 { continue }
    free =
      need.panel.words().filter(who => who != row.person.name and votes.all(card => card.by != who))
    if free.is_empty() {
      return "{row.role.manager}: find another interviewer for {need.skill}"
    }

    return "{free[0]}: {if is_short { "interview for" } else { "break the tie on" }} {need.skill}"
  }

  none
}

fn Model.next(self, row: Row) -> Text {
  if row.status == "offered" { return "{row.person}: answer the offer" }
  if not row.is_open() { return "" }
  for need in Need.all.filter(need => need.role == row.role) {
    if @interview_due(row, need.stage) is some(step) { return step }
    unseen = @votes(row.person, need).filter(card => not row.seen.has(card.id))
    if unseen.any(card => need.debrief or not card.is_yes) {
      return "{row.role.manager}: hold the debrief"
    }
  }

  "{row.role.recruiter}: make the offer"
}

// Returns whether the step is allowed.
fn Model.take_step(edit self, kind: Kind, need: Need, card: Card) -> Bool {
  (person, role) = (card.person, need.role)
  open = @rows.find_where(row => row.person == person and row.role == role and row.is_open())
  if kind == :scorecard {
    if not @rows.any(row => row.person == person and row.role == role) { return false }
    if @cards.any(other => other.id == card.id) { return false }
    @cards.push(card)
    return true
  }

  if @closed.has(role) { return false }
  if kind == :close {
    @closed.push(role)
    for edit row in @rows {
      if row.role == role and row.is_open() { row.status = "job_closed" }
    }

    return true
  }

  if kind == :apply {
    if open is not none or @is_barred(person) { return false }
    @rows.push(Row { person, role })
    return true
  }

  at = open else return false
  match kind {
    :debrief => {
      if @rows[at].status == "offered" or @interview_due(@rows[at], need.stage) is not none {
        return false
      }

      seen =
        stage_needs(role, need.stage).flat_map(each => @votes(person, each).map(vote => vote.id))
      @rows[at].seen.extend(seen)
    }
    :offer => {
      if not @next(@rows[at]).ends_with("make the offer") { return false }
      @rows[at].status = "offered"
    }
    :accept => {
      if @rows[at].status != "offered" { return false }
      for edit row in @rows {
        if row.person == person and row.is_open() { row.status = "hired_elsewhere" }
      }

      @rows[at].status = "hired"
    }
    :withdraw => @rows[at].status = "withdrawn"
    :reject => {
      @rows[at].status = "rejected"
      @barred_until.push((person, @today + role.wait))
    }
    :apply | :scorecard | :close => panic("handled above")
  }

  true
}

fn Model.describe(self, row: Row) -> Text {
  needs = Need.all.filter(need => need.role == row.role and row.status == "in_progress")
  votes = needs.flat_map(need => @votes(row.person, need).map(card => "{card.id}@{day(card.day)}"))
  "{row.role} {row.person} {row.status} {@next(row)} {votes.sorted()}"
}

fn describe(row: Standing) -> Text {
  next = row.next.map(step => "{step.holder}: {step.action}") else ""
  votes = row.skills.flat_map(skill => skill.counted.map(card => "{card.id}@{card.date}"))
  "{row.job} {row.candidate} {row.status} {next} {votes.sorted()}"
}

fn entry_for(kind: Kind, need: Need, card: Card, today: Int) -> Entry {
  about = change(card.person.name, need.role.name, today)
  match kind {
    :apply => :apply(about)
    :scorecard => filing(
      card.person.name,
      Scorecard {
        id: name("{card.id}"),
        job: about.job,
        skill: name(card.skill),
        interviewer: name(card.by),
        date: day(card.day),
        verdict: if card.is_yes { :yes } else { :no },
      },
      today,
    )
    :debrief => :debrief(Debrief {
      date: about.date,
      job: about.job,
      candidate: about.candidate,
      stage: name(need.stage),
    })
    :offer => :offer(about)
    :accept => :accept(about)
    :withdraw => :withdraw(about)
    :reject => :reject(about)
    :close => closing(need.role.name, today)
  }
}

// Evenly drawn steps would close both jobs long before anybody got an offer.
table kind_for(percent: Int) -> Kind {
  0..=11  => :apply
  12..=59 => :scorecard
  60..=73 => :debrief
  74..=87 => :offer
  88..=93 => :accept
  94..=95 => :withdraw
  96..=98 => :reject
  else    => :close
}

// Plays a random history on both, and returns the descriptions of every standing on the way.
fn play(seed: u64) -> Set<Text> {
  var rng = random.new(seed), model = Model {}, reached = Set<Text>()
  var hiring = Pipeline.new([backend(), mobile()])
  for step in 0..100 {
    model.today += [0, 0, 0, 0, 0, 1, 1, 4][rng.below(8)]
    kind = kind_for(rng.below(100))
    need = Need.all[rng.below(4)]
    interviewers = need.panel.words().list() + ["ann"]
    card = Card {
      id: if rng.below(20) == 0 and not model.cards.is_empty() { model.cards[0].id } else { step },
      person: Person.all[rng.below(2)],
      skill: need.skill,
      by: interviewers[rng.below(interviewers.size)],
      day: model.today - rng.below(3),
      is_yes: rng.below(4) > 0,
    }

    var was_recorded = true
    hiring.record(entry_for(kind, need, card, model.today)) catch _ { was_recorded = false }
    expect was_recorded == model.take_step(kind, need, card)

    report = standing.report(hiring, day(model.today))
    rows =
      model.rows.sorted_by(row => (Int(row.role), Int(row.person))).map(row => model.describe(row))
    expect report.standings.map(describe) == rows
    expect report.waiting.map(each => "{each.candidate}")
      == Person.all.filter(who => model.is_barred(who)).map(who => "{who}")
    reached.extend(rows)
  }

  reached
}

test "the library agrees with the model" (seed: u64) { _ = play(seed) }

test "random histories reach every status and every kind of step" {
  var reached = Set<Text>()
  for seed in 0..200 { reached.add_all(play(u64(seed))) }
  wanted = [
    " hired ",
    "hired_elsewhere",
    "withdrawn",
    "rejected",
    "job_closed",
    ": interview for",
    "break the tie",
    "find another",
    "hold the debrief",
    "rita: make the offer",
    "raj: make the offer",
    "answer the offer",
  ]
  expect wanted.filter(words => not reached.any(row => row.contains(words))) == []
}
