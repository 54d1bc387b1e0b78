import ./jobs { Skill, Stage }
import ./log { Departure, Entry, Seating }
import ./samples { backend, card, change, closing, day, filing, mobile, name }

fn replay_on(today: Int, entries: [Entry]) -> Replay {
  var lines = List<Line>()
  for index, entry in entries { lines.push(Line { number: index + 1, entry }) }
  replay([backend(), mobile()], lines, day(today))
}

test "an empty log has nothing to report" {
  expect replay_on(1, []).report == Report { date: day(1), standings: [], waiting: [], away: [] }
}

test "applications are listed by job and candidate, with what each is missing" {
  standings = replay_on(3, [
    :apply(change("ben", "mobile", 1)),
    :apply(change("ben", "backend", 1)),
    :apply(change("ada", "mobile", 2)),
    filing("ben", card("coding", "bob", 2), 2),
    :withdraw(change("ada", "mobile", 3)),
  ]).report.standings
  expect standings.map(row => "{row.job} {row.candidate} {row.status}")
    == ["backend ben in_progress", "mobile ada withdrawn", "mobile ben in_progress"]
  expect standings[0].skills.map(skill => skill.finding) == [:missing(1), :missing(1)]
  expect standings[1].next is none and standings[1].skills.is_empty()
  expect standings[2].skills.map(skill => skill.finding) == [:settled, :missing(1)]
  expect standings[2].next?.holder == name("dee")
}

test "a log is played in order of date, and goes on past a refusal" {
  played = replay_on(9, [
    :apply(change("ada", "mobile", 5)),
    :apply(change("ada", "backend", 1)),
    :reject(change("ada", "backend", 1)),
    :apply(change("ben", "mobile", 6)),
  ])
  expect played.refused.map(each => each.line.number) == [1]
  expect played.report.standings.map(row => row.status) == [:rejected, :in_progress]
  expect played.report.waiting.map(each => each.candidate) == [name("ada")]
}

test "an entry dated far in the future is counted, and holds up no other" {
  played =
    replay_on(2, [:apply(change("ada", "mobile", 900_000)), :apply(change("ben", "mobile", 2))])
  expect played.later == 1 and played.refused.is_empty() and played.report.standings.size == 1
}

test "a pipeline can't report on a day that it has passed" {
  var hiring = Pipeline.new([backend()])
  hiring.record(:apply(change("ada", "backend", 2)))
  expect report(hiring, day(1)) fails :out_of_order(_)
}

test "a rejection on the day that its job closes starts a waiting period, if it's logged first" {
  applying = Entry.apply(change("ada", "mobile", 1))
  rejecting = Entry.reject(change("ada", "mobile", 2))
  expect replay_on(2, [applying, rejecting, closing("mobile", 2)]).report.waiting.size == 1
  expect replay_on(2, [applying, closing("mobile", 2), rejecting]).report.waiting.is_empty()
}

test "a scorecard that's logged again under a new id is a new interview" {
  expired: List<Entry> = [
    :apply(change("ada", "backend", 1)),
    filing("ada", card("teamwork", "ann", 1), 1),
  ]
  again = expired + [filing("ada", card("teamwork", "ann", 40), 40)]
  expect replay_on(40, expired).report.standings[0].skills[0].finding == :missing(1)
  expect replay_on(40, again).report.standings[0].skills[0].finding == :settled
}

test "an edit to a job changes how its past is judged" {
  lines = [
    Line { number: 1, entry: :apply(change("ada", "backend", 1)) },
    Line { number: 2, entry: filing("ada", card("teamwork", "ann", 1), 1) },
  ]
  expect replay([backend()], lines, day(1)).refused.is_empty()

  promoted = Job { ..backend(), manager: name("ada") }
  expect replay([promoted], lines, day(1)).refused.map(each => each.refusal)
    == [:is_manager, :never_applied]

  screen = backend().stages[0]
  without_ann = Skill { ..screen.skills[0], panel: Set.of([name("bob")]) }
  reduced = Job { ..backend(), stages: [Stage { ..screen, skills: [without_ann] }] }
  expect replay([reduced], lines, day(1)).refused.map(each => each.refusal)
    == [:on_no_panel(name("ann"), name("teamwork"))]
}

test "an offer stands, and a hire too, when its interviewers depart" {
  design = Scorecard { ..card("design", "dee", 2), job: name("mobile") }
  entries: List<Entry> = [
    :apply(change("ada", "mobile", 1)),
    filing("ada", Scorecard { ..card("coding", "cy", 2), job: name("mobile") }, 2),
    filing("ada", design, 2),
    :offer(change("ada", "mobile", 2)),
    :depart(Departure { date: day(2), interviewer: name("cy") }),
    :depart(Departure { date: day(3), interviewer: name("dee") }),
    :accept(change("ada", "mobile", 4)),
  ]
  expect replay_on(3, entries).report.standings[0].status == :offered
  expect replay_on(4, entries).report.standings[0].status == :hired
}

test "a scorecard that's logged above its interviewer's join has to be logged again" {
  scorecard = filing("ada", card("coding", "dee", 2), 2)
  played = replay_on(2, [
    :apply(change("ada", "backend", 1)),
    scorecard,
    :join(Seating {
      date: day(2),
      job: name("backend"),
      skill: name("coding"),
      interviewer: name("dee"),
    }),
    scorecard,
  ])
  expect played.refused.map(each => (each.line.number, each.refusal))
    == [(2, :on_no_panel(name("dee"), name("coding")))]
  expect played.report.standings[0].skills[1].counted == [card("coding", "dee", 2)]
}
