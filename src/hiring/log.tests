import ./samples { card, day, name }

const applied: Str =
  `{"date": "2027-01-02", "event": "apply", "job": "backend", "candidate": "Ada"}`

const filed: Str = `{"date": "2027-01-05", "event": "scorecard", "job": "backend", "candidate": "ada", "id": "s1", "skill": "coding", "interviewer": "ann", "verdict": "no"}`

test "entries keep their line numbers, and blank lines are skipped" {
  entry = Entry.apply(Change { date: day(2), job: name("backend"), candidate: name("ada") })
  expect parse("{applied}\r\n \n{applied}")
    == [Line { number: 1, entry }, Line { number: 3, entry }]
  expect parse("").is_empty()
}

test "a scorecard is dated by its interview, however late it's filed" {
  late = filed.replace(`"id"`, `"interviewed": "2027-01-03", "id"`)
  for (text, on) in [(copy filed, 5), (late, 3)] {
    expect parse(text)[0].entry is :scorecard(filing)
      and filing.scorecard() == Scorecard { ..card("coding", "ann", on, :no), id: name("s1") }
  }
}

test "a line that isn't exactly an entry fails the log" {
  bad = each(
    "hello",
    applied.replace("apply", "hire"),
    applied.replace("01-02", "02-30"),
    applied.replace("Ada", ""),
    applied.replace(`, "candidate": "Ada"`, ""),
    filed.replace(`"no"`, `"maybe"`),
    filed.replace(`"id"`, `"intervewed": "2027-01-03", "id"`),
    filed.replace(`"no"`, `"no", "verdict": "yes"`),
    filed.replace(`"scorecard"`, `"scorecard", "event": "reject"`),
    applied + filed,
  )
  expect parse("{applied}\n{bad}\n{applied}") fails BadLine { number: 2, .. }
}

test "a damaged line is read or refused, and never panics" (position: u8, byte: u8) {
  var damaged = copy filed.bytes
  damaged[Int(position) % damaged.size] = byte
  lines = parse(damaged.utf8_lossy()) catch BadLine(_) { return }
  expect lines.size == 1
}

test "an unknown field is blamed on its own line" {
  noted = applied.replace(`"job"`, `"note": "keen", "job"`)
  expect parse("{applied}\n\n{noted}") fails BadLine {
    number: 3,
    reason: "the name at column 42 isn't allowed here",
  }
}

test "wherever a line is damaged, the error names that line and no other" {
  var damaged = copy filed.bytes
  damaged[each(0..filed.size)] = each('x', '"', ' ', '}')
  _ = parse("{applied}\n{damaged.utf8_lossy()}") catch e {
    expect "{e}".starts_with("line 2: ") and "{e}".count("line ") == 1
  }
}

test "an entry about an interviewer has just its own fields" {
  fields = each(
    `"join", "job": "mobile", "skill": "coding", "candidate": "ada"`,
    `"leave", "job": "mobile"`,
    `"depart", "job": "mobile"`,
    `"away"`,
    `"away", "back": "2027-02-30"`,
  )
  line = `{"date": "2027-01-05", "interviewer": "cy", "event": "depart"}`
  expect parse(line)[0].entry == :depart(Departure { date: day(5), interviewer: name("cy") })
  expect parse(line.replace(`"depart"`, fields)) fails BadLine { number: 1, .. }
}

test "a handover has a job, one of the two roles and a name, and nothing else" {
  line =
    `{"date": "2027-01-05", "event": "handover", "job": "mobile", "role": "manager", "to": "mia"}`
  expect parse(line)[0].entry
    == :handover(Handover { date: day(5), job: name("mobile"), role: :manager, to: name("mia") })

  (good, bad) = each(
    (`"manager"`, `"Manager"`),
    (`"manager"`, `" manager"`),
    (`"manager"`, `0`),
    (`"manager"`, `{"manager": null}`),
    (`"role": "manager", `, ""),
    (`"mia"`, `" "`),
    (`"mia"`, `"mia", "candidate": "ada"`),
  )
  expect parse(line.replace(good, bad)) fails BadLine { number: 1, .. }
}
