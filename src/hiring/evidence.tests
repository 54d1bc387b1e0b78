import ./samples { backend, card, day, mobile, name, starting_panels }

fn backend_coding(cards: [Scorecard], on: Int, candidate: Str = "ada") -> Assessment {
  job = backend()
  Dossier { candidate: name(candidate), scorecards: copy cards }.assess(
    job,
    job.stages[1].skills[0],
    starting_panels(),
    day(on),
  )
}

fn mobile_coding(cards: [Scorecard], on: Int) -> Assessment {
  job = mobile()
  Dossier { candidate: name("ada"), scorecards: copy cards }.assess(
    job,
    job.stages[0].skills[0],
    starting_panels(),
    day(on),
  )
}

test "a scorecard counts from the day of its interview until it's too old" {
  cards = [card("coding", "ann", 1)]
  expect backend_coding(cards, each(1, 31)).counted == [cards[0]]

  outside = backend_coding(cards, each(0, 32))
  expect outside.finding == :missing(2)
  expect outside.set_aside == [SetAside { scorecard: cards[0], flaw: :not_current }]
}

test "another job reuses a scorecard with its original date, by its own limit and panel" {
  cards = [card("coding", "ann", 1), card("coding", "bob", 1), card("teamwork", "bob", 5)]
  expect mobile_coding(cards, 11).counted == [cards[1]]
  expect mobile_coding(cards, 11).set_aside == [SetAside { scorecard: cards[0], flaw: :ineligible }]
  expect mobile_coding(cards, 12).finding == :missing(1)
}

test "nobody is eligible to assess themselves" {
  assessment = backend_coding([card("coding", "ann", 1)], 1, candidate: "Ann")
  expect assessment.finding == :missing(2) and assessment.unheard == [name("bob"), name("cy")]
}

test "only an interviewer's latest interview counts, whenever it was filed" {
  earlier = card("coding", "ann", 1, :no)
  later = card("coding", "ann", 2)
  assessment =
    backend_coding(if each(true, false) { [earlier, later] } else { [later, earlier] }, 3)
  expect assessment.counted == [later] and assessment.finding == :missing(1)
  expect assessment.set_aside == [SetAside { scorecard: earlier, flaw: :superseded }]
}

test "of two scorecards for one day, the one that was filed last counts" {
  cards = [card("coding", "ann", 1), card("coding", "ann", 1, :no)]
  expect backend_coding(cards, 1).counted == [cards[1]]
}

test "a split panel is settled by another interviewer" {
  cards = [
    card("coding", "ann", 1),
    card("coding", "bob", 1, :no),
    card("coding", "cy", 2, each(Verdict.all)),
  ]
  expect backend_coding(cards[..2], 2).finding == :split
  expect backend_coding(cards[..2], 2).unheard == [name("cy")]
  expect backend_coding(cards, 2).finding == :settled
}
