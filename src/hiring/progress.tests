import ./samples { backend, card, day, name, starting_panels }

// Describes Ada's next step for backend, where debriefs have seen the scorecards in `seen`.
fn next(cards: [Scorecard], on: Int, seen: [Scorecard] = []) -> Text {
  dossier = Dossier { candidate: name("ada"), scorecards: copy cards }
  step = next_step(
    backend(),
    backend().first_staff(),
    dossier,
    Set.of(seen.map(each => each.id)),
    starting_panels(),
    day(on),
  )
  "{step.stage else name("offer")}: {step.holder} to {step.action}"
}

fn all_yes() -> List<Scorecard> {
  [card("teamwork", "ann", 1), card("coding", "ann", 5), card("coding", "bob", 5)]
}

test "the stages come in order, each held up by the first interviewer who hasn't been heard" {
  cards = all_yes()
  expect next([], 5) == "screen: ann to interview for teamwork"
  expect next(cards[1..], 5) == "screen: ann to interview for teamwork"
  expect next(cards[..1], 5) == "onsite: ann to interview for coding"
  expect next(cards[..2], 5) == "onsite: bob to interview for coding"
  expect next(cards, 5) == "onsite: mona to hold the debrief"
  expect next(cards, 5, seen: cards) == "offer: rita to make the offer"
}

test "a split panel needs another interview, which a debrief can't replace" {
  cards = all_yes()[..2] + [card("coding", "bob", 5, :no)]
  expect next(cards, 5, seen: cards) == "onsite: cy to break the tie on coding"
  expect next(cards + [card("coding", "cy", 6)], 6) == "onsite: mona to hold the debrief"
}

test "the manager has to find an interviewer when the whole panel is split" {
  cards = [card("teamwork", "ann", 1), card("teamwork", "bob", 1, :no)]
  expect next(cards, 1) == "screen: mona to find another interviewer for teamwork"
}

test "a no needs a debrief even in a stage that has none" {
  cards = [card("teamwork", "ann", 1, :no)]
  expect next(cards, 1) == "screen: mona to hold the debrief"
  expect next(cards, 1, seen: cards) == "onsite: ann to interview for coding"
}

test "a scorecard that comes after the debrief needs another" {
  cards = all_yes()
  expect next(cards + [card("coding", "cy", 6, :no)], 6, seen: cards)
    == "onsite: mona to hold the debrief"
}

test "an application falls back when a scorecard expires" {
  cards = all_yes()
  expect next(cards, 31, seen: cards) == "offer: rita to make the offer"
  expect next(cards, 32, seen: cards) == "screen: ann to interview for teamwork"
}
