// Writes the lines of a log, as a recruiter would. An entry is dated `usual_day` unless a test
// gives it another.

const usual_day: Str = "2027-01-05"

fn entry_line(event: Str, fields: [(Str, Str)], on: Str) -> Text {
  members = fields.map(((field, value)) => "\"{field}\": \"{value}\"").join(", ")
  "\{\"date\": \"{on}\", \"event\": \"{event}\", {members}}"
}

// `event` is apply, offer, accept, withdraw or reject.
pub fn change_line(event: Str, candidate: Str, job: Str, on: Str = usual_day) -> Text {
  entry_line(event, [("job", job), ("candidate", candidate)], on)
}

// `card` is its id, skill, interviewer and verdict, with spaces between them.
pub fn scorecard_line(
  candidate: Str,
  job: Str,
  card: Str,
  on: Str = usual_day,
  interviewed: Str? = none,
) -> Text {
  [id, skill, interviewer, verdict] = card.words().list() else panic("a card has four words")
  var fields: List<(Str, Str)> = [
    ("job", job),
    ("candidate", candidate),
    ("id", id),
    ("skill", skill),
    ("interviewer", interviewer),
    ("verdict", verdict),
  ]
  if interviewed is some(date) { fields.push(("interviewed", date)) }
  entry_line("scorecard", fields, on)
}

pub fn debrief_line(candidate: Str, job: Str, stage: Str, on: Str = usual_day) -> Text {
  entry_line("debrief", [("job", job), ("candidate", candidate), ("stage", stage)], on)
}

pub fn closing_line(job: Str, on: Str = usual_day) -> Text {
  entry_line("close", [("job", job)], on)
}

// `event` is join or leave.
pub fn seating_line(
  event: Str,
  interviewer: Str,
  job: Str,
  skill: Str,
  on: Str = usual_day,
) -> Text {
  entry_line(event, [("job", job), ("skill", skill), ("interviewer", interviewer)], on)
}

pub fn departure_line(interviewer: Str, on: Str = usual_day) -> Text {
  entry_line("depart", [("interviewer", interviewer)], on)
}

pub fn absence_line(interviewer: Str, back: Str, on: Str = usual_day) -> Text {
  entry_line("away", [("interviewer", interviewer), ("back", back)], on)
}

pub fn handover_line(job: Str, role: Str, to: Str, on: Str = usual_day) -> Text {
  entry_line("handover", [("job", job), ("role", role), ("to", to)], on)
}
