// Plays a history through the library, and keeps what a test needs to know about each entry.
import time { Date }
import ./histories { History }
import ./log { Entry }
import ./pipeline { Pipeline }
import ./refusals { Refusal }
import ./standing { Report }

// An entry, and what the library made of it.
pub data Played {
  entry: Entry,
  today: Date,        // The day that the history had reached. The entry may be dated before it.
  refusal: Refusal?,  // This is none if the entry was recorded.
  before: Pipeline,
  after: Pipeline,
}

// Returns the report from just after the entry.
pub fn Played.report(self) -> Report { standing.report(@after, @today) }

pub fn play(history: History) -> List<Played> {
  var hiring = Pipeline.new(history.all_jobs), all = List<Played>()
  for turn in history.turns {
    before = copy hiring
    refusal = try_to_record(edit hiring, turn.entry)
    all.push(Played { entry: turn.entry, today: turn.report.date, refusal, before, after: hiring })
  }

  all
}

// Records the entry, or returns why it's refused.
fn try_to_record(edit hiring: Pipeline, entry: Entry) -> Refusal? {
  hiring.record(entry) catch refusal { return refusal }
  none
}
