// Uses the library without the command, to remind people of what they're holding up.
import time { Date }
import /src/hiring/jobs
import /src/hiring/log
import /src/hiring/pipeline { Pipeline }
import /src/hiring/standing

const jobs_file: Str = embed "jobs.json"
const log_file: Str = embed "log.jsonl"

fn reminders(today: Date) -> List<Text> {
  var hiring = Pipeline.new(jobs.parse(jobs_file)), messages = List<Text>()
  for line in log.parse(log_file) {
    hiring.record(line.entry) catch refusal {
      messages.push("Line {line.number} is refused: {refusal}")
    }
  }

  for row in standing.report(hiring, today).standings {
    if row.next is some(step) {
      messages.push("{step.holder}: please {step.action} ({row.candidate}, {row.job})")
    }
  }

  messages
}

const example_day: Date = Date { year: 2027, month: 1, day: 12 }

fn main() {
  for message in reminders(example_day) { Console.print(message) }
}

test "the example reminds those who are holding up an application" {
  expect reminders(example_day).last_items(2) == [
    "ann: please break the tie on coding (ben, backend)",
    "bob: please interview for coding (eve, backend)",
  ]
}
