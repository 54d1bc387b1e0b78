// Writes a report as text for people to read.
import unicode
import ./hiring/evidence { Assessment }
import ./hiring/standing { Replay, Standing }

fn stage(row: Standing) -> Text {
  match row.status {
    :in_progress => if row.next?.stage is some(name) { "{name}" } else { "ready for offer" }
    :offered => "offered {row.since}"
    :hired => "hired {row.since}"
    :hired_elsewhere => "took another job {row.since}"
    :withdrawn => "withdrew {row.since}"
    :rejected => "rejected {row.since}"
    :job_closed => "job closed {row.since}"
  }
}

fn missing(assessment: Assessment) -> Text? {
  match assessment.finding {
    :missing(count) => "{assessment.skill} ({count})"
    :split => "{assessment.skill} (split)"
    :settled => none
  }
}

fn cells(row: Standing) -> List<Text> {
  var line: List<Text> = ["{row.job}", "{row.candidate}", stage(row)]
  if row.next is some(step) { line.extend(["{step.holder}", "{step.action}"]) }
  gaps = row.skills.filter_map(missing)
  if not gaps.is_empty() { line.push(gaps.join(", ")) }
  line
}

fn applications(standings: [Standing]) -> Text {
  if standings.is_empty() { return "No applications.\n" }
  var rows: List<List<Text>> = [["JOB", "CANDIDATE", "STAGE", "HELD UP BY", "NEXT STEP", "MISSING"]]
  for row in standings { rows.push(cells(row)) }
  unicode.format_table(rows, [])
}

// A section with no lines is left out.
fn section(title: Str, lines: [Text]) -> Text {
  if lines.is_empty() { "" } else { "\n{title}\n  {lines.join("\n  ")}\n" }
}

pub fn overview(played: Replay) -> Text {
  report = played.report
  var text = "Standing on {report.date}"
  if played.later > 0 {
    text += ", without {played.later.with_noun("later entry", "later entries")}"
  }

  text += "\n\n{applications(report.standings)}"
  text += section("Waiting periods", report.waiting.map(each => "{each.candidate} {each.wait}"))
  text += section("Refused", played.refused.map(each => "line {each.line.number}: {each.refusal}"))
  text
}
