// Writes a report as text for people to read.
import unicode
import ./hiring/evidence { Assessment, Flaw, Scorecard }
import ./hiring/standing { Replay, Standing }

fn stage(row: Standing) -> Text {
  match row.status {
    :in_progress => if row.next?.stage is some(name) { "{name}" } else { "ready for offer" }
    :offered => "offered {row.since}"
    :hired => "hired {row.since}"
    :hired_elsewhere => "took another job {row.since}"
    :withdrawn => "withdrew {row.since}"
    :rejected => "rejected {row.since}"
    :job_closed => "job closed {row.since}"
  }
}

fn missing(assessment: Assessment) -> Text? {
  match assessment.finding {
    :missing(count) => "{assessment.skill} ({count})"
    :split => "{assessment.skill} (split)"
    :settled => none
  }
}

fn cells(row: Standing) -> List<Text> {
  var line: List<Text> = ["{row.job}", "{row.candidate}", stage(row)]
  if row.next is some(step) { line.extend(["{step.holder}", "{step.action}"]) }
  gaps = row.skills.filter_map(missing)
  if not gaps.is_empty() { line.push(gaps.join(", ")) }
  line
}

fn applications(standings: [Standing]) -> Text {
  if standings.is_empty() { return "No applications.\n" }
  var rows: List<List<Text>> = [["JOB", "CANDIDATE", "STAGE", "HELD UP BY", "NEXT STEP", "MISSING"]]
  for row in standings { rows.push(cells(row)) }
  unicode.format_table(rows, [])
}

// A section with no lines is left out.
fn section(title: Str, lines: [Text]) -> Text {
  if lines.is_empty() { "" } else { "\n{title}\n  {lines.join("\n  ")}\n" }
}

fn unseen_noes(row: Standing) -> List<Text> {
  row.unseen_noes.map(card => "{row.candidate} for {row.job}, {describe(card, row)}")
}

pub fn overview(played: Replay) -> Text {
  report = played.report
  var text = "Standing on {report.date}"
  if played.later > 0 {
    text += ", without {played.later.with_noun("later entry", "later entries")}"
  }

  text += "\n\n{applications(report.standings)}"
  text += section("Noes that no debrief has seen", report.standings.flat_map(unseen_noes))
  text += section("Waiting periods", report.waiting.map(each => "{each.candidate} {each.wait}"))
  text += section("Away", report.away.map(each => "{each.interviewer} is back on {each.back}"))
  text += section("Refused", played.refused.map(each => "line {each.line.number}: {each.refusal}"))
  text
}

table why_not_counted(flaw: Flaw) -> Str {
  :ineligible  => "the interviewer isn't eligible"
  :not_current => "it has expired"
  :superseded  => "the interviewer has a later one"
}

fn describe(card: Scorecard, row: Standing) -> Text {
  origin = if card.job == row.job { "" } else { ", from {card.job}" }
  "{card.skill}: {card.verdict} from {card.interviewer} on {card.date} ({card.id}{origin})"
}

fn skill_lines(assessment: Assessment, row: Standing) -> List<Text> {
  var lines = assessment.counted.map(card => describe(card, row))
  for each in assessment.set_aside {
    lines.push("{describe(each.scorecard, row)} doesn't count, as {why_not_counted(each.flaw)}")
  }

  need = match assessment.finding {
    :missing(count) => "needs {count.with_noun("more scorecard", "more scorecards")}"
    :split => "needs a tie-breaker"
    :settled => return lines
  }

  who = if not assessment.unheard.is_empty() {
    "ask {assessment.unheard.map(name => "{name}").join(" or ")}"
  } else if assessment.is_panel_empty {
    "nobody is on the panel"
  } else if assessment.away.is_empty() {
    "everyone who is eligible has been heard"
  } else {
    "everyone who is left to ask is away"
  }

  lines + ["{assessment.skill}: {need}; {who}"]
}

// Lists the scorecards behind each application that's in progress.
pub fn scorecards(standings: [Standing]) -> Text {
  var text = ""
  for row in standings {
    text += section(
      "{row.candidate} for {row.job}",
      row.skills.flat_map(skill => skill_lines(skill, row)),
    )
  }

  text
}
