// Compares all that the command prints with what the model finds. It words the report for itself,
// and calls nothing in render.stet, so that one slip can't change both.
import json
import time { Date }
import server/scenarios { run_command, write_file }
import ../hiring/candidates { Status }
import ../hiring/evidence { Assessment, Flaw, Scorecard }
import ../hiring/histories { Input }
import ../hiring/model
import ../hiring/standing { Replay, Standing }
import ./runs { with_example }

table status_words(status: Status) -> Str {
  :in_progress     => "ready for offer"
  :offered         => "offered"
  :hired           => "hired"
  :hired_elsewhere => "took another job"
  :withdrawn       => "withdrew"
  :rejected        => "rejected"
  :job_closed      => "job closed"
}

table flaw_words(flaw: Flaw) -> Str {
  :ineligible  => "the interviewer isn't eligible"
  :not_current => "it has expired"
  :superseded  => "the interviewer has a later one"
}

fn expected_row(row: Standing) -> Text {
  var line = "{row.job} | {row.candidate} | "
  line += if row.next?.stage is some(stage) { "{stage}" } else { "{status_words(row.status)}" }
  if row.status != :in_progress { line += " {row.since}" }
  if row.next is some(step) { line += " | {step.holder} | {step.action}" }
  for at, gap in row.skills.filter(skill => skill.finding != :settled) {
    line += if at == 0 { " | " } else { ", " }
    line += if gap.finding is :missing(more) {
      "{gap.skill} ({more})"
    } else {
      "{gap.skill} (split)"
    }
  }

  line
}

fn expected_card(card: Scorecard, row: Standing) -> Text {
  source = if card.job == row.job { "{card.id}" } else { "{card.id}, from {card.job}" }
  "{card.skill}: {card.verdict} from {card.interviewer} on {card.date} ({source})"
}

fn expected_skill(skill: Assessment, row: Standing) -> List<Text> {
  cards = skill.counted.map(card => expected_card(card, row)) + skill.set_aside.map(
    each => "{expected_card(each.scorecard, row)} doesn't count, as {flaw_words(each.flaw)}"
  )
  need = match skill.finding {
    :settled => return cards
    :split => "a tie-breaker"
    :missing(1) => "1 more scorecard"
    :missing(more) => "{more} more scorecards"
  }

  who = skill.unheard.map(name => "{name}").join(" or ")
  advice = match (skill.unheard.size, skill.away.size) {
    (0, 0) if skill.is_panel_empty => "nobody is on the panel"
    (0, 0) => "everyone who is eligible has been heard"
    (0, _) => "everyone who is left to ask is away"
    else => "ask {who}"
  }

  cards + ["{skill.skill}: needs {need}; {advice}"]
}

fn under(title: Str, lines: [Text]) -> List<Text> {
  if lines.is_empty() { [] } else { [copy title] + lines }
}

fn expected_title(played: Replay) -> Text {
  "Standing on {played.report.date}" + match played.later {
    0 => ""
    1 => ", without 1 later entry"
    else => ", without {played.later} later entries"
  }
}

fn expected_lines(played: Replay) -> List<Text> {
  rows = played.report.standings
  var lines: List<Text> = [expected_title(played)]
  lines += under(
    "JOB | CANDIDATE | STAGE | HELD UP BY | NEXT STEP | MISSING",
    rows.map(expected_row),
  )
  if rows.is_empty() { lines.push("No applications.") }
  lines += under("Noes that no debrief has seen", rows.flat_map(row => row.unseen_noes.map(card => {
    "{row.candidate} for {row.job}, {card.skill}: no from {card.interviewer} on {card.date} ({card.id})"
  })))

  lines += under("Waiting periods", played.report.waiting.map(each => {
    ends = Date.from_day_number(each.wait.rejected.day_number() + each.wait.days)
    "{each.candidate} was rejected for {each.wait.job} on {each.wait.rejected}, and has to wait until {ends}"
  }))

  lines += under(
    "Away",
    played.report.away.map(each => "{each.interviewer} is back on {each.back}"),
  )
  lines += under("Refused", played.refused.map(each => "line {each.line.number}: {each.refusal}"))
  for row in rows {
    lines += under(
      "{row.candidate} for {row.job}",
      row.skills.flat_map(skill => expected_skill(skill, row)),
    )
  }

  lines
}

// Drops blank lines and padding, and puts a bar between columns.
fn without_layout(output: Str) -> List<Text> {
  output.lines().filter(line => not line.is_blank()).map(line => {
    line.split_text("  ").map(cell => cell.trim()).filter(cell => not cell.is_empty()).join(" | ")
  })
}

test "the command prints all that the model finds in a random log" (seed: u64) with scenarios {
  Input { all_jobs, lines, today } = histories.random_input(seed)
  expected = model.replay(all_jobs, lines, today)
  with_example(() => {
    write_file("jobs", json.encode(all_jobs))
    write_file("log", lines.map(line => json.encode(line.entry)).join("\n"))
    run = run_command("jobs log --on {today} --scorecards")
    expect run.exit_code == if expected.refused.is_empty() { 0 } else { 1 }
    expect without_layout(run.stdout) == expected_lines(expected)
  })
}
