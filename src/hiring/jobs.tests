fn job_with(stages: Str, days: Str = `"fresh_days": 90, "wait_days": 30`) -> Text {
  `[{"id": "Backend", "recruiter": "rita", "manager": "mona", `
    + days
    + `, "stages": [`
    + stages
    + "]}]"
}

fn problem(source: Str) -> Text {
  _ = parse(source) catch e { return "{e}" }
  "none"
}

const screen: Str = `{"name": "screen", "skills": [{"name": "coding", "panel": ["ann", "bob"]}]}`

test "a skill needs one scorecard, and a stage no debrief, unless the job says so" {
  job = parse(job_with(screen))[0]
  expect "{job.id}" == "backend" and job.fresh_days == 90 and job.wait_days == 30
  expect not job.stages[0].debrief and job.stages[0].skills[0].scorecards == 1
}

test "a job that nobody could pass, or that anybody would, is refused" {
  expect problem(job_with("")).contains("needs at least one stage")
  expect problem(job_with(`{"name": "a", "skills": []}`)).contains("needs at least one skill")
  expect problem(job_with(screen.replace(`"panel"`, `"scorecards": 0, "panel"`)))
    .contains("scorecards")
  expect problem(job_with(screen.replace(`"panel"`, `"scorecards": 3, "panel"`)))
    .contains("needs more scorecards than its panel has")
}

test "one interviewer can't fill two seats on a panel" {
  twice = screen.replace(`"panel": ["ann", "bob"]`, `"scorecards": 2, "panel": ["ann", "Ann"]`)
  expect parse(job_with(twice)) fails json.Error { .. }
}

test "a job can't repeat a stage or a skill" {
  expect problem(job_with("{screen}, {screen.replace("coding", "design")}"))
    .contains("two stages with the same name")
  expect problem(job_with("{screen}, {screen.replace("screen", "onsite")}"))
    .contains("lists a skill twice")
}

test "a misspelled field or a negative number of days is refused" {
  expect problem(job_with(screen.replace(`"skills"`, `"debreif": true, "skills"`)))
    .contains("debreif")
  expect problem(job_with(screen, `"fresh_days": 90, "wait_days": -1`)).contains("wait_days")
}
