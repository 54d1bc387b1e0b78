// The logs and jobs that several topics start from.
import json
import ./lines { change_line, scorecard_line }
import ./runs { example_jobs }

pub fn offer_from_mobile() -> List<Text> {
  [
    change_line("apply", "ada", "mobile", on: "2027-01-04"),
    scorecard_line("ada", "mobile", "s1 coding cy yes", on: "2027-01-04"),
    scorecard_line("ada", "mobile", "s2 design dee yes", on: "2027-01-04"),
    change_line("offer", "ada", "mobile", on: "2027-01-05"),
  ]
}

pub fn offer_from_support() -> List<Text> {
  [
    change_line("apply", "ada", "support", on: "2027-01-04"),
    scorecard_line("ada", "support", "s1 teamwork bob yes", on: "2027-01-04"),
    change_line("offer", "ada", "support", on: "2027-01-04"),
  ]
}

// The example's jobs, and a new one with these people on its panel for teamwork.
pub fn with_sales(panel: List<Text>) -> List<u8> {
  sales = `{"id": "sales", "recruiter": "raj", "manager": "max", "fresh_days": 30, "wait_days": 30,`
    + `"stages": [{"name": "chat", "skills": [{"name": "teamwork", "panel": `
    + json.encode(panel)
    + "}]}]}"
  concat([example_jobs.cut_last(']').0, ", {sales}]"])
}
