// The reasons why something can't be recorded.

pub module

import time { Date }
import ./jobs { Days, Role }
import ./names { Name }
import ./progress { Step }

// The waiting period that a rejection starts.
pub data Wait { job: Name, rejected: Date, days: Days }

// Returns the first day on which the candidate may apply, or none if that's after the year 9999.
pub fn Wait.ends(self) -> Date? { @rejected.plus_days(@days) }

pub Wait is Shown {
  fn text(self) -> Text {
    until = if @ends() is some(date) { "until {date}" } else { "for {@days} days" }
    "was rejected for {@job} on {@rejected}, and has to wait {until}"
  }
}

pub type Refusal =
  | out_of_order(Date)  // An entry with this later date has been recorded.
  | unknown_job(Name)
  | job_closed(Date)
  | unknown_skill(Name)
  | filed_before_interview
  | already_filed(Name)
  | on_no_panel(Name, Name)      // No job has ever had this interviewer for this skill.
  | off_panel(Name, Name, Date)  // Some job has, but none did on the day of the interview.
  | is_manager
  | is_recruiter
  | already_applied
  | already_hired(Date)
  | waiting(Wait)
  | never_applied
  | no_open_application
  | unknown_stage(Name)
  | too_early(Step)  // This step has to come first.
  | already_offered
  | no_offer
  | already_on_panel(Name, Name)  // These two hold the interviewer and the skill.
  | not_on_panel(Name, Name)
  | not_on_any_panel(Name)
  | back_before_away
  | already_in_role(Name, Role)
  | is_candidate(Name)  // The job can't be handed to them while it's judging them.

pub Refusal is Shown {
  fn text(self) -> Text {
    match self {
      :out_of_order(latest) => "the log has already reached {latest}"
      :unknown_job(job) => "there's no job called {job}"
      :job_closed(date) => "the job closed on {date}"
      :unknown_skill(skill) => "the job has no skill called {skill}"
      :filed_before_interview => "the scorecard was filed before its interview"
      :already_filed(id) => "scorecard {id} has been filed already"
      :on_no_panel(interviewer, skill) => "no job has {interviewer} on its panel for {skill}"
      :off_panel(interviewer, skill, date) =>
        "no job has {interviewer} on its panel for {skill} on {date}"
      :is_manager => "the candidate is this job's manager"
      :is_recruiter => "the candidate is this job's recruiter"
      :already_applied => "the candidate already has an open application for this job"
      :already_hired(date) => "the candidate was hired for this job on {date}"
      :waiting(wait) => "the candidate {wait}"
      :never_applied => "the candidate never applied for this job"
      :no_open_application => "the candidate has no open application for this job"
      :unknown_stage(stage) => "the job has no stage called {stage}"
      :too_early(step) => "{step.holder} has yet to {step.action}"
      :already_offered => "the candidate already has an offer for this job"
      :no_offer => "the candidate has no offer for this job"
      :already_on_panel(interviewer, skill) =>
        "{interviewer} is already on this job's panel for {skill}"
      :not_on_panel(interviewer, skill) => "{interviewer} isn't on this job's panel for {skill}"
      :not_on_any_panel(interviewer) => "{interviewer} isn't on any panel"
      :back_before_away => "the absence ends before it begins"
      :already_in_role(person, role) => "{person} is already this job's {role}"
      :is_candidate(person) => "{person} has an application in progress for this job"
    }
  }
}
