// What recruiters say about each opening: its stages, and the skills that they have to cover.

pub module

import json { Json }
import ./names { Name }

pub type Days = Int where it >= 0
pub type Quorum = Int where it >= 1

pub data Skill {
  name: Name,
  panel: Set<Name>,        // Who may assess it at the start, in the order to ask them.
  scorecards: Quorum = 1,  // How many of them have to.
} where scorecards <= panel.size, "needs more scorecards than its panel has interviewers"

pub data Stage {
  name: Name,
  skills: List<Skill>,
  debrief: Bool = false,  // Whether it ends in a debrief even when every scorecard says yes.
} where not skills.is_empty(), "needs at least one skill"

pub data Job {
  id: Name,
  recruiter: Name,  // These two are who it starts with. A pipeline's Staff says who they are now.
  manager: Name,
  fresh_days: Days,  // A scorecard counts until it's more than this many days old.
  wait_days: Days,   // Somebody who is rejected may apply again this many days later.
  stages: List<Stage>,
}
  where not stages.is_empty(), "needs at least one stage",
    are_distinct(stages.map(stage => stage.name)), "has two stages with the same name",
    // Otherwise one scorecard could pass two stages.
    are_distinct(stages.flat_map(stage => stage.skills.map(skill => skill.name))),
    "lists a skill twice"

pub Job is Json

pub fn Job.requires(self, skill_name: Name) -> Bool {
  @stages.any(stage => stage.skills.any(skill => skill.name == skill_name))
}

pub type Role = manager | recruiter

// Those who run a job. One person may be both.
pub data Staff { manager: Name, recruiter: Name }

pub spec fn Staff.includes(self, person: Name) -> Bool {
  person == @manager or person == @recruiter
}

pub fn Staff.holder(self, role: Role) -> read Name {
  claim result == if role == :manager { @manager } else { @recruiter }

  match role {
    :manager => @manager
    :recruiter => @recruiter
  }
}

pub fn Job.first_staff(self) -> Staff {
  claim result.manager == @manager and result.recruiter == @recruiter

  Staff { manager: @manager, recruiter: @recruiter }
}

pub spec fn Job.has_on_panel(self, interviewer: Name, skill_name: Name) -> Bool {
  any stage in @stages {
    any skill in stage.skills { skill.name == skill_name and skill.panel.has(interviewer) }
  }
}

fn are_distinct(names: [Name]) -> Bool { Set.of(names).size == names.size }

// Reads a JSON list of jobs. An unknown field is refused, since a misspelled "debrief" or
// "scorecards" would otherwise lower the bar without a word.
pub fn parse(source: [u8]) -> List<Job> fails json.Error { json.decode_strict<List<Job>>(source) }
