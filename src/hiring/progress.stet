// Works out what an application needs next, and from whom. Nothing here is stored, so an
// application falls back to an earlier stage when a scorecard expires.

pub module

import time { Date }
import ./evidence { Dossier, Scorecard }
import ./jobs { Job, Skill, Staff, Stage }
import ./names { Name }
import ./panels { Panels, Seat }

// Those that hold a name are about that skill.
pub type Action =
  | interview(Name)
  | break_tie(Name)
  | find_interviewer(Name)  // Another interview is needed, and there's nobody left to ask.
  | debrief
  | make_offer
  | answer_offer

pub data Step {
  stage: Name?,  // This is none once every stage is passed.
  action: Action,
  holder: Name,
}

pub Action is Shown {
  fn text(self) -> Text {
    match self {
      :interview(skill) => "interview for {skill}"
      :break_tie(skill) => "break the tie on {skill}"
      :find_interviewer(skill) => "find another interviewer for {skill}"
      :debrief => "hold the debrief"
      :make_offer => "make the offer"
      :answer_offer => "answer the offer"
    }
  }
}

// Enough interviewers have been heard, they aren't split, and a debrief has seen what it has to.
// `debriefed` holds the ids of the scorecards that this application's debriefs have seen.
pub spec fn is_passed(
  stage: Stage,
  skill: Skill,
  counted: [Scorecard],
  debriefed: Set<Name>,
) -> Bool {
  counted.size >= skill.scorecards
    and counted.count(card => card.verdict == :yes) != counted.count(card => card.verdict == :no)
    and every card in counted {
      if stage.debrief or card.verdict == :no { debriefed.has(card.id) }
    }
}

// The skill needs this interview, and its holder can give it. The manager is only sent to find an
// interviewer when there's nobody left to ask.
spec fn is_interview_for(
  step: Step,
  job: Job,
  staff: Staff,
  skill: Skill,
  dossier: Dossier,
  panels: Panels,
  today: Date,
) -> Bool {
  finding = evidence.finding(skill, dossier.counted(job, skill, panels, today))
  can_ask = dossier.can_ask(step.holder, job, skill, panels, today)
  match step.action {
    :interview(name) => name == skill.name and finding is :missing(_) and can_ask
    :break_tie(name) => name == skill.name and finding == :split and can_ask
    :find_interviewer(name) => name == skill.name
      and finding != :settled
      and step.holder == staff.manager
      and every other: Name { not dossier.can_ask(other, job, skill, panels, today) }
    :debrief | :make_offer | :answer_offer => false
  }
}

// Returns the step toward the first interview that a stage still needs.
internal fn next_interview(
  job: Job,
  staff: Staff,
  stage: Stage,
  dossier: Dossier,
  panels: Panels,
  today: Date,
) -> Step? {
  claim (result is none) == every skill in stage.skills {
    evidence.finding(skill, dossier.counted(job, skill, panels, today)) == :settled
  }

  claim if result is some(step) { step.action != :make_offer }
  claim if result is some(step) {
    step.stage == stage.name and any skill in stage.skills {
      is_interview_for(step, job, staff, skill, dossier, panels, today)
    }
  }

  for skill in stage.skills {
    assessment = dossier.assess(job, skill, panels, today)
    action: Action = match assessment.finding {
      :missing(_) => :interview(skill.name)
      :split => :break_tie(skill.name)
      :settled => continue
    }

    interviewer = assessment.unheard.first() else return Step {
      stage: stage.name,
      action: :find_interviewer(skill.name),
      holder: staff.manager,
    }

    return Step { stage: stage.name, action, holder: interviewer }
  }

  none
}

fn needs_debrief(stage: Stage, counted: [Scorecard], debriefed: Set<Name>) -> Bool {
  counted.any(card => (stage.debrief or card.verdict == :no) and not debriefed.has(card.id))
}

spec fn is_stage_passed(
  job: Job,
  stage: Stage,
  dossier: Dossier,
  debriefed: Set<Name>,
  panels: Panels,
  today: Date,
) -> Bool {
  every skill in stage.skills {
    is_passed(stage, skill, dossier.counted(job, skill, panels, today), debriefed)
  }
}

// The step is an interview that the stage needs, or else its debrief, which is the manager's.
spec fn is_step_in(
  step: Step,
  job: Job,
  staff: Staff,
  stage: Stage,
  dossier: Dossier,
  panels: Panels,
  today: Date,
) -> Bool {
  step.stage == stage.name
    and if step.action == :debrief {
      step.holder == staff.manager and every skill in stage.skills {
        evidence.finding(skill, dossier.counted(job, skill, panels, today)) == :settled
      }
    } else {
      any skill in stage.skills {
        is_interview_for(step, job, staff, skill, dossier, panels, today)
      }
    }
}

// Returns the next step of an application that has no offer yet.
internal fn next_step(
  job: Job,
  staff: Staff,
  dossier: Dossier,
  debriefed: Set<Name>,
  panels: Panels,
  today: Date,
) -> Step {
  // The offer is next exactly when every skill of every stage is passed.
  claim (result.action == :make_offer) == every stage in job.stages {
    every skill in stage.skills {
      is_passed(stage, skill, dossier.counted(job, skill, panels, today), debriefed)
    }
  }

  // Whatever it takes to pass, nobody is sent on to an offer without evidence of every skill.
  claim if result.action == :make_offer { dossier.covers(job, panels, today) }

  // Nobody is asked for an interview while they're away or off that panel.
  claim if result.action is :interview(skill) | :break_tie(skill) {
    panels.is_available(Seat { job: job.id, skill, interviewer: result.holder }, today)
  }

  // The offer is the recruiter's. Any other step is in the first stage that isn't passed.
  claim if result.action == :make_offer {
    result.stage is none and result.holder == staff.recruiter
  } else {
    any at, stage in job.stages {
      is_step_in(result, job, staff, stage, dossier, panels, today)
        and not is_stage_passed(job, stage, dossier, debriefed, panels, today)
        and every earlier in job.stages[..at] {
          is_stage_passed(job, earlier, dossier, debriefed, panels, today)
        }
    }
  }

  for at, stage in job.stages {
    invariant every earlier in job.stages[..at] {
      is_stage_passed(job, earlier, dossier, debriefed, panels, today)
    }

    if next_interview(job, staff, stage, dossier, panels, today) is some(step) { return step }
    if stage.skills.any(
      skill => needs_debrief(stage, dossier.counted(job, skill, panels, today), debriefed)
    ) {
      return Step { stage: stage.name, action: :debrief, holder: staff.manager }
    }
  }

  Step { stage: none, action: :make_offer, holder: staff.recruiter }
}
