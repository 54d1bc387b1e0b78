// Decides which of a person's scorecards count for a job, and what they add up to.

pub module

import time { Date }
import ./jobs { Job, Skill, Stage }
import ./names { Name }
import ./panels { Panels, Seat }

pub type Verdict = yes | no

pub data Scorecard {
  id: Name,
  job: Name,  // The job that the interview was held for.
  skill: Name,
  interviewer: Name,
  date: Date,  // The day of the interview.
  verdict: Verdict,
}

// Scorecards belong to the person, and each of their applications reads them from here. So reusing
// one makes no copy that could get a new date or be counted beside the original.
pub data Dossier { candidate: Name, scorecards: List<Scorecard> = [] }

pub type Finding =
  | missing(Int)  // It needs this many more scorecards.
  | split         // It has as many yeses as noes.
  | settled

// Why a scorecard doesn't count.
pub type Flaw = ineligible | not_current | superseded

pub data SetAside { scorecard: Scorecard, flaw: Flaw }

// What's known about one of a job's skills.
pub data Assessment {
  skill: Name,
  finding: Finding,
  counted: List<Scorecard>,
  set_aside: List<SetAside>,
  unheard: List<Name>,   // Those who can be asked for a scorecard, in panel order.
  away: List<Name>,      // Those who could be asked if they weren't away, in panel order.
  is_panel_empty: Bool,  // Nobody is on the panel now, not even the candidate or somebody away.
}

// A current scorecard for this skill from an eligible interviewer, in the words of the spec.
pub spec fn is_evidence(
  card: Scorecard,
  candidate: Name,
  job: Job,
  skill: Skill,
  panels: Panels,
  today: Date,
) -> Bool {
  card.skill == skill.name
    and panels.was_held(
      Seat { job: job.id, skill: skill.name, interviewer: card.interviewer },
      card.date,
    )
    and card.interviewer != candidate
    and 0 <= time.days_between(card.date, today) <= job.fresh_days
}

pub spec fn Dossier.has_evidence(
  self,
  job: Job,
  skill: Skill,
  panels: Panels,
  today: Date,
) -> Bool {
  any card in @scorecards { is_evidence(card, @candidate, job, skill, panels, today) }
}

// What the spec asks of every offer.
pub spec fn Dossier.covers(self, job: Job, panels: Panels, today: Date) -> Bool {
  opaque
  every stage in job.stages {
    every skill in stage.skills { @has_evidence(job, skill, panels, today) }
  }
}

// It goes by the panel of the job that's judging the scorecard, on the day of the interview.
fn Dossier.is_eligible(self, card: Scorecard, job: Job, panels: Panels) -> Bool {
  seat = Seat { job: job.id, skill: card.skill, interviewer: card.interviewer }
  panels.was_held(seat, card.date) and card.interviewer != @candidate
}

fn Scorecard.is_current(self, job: Job, today: Date) -> Bool {
  0 <= time.days_between(@date, today) <= job.fresh_days
}

// Of two interviews on one day, the one that was filed last wins.
fn Dossier.latest_from(
  self,
  interviewer: Name,
  job: Job,
  skill: Skill,
  panels: Panels,
  today: Date,
) -> Scorecard? {
  claim if result is some(card) {
    @scorecards.has(card)
      and card.interviewer == interviewer
      and is_evidence(card, @candidate, job, skill, panels, today)
  }

  claim every card in @scorecards {
    if card.interviewer == interviewer
        and is_evidence(card, @candidate, job, skill, panels, today) {
      result is some(kept) and kept.date >= card.date
    }
  }

  var latest: Scorecard? = none
  for card in @scorecards {
    if card.interviewer != interviewer or card.skill != skill.name { continue }
    if not card.is_current(job, today) or not @is_eligible(card, job, panels) { continue }
    if latest is some(other) and other.date > card.date { continue }
    latest = card
  }

  latest
}

// Returns the scorecards that count for a skill today, whichever job they were written for.
internal fn Dossier.counted(
  self,
  job: Job,
  skill: Skill,
  panels: Panels,
  today: Date,
) -> List<Scorecard> {
  // Each is evidence, and is just as it was filed, with its original date.
  claim every card in result {
    @scorecards.has(card) and is_evidence(card, @candidate, job, skill, panels, today)
  }

  claim if result.size > 0 { @has_evidence(job, skill, panels, today) }

  // No interviewer counts twice, and so no scorecard does.
  claim every i in 0..result.size {
    every j in 0..i { result[i].interviewer != result[j].interviewer }
  }

  // Evidence is only left out in favor of the same interviewer's latest, whatever its verdict.
  claim every card in @scorecards {
    if is_evidence(card, @candidate, job, skill, panels, today) {
      any kept in result {
        kept.interviewer == card.interviewer and kept.date >= card.date
      }
    }
  }

  var counted = List<Scorecard>()
  roster = panels.roster(job.id, skill.name)
  for interviewer, _ in roster {
    invariant every card in counted { not _rest.has(card.interviewer) }
    invariant every card in @scorecards {
      if is_evidence(card, @candidate, job, skill, panels, today)
          and not _rest.has(card.interviewer) {
        any kept in counted {
          kept.interviewer == card.interviewer and kept.date >= card.date
        }
      }
    }

    if @latest_from(interviewer, job, skill, panels, today) is some(card) { counted.push(card) }
  }

  counted
}

// The scorecard with this id counts for one of the stage's skills.
pub spec fn Dossier.counts(
  self,
  id: Name,
  job: Job,
  stage: Stage,
  panels: Panels,
  today: Date,
) -> Bool {
  any skill in stage.skills {
    any card in @counted(job, skill, panels, today) { card.id == id }
  }
}

internal fn Dossier.counted_ids(
  self,
  job: Job,
  stage: Stage,
  panels: Panels,
  today: Date,
) -> List<Name> {
  claim every id: Name { result.has(id) == @counts(id, job, stage, panels, today) }

  var ids = List<Name>()
  for skill in stage.skills {
    for card in @counted(job, skill, panels, today) { ids.push(card.id) }
  }

  ids
}

pub fn finding(skill: Skill, counted: [Scorecard]) -> Finding {
  spec yeses = counted.count(card => card.verdict == :yes)
  spec noes = counted.count(card => card.verdict == :no)

  claim match result {
    :missing(more) => more > 0 and counted.size + more == skill.scorecards
    :split => counted.size >= skill.scorecards and yeses == noes
    :settled => counted.size >= skill.scorecards and yeses != noes
  }

  if counted.size < skill.scorecards { return :missing(skill.scorecards - counted.size) }
  if 2 * counted.count(card => card.verdict == :yes) == counted.size { :split } else { :settled }
}

// Somebody who is on the panel now, and whose scorecard would add one to those that count.
pub spec fn Dossier.has_yet_to_hear(
  self,
  interviewer: Name,
  job: Job,
  skill: Skill,
  panels: Panels,
  today: Date,
) -> Bool {
  panels.is_held(Seat { job: job.id, skill: skill.name, interviewer })
    and interviewer != @candidate
    and every card in @counted(job, skill, panels, today) { card.interviewer != interviewer }
}

pub spec fn Dossier.can_ask(
  self,
  interviewer: Name,
  job: Job,
  skill: Skill,
  panels: Panels,
  today: Date,
) -> Bool {
  @has_yet_to_hear(interviewer, job, skill, panels, today)
    and not panels.is_away(interviewer, today)
}

// It counts this scorecard, or one that's no older from the same interviewer.
pub spec fn Assessment.hears(self, card: Scorecard) -> Bool {
  @skill == card.skill and any kept in @counted {
    kept.interviewer == card.interviewer and kept.date >= card.date
  }
}

pub spec fn Assessment.asks_only_available(self, job: Name, panels: Panels, today: Date) -> Bool {
  opaque
  every interviewer in @unheard {
    panels.is_available(Seat { job, skill: @skill, interviewer }, today)
  }
}

internal fn Dossier.assess(
  self,
  job: Job,
  skill: Skill,
  panels: Panels,
  today: Date,
) -> Assessment {
  claim result.skill == skill.name
  claim result.counted == @counted(job, skill, panels, today)
  claim result.finding == finding(skill, @counted(job, skill, panels, today))
  claim every each in result.set_aside { @scorecards.has(each.scorecard) }
  claim result.asks_only_available(job.id, panels, today)
  claim every name in result.unheard { @can_ask(name, job, skill, panels, today) }
  claim every name: Name {
    if @can_ask(name, job, skill, panels, today) { result.unheard.has(name) }
  }

  claim every name: Name {
    result.away.has(name)
      == (@has_yet_to_hear(name, job, skill, panels, today) and panels.is_away(name, today))
  }

  claim result.is_panel_empty == every interviewer: Name {
    not panels.is_held(Seat { job: job.id, skill: skill.name, interviewer })
  }

  claim every card in @scorecards {
    if is_evidence(card, @candidate, job, skill, panels, today) { result.hears(card) }
  }

  counted = @counted(job, skill, panels, today)
  heard = Map.of(counted, card => (card.interviewer, card.id))

  var set_aside = List<SetAside>()
  for card in @scorecards {
    if card.skill != skill.name or heard.get(card.interviewer) == card.id { continue }
    flaw: Flaw = if not @is_eligible(card, job, panels) {
      :ineligible
    } else if card.is_current(job, today) {
      :superseded
    } else {
      :not_current
    }

    set_aside.push(SetAside { scorecard: card, flaw })
  }

  var unheard = List<Name>(), away = List<Name>()
  roster = panels.roster(job.id, skill.name)
  for interviewer, tenure in roster {
    if not tenure.is_running() or interviewer == @candidate or heard.has(interviewer) { continue }
    if panels.is_away(interviewer, today) {
      away.push(interviewer)
    } else {
      unheard.push(interviewer)
    }
  }

  Assessment {
    skill: skill.name,
    finding: finding(skill, counted),
    counted,
    set_aside,
    unheard,
    away,
    is_panel_empty: not roster.any((_, tenure) => tenure.is_running()),
  }
}

spec fn skill_names(stages: [Stage]) -> [Name] {
  stages.flat_map(stage => stage.skills.map(skill => skill.name))
}

// If the scorecard is evidence for the job, then one of these assessments hears it.
pub spec fn is_heard(
  card: Scorecard,
  assessments: [Assessment],
  candidate: Name,
  job: Job,
  panels: Panels,
  today: Date,
) -> Bool {
  opaque
  every stage in job.stages {
    every skill in stage.skills {
      if is_evidence(card, candidate, job, skill, panels, today) {
        any each in assessments { each.hears(card) }
      }
    }
  }
}

// Assesses each of a job's skills, in order.
internal fn Dossier.assess_job(self, job: Job, panels: Panels, today: Date) -> List<Assessment> {
  claim result.all_distinct(each => each.skill)
  claim every stage in job.stages {
    every skill in stage.skills {
      any each in result { identical(each, @assess(job, skill, panels, today)) }
    }
  }

  claim every each in result {
    any stage in job.stages {
      any skill in stage.skills { identical(each, @assess(job, skill, panels, today)) }
    }
  }

  claim every each in result {
    each.counted.all_distinct(card => card.interviewer)
      and every card in each.counted { @scorecards.has(card) and card.skill == each.skill }
  }

  claim every card in @scorecards { is_heard(card, result, @candidate, job, panels, today) }
  claim every each in result { each.asks_only_available(job.id, panels, today) }

  var assessments = List<Assessment>()
  for done, stage in job.stages {
    invariant assessments.map(each => each.skill) == skill_names(job.stages[..done])
    invariant every earlier in job.stages[..done] {
      every skill in earlier.skills {
        any each in assessments { identical(each, @assess(job, skill, panels, today)) }
      }
    }

    invariant every each in assessments {
      any other in job.stages {
        any skill in other.skills { identical(each, @assess(job, skill, panels, today)) }
      }
    }

    invariant every earlier in job.stages[..done] {
      every skill in earlier.skills {
        every card in @scorecards {
          if is_evidence(card, @candidate, job, skill, panels, today) {
            any each in assessments { each.hears(card) }
          }
        }
      }
    }

    added = stage.skills.map(skill => @assess(job, skill, panels, today))
    assessments.append(added)
  }

  assessments
}
