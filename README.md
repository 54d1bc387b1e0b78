# Hiring Pipeline Standing

A library, with a small command, that tells recruiters what each application needs next. Give it
the jobs and a log of what has happened. It reuses a person's recent scorecards across their
applications, spots split panels, applies waiting periods after rejection, and lists each
application's stage, its missing evidence and the person holding it up.

## Running it
Build it with `stet build`, and try the example:

    $ tmp/main example/jobs.json example/log.jsonl --on 2027-01-06
    Standing on 2027-01-06, without 5 later entries

    JOB      CANDIDATE  STAGE                  HELD UP BY  NEXT STEP                MISSING
    backend  ada        onsite                 mona        hold the debrief
    backend  ben        onsite                 ann         break the tie on coding  coding (split)
    backend  eve        onsite                 bob         interview for coding     coding (2)
    backend  finn       rejected 2026-12-07
    mobile   ada        panel                  dee         interview for design     design (1)
    support  eve        job closed 2026-12-01

    Waiting periods
      finn was rejected for backend on 2026-12-07, and has to wait until 2027-03-07

`--on` defaults to today. `--scorecards` adds the scorecards behind each application in progress:
where each came from, why any doesn't count, and who else could interview.

An entry that breaks a rule, such as an early offer, has no effect and is listed under "Refused".
The command exits with 0 if there were none, 1 if there were, 2 if the input can't be read, and 3
if the report couldn't be written.

## The jobs
A JSON list, as in [example/jobs.json](example/jobs.json).

| Of a | Field | Meaning |
|-|-|-|
| job | `id`, `recruiter`, `manager` | The recruiter makes offers, and the manager holds debriefs. |
| | `fresh_days` | A scorecard is current until it's more than this many days old. |
| | `wait_days` | Somebody who is rejected may apply again, for any job, this many days later. |
| | `stages` | One or more, in order. |
| stage | `name`, `skills` | One or more skills. A job lists each skill once. |
| | `debrief` | Whether it ends in a debrief even if everybody says yes. The default is false. |
| skill | `name`, `panel` | The interviewers who are eligible, in the order to ask them. |
| | `scorecards` | How many of them have to be heard. The default is 1. |

## The log
One JSON object on each line, as in [example/log.jsonl](example/log.jsonl). Each has a `date`, an
`event` and a `job`, and all but `close` have a `candidate`. Entries are played in order of date,
and within a day in the order of their lines.

| Event | Other fields | Meaning |
|-|-|-|
| `apply` | | Opens an application. |
| `scorecard` | `id`, `skill`, `interviewer`, `verdict` (`yes` or `no`), and `interviewed` if the interview was before `date` | Log it once, under the job that it was held for. Other applications find it by themselves. |
| `debrief` | `stage` | The manager has seen that stage's scorecards, and wants to go on. |
| `offer` | | Allowed once every stage is passed. |
| `accept` | | Hires the candidate, and ends their other applications. |
| `withdraw` | | Ends the application, or declines its offer. |
| `reject` | | Ends the application, even one with an offer, and starts the waiting period. |
| `close` | | Ends the job's open applications, with no waiting period. |

## How a stage is passed
For each skill, each eligible interviewer's latest current scorecard counts, whichever job it was
written for. The first of these that applies is the next step:

1. A skill has too few scorecards, or as many yeses as noes. It's held up by the first panel member
   who hasn't been heard, or by the manager if there's nobody left to ask.
2. A scorecard says no, or the stage has `debrief`, and no debrief has seen that scorecard. It's
   held up by the manager.

After the last stage it's held up by the recruiter, and after the offer by the candidate. Until the
offer, an application falls back to an earlier stage if a scorecard that it needs expires.

## The library
It's in src/hiring/, and uses no files and no clock. `standing.replay(jobs, lines, today)` does
what the command does, and returns the report as data. To go an entry at a time, make a
`Pipeline.new(jobs)`, call its `record(entry)`, which fails with a `Refusal`, and ask
`standing.report(pipeline, today)`. [example/reminders.stet](example/reminders.stet) does that.

## What's proved, and what's tested
Proved, for every input:
- An application only has an offer if, on the day it was made, every skill of its job had a current
  scorecard from an eligible interviewer.
- An offer also needs enough scorecards for each skill, no tie, and a debrief of each counted no
  and of each stage that asks for one. Given those, an application in progress can get its offer.
  Which scorecards a debrief marks as seen is only tested.
- A scorecard that counts is just as it was filed, date included, and no interviewer counts twice
  for a skill. A current scorecard from an eligible interviewer is only left out for one of theirs
  that's no older. Refusing a repeated scorecard `id` is only tested.
- No entry but a person's own rejection changes their waiting period, so closing a job never starts
  one. A rejection bars them for its job's `wait_days`.
- An application is refused during a waiting period. Outside one, nothing in the person's history
  stops it but an open application for the same job.
- Every open application in a report has a next step. Who holds it up is only tested.
- An entry that's refused changes nothing.

Also only tested: reading the files, matching names, giving each application the right job, ending
applications when a job closes, the order of replay, and the rest of the report. The library is
compared with a plain model on random histories, and the built command is run on a log of 241,000
entries, which takes about a second. The limits on a job's fields are checked as it's read.
