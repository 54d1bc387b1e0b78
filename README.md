# Hiring Pipeline Standing

This is a library, with a small command, that tells recruiters what each application needs next.
You give it the jobs and a log of what has happened, and it lists each application's stage, its
missing evidence and the person holding it up. It reuses a person's recent scorecards across their
applications, spots split panels, and applies waiting periods after rejection.

A job has *stages*, and each stage has *skills*. A skill's *panel* is the people who may interview
for it, and a *scorecard* is one interviewer's yes or no on one skill. At a *debrief*, the job's
manager sees a stage's scorecards and decides to go on.

## Running it
In this folder, build the command and run it on the example's jobs and log:

    $ stet build
    $ tmp/main example/jobs.json example/log.jsonl --on 2027-01-06
    Standing on 2027-01-06, without 5 later entries

    JOB      CANDIDATE  STAGE                  HELD UP BY  NEXT STEP                MISSING
    backend  ada        onsite                 mona        hold the debrief
    backend  ben        onsite                 ann         break the tie on coding  coding (split)
    backend  eve        onsite                 bob         interview for coding     coding (2)
    backend  finn       rejected 2026-12-07
    mobile   ada        panel                  dee         interview for design     design (1)
    support  eve        job closed 2026-12-01

    Waiting periods
      finn was rejected for backend on 2026-12-07, and has to wait until 2027-03-07

`--on` defaults to today. `--scorecards` adds the scorecards behind each application in progress:
where each came from, why any doesn't count, and who else could interview.

An entry that breaks a rule, such as an early offer, has no effect and is listed under "Refused".
The command exits with 0 if there were none, 1 if there were, 2 if the input can't be read, and 3
if the report couldn't be written.

## The jobs
The jobs are a JSON list, as in [example/jobs.json](example/jobs.json).

| Of a | Field | Meaning |
|-|-|-|
| job | `id`, `recruiter`, `manager` | The recruiter makes offers, and the manager holds debriefs. These are the two that it starts with. |
| | `fresh_days` | A scorecard is current until it's more than this many days old. |
| | `wait_days` | Somebody who is rejected may apply again, for any job, this many days later. |
| | `stages` | A job has one or more stages, in order. |
| stage | `name`, `skills` | A stage has one or more skills. A job lists each skill once. |
| | `debrief` | If it's true, the stage ends in a debrief even if everybody says yes. The default is false. |
| skill | `name`, `panel` | The panel starts with these interviewers, in the order to ask them. |
| | `scorecards` | This many of them have to be heard. The default is 1. |

## The log
The log has one JSON object on each line, as in [example/log.jsonl](example/log.jsonl). Each of
these entries has a `date` and an `event`. They're played in order of date, and within a day in the
order of their lines.

These events have a `job`, and all but `close` have a `candidate`:

| Event | Other fields | Meaning |
|-|-|-|
| `apply` | | It opens an application. |
| `scorecard` | `id`, `skill`, `interviewer`, `verdict` (`yes` or `no`), and `interviewed` if the interview was before `date` | Log it once, under the job that it was held for. Other applications find it by themselves. |
| `debrief` | `stage` | The manager has seen that stage's scorecards, and wants to go on. |
| `offer` | | It's allowed once every stage is passed. |
| `accept` | | It hires the candidate, and ends their other applications. |
| `withdraw` | | It ends the application, or declines its offer. |
| `reject` | | It ends the application, even one with an offer, and starts the waiting period. |
| `close` | | It ends the job's open applications, even those with an offer, and starts no waiting period. |

An application is refused if the job has closed, or if the person is in a waiting period or already
has an open application for that job. So is one from that job's manager or recruiter at the time,
under the name that the job or their `handover` gives them. They may apply for other jobs, and a
panel member or a former manager or recruiter may apply for the job.

An application is also refused if it's from somebody who has been hired for that job. They may still
apply for other jobs. The log doesn't say when an employee leaves, so this never lapses, and
rehiring them takes a job with a new `id`.

A scorecard is refused if, by the entries played so far, no job in the list, open or closed, had its
interviewer on the panel for its skill on the day of the interview. That catches a misspelled name.
Like any refused entry it doesn't hold up an offer, so correct it first. Its `id` stays free, but a
new one is safer, as "Limits" explains. A scorecard from somebody who is only on another job's panel
for the skill is kept for that job to reuse, so a typo that spells such a person's name can't be
detected.

## Changing a panel
Log one of these entries, and don't edit the panel in its job, which would judge the whole past
again. Each has an `interviewer`, and no `candidate`.

| Event | Other fields | Meaning |
|-|-|-|
| `join` | `job`, `skill` | It puts them last on that panel. |
| `leave` | `job`, `skill` | It takes them off it, even if too few remain. They may join again. |
| `depart` | | It takes them off every panel, even a closed job's, and ends any absence. |
| `away` | `back`, a date | Nobody asks them for an interview, for any job, from this entry through the day before `back`. It replaces any earlier absence, so a `back` equal to its `date` ends one early. |

Here ann joins a panel, and dee goes away for two days:

    {"date": "2027-01-05", "event": "join", "job": "mobile", "skill": "coding", "interviewer": "ann"}
    {"date": "2027-01-05", "event": "away", "interviewer": "dee", "back": "2027-01-07"}

An interviewer is eligible for a scorecard if they were on the judging job's panel for that skill on
the day of the interview, and aren't the candidate. The days of joining and leaving are both
included. So a leaver's scorecards, yes or no, count until they expire, even if they're filed later,
and joining doesn't make an earlier day's interview count. Being away has no effect on scorecards.
The report lists those who are away under "Away".

`join` and `leave` need an open job that has the skill, and are refused for somebody who is already
on that panel, or isn't on it. `depart` and `away` are refused for somebody who is on no panel,
counting closed jobs', and `away` is if `back` is before its `date`.

## Handing a job over
Log a `handover`, and don't edit the job's `manager` or `recruiter`, which would judge the whole
past again. It has no `candidate`:

    {"date": "2027-01-05", "event": "handover", "job": "mobile", "role": "manager", "to": "mia"}

`role` is `manager` or `recruiter`. From this entry on, the person in `to` has that role in that
job, and their predecessor doesn't. They hold its steps, even for applications that are already in
progress, and later refusals name them. Entries that are played before it are judged as they were,
even on the same day, so their debriefs, offers and hires stand, and the same scorecards count.

They needn't be on a panel. One person may have both roles, and a job may be handed over again, or
handed back. Being away or departing hands nothing over.

A handover needs an open job, and is refused for somebody who has that role already. It's also
refused for somebody whose own application for that job is in progress, since they'd hold their own
debrief or make their own offer. The reason reads "ada has an application in progress for this job".
Log it again once they have an offer or the application has ended.

## How a stage is passed
For each skill, each interviewer's latest scorecard that's both current and eligible counts,
whichever job it was written for. So a tie may end because a scorecard expires, or because its
interviewer files a later one. The first of these that applies is the next step:

1. A skill has too few scorecards, or as many yeses as noes. It's held up by the first person who is
   on the panel now, isn't away, isn't the candidate and hasn't been heard, or by the manager if
   there's nobody to ask.
2. A scorecard says no, or the stage has `debrief`, and no debrief has seen that scorecard. It's
   held up by the manager.

After the last stage it's held up by the recruiter, and after the offer by the candidate. Until the
offer, an application falls back to an earlier stage if a scorecard that it needs expires. An offer
stands once it's made, even if a scorecard then expires or a no comes in.

## Noes that no debrief has seen
A no that doesn't count can't hold up an offer, and nor can one that's filed after it. So while an
application is ready for offer, or its offer is unanswered, the report lists each no that was filed
for that candidate under that job, and that no debrief of this application has seen:

    Noes that no debrief has seen
      ada for sales, teamwork: no from bob on 2027-01-04 (s2)

That includes one that's ineligible, expired, replaced or from an earlier application, but not one
that was refused. A debrief only sees the scorecards that count, so holding another doesn't take
such a no off the list.

The section comes just after the table, with or without `--scorecards`, and is left out when it's
empty. Its lines give the interview's date, and are in the table's order, and then in the order that
the scorecards were played. Listing a no changes no row, refusal or exit code. In the library's
report, they're each row's `unseen_noes`.

## Warnings for recruiters
- **Close a job without rejecting those who remain.** A rejection that's logged before the job
  closes starts a waiting period, even on the same day. Closing ends their applications by itself.
- **Don't log an interview twice.** A scorecard with a new `id` is a new interview, so a copy can
  make an expired one current, or replace its interviewer's later verdict.
- **Expect an edit to a job to change how its past is judged.** The whole log is judged by the jobs
  as they're listed now. Taking an interviewer off a panel, raising `wait_days`, or making somebody
  who applied for the job its manager or recruiter can turn a past scorecard, application, offer or
  hire into a refusal. To change a panel, log a `join`, `leave` or `depart` instead, and to change a
  manager or recruiter, log a `handover`.
- **Log a `join` for somebody who came back, even if a new job lists them.** The input can't say
  when a job was added, so an old `depart` also applies to a job that's added later. Until they join
  its panel, their scorecards don't count for it.
- **Log a `join` above the scorecards that rely on it,** even on the same day. A scorecard that's
  refused for coming first has to be logged again.

## Limits
- **A no that's filed under another job after an offer isn't listed beside that offer,** even if it
  would have counted.
- **A backdated entry is judged at its date, so it can undo an offer or a hire.** A no that's dated
  before the offer can split the panel, and then the offer and its acceptance are refused. So are
  they after a `handover` to the candidate that's dated before their application. For a late
  scorecard, give the day of filing as its `date`, and the day of the interview as `interviewed`.
- **Correcting a refused scorecard under the same `id` can undo a hire.** If a job that's added
  later lists the misspelled name, the first scorecard is no longer refused, and so its correction
  is. Giving the correction a new `id` avoids that.
- **A scorecard's `id` ignores case.** After `s1`, a scorecard with the id `S1` is refused as filed
  already, even if it's a no.
- **A hire can't be withdrawn.** A `withdraw` after an `accept` is refused, and the candidate stays
  hired.

## The library
The library is in src/hiring/, and uses no files and no clock. `standing.replay(jobs, lines, today)`
does what the command does, and returns the report as data. To go an entry at a time, make a
`Pipeline.new(jobs)`, call its `record(entry)`, which fails with a `Refusal`, and ask
`standing.report(pipeline, today)`. [example/reminders.stet](example/reminders.stet) does that.
A pipeline's `candidates` can be read, but only `record` changes them, and only `report` and
`replay` say how things stand on a day. Its `staff(job)` says who a job's manager and recruiter are
now, while a `Job` goes on naming those that it started with.

To use it in another project, run `stet add DIR/src/hiring hiring/standing` there, where DIR is this
folder. Then write `import hiring/standing`, and `import hiring/standing/jobs` and so on for its
other modules.

## What's proved, and what's tested
These are the rules that a recruiter relies on. One that's proved *of the log* holds from the log's
entries, up to the report's day, to the report. One that's proved *of each step* holds for recording
an entry and for making a report, and it's only tested that `replay`, which the command calls, puts
those steps together correctly.

- **Nobody gets an offer without evidence.** It's proved of the log that whoever has an unanswered
  offer had, on the day it was made, a current scorecard from an eligible interviewer for every
  skill. It's proved of each step that an offer also waits for enough scorecards, for every tie to
  end and for each debrief that's due, and that nobody is hired without one.
- **A reused scorecard keeps its date, and counts once for an application.** This is proved of the
  log, and so is that every scorecard that's shown is one that the log files for that person.
- **No interviewer goes unheard.** It's proved of the log that an application in progress counts
  each current, eligible scorecard that wasn't refused, or else one that's no older from the same
  interviewer for that skill. Which of their two on one day counts is only tested.
- **Only a rejection starts a waiting period, so closing a job never does.** It's proved of the log
  that nobody is listed as waiting unless it has a recent enough rejection of them, and that each
  such rejection is refused or has them listed. It's proved of each step that a rejection bars
  applying for just its job's `wait_days`. The job and dates that are shown are only tested.
- **Every application is listed, and each open one has a next step.** It's proved of the log that
  each is refused or has a row. Its status, stage, missing evidence, next step and holder are proved
  of each step, but which skill and interviewer come first in a stage is only tested.
- **Nobody holds a step in their own hiring, except to answer an offer.** This is proved of the log
  for the report's rows. Who is named in a refusal is only tested.
- **Nobody is asked for an interview while they're away or off that panel.** This is proved of each
  step for the report's rows, and so is the list of those who are away. That an absence begins on
  its `date` is only tested.
- **A scorecard from somebody who was on no panel for its skill that day is refused.** This is
  proved of the log.
- **Leaving, departing or going away makes no filed scorecard ineligible.** This is proved of each
  step.
- **A handover undoes no debrief, offer or hire that was played before it.** This is proved of each
  step, and so is that it changes no scorecard, panel or other job.
- **The noes that no debrief has seen are listed while an offer is due or unanswered.** It's proved
  of each step that just the right ones are. Their order, and that none repeats, are only tested.
- **Nobody is hired twice for one job.** This is proved of each step.
- **An entry is recorded just when it's valid and in order, and one that's refused changes
  nothing.** This is proved of each step, and so is what each kind of entry changes. The reason
  that's given for a refusal is only tested.

After a refused `join`, `leave` or `depart`, or after somebody joins and leaves a panel on one day,
the proofs of the log don't settle who is eligible. Only those of each step do.

The proofs cover every input, for calls that return, and it isn't proved that the program never
panics. They begin once the files have been read, and end before the report is printed. So reading,
matching names and printing are only tested. So are the order of the report, the count of later
entries, and which scorecards are listed as not counting, and why. The limits on a job's fields,
such as that it lists a skill once, are checked whenever a job is read or built.

The tests compare the library, and all that the command prints, with a plain model on random
histories of 100 to 160 entries. Four scripts run the built command on logs of about 200,000
entries, which take it under two seconds each. `stet prove --thorough` checks the proofs, and
`stet test --thorough --scripts` runs all of the tests.
