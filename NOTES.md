# Notes

## Rules that must always hold
They speak of entries in the order that they're played, which is by date.

1. Nobody gets an offer until every required skill has a current scorecard from an eligible
   interviewer. Nor do they while a panel is split, or over a no that counts and that no debrief has
   seen.
2. A reused scorecard keeps its original date, and counts once for an application.
3. Only a rejection starts a waiting period, so closing a job never does. Nobody can apply during
   one, and nobody is kept waiting after it.
4. Every open application has a next step, and one person who has to take it.
5. Nobody is ever named to hold their own debrief, find their own interviewer or make their own
   offer.
6. Nobody is asked for an interview while they're away or off that panel.
7. A log entry that's refused changes nothing.
8. A scorecard from somebody who was on no job's panel for its skill on the day of the interview is
   always refused, and never passes in silence.
9. Leaving, departing or going away never stops a scorecard from counting, so it never clears a no
   or a tie.
10. A handover leaves what came of the entries that were played before it. It undoes none of their
    debriefs, offers or hires, and changes neither which of their scorecards count nor any other
    job.
11. While an application is ready for offer or offered, each no recorded for that candidate under
    that job is listed, unless a debrief of that application has seen it. Listing a no changes no
    row, refusal or exit code.
12. Nobody is hired twice for one job.

## Other rules
- A waiting period bars new applications for every job, for the rejecting job's `wait_days`. Open
  applications carry on, even to an offer.
- A panel is split only by a tie. Two against one needs a debrief, but no further interview. A split
  may end because a scorecard expires, or because its interviewer files a later one that's
  eligible, for any job.
- The manager's debrief may override any number of noes, even if every scorecard is a no.
- Those who were on a job's panel for a skill on the day of the interview are eligible, apart from
  the candidate. A reused scorecard is judged by the panel and `fresh_days` of the job that reuses
  it.
- Those whom a job lists have been on its panel since before any interview.
- A scorecard is refused by the entries played so far. So if it's logged above its interviewer's
  first `join`, even on the same day, it has to be logged again.
- Scorecards that count are shown in panel order. Somebody who has left keeps their place in that
  order, unless they join again.
- Of the entries that change a panel, only `depart` ends an absence. Somebody who is away may join a
  panel, and is still listed as away after a `leave` from their last one.
- Being away only affects who is asked for an interview. A manager or recruiter who is away, or has
  departed, still holds their job's other steps until a `handover`, and may be handed a job.
- If nobody is left to ask, `--scorecards` says "nobody is on the panel" when that job's panel for
  the skill is empty now. Otherwise, unless it's because they're away, it says "everyone who is
  eligible has been heard", even when the panel's only member is the candidate.
- A handover takes effect at its place in the log, so an entry above it on the same day is judged
  with the predecessor in the role, and that entry's refusal goes on naming them.
- A handover to somebody whose application for that job is in progress is refused, as "ada has an
  application in progress for this job". It's accepted once they have an offer, or their application
  has ended.
- Somebody who is handed a job while they have its offer may still accept or decline it.
- Closing a job ends its unanswered offers.
- A rejection logged before its job closes starts a waiting period, even on the same day.
- A scorecard with a new `id` is a new interview, on the date that it gives.
- The whole log is judged by the jobs as they're listed now, which give each panel, manager and
  recruiter as they start.
- Names ignore case, invisible characters, surrounding spaces, and the kind and number of spaces
  between words. They're shown in lower case, without what's ignored. Apart from the matches below,
  any other difference makes another name, such as a missing apostrophe or a Turkish İ for i. Two
  people need two names, so an e-mail address suits a candidate. A name can't be blank, or hold a
  control character or a mark that changes the direction of text.
- ß matches ss and is shown as ss, since Weiß is WEISS in capitals.
- In any name, ’ (U+2019), ‘ (U+2018) and ʼ (U+02BC) match the plain apostrophe, and are shown as
  it. Other marks that look like one, such as ´ or the ʻokina, don't.
- σ, ς and Σ match each other. Wherever a name is shown, a sigma with a letter just before it and
  none just after it is ς, and any other is σ. An accent is part of the character that it's on, and
  an apostrophe isn't a letter. Names are sorted as if every sigma were σ.
- A scorecard covers one skill, which has to be one of its job's. Its `id` is used once in the log.
- A scorecard needs an application for its job, but is still accepted after that application has
  ended or the job has closed.
- Of one interviewer's two scorecards for the same skill and day, the one filed last counts.
- Noes are reused as yeses are, even from a rejected application. Debriefs aren't reused.
- A debrief is refused until its stage has enough scorecards and no tie. Stages may be interviewed
  and debriefed out of order.
- An offer stands once it's made, even if a scorecard then expires or a no comes in.
- Accepting an offer doesn't close the job, which may have several seats.
- A closed job can't be reopened, and refuses every entry but a scorecard, including a rejection.
- Of a person's waiting periods, the report shows the one that ends last. If two end together, it
  shows the one whose application came first.
- An entry that breaks several rules is refused with just one reason.
- Somebody who was hired for a job, and applies for it during a waiting period, is refused as hired.
- Somebody who is both a job's manager and its recruiter, and applies for it, is refused as its
  manager.
- A refused application isn't queued. The candidate applies again when the waiting period is over.
- An unknown field, or a log line that can't be read, stops the command with no report.
