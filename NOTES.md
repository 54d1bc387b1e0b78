# Notes

## Open questions
None.

## Rules that must always hold
1. Nobody gets an offer until every required skill has a current scorecard from an eligible
   interviewer.
2. A reused scorecard keeps its original date, and counts once for an application.
3. Only a rejection starts a waiting period. Closing a job never does.
4. Nobody can apply during a waiting period, and nobody is kept waiting after it.
5. Nobody gets an offer while a panel is split, or over a no that counts and that no debrief has
   seen.
6. Every open application has a next step, and one person who has to take it.
7. A log entry that's refused changes nothing.
8. A scorecard from somebody who was on no job's panel for its skill on the day of the interview is
   always refused, and never passes in silence.
9. Nobody is ever named to hold their own debrief, find their own interviewer or make their own
   offer.
10. Leaving, departing or going away never stops a scorecard from counting, so it never clears a no
    or a tie.
11. Nobody is asked for an interview while they're away or off that panel.
12. A log with no `join`, `leave`, `depart` or `away` gives the same report as it did before there
    were such entries.

## Other rules
- A waiting period bars new applications for every job, for the rejecting job's `wait_days`. Open
  applications carry on, even to an offer.
- A panel is split only by a tie. Two against one needs a debrief, but no further interview. A split
  may end because a scorecard expires, or because its interviewer files a later one that's
  eligible, for any job.
- The manager's debrief may override any number of noes, even if every scorecard is a no.
- Those who were on a job's panel for a skill on the day of the interview are eligible, apart from
  the candidate. A reused scorecard is judged by the panel and `fresh_days` of the job that reuses
  it.
- Those whom a job lists have been on its panel since before any interview.
- A scorecard is refused by the entries played so far. So if it's logged above its interviewer's
  first `join`, even on the same day, it has to be logged again.
- Scorecards that count are shown in panel order. Somebody who has left keeps their place in that
  order, unless they join again.
- Of the entries that change a panel, only `depart` ends an absence. Somebody who is away may join a
  panel, and is still listed as away after a `leave` from their last one.
- Being away only affects who is asked for an interview. A manager or recruiter who is away, or has
  departed, still holds their job's other steps.
- If nobody is left to ask, and that isn't because they're away, `--scorecards` says "everyone who
  is eligible has been heard", even when the whole panel has left.
- Closing a job ends its unanswered offers.
- A rejection logged before its job closes starts a waiting period, even on the same day.
- A scorecard with a new `id` is a new interview, on the date that it gives.
- The whole log is judged by the jobs as they're listed now, which give each panel as it starts.
- Names ignore case, invisible characters, surrounding spaces, and the kind and number of spaces
  between words. They're shown in lower case, without what's ignored. Any other difference makes
  another name, such as a curly apostrophe or a Turkish İ for i. Two people need two names, so an
  e-mail address suits a candidate. A name can't be blank, or hold a control character or a mark
  that changes the direction of text.
- A scorecard covers one skill, which has to be one of its job's. Its `id` is used once in the log.
- A scorecard needs an application for its job, but is still accepted after that application has
  ended or the job has closed.
- Of one interviewer's two scorecards for the same skill and day, the one filed last counts.
- Noes are reused as yeses are, even from a rejected application. Debriefs aren't reused.
- A debrief is refused until its stage has enough scorecards and no tie. Stages may be interviewed
  and debriefed out of order.
- An offer stands once it's made, even if a scorecard then expires or a no comes in.
- Accepting an offer doesn't close the job, which may have several seats.
- A closed job can't be reopened, and refuses every entry but a scorecard, including a rejection.
- Of a person's waiting periods, the report shows the one that ends last. If two end together, it
  shows the one whose application came first.
- An entry that breaks several rules is refused with just one reason.
- Somebody who is both a job's manager and its recruiter, and applies for it, is refused as its
  manager.
- A refused application isn't queued. The candidate applies again when the waiting period is over.
- An unknown field, or a log line that can't be read, stops the command with no report.
