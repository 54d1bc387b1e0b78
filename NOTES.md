# Notes

## Rules that must always hold
They speak of entries in the order that they're played, which is by date.

1. Nobody gets an offer until every required skill has a current scorecard from an eligible
   interviewer. Nor do they while a panel is split, or over a no that counts and that no debrief has
   seen.
2. A reused scorecard keeps its original date, and counts once for an application.
3. Only a rejection starts a waiting period, so closing a job never does. Nobody can apply during
   one, and nobody is kept waiting after it.
4. Every open application has a next step, and one person who has to take it.
5. Nobody is ever named to hold their own debrief, find their own interviewer or make their own
   offer.
6. Nobody is asked for an interview while they're away or off that panel.
7. A log entry that's refused changes nothing.
8. A scorecard from somebody who was on no job's panel for its skill on the day of the interview is
   always refused, and never passes in silence.
9. Leaving, departing or going away never stops a scorecard from counting, so it never clears a no
   or a tie.
10. A handover leaves what came of the entries that were played before it. It undoes none of their
    debriefs, offers or hires, and changes neither which of their scorecards count nor any other
    job.
11. While an application is ready for offer or offered, each no recorded for that candidate under
    that job is listed, unless a debrief of that application has seen it. Listing a no changes no
    row, refusal or exit code.
12. Nobody is hired twice for one job.

## Other rules
README.md gives most of the rules. These are the rest.

### Applications and offers
- A waiting period bars only new applications. Open ones carry on, even to an offer, and a refused
  one isn't queued, so the candidate applies again when the period is over.
- Of a person's waiting periods, the report shows the one that ends last. If two end together, it
  shows the one whose application came first.
- Accepting an offer doesn't close the job, which may have several seats.
- A closed job can't be reopened, and refuses every entry but a scorecard, including a rejection.

### Scorecards and debriefs
- A scorecard covers one skill, which has to be one of its job's. Its `id` is used once in the log.
- A scorecard needs an application for its job, but is still accepted after that application has
  ended.
- Of one interviewer's two scorecards for the same skill and day, the one filed last counts.
- Noes are reused as yeses are, even from a rejected application, and both are judged by the
  `fresh_days` of the job that reuses them. Debriefs aren't reused.
- A debrief is refused until its stage has enough scorecards and no tie. Stages may be interviewed
  and debriefed out of order.
- The manager's debrief may override any number of noes, even if every scorecard is a no.

### Panels and roles
- Those whom a job lists have been on its panel since before any interview.
- Scorecards that count are shown in panel order. Somebody who has left keeps their place in that
  order, unless they join again.
- Somebody who is away may join or leave a panel. Neither ends the absence, so they're still listed
  as away after a `leave` from their last one.
- If nobody is left to ask, `--scorecards` says "nobody is on the panel" when that job's panel for
  the skill is empty now. Otherwise, unless it's because they're away, it says "everyone who is
  eligible has been heard", even when the panel's only member is the candidate.
- Somebody who is away, or has departed, may be handed a job. So may somebody who has its offer, and
  they may still accept or decline that.

### Names
- Names ignore case, invisible characters, surrounding spaces, and the kind and number of spaces
  between words. They're shown in lower case, without what's ignored. Apart from the matches below,
  any other difference makes another name, such as a missing apostrophe or a Turkish İ for i. Two
  people need two names, so an e-mail address suits a candidate. A name can't be blank, or hold a
  control character or a mark that changes the direction of text.
- ß matches ss and is shown as ss, since Weiß is WEISS in capitals.
- In any name, ’ (U+2019), ‘ (U+2018) and ʼ (U+02BC) match the plain apostrophe, and are shown as
  it. Other marks that look like one, such as ´ or the ʻokina, don't.
- σ, ς and Σ match each other. Wherever a name is shown, a sigma with a letter just before it and
  none just after it is ς, and any other is σ. An accent is part of the character that it's on, and
  an apostrophe isn't a letter. Names are sorted as if every sigma were σ.

### Refusals and errors
- An entry that breaks several rules is refused with just one reason. An applicant who is both the
  job's manager and its recruiter is refused as its manager. One who was hired for the job, and is
  in a waiting period, is refused as hired.
- An unknown field, or a log line that can't be read, stops the command with no report.
