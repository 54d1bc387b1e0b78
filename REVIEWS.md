# Reviews

## 2027-01-07, of 06e2a38
Two small bugs, both in names. None was found in the hiring rules, panels or handovers.

The cases below use example/jobs.json and `--on 2027-01-06`.

### Bugs
**1. Weiß and Weiss are taken for one person.**

    {"date": "2027-01-04", "event": "apply", "job": "support", "candidate": "jan weiß"}
    {"date": "2027-01-04", "event": "scorecard", "job": "support", "candidate": "jan weiß", "id": "s1", "skill": "teamwork", "interviewer": "bob", "verdict": "yes"}
    {"date": "2027-01-04", "event": "withdraw", "job": "support", "candidate": "jan weiß"}
    {"date": "2027-01-05", "event": "apply", "job": "support", "candidate": "jan weiss"}
    {"date": "2027-01-05", "event": "offer", "job": "support", "candidate": "jan weiss"}

- Right answer: line 5 is refused, as "bob has yet to interview for teamwork", with exit 1. Both
  names are in lower case, and NOTES.md says that any difference but case, invisible characters and
  spaces makes another name. So jan weiss has no scorecard.
- What it did: both rows say "jan weiss", the second is "offered 2027-01-05", and it exits with 0.
  Likewise, a rejection of jan weiß bars jan weiss from applying.
- The owner may want this match, since both are WEISS in capitals. Then NOTES.md has to say so.

**2. Some names are misspelled in the report.**

    {"date": "2027-01-04", "event": "apply", "job": "support", "candidate": "Νίκος Παππάς"}
    {"date": "2027-01-04", "event": "apply", "job": "support", "candidate": "Strauß"}

- Right answer: "νίκος παππάς" and "strauß", since NOTES.md says that names are shown in lower case.
- What it did: it printed "νίκοσ παππάσ" and "strauss". No Greek word ends in σ, and most Greek
  men's names end in ς.

### For the owner to decide
README.md or NOTES.md gives each of these as the rule. Each was tried, and could hurt somebody.

- **A no from another job's panel passes in silence.** For support, bob says yes and ann, who is
  only on backend's panel, says no. The offer goes through with exit 0, and from then on not even
  `--scorecards` shows her no.
- **A refused no doesn't hold up an offer.** With bob's yes and then a no from "bobb", the row says
  "offered". The no is listed as refused, with exit 1.
- **A no that's filed after the offer is shown nowhere,** even if its interview was before the offer
  and would have tied the panel. The exit code is 0.
- **A no can go without a debrief.** For mobile's coding, cy says no on 2026-12-06 and dee says yes
  a day later. An offer is refused on 2027-01-05, and allowed on the 6th, when just the no has
  expired. Bob's no for support also goes if he then files a yes for backend, even on the same day.
- **A copy makes an expired scorecard current,** if it has a new `id` and no `interviewed`.
- **A curly apostrophe gets around a waiting period.** o’neil may apply a day after o'neil's
  rejection.
- **A rejection on the day that its job closes starts a waiting period,** if it's logged first.
- **Raising `wait_days` can undo a hire.** Going from 30 to 90 turned a later application, its offer
  and its acceptance into refusals. Unlike a panel or a manager, it can't be changed by an entry.
- **A departed manager goes on holding debriefs** until a `handover`, with no hint that they've gone.
- **A job can't be handed to somebody whose application for it is in progress.** The ticket has no
  such refusal. It's the open question in NOTES.md.

Neither file mentions these two:
- **One person can be hired twice for one job.** A day after accepting, ada applies again, gets an
  offer on her old scorecard and accepts it. There are two "hired" rows, and the exit code is 0.
- **Very large panels take a lot of memory.** With five skills and 10,000 applications in progress,
  panels of 50 took 0.2 GB, and panels of 500 took 1.6 GB. Doubling both of those took 6.3 GB.

### What was tried
- 6,000 random logs with every kind of entry, and their days shuffled, through the built command,
  against a new model of the rules in README.md and NOTES.md. The rows, counted scorecards, waiting
  periods, absences, refused lines and exit codes all agreed.
- Odd input: repeated and unknown fields, two entries on a line, a line cut short, CR LF, byte-order
  marks, Latin-1, bad dates, the years 0 and 9999, limits of 0 and 2^63 - 1 days, names in several
  scripts, pipes and time zones. Apart from the bugs above, each was read rightly or refused.
- A caller in another project: an entry at a time against `replay`, jobs and entries written as JSON
  and read back, a refused entry dated far ahead, a copied pipeline, and a job edited past its limits.
- Logs of up to 160,000 entries, with panels of 1,000 or more, 50,000 rejoinings, or one person
  applying 20,000 times. The slowest took 7 s.
- Three slips, in a scratch copy: an `away` dated by its `back`, a waiting period that names the
  wrong job, and a `replay` that drops the list of those away and the count of later entries. All
  186 claims were still proved, but the tests caught each slip.

## 2027-01-07, of 954ec8b
A second review of the same code, which looked where the first didn't. It found no new bug. The two
bugs above are still there.

The cases below use example/jobs.json and `--on 2027-01-06`, unless they say otherwise.

### For the owner to decide
Each of these follows from a rule that a ticket or NOTES.md gives, so none is counted as a bug. The
first two matter most. They come from just adding a job to the list, and README.md warns only of
editing one.

**1. An old `depart` takes somebody off a new job's panel, and an offer goes over their no.** Bob
leaves the company and comes back. Months later this job is added to the list:

    {"id": "sales", "recruiter": "raj", "manager": "max", "fresh_days": 30, "wait_days": 30, "stages": [{"name": "chat", "skills": [{"name": "teamwork", "panel": ["ann", "bob"]}]}]}

The log is:

    {"date": "2026-03-01", "event": "depart", "interviewer": "bob"}
    {"date": "2026-09-01", "event": "join", "job": "support", "skill": "teamwork", "interviewer": "bob"}
    {"date": "2027-01-04", "event": "apply", "job": "sales", "candidate": "ada"}
    {"date": "2027-01-04", "event": "scorecard", "job": "sales", "candidate": "ada", "id": "s1", "skill": "teamwork", "interviewer": "ann", "verdict": "yes"}
    {"date": "2027-01-04", "event": "scorecard", "job": "sales", "candidate": "ada", "id": "s2", "skill": "teamwork", "interviewer": "bob", "verdict": "no"}
    {"date": "2027-01-05", "event": "offer", "job": "sales", "candidate": "ada"}

- A recruiter would expect a split panel and a refused offer, since sales lists bob. That's what
  happens without lines 1 and 2, or if bob also has a `join` for sales above line 3.
- What it did: ada is "offered 2027-01-05", with exit 0, and not even `--scorecards` shows the no.
- By the rules, a job has no opening date, and `depart` takes somebody off every panel.

**2. Adding a job can undo a hire for another job.** A typo is corrected under the same `id`, as
README.md suggests:

    {"date": "2027-01-04", "event": "apply", "job": "support", "candidate": "ada"}
    {"date": "2027-01-04", "event": "scorecard", "job": "support", "candidate": "ada", "id": "s1", "skill": "teamwork", "interviewer": "rob", "verdict": "yes"}
    {"date": "2027-01-04", "event": "scorecard", "job": "support", "candidate": "ada", "id": "s1", "skill": "teamwork", "interviewer": "bob", "verdict": "yes"}
    {"date": "2027-01-05", "event": "offer", "job": "support", "candidate": "ada"}
    {"date": "2027-01-05", "event": "accept", "job": "support", "candidate": "ada"}

- Line 2 is refused, and ada is "hired 2027-01-05". Now add the job sales, with the panel `["rob"]`.
- What it did: line 2 is kept, lines 3 to 5 are refused, and ada is back at "chat", held up by bob.
  The exit code is 1 both before and after. If the correction has a new `id`, the hire stands.

**Smaller ones:**
- **A no with the wrong year doesn't hold up an offer.** For mobile, cy says yes on coding and dee
  on design. Dee's no on coding is filed on 2027-01-05 with `"interviewed": "2026-01-04"`, an easy
  slip in January. It has expired as it's filed, so the offer goes through with exit 0. With a `date`
  in 2072 the same happens, and the only sign is "without 1 later entry", with no line number.
- **A backdated entry can undo a hire.** A no that's added to the end of the log, with a `date`
  before the offer's, ties the panel, and the offer and acceptance are refused. So are they after a
  `handover` to that candidate that's dated before their application, despite NOTES.md's rule 13.
- **A hire can't be taken back.** If ada accepts and then backs out, her `withdraw` is refused, and
  she stays "hired".
- **A scorecard's `id` ignores case.** After "s1", a no with the id "S1" is refused as filed already,
  and the offer goes through, with exit 1. That matters if ids come from a system that minds case.
- **An absence can outlast its last panel.** After a `leave` from that panel, `depart` and `away`
  are both refused, so neither ends the absence.
- **Two errors say too little.** The one for a misspelled event lists eleven events "or one of 2
  others", leaving out `away` and `handover`. The one for a log that isn't UTF-8 names no line.

### What was tried
- 4,000 random logs of 300 entries, and 12 of 100,000, through the built command against a new
  model. This time every printed word was compared, including each refusal's reason and who it
  names, why a scorecard doesn't count, and who to ask. The logs had shuffled days and fields, names
  in mixed case, and dates across a leap day and the start of 1970. All agreed.
- NOTES.md's rule 12: 2,000 random logs with no panel changes or handovers printed the same bytes as
  a build of 8fc95a7, from before there were such entries.
- About 80 odd inputs: nulls and wrong types, escaped and repeated keys, half a surrogate pair, names
  that collide in a job, joined logs with byte-order marks, UTF-16, nesting a million deep, and
  terminal escapes in errors. Also a link, a folder, the same log twice, and the report piped back
  in. None panicked, and each was read by the rules or refused.
- A caller in another project, handing a job over and back, and asking `staff` after each entry.
- Ten years of 20,000 jobs, in 1.1 million entries, took 2.6 s and 0.9 GB. Two far-fetched logs cost
  more. 20,000 refused scorecards from somebody who had departed from 20,000 jobs took 20 s. One
  person with 2,000 open applications, each with a scorecard, took 1.7 GB with `--scorecards`.
