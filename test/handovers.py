#!/usr/bin/env python3
# Runs the built program on one very popular job that keeps changing hands, and checks who is named.
from harness import PEOPLE, Log, count_standings, january, job, run, stage

DAY = january(5)

jobs = [job("support", [stage("chat", "teamwork", ["bob"])])]
log, expected_refusals = Log(), []

# Both roles change hands after every application. Every other person gets a no, and an early offer.
for n in range(PEOPLE):
    person = f"person{n}"
    about = {"job": "support", "candidate": person}
    log.add(DAY, "apply", **about)
    card = {"id": f"s{n}", "skill": "teamwork", "interviewer": "bob"}
    log.add(DAY, "scorecard", **about, **card, verdict="no" if n % 2 else "yes")
    for role in ["manager", "recruiter"]:
        log.add(DAY, "handover", job="support", role=role, to=f"{role}{n}")
    if n % 2:
        line = log.add(DAY, "offer", **about)
        reason = f"manager{n} has yet to hold the debrief"
    else:
        line = log.add(DAY, "handover", job="support", role="recruiter", to=person)
        reason = f"{person} has an application in progress for this job"
    expected_refusals.append(f"  line {line}: {reason}")

rows, refused = run(jobs, log, DAY, ["Refused"])
standings = count_standings(rows)
assert standings == {
    f"chat manager{PEOPLE - 1} hold the debrief": PEOPLE // 2,
    f"ready for offer recruiter{PEOPLE - 1} make the offer": PEOPLE - PEOPLE // 2,
}, standings
assert refused == expected_refusals, refused[:5]
