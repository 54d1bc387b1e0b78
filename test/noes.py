#!/usr/bin/env python3
# Runs the built program on a large log of late noes and second applications, in names that are
# typed in more than one way, and checks every line below the table.
from harness import PEOPLE, Log, january, job, run, stage

jobs = [job("support", [stage("chat", "teamwork", ["ann", "bob"])])]
log, expected_noes, expected_refusals = Log(), [], []

# Everybody gets an offer, and then a no. One in two accepts it, and applies again.
for n in range(PEOPLE):
    typed = {"job": "support", "candidate": f"Νίκος O'Neil {n:09}"}
    pasted = {"job": "support", "candidate": f"ΝΊΚΟΣ O’NEIL {n:09}"}
    yes = {"id": f"y{n}", "skill": "teamwork", "interviewer": "ann", "verdict": "yes"}
    no = {"id": f"n{n}", "skill": "teamwork", "interviewer": "bob", "verdict": "no"}
    log.add(january(4), "apply", **typed)
    log.add(january(4), "scorecard", **typed, **yes)
    log.add(january(4), "offer", **typed)
    log.add(january(5), "scorecard", **pasted, **no)
    if n % 2 == 0:
        log.add(january(5), "accept", **typed)
        line = log.add(january(6), "apply", **pasted)
        reason = "the candidate was hired for this job on 2027-01-05"
        expected_refusals.append(f"  line {line}: {reason}")
    else:
        shown = f"νίκος o'neil {n:09}"
        expected_noes.append(f"  {shown} for support, teamwork: no from bob on 2027-01-05 (n{n})")

rows, noes, refused = run(jobs, log, january(6), ["Noes that no debrief has seen", "Refused"])
assert len(rows) == PEOPLE, len(rows)
assert noes == expected_noes, noes[:5]
assert refused == expected_refusals, refused[:5]
