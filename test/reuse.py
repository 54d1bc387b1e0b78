#!/usr/bin/env python3
# Runs the built program on a large company whose candidates reuse their scorecards after jobs
# close, and checks what became of every application.
import collections

from harness import PEOPLE, Log, january, job, run, stage

JOBS = 1_000
SKILLS = ["coding", "design", "teamwork"]
PANEL = [f"interviewer{n}" for n in range(20)]

stages = [stage(skill, skill, PANEL) for skill in SKILLS]
jobs = [job(f"job{n}", stages) for n in range(2 * JOBS)]
log = Log()

# Everybody is interviewed for a job that then closes, and applies for another. One in four was
# rejected first, and so has to wait. The rest get an offer on their old scorecards.
for n in range(PEOPLE):
    first = {"job": f"job{n % JOBS}", "candidate": f"person{n}"}
    second = {**first, "job": f"job{JOBS + n % JOBS}"}
    log.add(january(1), "apply", **first)
    for skill in SKILLS:
        card = {"id": f"{n}-{skill}", "skill": skill, "interviewer": PANEL[n % 20]}
        log.add(january(2), "scorecard", **first, **card, verdict="yes")
    log.add(january(5), "apply", **second)
    if n % 4 == 0:
        log.add(january(3), "reject", **first)
    else:
        log.add(january(6), "offer", **second)
for n in range(JOBS):
    log.add(january(4), "close", job=f"job{n}")

rows, waiting, refused = run(jobs, log, january(7), ["Waiting periods", "Refused"])
rejected = len(range(0, PEOPLE, 4))
stages_reached = collections.Counter(row.split()[2] for row in rows)
expected = {"rejected": rejected, "job": PEOPLE - rejected, "offered": PEOPLE - rejected}
assert stages_reached == expected, stages_reached
assert len(waiting) == len(refused) == rejected, (len(waiting), len(refused))
