#!/usr/bin/env python3
# Runs the built program on a large company whose panels change, and checks who is asked.
from harness import PEOPLE, Log, count_standings, january, job, run, stage

JOBS = 2_000
SKILLS = ["coding", "design", "teamwork"]
PANEL = [f"interviewer{n}" for n in range(20)]

stages = [stage(skill, skill, PANEL) for skill in SKILLS]
jobs = [job(f"job{n}", stages) for n in range(JOBS)]
log = Log()

# Everybody departs, and comes back to the newer half of the jobs. Then the first of them leaves
# those panels again, and the second goes away, so the third is the one to ask.
for interviewer in PANEL:
    log.add(january(2), "depart", interviewer=interviewer)
for n in range(JOBS // 2, JOBS):
    for skill in SKILLS:
        for interviewer in PANEL:
            log.add(january(4), "join", job=f"job{n}", skill=skill, interviewer=interviewer)
        log.add(january(6), "leave", job=f"job{n}", skill=skill, interviewer=PANEL[0])
for _ in range(1_000):
    log.add(january(6), "away", interviewer=PANEL[1], back=january(10))

# Each person has a late scorecard from before the departures, and one from after the return. One
# in ten also has one from between the two, which is refused.
for n in range(PEOPLE):
    about = {"job": f"job{JOBS // 2 + n % (JOBS // 2)}", "candidate": f"person{n}"}
    log.add(january(1), "apply", **about)
    for skill, day in [("coding", 2), ("design", 5)] + [("teamwork", 3)] * (n % 10 == 0):
        card = {"id": f"{n}-{skill}", "skill": skill, "interviewer": PANEL[n % 20]}
        log.add(january(5), "scorecard", **about, **card, verdict="yes", interviewed=january(day))

rows, away, refused = run(jobs, log, january(7), ["Away", "Refused"])
standings = count_standings(rows)
expected = {"teamwork interviewer2 interview for teamwork teamwork (1)": PEOPLE}
assert standings == expected, standings
assert away == ["  interviewer1 is back on 2027-01-10"], away
assert len(refused) == len(range(0, PEOPLE, 10)), len(refused)
assert all(line.endswith("on its panel for teamwork on 2027-01-03") for line in refused)
