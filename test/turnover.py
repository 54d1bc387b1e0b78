#!/usr/bin/env python3
# Runs the built program on a large company whose panels change, and checks who is asked.
import collections
import datetime
import json
import os
import subprocess
import sys
import time

PEOPLE = int(sys.argv[1]) if len(sys.argv) > 1 else 40_000
JOBS = 2_000
SKILLS = ["coding", "design", "teamwork"]
PANEL = [f"interviewer{n}" for n in range(20)]


def day(number):
    return str(datetime.date(2027, 1, 1) + datetime.timedelta(days=number))


stages = [{"name": skill, "skills": [{"name": skill, "panel": PANEL}]} for skill in SKILLS]
rules = {"recruiter": "rita", "manager": "mona", "fresh_days": 30, "wait_days": 90, "stages": stages}
with open("jobs.json", "w") as file:
    json.dump([{"id": f"job{n}", **rules} for n in range(JOBS)], file)

entries = []


def write(on, event, **fields):
    entries.append(json.dumps({"date": day(on), "event": event, **fields}))


# Everybody departs, and comes back to the newer half of the jobs. Then the first of them leaves
# those panels again, and the second goes away, so the third is the one to ask.
for interviewer in PANEL:
    write(1, "depart", interviewer=interviewer)
for job in range(JOBS // 2, JOBS):
    for skill in SKILLS:
        for interviewer in PANEL:
            write(3, "join", job=f"job{job}", skill=skill, interviewer=interviewer)
        write(5, "leave", job=f"job{job}", skill=skill, interviewer=PANEL[0])
for _ in range(1_000):
    write(5, "away", interviewer=PANEL[1], back=day(9))

# Each person has a late scorecard from before the departures, and one from after the return. One
# in ten also has one from between the two, which is refused.
for n in range(PEOPLE):
    about = {"job": f"job{JOBS // 2 + n % (JOBS // 2)}", "candidate": f"person{n}"}
    write(0, "apply", **about)
    for skill, on in [("coding", 1), ("design", 4)] + [("teamwork", 2)] * (n % 10 == 0):
        card = {"id": f"{n}-{skill}", "skill": skill, "interviewer": PANEL[n % 20]}
        write(4, "scorecard", **about, **card, verdict="yes", interviewed=day(on))

with open("log.jsonl", "w") as file:
    file.write("\n".join(entries))

started = time.monotonic()
command = [os.environ["PROGRAM"], "jobs.json", "log.jsonl", "--on", day(6)]
run = subprocess.run(command, capture_output=True, text=True)
print(f"{len(entries)} entries in {time.monotonic() - started:.1f} s")
assert (run.returncode, run.stderr) == (1, ""), (run.returncode, run.stderr)

_, table, away, refused = (part.splitlines()[1:] for part in run.stdout.split("\n\n"))
steps = collections.Counter(" ".join(row.split()[2:]) for row in table)
assert steps == {"teamwork interviewer2 interview for teamwork teamwork (1)": PEOPLE}, steps
assert away == [f"  interviewer1 is back on {day(9)}"], away
assert len(refused) == len(range(0, PEOPLE, 10)), len(refused)
assert all(line.endswith(f"on its panel for teamwork on {day(2)}") for line in refused)
