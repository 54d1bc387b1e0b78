#!/usr/bin/env python3
# Runs the built program on a large company's log, and checks what became of every application.
import collections
import datetime
import json
import os
import subprocess
import sys
import time

PEOPLE = int(sys.argv[1]) if len(sys.argv) > 1 else 40_000
JOBS = 1_000
SKILLS = ["coding", "design", "teamwork"]
PANEL = [f"interviewer{n}" for n in range(20)]


def day(number):
    return str(datetime.date(2027, 1, 1) + datetime.timedelta(days=number))


stages = [{"name": skill, "skills": [{"name": skill, "panel": PANEL}]} for skill in SKILLS]
rules = {"recruiter": "rita", "manager": "mona", "fresh_days": 30, "wait_days": 90, "stages": stages}
with open("jobs.json", "w") as file:
    json.dump([{"id": f"job{n}", **rules} for n in range(2 * JOBS)], file)

# Everybody is interviewed for a job that then closes, and applies for another. One in four was
# rejected first, and so has to wait. The rest get an offer on their old scorecards.
with open("log.jsonl", "w") as file:

    def write(on, event, job, **fields):
        print(json.dumps({"date": day(on), "event": event, "job": f"job{job}", **fields}), file=file)

    for n in range(PEOPLE):
        person, job = f"person{n}", n % JOBS
        write(0, "apply", job, candidate=person)
        for skill in SKILLS:
            card = {"id": f"{n}-{skill}", "skill": skill, "interviewer": PANEL[n % 20]}
            write(1, "scorecard", job, candidate=person, verdict="yes", **card)
        write(4, "apply", JOBS + job, candidate=person)
        if n % 4 == 0:
            write(2, "reject", job, candidate=person)
        else:
            write(5, "offer", JOBS + job, candidate=person)
    for job in range(JOBS):
        write(3, "close", job)

started = time.monotonic()
command = [os.environ["PROGRAM"], "jobs.json", "log.jsonl", "--on", day(6)]
run = subprocess.run(command, capture_output=True, text=True)
print(f"{6 * PEOPLE + JOBS} entries in {time.monotonic() - started:.1f} s")
assert (run.returncode, run.stderr) == (1, ""), (run.returncode, run.stderr)

_, table, waiting, refused = (part.splitlines()[1:] for part in run.stdout.split("\n\n"))
rejected = len(range(0, PEOPLE, 4))
stages_reached = collections.Counter(row.split()[2] for row in table)
expected = {"rejected": rejected, "job": PEOPLE - rejected, "offered": PEOPLE - rejected}
assert stages_reached == expected, stages_reached
assert len(waiting) == len(refused) == rejected, (len(waiting), len(refused))
