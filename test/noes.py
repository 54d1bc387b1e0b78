#!/usr/bin/env python3
# Runs the built program on a large log of late noes and second applications, in names that are
# typed in more than one way, and checks every line below the table.
import json
import os
import subprocess
import sys
import time

PEOPLE = int(sys.argv[1]) if len(sys.argv) > 1 else 40_000

stages = [{"name": "chat", "skills": [{"name": "teamwork", "panel": ["ann", "bob"]}]}]
rules = {"recruiter": "raj", "manager": "sam", "fresh_days": 30, "wait_days": 30, "stages": stages}
with open("jobs.json", "w") as file:
    json.dump([{"id": "support", **rules}], file)

# Everybody gets an offer, and then a no. One in two accepts it, and applies again.
entries, noes, refused = [], [], []


def add(day, event, person, **fields):
    about = {"date": f"2027-01-0{day}", "event": event, "job": "support", "candidate": person}
    entries.append(json.dumps({**about, **fields}))


for n in range(PEOPLE):
    typed, pasted = f"Νίκος O'Neil {n:09}", f"ΝΊΚΟΣ O’NEIL {n:09}"
    add(4, "apply", typed)
    add(4, "scorecard", typed, id=f"y{n}", skill="teamwork", interviewer="ann", verdict="yes")
    add(4, "offer", typed)
    add(5, "scorecard", pasted, id=f"n{n}", skill="teamwork", interviewer="bob", verdict="no")
    if n % 2 == 0:
        add(5, "accept", typed)
        add(6, "apply", pasted)
        refused.append(f"  line {len(entries)}: the candidate was hired for this job on 2027-01-05")
    else:
        noes.append(f"  νίκος o'neil {n:09} for support, teamwork: no from bob on 2027-01-05 (n{n})")

with open("log.jsonl", "w") as file:
    file.write("\n".join(entries))

started = time.monotonic()
command = [os.environ["PROGRAM"], "jobs.json", "log.jsonl", "--on", "2027-01-06"]
run = subprocess.run(command, capture_output=True, encoding="utf-8")
print(f"{len(entries)} entries in {time.monotonic() - started:.1f} s")
assert (run.returncode, run.stderr) == (1, ""), (run.returncode, run.stderr)

_, table, *sections = (part.splitlines() for part in run.stdout.split("\n\n"))
assert len(table) == 1 + PEOPLE, len(table)
assert sections == [["Noes that no debrief has seen", *noes], ["Refused", *refused]]
