#!/usr/bin/env python3
# Runs the built program on one very popular job that keeps changing hands, and checks who is named.
import collections
import json
import os
import subprocess
import sys
import time

PEOPLE = int(sys.argv[1]) if len(sys.argv) > 1 else 40_000
DAY = "2027-01-05"

stages = [{"name": "chat", "skills": [{"name": "teamwork", "panel": ["bob"]}]}]
rules = {"recruiter": "rita", "manager": "mona", "fresh_days": 30, "wait_days": 90, "stages": stages}
with open("jobs.json", "w") as file:
    json.dump([{"id": "support", **rules}], file)

entries, reasons = [], []


# Gives the reason if the entry has to be refused.
def write(event, reason=None, **fields):
    entries.append(json.dumps({"date": DAY, "event": event, "job": "support", **fields}))
    if reason:
        reasons.append(f"  line {len(entries)}: {reason}")


# Both roles change hands after every application. Every other person gets a no, and an early offer.
for n in range(PEOPLE):
    person = f"person{n}"
    write("apply", candidate=person)
    card = {"id": f"s{n}", "skill": "teamwork", "interviewer": "bob"}
    write("scorecard", candidate=person, verdict="no" if n % 2 else "yes", **card)
    for role in ["manager", "recruiter"]:
        write("handover", role=role, to=f"{role}{n}")
    if n % 2:
        write("offer", f"manager{n} has yet to hold the debrief", candidate=person)
    else:
        reason = f"{person} has an application in progress for this job"
        write("handover", reason, role="recruiter", to=person)

with open("log.jsonl", "w") as file:
    file.write("\n".join(entries))

started = time.monotonic()
command = [os.environ["PROGRAM"], "jobs.json", "log.jsonl", "--on", DAY]
run = subprocess.run(command, capture_output=True, text=True)
print(f"{len(entries)} entries in {time.monotonic() - started:.1f} s")
assert (run.returncode, run.stderr) == (1, ""), (run.returncode, run.stderr)

_, table, refused = (part.splitlines()[1:] for part in run.stdout.split("\n\n"))
steps = collections.Counter(" ".join(row.split()[2:]) for row in table)
assert steps == {
    f"chat manager{PEOPLE - 1} hold the debrief": PEOPLE // 2,
    f"ready for offer recruiter{PEOPLE - 1} make the offer": PEOPLE - PEOPLE // 2,
}, steps
assert refused == reasons, refused[:5]
