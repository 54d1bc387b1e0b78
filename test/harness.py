# What the Python scripts here share: writing a large log, running the built program on it, and
# reading the report. It has no #! line, so it isn't run as a script itself.
import collections
import datetime
import json
import os
import subprocess
import sys
import time

# How many candidates a script has. To try another size by hand, give it as the argument.
PEOPLE = int(sys.argv[1]) if len(sys.argv) > 1 else 40_000


def stage(name, skill, panel):
    return {"name": name, "skills": [{"name": skill, "panel": panel}]}


def job(job_id, stages):
    staff = {"recruiter": "rita", "manager": "mona"}
    return {"id": job_id, **staff, "fresh_days": 30, "wait_days": 90, "stages": stages}


# Returns the date of a day in January 2027.
def january(day):
    return str(datetime.date(2027, 1, day))


class Log:
    def __init__(self):
        self.lines = []

    # Returns the entry's line number.
    def add(self, date, event, **fields):
        self.lines.append(json.dumps({"date": date, "event": event, **fields}))
        return len(self.lines)


# Runs the program, which has to refuse some entry and print just the sections with these titles.
# Returns the table's rows, and then each section's lines.
def run(jobs, log, on, titles):
    with open("jobs.json", "w") as file:
        json.dump(jobs, file)
    with open("log.jsonl", "w") as file:
        file.write("\n".join(log.lines))

    started = time.monotonic()
    command = [os.environ["PROGRAM"], "jobs.json", "log.jsonl", "--on", on]
    result = subprocess.run(command, capture_output=True, encoding="utf-8")
    print(f"{len(log.lines)} entries in {time.monotonic() - started:.1f} s")
    assert (result.returncode, result.stderr) == (1, ""), (result.returncode, result.stderr)

    _, table, *sections = (part.splitlines() for part in result.stdout.split("\n\n"))
    printed_titles = [section[0] for section in sections]
    assert printed_titles == titles, printed_titles
    return [part[1:] for part in [table, *sections]]


# Counts the rows by what they say after the job and the candidate, which have to be one word each.
def count_standings(rows):
    return collections.Counter(" ".join(row.split()[2:]) for row in rows)
