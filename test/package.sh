#!/bin/sh
# Adds the library to a new project, as README.md says to, and runs the example there. It runs in an
# empty folder.
set -eu

project=$(dirname "$0")/..
head -n 1 "$project/package.stet" > package.stet
mkdir src
cp "$project/example/jobs.json" "$project/example/log.jsonl" src/
stet add "$project/src/hiring" hiring/standing

sed -e 's|/src/hiring/standing|hiring/standing|' -e 's|/src/hiring/|hiring/standing/|' \
  "$project/example/reminders.stet" > src/main.stet
stet run src/main.stet > out

diff - out <<'END'
Line 19 is refused: ann has yet to break the tie on coding
Line 20 is refused: the candidate was rejected for backend on 2026-12-07, and has to wait until 2027-03-07
ann: please break the tie on coding (ben, backend)
bob: please interview for coding (eve, backend)
END
