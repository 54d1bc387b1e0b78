#!/bin/sh
# Tests what a program outside src/hiring/ can do with the library. It runs in an empty folder.
set -eu

project=$(dirname "$0")/..
mkdir -p src/hiring
cp "$project"/src/hiring/*.stet src/hiring/
head -n 1 "$project/package.stet" > package.stet

# Only Pipeline knows which ids are used, so this would give an expired scorecard a new date.
cat > src/refresh.stet <<'END'
import time { Date }
import ./hiring/candidates { Candidate }
import ./hiring/evidence { Scorecard }

pub fn refresh(edit candidate: Candidate, card: Scorecard, today: Date) {
  candidate.file(Scorecard { ..card, date: today })
}
END

if stet check src/refresh.stet > out 2>&1; then
  echo "a caller can file a scorecard again, with a new date"
  exit 1
fi

grep -q 'file.*internal' out || { echo "refused for another reason: $(cat out)"; exit 1; }
rm src/refresh.stet

# A candidate keeps no history, so this would show last month's rejection as a wait last year.
cat > src/look_back.stet <<'END'
import time { Date }
import ./hiring/candidates { Candidate }

pub fn was_waiting(candidate: Candidate, day: Date) -> Bool { candidate.wait(day) is not none }
END

if stet check src/look_back.stet > out 2>&1; then
  echo "a caller can ask a candidate about a day that the pipeline has passed"
  exit 1
fi

grep -q 'wait.*internal' out || { echo "refused for another reason: $(cat out)"; exit 1; }

# The rules are proved of Pipeline.record, so any other way to make a change would get around them.
# A module's page includes its parts.
modules=$(grep -L '^part of ' src/hiring/*.stet)
for module in $modules; do stet doc "$module" --quiet; done > interface
editors=$(sed -nE 's/^(pub|export) [a-z_ ]*fn ([^(<]*).*[( ]edit .*/\2/p' interface)
if [ "$editors" != Pipeline.record ]; then
  echo "only Pipeline.record should change anything for a caller, but these do:" $editors
  exit 1
fi

# Only these two keep what happened later out of an answer about a day.
dated=$(sed -nE 's/^(pub|export) [a-z_ ]*fn ([^(<]*).*: (time\.)?Date[?,) ].*/\2/p' interface)
if [ "$(echo $dated)" != "report replay" ]; then
  echo "only report and replay should answer a caller about a day, but these do:" $dated
  exit 1
fi
