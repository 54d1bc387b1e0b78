{"date": "2026-11-23", "event": "apply", "job": "support", "candidate": "eve"}
{"date": "2026-11-25", "event": "scorecard", "job": "support", "candidate": "eve", "id": "s1", "skill": "teamwork", "interviewer": "bob", "verdict": "yes"}
{"date": "2026-12-01", "event": "close", "job": "support"}
{"date": "2026-12-02", "event": "apply", "job": "backend", "candidate": "eve"}
{"date": "2026-12-02", "event": "apply", "job": "backend", "candidate": "ada"}
{"date": "2026-12-03", "event": "apply", "job": "backend", "candidate": "ben"}
{"date": "2026-12-03", "event": "apply", "job": "backend", "candidate": "finn"}
{"date": "2026-12-04", "event": "scorecard", "job": "backend", "candidate": "ada", "id": "s2", "skill": "teamwork", "interviewer": "ann", "verdict": "yes"}
{"date": "2026-12-04", "event": "scorecard", "job": "backend", "candidate": "ben", "id": "s3", "skill": "teamwork", "interviewer": "ann", "verdict": "yes"}
{"date": "2026-12-04", "event": "scorecard", "job": "backend", "candidate": "finn", "id": "s4", "skill": "teamwork", "interviewer": "ann", "verdict": "no"}
{"date": "2026-12-07", "event": "reject", "job": "backend", "candidate": "finn"}
{"date": "2026-12-10", "event": "scorecard", "job": "backend", "candidate": "ada", "id": "s5", "skill": "coding", "interviewer": "bob", "verdict": "yes"}
{"date": "2026-12-14", "event": "scorecard", "job": "backend", "candidate": "ada", "id": "s6", "skill": "coding", "interviewer": "cy", "verdict": "yes", "interviewed": "2026-12-10"}
{"date": "2026-12-15", "event": "scorecard", "job": "backend", "candidate": "ben", "id": "s7", "skill": "coding", "interviewer": "bob", "verdict": "yes"}
{"date": "2026-12-15", "event": "scorecard", "job": "backend", "candidate": "ben", "id": "s8", "skill": "coding", "interviewer": "cy", "verdict": "no"}
{"date": "2026-12-18", "event": "apply", "job": "mobile", "candidate": "ada"}
{"date": "2027-01-07", "event": "debrief", "job": "backend", "candidate": "ada", "stage": "onsite"}
{"date": "2027-01-08", "event": "offer", "job": "backend", "candidate": "ada"}
{"date": "2027-01-08", "event": "offer", "job": "backend", "candidate": "ben"}
{"date": "2027-01-11", "event": "apply", "job": "mobile", "candidate": "finn"}
{"date": "2027-01-12", "event": "accept", "job": "backend", "candidate": "ada"}
