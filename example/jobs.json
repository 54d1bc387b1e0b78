[
  {
    "id": "backend", "recruiter": "rita", "manager": "mona", "fresh_days": 60, "wait_days": 90,
    "stages": [
      {"name": "screen", "skills": [{"name": "teamwork", "panel": ["ann", "bob"]}]},
      {"name": "onsite", "debrief": true, "skills": [
        {"name": "coding", "panel": ["bob", "cy", "ann"], "scorecards": 2}
      ]}
    ]
  },
  {
    "id": "mobile", "recruiter": "raj", "manager": "max", "fresh_days": 30, "wait_days": 30,
    "stages": [
      {"name": "panel", "skills": [
        {"name": "coding", "panel": ["cy", "dee"]},
        {"name": "design", "panel": ["dee"]}
      ]}
    ]
  },
  {
    "id": "support", "recruiter": "raj", "manager": "sam", "fresh_days": 30, "wait_days": 30,
    "stages": [{"name": "chat", "skills": [{"name": "teamwork", "panel": ["bob"]}]}]
  }
]
