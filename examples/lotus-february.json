{
  "factory": "Lotus Garment Co.",
  "date": "2027-02-04",
  "minimum_group": 3,
  "standard": {
    "established": {"workers": 3, "percent": 30, "source_kinds": 2},
    "widespread": {"workers": 5, "percent": 50, "departments": 2}
  },
  "departments": [
    {"name": "Sewing", "interviewees": ["W21", "W22", "W23"]},
    {"name": "Cutting", "interviewees": ["W24"]},
    {"name": "Boiler room", "interviewees": ["W25"]}
  ],
  "questions": [
    {"id": "overtime", "text": "Is overtime voluntary?", "severity": "serious"},
    {"id": "exits", "text": "Are emergency exits unlocked?", "severity": "zero_tolerance"},
    {
      "id": "union", "text": "Are union members treated equally?", "severity": "serious",
      "remedy": {"action": "Treat members equally.", "days": 14}
    }
  ],
  "evidence": [
    {"question": "overtime", "source": {"interview": "W21"}, "shows": "compliance"},
    {"question": "overtime", "source": {"interview": "W22"}, "shows": "compliance"},
    {"question": "overtime", "source": {"interview": "W24"}, "shows": "compliance"},
    {"question": "overtime", "source": {"interview": "W25"}, "shows": "compliance"},
    {"question": "exits", "source": "management_record", "department": "Cutting", "shows": "compliance", "note": "Daily door checklist."},
    {"question": "union", "source": {"interview": "W21"}, "shows": "violation"},
    {"question": "union", "source": {"interview": "W22"}, "shows": "violation"},
    {"question": "union", "source": {"interview": "W23"}, "shows": "violation"}
  ]
}
