{
  "factory": "Lotus Garment Co.",
  "date": "2027-01-05",
  "minimum_group": 3,
  "standard": {
    "established": {"workers": 3, "percent": 30, "source_kinds": 2},
    "widespread": {"workers": 5, "percent": 50, "departments": 2}
  },
  "departments": [
    {"name": "Sewing", "interviewees": ["W01", "W02", "W03", "W04", "W05", "W06", "W07", "W08"]},
    {"name": "Cutting", "interviewees": ["W09", "W10", "W11", "W12", "W13", "W14"]},
    {"name": "Boiler room", "interviewees": ["W15"]}
  ],
  "questions": [
    {"id": "overtime", "text": "Is overtime voluntary?", "severity": "serious"},
    {
      "id": "exits", "text": "Are emergency exits unlocked?", "severity": "zero_tolerance",
      "standard": {
        "established": {"workers": 3, "percent": 30, "source_kinds": 2, "observation_suffices": true},
        "widespread": {"workers": 5, "percent": 50, "departments": 2}
      }
    },
    {"id": "union", "text": "Are union members treated equally?", "severity": "serious"},
    {"id": "age", "text": "Are all workers of legal age?", "severity": "zero_tolerance"}
  ],
  "evidence": [
    {"question": "overtime", "source": "management_record", "department": "Sewing", "shows": "compliance", "note": "Signed consent forms for December."},
    {"question": "overtime", "source": {"interview": "W01"}, "shows": "violation", "note": "Was told that her contract would not be renewed."},
    {"question": "overtime", "source": {"interview": "W01"}, "shows": "violation", "note": "Said so again, outside the factory."},
    {"question": "overtime", "source": {"interview": "W02"}, "shows": "violation"},
    {"question": "overtime", "source": {"interview": "W03"}, "shows": "violation"},
    {"question": "overtime", "source": {"interview": "W04"}, "shows": "violation"},
    {"question": "overtime", "source": {"interview": "W05"}, "shows": "violation"},
    {"question": "overtime", "source": {"interview": "W06"}, "shows": "compliance"},
    {"question": "overtime", "source": {"interview": "W07"}, "shows": "compliance"},
    {"question": "overtime", "source": {"interview": "W08"}, "shows": "compliance"},
    {"question": "overtime", "source": {"interview": "W09"}, "shows": "violation"},
    {"question": "overtime", "source": {"interview": "W10"}, "shows": "violation"},
    {"question": "overtime", "source": {"interview": "W11"}, "shows": "violation"},
    {"question": "overtime", "source": {"interview": "W12"}, "shows": "compliance"},
    {"question": "overtime", "source": {"interview": "W13"}, "shows": "compliance"},
    {"question": "overtime", "source": {"interview": "W14"}, "shows": "compliance"},
    {"question": "overtime", "source": {"interview": "W15"}, "shows": "violation", "note": "មិនអាចបដិសេធបានទេ"},
    {"question": "exits", "source": "observation", "department": "Cutting", "shows": "violation", "note": "East door padlocked at 10:40."},
    {"question": "union", "source": {"interview": "W04"}, "shows": "violation", "note": "Was moved off her line after a union meeting."},
    {"question": "union", "source": {"interview": "W05"}, "shows": "compliance"},
    {"question": "union", "source": {"interview": "W09"}, "shows": "compliance"},
    {"question": "age", "source": "management_record", "department": "Sewing", "shows": "compliance", "note": "Forty personnel files sampled."}
  ]
}
