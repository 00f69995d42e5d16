#!/usr/bin/env python3
"""Runs both reports on an inspection far larger than any real one."""
import json
import os
import subprocess

WORKERS, DEPARTMENTS, QUESTIONS = 2000, 25, 100

form = json.dumps({
    "factory": "Large",
    "date": "2027-01-05",
    "minimum_group": 5,
    "standard": {
        "established": {"workers": 3, "percent": 30, "source_kinds": 2},
        "widespread": {"workers": 5, "percent": 50, "departments": 2},
    },
    "departments": [
        {"name": f"Line {d}", "interviewees": [f"ZZ{w}" for w in range(d, WORKERS, DEPARTMENTS)]}
        for d in range(DEPARTMENTS)
    ],
    "questions": [{"id": f"Q{q}", "text": "Safe?", "severity": "minor"} for q in range(QUESTIONS)],
    "evidence": [
        {
            "question": f"Q{q}",
            "source": {"interview": f"ZZ{w}"},
            "shows": "violation" if w % 2 else "compliance",
        }
        for q in range(QUESTIONS)
        for w in range(WORKERS)
    ],
})


def report(kind):
    return subprocess.check_output([os.environ["PROGRAM"], kind, "-"], input=form, text=True)


assert report("inspector").count("interview with ZZ") == WORKERS * QUESTIONS

protected = report("factory")
assert protected.count(": 1000 of 2000\n") == QUESTIONS
assert protected.count(": 40 of 80\n") == QUESTIONS * DEPARTMENTS
assert "ZZ" not in protected
