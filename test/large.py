#!/usr/bin/env python3
"""Runs both reports on an inspection far larger than any real one."""
import json
import os
import subprocess

WORKERS, DEPARTMENTS, QUESTIONS = 2000, 25, 100

form = json.dumps({
    "factory": "Large",
    "date": "2027-01-05",
    "minimum_group": 5,
    "standard": {
        "established": {"workers": 3, "percent": 30, "source_kinds": 2},
        "widespread": {"workers": 5, "percent": 50, "departments": 2},
    },
    "departments": [
        {"name": f"Line {d}", "interviewees": [f"ZZ{w}" for w in range(d, WORKERS, DEPARTMENTS)]}
        for d in range(DEPARTMENTS)
    ],
    "questions": [{"id": f"Q{q}", "text": "Safe?", "severity": "minor"} for q in range(QUESTIONS)],
    "evidence": [
        {
            "question": f"Q{q}",
            "source": {"interview": f"ZZ{w}"},
            "shows": "violation" if w % 2 else "compliance",
        }
        for q in range(QUESTIONS)
        for w in range(WORKERS)
    ],
})


def report(kind, files=("-",)):
    return subprocess.check_output([os.environ["PROGRAM"], kind, *files], input=form, text=True)


assert report("inspector").count("interview with ZZ") == WORKERS * QUESTIONS

protected = report("factory")
assert protected.count(": 1000 of 2000\n") == QUESTIONS
assert protected.count(": 40 of 80\n") == QUESTIONS * DEPARTMENTS
assert "ZZ" not in protected

# Ten years of monthly visits follow it. They find nothing, but ask nobody in the last department.
with open("first.json", "w") as first:
    first.write(form)
files = ["first.json"]
later = json.loads(form)
later["evidence"] = [
    {"question": f"Q{q}", "source": {"interview": f"ZZ{w}"}, "shows": "compliance"}
    for q in range(QUESTIONS)
    for w in range(DEPARTMENTS - 1)
]
for month in range(120):
    later["date"] = f"{2028 + month // 12}-{month % 12 + 1:02}-05"
    files.append(f"{later['date']}.json")
    with open(files[-1], "w") as file:
        json.dump(later, file)

missing = f"Missing: an answer from Line {DEPARTMENTS - 1}\n"
assert report("inspector", files).count(missing) == QUESTIONS

protected = report("factory", files)
assert f"Overall rating: medium\nOpen issues: {QUESTIONS} (0 overdue)\n" in protected
assert "Line" not in protected and "2000" not in protected

# At each of those visits, every issue is established again, with an action that's new or a year old.
for entry in later["evidence"]:
    entry["shows"] = "violation"
for month, name in enumerate(files[1:]):
    later["date"] = name.removesuffix(".json")
    for question in later["questions"]:
        question["remedy"] = {"action": f"Mend {question['id']} in month {month % 12}.", "days": 0}
    with open(name, "w") as file:
        json.dump(later, file)

for kind in ("inspector", "factory"):
    printed = report(kind, files)
    assert f"Open issues: {QUESTIONS} ({QUESTIONS} overdue)\n" in printed
    assert printed.count("  Action: ") == printed.count("  Due: 2028-") == QUESTIONS * 12
