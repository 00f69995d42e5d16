// When an issue opens, stays open, is resolved and recurs.
import ../form { Entry, Form }
import ./helpers {
  answers, each_report, example, exits_seen, february, for_factory, january, lines_on,
  little_put_right, march, with_usual_remedies,
}

fn clean_records() -> List<Entry> {
  ["overtime", "exits"].flat_map(
    question => ["Sewing", "Cutting", "Boiler room"].map(name => Entry {
      question,
      source: :management_record,
      department: Text(name),
      shows: :compliance,
    })
  )
}

fn all_put_right() -> Form {
  with_usual_remedies(
    february(
      exits_seen(:compliance, "Cutting") + answers("overtime", :compliance, ["W01", "W09", "W15"])
    )
  )
}

test "signs remain of one issue, another continues, and a third is new" {
  report = each_report([with_usual_remedies(example()), little_put_right()])
  expect report.contains("Open issues: 3 (1 overdue)\n") and not report.contains("Missing:")
  expect lines_on(report, "overtime")[..3] == [
    "Rating: follow up",
    "Progress: signs remain, open since 2027-01-05",
    "Carried rating: high",
  ]
  expect lines_on(report, "exits")[1..] == [
    "Progress: continuing, open since 2027-01-05",
    "Action: Unlock the east door.",
    "Due: 2027-01-06, overdue",
  ]
  expect lines_on(report, "union")[1..]
    == ["Progress: new", "Action: Treat members equally.", "Due: 2027-02-18"]
}

test "an issue that's rechecked is resolved" {
  report = each_report([with_usual_remedies(example()), all_put_right()])
  expect report.contains("Overall rating: no finding\nOpen issues: 0 (0 overdue)\n")
  expect lines_on(report, each("overtime", "exits")) == ["Rating: no finding", "Progress: resolved"]
  expect not report.contains("Missing:")
}

test "management's records of compliance leave an issue open, with its rating" {
  forms = [with_usual_remedies(example()), with_usual_remedies(february(clean_records()))]
  report = each_report(forms)
  expect report.contains("""
    Issues: 0 established, 0 suspected, 4 unsupported
    Not examined: 2 of 4
    Overall rating: critical
    Open issues: 2 (1 overdue)

    """)
  expect lines_on(report, "overtime") == [
    "Rating: no finding",
    "Progress: not rechecked, open since 2027-01-05",
    "Carried rating: high",
    "Action: Make overtime voluntary.",
    "Due: 2027-02-04",
  ]
  expect for_factory(forms).contains("""

    [exits] Are emergency exits unlocked?
      Finding: unsupported
      Rating: no finding
      Progress: not rechecked, open since 2027-01-05
      Carried rating: critical
      Action: Unlock the east door.
      Due: 2027-01-06, overdue

    [union]
    """)
}

test "a resolved issue that comes back has recurred, and has a new due date" {
  report = each_report([
    with_usual_remedies(example()),
    all_put_right(),
    with_usual_remedies(march(exits_seen(:violation, "Cutting"))),
  ])
  expect lines_on(report, "exits")[1..]
    == ["Progress: recurred", "Action: Unlock the east door.", "Due: 2027-03-02"]
  expect lines_on(report, "overtime") == ["Rating: no finding"]
}

test "signs at two visits don't add up to establish an issue" {
  seen = Entry { question: "age", source: :observation, department: "Sewing", shows: :violation }
  documented = Entry { ..seen, source: :other_document }
  report = each_report([january([seen]), february([documented])])
  expect report.contains("legal age?\n  Finding: suspected")
  expect lines_on(report, "age") == ["Rating: follow up"]
  expect report.contains("Open issues: 0 (0 overdue)\n")
}

test "a factory, a question and a department match across visits in any spelling" {
  var later = with_usual_remedies(february(exits_seen(:compliance, "Cutting")))
  later.factory = "LOTUS GARMENT CO"
  later.questions[1].id = "EXITS"
  later.departments[1].name = "cutting."
  expect lines_on(each_report([with_usual_remedies(example()), later]), "EXITS")
    .has("Progress: resolved")
}
