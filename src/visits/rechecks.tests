// What a visit has to cover to resolve an issue, and what the inspector is told that it lacked.
import ../evidence { Source }
import ../form { Department, Entry, Form }
import ./helpers {
  answers, each_report, example, exits_seen, february, for_factory, for_inspector, january,
  lines_on, little_put_right, march, with_usual_remedies,
}

// Two workers in Cutting and the boiler room's one report overtime. In February these deny it.
fn overtime_denied_by(workers: [Str]) -> List<Form> {
  [
    january(answers("overtime", :violation, ["W09", "W10", "W15"])),
    february(answers("overtime", :compliance, workers)),
  ]
}

// After January's locked exit in Cutting, February's one sign is too little to establish it.
fn exits_suspected(source: Source, department: Text, then_seen: List<Entry>) -> List<Form> {
  var second = february([Entry { question: "exits", source, department, shows: :violation }])
  second.questions[1].standard = none
  [example(), second, march(then_seen)]
}

test "every department where a violation was seen since it opened has to be rechecked" {
  sewing = exits_seen(:compliance, "Sewing")
  (evidence, progress, summary) = each(
    (sewing, "not rechecked, open since 2027-01-05", "critical\nOpen issues: 3 (3 overdue)"),
    (sewing + exits_seen(:compliance, "Cutting"), "resolved", "high\nOpen issues: 2 (2 overdue)"),
  )
  report = each_report([
    with_usual_remedies(example()),
    little_put_right(),
    with_usual_remedies(march(evidence)),
  ])
  expect lines_on(report, "exits").has("Progress: {progress}")
  expect report.contains("Overall rating: {summary}\n")
}

test "a violation that was seen or documented has to be rechecked, even if only suspected" {
  source = each(Source.observation, :management_record, :other_document)
  cutting = exits_seen(:compliance, "Cutting")
  forms = exits_suspected(source, "Sewing", cutting)
  expect lines_on(each_report(forms), "exits")[1..]
    == ["Progress: not rechecked, open since 2027-01-05", "Carried rating: critical"]
  expect for_inspector(forms)
    .contains("  Missing: an observation or other document showing compliance in Sewing\n")

  both = exits_suspected(source, "Sewing", cutting + exits_seen(:compliance, "Sewing"))
  expect lines_on(each_report(both), "exits").has("Progress: resolved")
}

test "an interview at a visit that only suspects the issue adds nothing to recheck" {
  forms = exits_suspected(:interview("W01"), "Sewing", exits_seen(:compliance, "Cutting"))
  expect lines_on(each_report(forms), "exits").has("Progress: resolved")
}

test "a department that was renamed has to be rechecked under its old name" {
  var later = february(exits_seen(:compliance, "Cutting room"))
  later.departments[1].name = "Cutting room"
  expect lines_on(each_report([example(), later]), "exits")
    .has("Progress: not rechecked, open since 2027-01-05")
  expect for_inspector([example(), later])
    .contains("  Missing: an observation or other document showing compliance in Cutting\n")

  later.departments.push(Department { name: "Cutting" })
  later.evidence += exits_seen(:compliance, "Cutting")
  expect lines_on(each_report([example(), later]), "exits").has("Progress: resolved")
}

test "workers in a department that never had an issue can't resolve it" {
  forms = overtime_denied_by(["W01", "W02", "W03"])
  progress = "Progress: not rechecked, open since 2027-01-05"
  expect lines_on(each_report(forms), "overtime").has(progress)
  expect for_inspector(forms)
    .contains("  Missing: an answer from Boiler room, Cutting\n  Carried rating: high\n")
  expect lines_on(for_factory(forms), "overtime").has("Carried rating: at least medium")
}

test "an answer from each department resolves it, but only if there are enough in all" {
  report = each_report(overtime_denied_by(["W01", "W09", "W15"]))
  expect lines_on(report, "overtime").has("Progress: resolved")
  expect report.contains("Overall rating: no finding\n")

  too_few = overtime_denied_by(["W09", "W15"])
  expect lines_on(each_report(too_few), "overtime")
    .has("Progress: not rechecked, open since 2027-01-05")
  expect for_inspector(too_few).contains("  Missing: answers from at least 3 workers\n")
}

test "a department's only worker has to be asked again, whatever she said" {
  var kept_quiet = example()
  for edit entry in kept_quiet.evidence {
    if entry.source == :interview("W15") { entry.shows = :compliance }
  }

  later = february(answers("overtime", :compliance, ["W01", "W02", "W09"]))
  forms = [each(example(), kept_quiet), later]
  expect lines_on(each_report(forms), "overtime")[1..]
    == ["Progress: not rechecked, open since 2027-01-05", "Carried rating: high"]
  expect for_inspector(forms).contains("  Missing: an answer from Boiler room\n")
  expect for_factory(forms) == for_factory([kept_quiet, later])
}

test "the inspector alone is told what a recheck lacked" {
  exhibit = "an observation or other document showing compliance in Cutting"
  (id, evidence, missing) = each(
    ("exits", exits_seen(:compliance, "Sewing"), exhibit),
    ("overtime", answers("overtime", :compliance, ["W01", "W02", "W15"]), "an answer from Cutting"),
    (
      "overtime",
      answers("overtime", :compliance, ["W01", "W01", "W09"]),
      "answers from at least 3 workers; an answer from Boiler room",
    ),
    (
      "overtime",
      [],
      "answers from at least 3 workers; an answer from Boiler room, Cutting, Sewing",
    ),
  )
  forms = [with_usual_remedies(example()), with_usual_remedies(february(evidence))]
  progress = "Progress: not rechecked, open since 2027-01-05"
  expect lines_on(each_report(forms), id).has(progress)
  expect for_inspector(forms).contains("  {progress}\n  Missing: {missing}\n  Carried rating: ")
  expect not for_factory(forms).contains("Missing") and not for_factory(forms).contains("Cutting")
}

test "a department that two visits spelled differently is missing once" {
  var later = with_usual_remedies(february(exits_seen(:violation, "Cutting")))
  later.departments[1].name = "CUTTING"
  expect for_inspector([with_usual_remedies(example()), later, with_usual_remedies(march([]))])
    .contains("showing compliance in Cutting\n")
}

test "a department that lacks both an observation and an answer is in both lists" {
  evidence = exits_seen(:violation, "Cutting") + answers("exits", :compliance, ["W09"])
  expect for_inspector([january(evidence), february([])]).contains(
    "  Missing: an observation or other document showing compliance in Cutting; "
      + "answers from at least 1 worker; an answer from Cutting\n"
  )
}
