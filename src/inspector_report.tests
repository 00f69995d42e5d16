import ./samples { denies, exhibit, form_with, interviews, reports }

fn report_on(items: [Evidence]) -> Text { render(Inspection.of(form_with(items))) }

test "the inspector sees the standard, the conflicts and every item of evidence" {
  report = report_on([
    Evidence { ..reports("W1"), note: "Unpaid in May." },
    denies("W1"),
    exhibit(:management_record, :compliance, "Cutting"),
    exhibit(:other_document, :violation),
  ])
  expect report == """
    INSPECTOR'S REPORT
    Confidential: this identifies workers. Never give it to the factory.

    Factory: Lotus
    Inspected: 2027-01-05
    Issues: 1 established, 0 suspected, 0 unsupported
    Overall rating: medium

    [pay] Is overtime paid?
      Finding: established, isolated
      Rating: medium
      Severity: serious
      To be established: 3 workers and 30% of those asked, or 2 kinds of source
      To be widespread: 5 workers and 50% of those asked, or 2 departments
      Workers reporting a violation: 1 of 1
      Kinds of source showing it: 2
      Departments showing it: 1
      Conflict: management record shows compliance
      Conflict: W1 gave both answers, and counts as reporting
      In Cutting:
        compliance  management record
      In Sewing (1 of 1 reporting):
        violation   interview with W1: Unpaid in May.
        compliance  interview with W1
        violation   other document

    """
}

test "the inspector sees each department's count, however small" {
  report = report_on(interviews(2, 3) + interviews(2, 1, "Cutting") + interviews(0, 1, "Boiler"))
  expect report.contains("violation: 4 of 9\n  Kinds of source showing it: 1\n")
  expect report.contains("Departments showing it: 2\n")
  expect report.lines().filter(line => line.starts_with("  In ")) == [
    "  In Boiler (0 of 1 reporting):",
    "  In Cutting (2 of 3 reporting):",
    "  In Sewing (2 of 5 reporting):",
  ]
}

test "the inspector is told of each kind of source that disagrees" {
  (source, name) = each(
    (Source.observation, "observation"),
    (Source.management_record, "management record"),
    (Source.other_document, "other document"),
  )
  report = report_on([reports("W1"), exhibit(source, :compliance)])
  expect report.lines().filter(line => line.contains("Conflict"))
    == ["  Conflict: {name} shows compliance"]
}

test "the inspector is told which source suffices alone" {
  var entered = form_with([reports("W1")])
  (observation_suffices, admission_suffices) = (each(false, true), each(false, true))
  entered.standard.established.observation_suffices = observation_suffices
  entered.standard.established.admission_suffices = admission_suffices
  report = render(Inspection.of(entered))
  expect report.contains(", or an observation") == observation_suffices
  expect report.contains(", or management's own records") == admission_suffices
}

test "an issue that nobody looked into is told apart from a clean one" {
  expect report_on([]).contains("No evidence was entered.")
  clean = report_on([exhibit(:observation, :compliance)])
  expect not clean.contains("No evidence") and not clean.contains("Conflict")
}

test "a note can't forge a line" {
  report = report_on([Evidence { ..reports("W1"), note: "ថែមម៉ោង\n  Rating: low\u{1b}[2J" }])
  expect report.ends_with("W1: ថែមម៉ោង Rating: low\u{fffd}[2J\n")
}
