import ./samples { denies, exhibit, form_with, reports }

fn report_on(items: [Evidence]) -> Text { render(Inspection.of(form_with(items))) }

test "the inspector sees the standard, the conflicts and every item of evidence" {
  report = report_on([
    Evidence { ..reports("W1"), note: "Unpaid in May." },
    denies("W1"),
    exhibit(:management_record, :compliance, "Cutting"),
    exhibit(:other_document, :violation),
  ])
  expect report == """
    INSPECTOR'S REPORT
    Confidential: this identifies workers. Never give it to the factory.

    Factory: Lotus
    Inspected: 2027-01-05
    Issues: 1 established, 0 suspected, 0 unsupported
    Overall rating: medium

    [pay] Is overtime paid?
      Finding: established, isolated
      Rating: medium
      Severity: serious
      To be established: 3 workers and 30% of those asked, or 2 kinds of source
      To be widespread: 5 workers and 50% of those asked, or 2 departments
      Workers reporting a violation: 1 of 1
      Kinds of source showing it: 2
      Departments showing it: 1
      Conflict: management record shows compliance
      Conflict: W1 gave both answers, and counts as reporting
      In Cutting:
        compliance  management record
      In Sewing (1 of 1 reporting):
        violation   interview with W1: Unpaid in May.
        compliance  interview with W1
        violation   other document

    """
}

test "an issue that nobody looked into is told apart from a clean one" {
  expect report_on([]).contains("No evidence was entered.")
  clean = report_on([exhibit(:observation, :compliance)])
  expect not clean.contains("No evidence") and not clean.contains("Conflict")
}

test "a note can't forge a line" {
  report = report_on([Evidence { ..reports("W1"), note: "ថែមម៉ោង\n  Rating: low\u{1b}[2J" }])
  expect report.ends_with("W1: ថែមម៉ោង Rating: low\u{fffd}[2J\n")
}
