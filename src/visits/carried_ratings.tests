// An open issue keeps the worst rating that each reader has been given.
import ../form { Entry, Form }
import ../remedy { Remedy }
import ../samples { boiler_room_kept_quiet, boiler_room_spoke, survey, with_boiler }
import ./helpers {
  Reader, answers, each_report, example, exits_seen, february, for_factory, for_inspector,
  in_february, january, lines_on, march, visit_on,
}

fn three_report_overtime() -> List<Entry> { answers("overtime", :violation, ["W01", "W02", "W03"]) }

// This finds overtime isolated, as it asks only in Sewing, and it resolves exits.
fn short_visit() -> Form {
  february(three_report_overtime() + exits_seen(:compliance, "Cutting"))
}

// Overtime was high in January, and is now found to be isolated.
fn Reader.milder_overtime(self) -> Text {
  (finding, rating) = match self {
    :inspector => ("established, isolated", "medium")
    :factory => ("established", "at least medium")
  }

  """
    [overtime] Is overtime voluntary?
      Finding: {finding}
      Rating: {rating}
      Progress: continuing, open since 2027-01-05
      Carried rating: high

    """
}

fn admission() -> Form {
  record = Entry {
    question: "overtime",
    source: :management_record,
    department: "Sewing",
    shows: :violation,
  }

  var entered = february([record] + exits_seen(:compliance, "Cutting"))
  entered.standard.established.admission_suffices = true
  entered
}

test "neither a short visit nor management's admission reads as an improvement" {
  reader = each(Reader.all)
  forms = [example(), each(short_visit(), admission())]
  report = reader.report(if each(true, false) { copy forms } else { forms.reversed() })
  expect report.contains("Overall rating: high\nOpen issues: 1 (0 overdue)\n")
  expect report.contains(reader.milder_overtime())
}

test "an earlier rating that was equal or milder isn't carried" {
  first = example()
  again = february(first.evidence)
  continuing = "Progress: continuing, open since 2027-01-05"
  report = each_report([first, again])
  expect lines_on(report, "overtime") == ["Rating: high", continuing]
  expect lines_on(report, "exits") == ["Rating: critical", continuing]
  expect lines_on(each_report([january(three_report_overtime()), again]), "overtime")
    == ["Rating: high", continuing]
}

test "an issue that recurs carries nothing from before" {
  (reader, rating) = each((Reader.inspector, "medium"), (Reader.factory, "at least medium"))
  report = reader.report([
    example(),
    short_visit(),
    march(answers("overtime", :compliance, ["W01", "W09", "W15"])),
    visit_on(4, 1, three_report_overtime()),
  ])
  expect lines_on(report, "overtime") == ["Rating: {rating}", "Progress: recurred"]
  expect report.contains("Overall rating: {rating}\n")
}

test "lowering a question's severity doesn't shed its rating" {
  var later = february(exits_seen(:violation, "Cutting"))
  later.questions[1].severity = :minor
  later.questions[1].remedy = Remedy { action: "Unlock the east door.", days: 1 }
  (reader, rating) = each((Reader.inspector, "low"), (Reader.factory, "at least low"))
  report = reader.report([example(), later])
  expect report.contains("Overall rating: critical\n")
  expect lines_on(report, "exits") == [
    "Rating: {rating}",
    "Progress: continuing, open since 2027-01-05",
    "Carried rating: critical",
    "Action: Unlock the east door.",
    "Due: 2027-02-05",
  ]
}

test "an issue that isn't established now carries its worst rating, and not its last" {
  (latest, progress) = each(
    (march([]), "not rechecked"),
    (Form { ..march([]), questions: [] }, "not rechecked"),
    (march(answers("overtime", :violation, ["W01"])), "signs remain"),
  )
  report = each_report([example(), short_visit(), latest])
  expect report.contains("Overall rating: high\n")
  expect lines_on(report, "overtime").last_items(2)
    == ["Progress: {progress}, open since 2027-01-05", "Carried rating: high"]
}

test "the factory carries 'at least medium' past 'medium', since it may stand for 'high'" {
  var later = in_february(survey(with_boiler, [1, 2, 3, 4, 5, 6]))
  later.questions[0].severity = :minor
  (first, overall) = each((boiler_room_spoke(), "high"), (boiler_room_kept_quiet(), "medium"))
  expect for_inspector([first, later]).contains("Overall rating: {overall}\n")

  told = for_factory([first, later])
  expect told.contains("Overall rating: at least medium\n")
  expect lines_on(told, "pay") == [
    "Rating: medium",
    "Progress: continuing, open since 2027-01-05",
    "Carried rating: at least medium",
  ]
}

test "the factory's carried rating goes by the minimum of the visit that gave it" {
  evidence = answers("overtime", :violation, ["W01", "W02", "W03", "W09", "W10", "W11"])
    + answers("overtime", :compliance, ["W04", "W05", "W06", "W07", "W08", "W12", "W13", "W14"])
  var first = january(evidence), later = february([])
  (then, now, carried) = each((3, 4, "high"), (4, 3, "at least medium"))
  first.minimum_group = then
  later.minimum_group = now
  expect lines_on(for_inspector([first, later]), "overtime").has("Carried rating: high")

  told = for_factory([first, later])
  expect lines_on(told, "overtime").has("Carried rating: {carried}")
  expect told.starts_with("FACTORY REPORT\nWorkers are counted only where at least {now} reported")
}
