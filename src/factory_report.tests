import ./evidence { Evidence }
import ./form { Form }
import ./inspector_report
import ./samples {
  boiler_room_kept_quiet, boiler_room_spoke, denies, exhibit, form_with, interviews, reports,
  rows_in, survey, with_boiler,
}

fn report_on(entered: Form) -> Text { FactoryReport.of(Inspection.of(entered)).render() }

test "an identifier in any text that the factory would see stops the report" {
  var entered = form_with(interviews(3, 3) + interviews(3, 3, "Cutting"))
  entered.departments[2].interviewees.push("W7")  // She gave no evidence, and is protected too.
  for edit entry in entered.evidence { entry.department = none }

  passage = each("W7", "after w-7 left", "កម្មករW៧")
  match each(0..4) {
    0 => entered.factory = passage
    1 => entered.questions[0].text = passage
    2 => entered.questions.push(form.Question { id: passage, text: "", severity: :minor })
    else => entered.departments[0].name = passage
  }

  expect report_on(entered) fails NamesInterviewee { worker: "W7", .. }
}

test "an identifier that's spaced another way stops the report too" {
  spellings = ["Sok Dara", "SokDara", "Sok\u{200b}Dara"]
  worker = each(spellings)
  var entered = form_with([reports(worker)])
  entered.questions[0].text = "Was {each(spellings)} paid?"
  expect report_on(entered) fails NamesInterviewee { worker, .. }
}

test "the report's own words and numbers, and text that it leaves out, aren't mentions" {
  var entered = form_with(interviews(3, 3) + interviews(3, 3, "Cutting"))
  expected = report_on(entered)
  entered.departments[2].interviewees.push(each("3", "12", "2027", "A", "High", "Boiler"))
  expect report_on(entered) == expected
}

test "a suspicion reads the same whoever or whatever raised it" {
  observed = report_on(form_with([exhibit(:observation, :violation)]))
  confided = Evidence { ..reports("W1", "Boiler"), note: "The only woman on the night shift." }
  expect report_on(form_with([confided])) == observed
  expect report_on(form_with([reports("W2"), denies("W3")])) == observed
  expect report_on(form_with([exhibit(:other_document, :violation)])) == observed
}

test "a huge minimum withholds every count, but not the finding" {
  report = report_on(Form { ..form_with(interviews(9, 9)), minimum_group: Int.max_value() })
  expect report.ends_with("  Finding: established, widespread\n  Rating: high\n")
}

// Each pair looks the same on the page: Chenda, Sreymom, Sophea and Sina.
test "a Khmer identifier that's typed with other keys stops the report" {
  (worker, typed) = each(
    ("ចិន\u{17d2}\u{178f}\u{17b6}", "ចិន\u{17d2}\u{178a}\u{17b6}"),
    ("ស្រីម\u{17bb}\u{17c6}", "ស្រីម\u{17c6}\u{17bb}"),
    ("ស\u{17c4}ភា", "ស\u{17c1}\u{17b6}ភា"),
    ("ស\u{17ca}\u{17b8}ណា", "ស\u{17bb}\u{17b8}ណា"),
  )
  var entered = form_with([reports(worker)])
  entered.questions[0].text = "តើ{typed}បានទទួលប្រាក់ឈ្នួលទេ?"
  expect report_on(entered) fails NamesInterviewee { worker, .. }
}

test "an identifier with other accents or another apostrophe stops the report" {
  spellings = each(["Sophéa", "Sophea"], ["Đào", "Dao"], ["Sam'ol", "Sam´ol"], ["Sam'ol", "Samʼol"])
  var entered = form_with([reports(each(spellings))])
  entered.questions[0].text = "Was {each(spellings)} paid?"
  expect report_on(entered) fails NamesInterviewee { .. }
}

test "an identifier that touches a symbol, a numeral or another word stops the report" {
  var entered = form_with([reports("W01"), reports("Dara")])
  entered.questions[0].text =
    each("Was №W01 paid?", "Was W01² paid?", "W01២ដង", "Was workerW01 paid?", "Was MsDara paid?")
  expect report_on(entered) fails NamesInterviewee { .. }
}

test "a department that's named like the pooled row is counted in it" {
  var entered =
    form_with(interviews(4, 3) + interviews(3, 3, "Cutting") + interviews(3, 3, "Boiler"))
  for edit entry in entered.evidence { entry.department = none }
  entered.departments[0].name = "All other departments"
  entered.departments.push(form.Department {
    name: "Dye",
    interviewees: entered.departments[2].interviewees.split_off(3),
  })

  expect report_on(entered).ends_with("""
      Workers reporting a violation: 10 of 19
        Sewing: 4 of 7
        All other departments: 6 of 12

    """)
}

fn row_labels(report: Str) -> List<Text> { rows_in(report).map(row => row.trim().cut(':').0) }

// The names come from a report itself, so this covers any label that a later change adds.
test "no two rows read alike, even if a department is named after one" {
  large = interviews(each(2, 3, 4), 3, "Cutting") + interviews(4, 4)
  var entered = form_with(large + interviews(3, 3, "Boiler"))
  for edit entry in entered.evidence { entry.department = none }
  moved = entered.departments[2].interviewees.split_off(each(3, 5))
  entered.departments.push(form.Department { name: "Dye", interviewees: moved })

  for label in row_labels(report_on(entered)) {
    if entered.departments.any(department => department.name == label) { continue }

    var renamed = copy entered
    renamed.departments[each(0, 1)].name = each(label, label.upper_ascii(), " {label}.")
    labels = row_labels(report_on(renamed))
    expect Set.of(labels.map(printed_label => names.key(printed_label))).size == labels.size
  }
}

test "the scope doesn't show whether a department's only worker spoke" {
  expect report_on(boiler_room_spoke()) == report_on(boiler_room_kept_quiet())
}

test "the scope doesn't show that a whole department spoke" {
  departments: List<(Text, Int)> = [("Sewing", 6), ("Cutting", 4), ("Boiler", 4)]
  expect report_on(survey(departments, [1, 2, 3, 4, 5, 6]))
    == report_on(survey(departments, [1, 2, 3, 4, 5, 7]))
}

fn inspector_reads(entered: Form, finding: Str, rating: Str) -> Bool {
  inspector_report.render(Inspection.of(entered))
    .contains("  Finding: {finding}\n  Rating: {rating}\n")
}

// `counts` is all that follows the rating.
fn factory_reads(entered: Form, finding: Str, rating: Str, counts: Str = "") -> Bool {
  report_on(entered).ends_with(
    "Overall rating: {rating}\n\n[pay] Is overtime paid?\n  Finding: {finding}\n  Rating: {rating}\n"
      + counts
  )
}

test "a scope that rests on who spoke is for the inspector alone" {
  (spoke, kept_quiet) = (boiler_room_spoke(), boiler_room_kept_quiet())
  expect inspector_reads(spoke, "established, widespread", "high")
  expect inspector_reads(kept_quiet, "established, isolated", "medium")

  counts = "  Workers reporting a violation: 4 of 11\n"
  expect factory_reads(each(spoke, kept_quiet), "established", "at least medium", counts)
}

test "the factory is told widespread when enough workers agree" {
  entered = survey(with_boiler, [1, 2, 3, 4, 5, 6])
  counts = "  Workers reporting a violation: 6 of 11\n"
  expect factory_reads(entered, "established, widespread", "high", counts)
}

test "the factory is told widespread when it's shown enough rows" {
  departments: List<(Text, Int)> = [("Sewing", 10), ("Cutting", 10)]
  even = survey(departments, [1, 2, 3, 11, 12, 13])
  uneven = survey(departments, [1, 2, 3, 4, 11, 12])
  expect inspector_reads(each(even, uneven), "established, widespread", "high")

  total = "  Workers reporting a violation: 6 of 20\n"
  rows = "    Cutting: 3 of 10\n    Sewing: 3 of 10\n"
  expect factory_reads(even, "established, widespread", "high", total + rows)
  expect factory_reads(uneven, "established", "at least medium", total)
}

test "the pooled row counts as one department, however many it holds" {
  departments: List<(Text, Int)> = [("Sewing", 10), ("Cutting", 5), ("Boiler", 5)]
  var entered = survey(departments, [1, 2, 3, 11, 12, 16])
  counts = "  Workers reporting a violation: 6 of 20\n"
    + "    Sewing: 3 of 10\n    All other departments: 3 of 10\n"
  expect factory_reads(entered, "established, widespread", "high", counts)

  entered.standard.widespread.departments = 3
  expect inspector_reads(entered, "established, widespread", "high")
  expect factory_reads(entered, "established", "at least medium", counts)
}

test "the factory is told widespread when observations and documents alone show it" {
  seen = exhibit(:observation, :violation)
  var documented = form_with([seen, exhibit(:other_document, :violation, "Cutting")])
  var confided = form_with([seen, reports("W01", "Cutting")])
  documented.questions[0].severity = :minor
  confided.questions[0].severity = :minor

  expect inspector_reads(each(documented, confided), "established, widespread", "medium")
  expect factory_reads(documented, "established, widespread", "medium")
  expect factory_reads(confided, "established", "at least low")
}

test "an identifier's words in reverse order stop the report" {
  (worker, question) = each(("Sok Dara", "Was Dara Sok paid?"), ("សុខ ដារ៉ា", "តើដារ៉ា សុខបានទេ?"))
  var entered = form_with([reports(worker)])
  entered.questions[0].text = question
  expect inspector_report.render(Inspection.of(entered)).contains(question)
  expect report_on(entered) fails NamesInterviewee { worker, passage: question }
}

test "part of a name doesn't stop the report" {
  var entered = form_with([reports("Sok Dara")])
  entered.questions[0].text = "Was Dara paid?"
  expect report_on(entered).contains("Was Dara paid?")
}
