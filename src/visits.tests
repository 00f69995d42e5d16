// Follows the example's violations through later visits, in both reports.
import time
import ./evidence { Source, Stance }
import ./factory_report { FactoryReport, NamesInterviewee }
import ./form { Entry, Form }
import ./history { History }
import ./inspector_report
import ./remedy { Remedy }
import ./samples { boiler_room_kept_quiet, boiler_room_spoke, survey, with_boiler }

const example_file: [u8] = embed "../examples/lotus.json"

// This is January's visit, with its own evidence. None of its questions has a remedy.
fn example() -> Form { Form.parse(example_file) }

// The example, on that day of 2027 and with only this evidence.
fn visit_on(month: time.Month, day: time.Day, evidence: List<Entry>) -> Form {
  Form { ..example(), date: time.Date { year: 2027, month, day }, evidence }
}

fn january(evidence: List<Entry>) -> Form { visit_on(1, 5, evidence) }
fn february(evidence: List<Entry>) -> Form { visit_on(2, 4, evidence) }
fn march(evidence: List<Entry>) -> Form { visit_on(3, 1, evidence) }

fn Form.with_remedy(self, id: Str, remedy: Remedy) -> Form {
  var entered = copy self
  edit question = entered.questions.first_where(listed => listed.id == id) else panic("not listed")
  question.remedy = remedy
  entered
}

fn Form.with_usual_remedies(self) -> Form {
  @with_remedy("overtime", Remedy { action: "Make overtime voluntary.", days: 30 })
    .with_remedy("exits", Remedy { action: "Unlock the east door.", days: 1 })
    .with_remedy("union", Remedy { action: "Treat members equally.", days: 14 })
}

fn answers(question: Str, shows: Stance, workers: [Str]) -> List<Entry> {
  workers.map(worker => Entry { question, source: :interview(worker), shows })
}

fn exits_seen(shows: Stance, department: Str) -> List<Entry> {
  [Entry { question: "exits", source: :observation, department: Text(department), shows }]
}

fn for_inspector(forms: [Form]) -> Text { inspector_report.render_history(History.of(forms)) }
fn for_factory(forms: [Form]) -> Text { FactoryReport.of_history(History.of(forms)).render() }

type Reader = inspector | factory

fn Reader.report(self, forms: [Form]) -> Text {
  if self == :inspector { for_inspector(forms) } else { for_factory(forms) }
}

// Runs the test for each report, and with the forms in each order.
fn each_report(forms: [Form]) -> Text {
  each(Reader.all).report(if each(true, false) { copy forms } else { forms.reversed() })
}

// Returns the lines from an issue's rating to its due date, which both reports have.
fn lines_on(report: Str, id: Str) -> List<Text> {
  section = report.split_text("\n\n").first_where(part => part.starts_with("[{id}] "))
    else panic("no such issue")
  labels = ["Rating", "Progress", "Carried rating", "Action", "Due"]
  section.lines()
    .filter(line => labels.any(label => line.starts_with("  {label}: ")))
    .map(line => Text(line.trim()))
}

test "with one form, an established issue gains its action and due date, and nothing else changes" {
  reader = each(Reader.all)
  overtime = "  Rating: high\n  Action: Make overtime voluntary.\n  Due: 2027-02-04\n"
  exits = "  Rating: critical\n  Action: Unlock the east door.\n  Due: 2027-01-06\n"
  before = reader.report([example()])
  expect not before.contains("Progress:") and not before.contains("Open issues:")
  expect reader.report([example().with_usual_remedies()])
    == before.replace("  Rating: high\n", overtime).replace("  Rating: critical\n", exits)
}

test "a remedy of 0 days is due at the visit, and isn't overdue yet" {
  var entered = example().with_usual_remedies()
  entered.questions[1].remedy = Remedy { action: "Unlock it.", days: 0 }
  expect lines_on(each_report([entered]), "exits")
    == ["Rating: critical", "Action: Unlock it.", "Due: 2027-01-05"]
}

fn clean_records() -> List<Entry> {
  ["overtime", "exits"].flat_map(
    question => ["Sewing", "Cutting", "Boiler room"].map(name => Entry {
      question,
      source: :management_record,
      department: Text(name),
      shows: :compliance,
    })
  )
}

test "management's records of compliance leave an issue open, with its rating" {
  forms = [example().with_usual_remedies(), february(clean_records()).with_usual_remedies()]
  report = each_report(forms)
  expect report.contains("""
    Issues: 0 established, 0 suspected, 4 unsupported
    Not examined: 2 of 4
    Overall rating: critical
    Open issues: 2 (1 overdue)

    """)
  expect lines_on(report, "overtime") == [
    "Rating: no finding",
    "Progress: not rechecked, open since 2027-01-05",
    "Carried rating: high",
    "Action: Make overtime voluntary.",
    "Due: 2027-02-04",
  ]
  expect for_factory(forms).contains("""

    [exits] Are emergency exits unlocked?
      Finding: unsupported
      Rating: no finding
      Progress: not rechecked, open since 2027-01-05
      Carried rating: critical
      Action: Unlock the east door.
      Due: 2027-01-06, overdue

    [union]
    """)
}

fn all_put_right() -> Form {
  february(
    exits_seen(:compliance, "Cutting") + answers("overtime", :compliance, ["W01", "W09", "W15"])
  ).with_usual_remedies()
}

test "an issue that's rechecked is resolved" {
  report = each_report([example().with_usual_remedies(), all_put_right()])
  expect report.contains("Overall rating: no finding\nOpen issues: 0 (0 overdue)\n")
  expect lines_on(report, each("overtime", "exits")) == ["Rating: no finding", "Progress: resolved"]
  expect not report.contains("Missing:")
}

test "the inspector alone is told what a recheck lacked" {
  exhibit = "an observation or other document showing compliance in Cutting"
  (id, evidence, missing) = each(
    ("exits", exits_seen(:compliance, "Sewing"), exhibit),
    ("overtime", answers("overtime", :compliance, ["W01", "W02", "W15"]), "an answer from Cutting"),
    (
      "overtime",
      answers("overtime", :compliance, ["W01", "W01", "W09"]),
      "answers from at least 3 workers; an answer from Boiler room",
    ),
    (
      "overtime",
      [],
      "answers from at least 3 workers; an answer from Boiler room, Cutting, Sewing",
    ),
  )
  forms = [example().with_usual_remedies(), february(evidence).with_usual_remedies()]
  progress = "Progress: not rechecked, open since 2027-01-05"
  expect lines_on(each_report(forms), id).has(progress)
  expect for_inspector(forms).contains("  {progress}\n  Missing: {missing}\n  Carried rating: ")
  expect not for_factory(forms).contains("Missing") and not for_factory(forms).contains("Cutting")
}

fn little_put_right() -> Form {
  var entered = february(
    answers("overtime", :violation, ["W01"])
      + answers("overtime", :compliance, ["W02", "W09"])
      + exits_seen(:violation, "Sewing")
      + answers("union", :violation, ["W01", "W02", "W03"])
  ).with_usual_remedies()
  entered.questions[1].remedy = Remedy { action: "Unlock the east door.", days: 60 }
  entered
}

test "signs remain of one issue, another continues, and a third is new" {
  report = each_report([example().with_usual_remedies(), little_put_right()])
  expect report.contains("Open issues: 3 (1 overdue)\n") and not report.contains("Missing:")
  expect lines_on(report, "overtime")[..3] == [
    "Rating: follow up",
    "Progress: signs remain, open since 2027-01-05",
    "Carried rating: high",
  ]
  expect lines_on(report, "exits")[1..] == [
    "Progress: continuing, open since 2027-01-05",
    "Action: Unlock the east door.",
    "Due: 2027-01-06, overdue",
  ]
  expect lines_on(report, "union")[1..]
    == ["Progress: new", "Action: Treat members equally.", "Due: 2027-02-18"]
}

test "a resolved issue that comes back has recurred, and has a new due date" {
  report = each_report([
    example().with_usual_remedies(),
    all_put_right(),
    march(exits_seen(:violation, "Cutting")).with_usual_remedies(),
  ])
  expect lines_on(report, "exits")[1..]
    == ["Progress: recurred", "Action: Unlock the east door.", "Due: 2027-03-02"]
  expect lines_on(report, "overtime") == ["Rating: no finding"]
}

test "every department where a violation was seen since it opened has to be rechecked" {
  sewing = exits_seen(:compliance, "Sewing")
  (evidence, progress, summary) = each(
    (sewing, "not rechecked, open since 2027-01-05", "critical\nOpen issues: 3 (3 overdue)"),
    (sewing + exits_seen(:compliance, "Cutting"), "resolved", "high\nOpen issues: 2 (2 overdue)"),
  )
  report = each_report([
    example().with_usual_remedies(),
    little_put_right(),
    march(evidence).with_usual_remedies(),
  ])
  expect lines_on(report, "exits").has("Progress: {progress}")
  expect report.contains("Overall rating: {summary}\n")
}

test "a factory, a question and a department match across visits in any spelling" {
  var later = february(exits_seen(:compliance, "Cutting")).with_usual_remedies()
  later.factory = "LOTUS GARMENT CO"
  later.questions[1].id = "EXITS"
  later.departments[1].name = "cutting."
  expect lines_on(each_report([example().with_usual_remedies(), later]), "EXITS")
    .has("Progress: resolved")
}

test "a department that two visits spelled differently is missing once" {
  var later = february(exits_seen(:violation, "Cutting")).with_usual_remedies()
  later.departments[1].name = "CUTTING"
  expect for_inspector([example().with_usual_remedies(), later, march([]).with_usual_remedies()])
    .contains("showing compliance in Cutting\n")
}

test "an open issue stays in both reports when the latest form leaves it out" {
  forms = [example().with_usual_remedies(), Form { ..february([]), questions: [] }]
  summary = """
    Issues: 0 established, 0 suspected, 0 unsupported
    Overall rating: critical
    Open issues: 2 (1 overdue)

    """
  sections = """

    [overtime] Is overtime voluntary?
      Progress: not rechecked, open since 2027-01-05
      Missing: answers from at least 3 workers; an answer from Boiler room, Cutting, Sewing
      Carried rating: high
      Action: Make overtime voluntary.
      Due: 2027-02-04

    [exits] Are emergency exits unlocked?
      Progress: not rechecked, open since 2027-01-05
      Missing: an observation or other document showing compliance in Cutting
      Carried rating: critical
      Action: Unlock the east door.
      Due: 2027-01-06, overdue

    """
  expect for_inspector(forms).ends_with(summary + sections)

  told = sections.lines().filter(line => not line.contains("Missing:")).join("\n") + "\n"
  expect for_factory(forms).ends_with(summary + told)
}

fn three_report_overtime() -> List<Entry> { answers("overtime", :violation, ["W01", "W02", "W03"]) }

// This finds overtime isolated, as it asks only in Sewing, and it resolves exits.
fn short_visit() -> Form {
  february(three_report_overtime() + exits_seen(:compliance, "Cutting"))
}

// Overtime was high in January, and is now found to be isolated.
fn Reader.milder_overtime(self) -> Text {
  (finding, rating) = match self {
    :inspector => ("established, isolated", "medium")
    :factory => ("established", "at least medium")
  }

  """
    [overtime] Is overtime voluntary?
      Finding: {finding}
      Rating: {rating}
      Progress: continuing, open since 2027-01-05
      Carried rating: high

    """
}

fn admission() -> Form {
  record = Entry {
    question: "overtime",
    source: :management_record,
    department: "Sewing",
    shows: :violation,
  }

  var entered = february([record] + exits_seen(:compliance, "Cutting"))
  entered.standard.established.admission_suffices = true
  entered
}

test "neither a short visit nor management's admission reads as an improvement" {
  reader = each(Reader.all)
  forms = [example(), each(short_visit(), admission())]
  report = reader.report(if each(true, false) { copy forms } else { forms.reversed() })
  expect report.contains("Overall rating: high\nOpen issues: 1 (0 overdue)\n")
  expect report.contains(reader.milder_overtime())
}

test "an earlier rating that was equal or milder isn't carried" {
  first = example()
  again = february(first.evidence)
  continuing = "Progress: continuing, open since 2027-01-05"
  report = each_report([first, again])
  expect lines_on(report, "overtime") == ["Rating: high", continuing]
  expect lines_on(report, "exits") == ["Rating: critical", continuing]
  expect lines_on(each_report([january(three_report_overtime()), again]), "overtime")
    == ["Rating: high", continuing]
}

test "an issue that recurs carries nothing from before" {
  (reader, rating) = each((Reader.inspector, "medium"), (Reader.factory, "at least medium"))
  report = reader.report([
    example(),
    short_visit(),
    march(answers("overtime", :compliance, ["W01", "W09", "W15"])),
    visit_on(4, 1, three_report_overtime()),
  ])
  expect lines_on(report, "overtime") == ["Rating: {rating}", "Progress: recurred"]
  expect report.contains("Overall rating: {rating}\n")
}

test "lowering a question's severity doesn't shed its rating" {
  var later = february(exits_seen(:violation, "Cutting"))
  later.questions[1].severity = :minor
  later.questions[1].remedy = Remedy { action: "Unlock the east door.", days: 1 }
  (reader, rating) = each((Reader.inspector, "low"), (Reader.factory, "at least low"))
  report = reader.report([example(), later])
  expect report.contains("Overall rating: critical\n")
  expect lines_on(report, "exits") == [
    "Rating: {rating}",
    "Progress: continuing, open since 2027-01-05",
    "Carried rating: critical",
    "Action: Unlock the east door.",
    "Due: 2027-02-05",
  ]
}

test "an issue that isn't established now carries its worst rating, and not its last" {
  (latest, progress) = each(
    (march([]), "not rechecked"),
    (Form { ..march([]), questions: [] }, "not rechecked"),
    (march(answers("overtime", :violation, ["W01"])), "signs remain"),
  )
  report = each_report([example(), short_visit(), latest])
  expect report.contains("Overall rating: high\n")
  expect lines_on(report, "overtime").last_items(2)
    == ["Progress: {progress}, open since 2027-01-05", "Carried rating: high"]
}

fn titles(report: Str) -> List<Text> {
  report.lines().filter(line => line.starts_with("[")).map(line => Text(line))
}

test "unlisted issues come last, in the order that they opened, with their last id and wording" {
  var second = february(
    answers("overtime", :compliance, ["W01", "W09", "W15"])
      + answers("union", :violation, ["W01", "W02", "W03"])
      + answers("age", :violation, ["W01", "W02", "W03"])
  ).with_usual_remedies()
  second.questions.reverse()
  second.questions[2] = form.Question { id: "EXITS", text: "Can all get out?", severity: :minor }

  var third = march([]).with_usual_remedies()
  third.questions = [form.Question { id: "heat", text: "Is it cool?", severity: :minor }]
  expect titles(each_report([example().with_usual_remedies(), second, third])) == [
    "[heat] Is it cool?",
    "[EXITS] Can all get out?",
    "[age] Are all workers of legal age?",
    "[union] Are union members treated equally?",
  ]
}

fn january_with_sok_dara() -> Form {
  var entered = example().with_usual_remedies()
  entered.departments[0].interviewees.push("Sok Dara")
  entered
}

test "a later question can't name an earlier visit's interviewee" {
  var later = february([]).with_usual_remedies()
  later.questions[3].text = "Was Sok Dara paid?"
  forms = [january_with_sok_dara(), later]
  expect for_factory(forms) fails NamesInterviewee { worker: "Sok Dara", .. }
  expect for_inspector(forms).contains("Was Sok Dara paid?")
}

test "an action that names an interviewee stops the factory's version only if it's printed" {
  var entered = january_with_sok_dara()
  at = each(0, 2)  // Overtime is established, and union is only suspected.
  entered.questions[at].remedy = Remedy { action: "Repay Sok Dara.", days: 30 }
  expect for_inspector([entered]).contains("Repay Sok Dara.") == (at == 0)
  if at == 0 {
    expect for_factory([entered]) fails NamesInterviewee { worker: "Sok Dara", .. }
  } else {
    expect for_factory([entered]) == for_factory([example().with_usual_remedies()])
  }
}

test "an unlisted issue's id, wording and action can't name a later visit's interviewee" {
  var later = Form { ..february([]), questions: [] }
  worker = each("Exits", "Emergency", "East")
  later.departments[0].interviewees.push(worker)
  var first = example().with_usual_remedies()
  first.questions[1].text = "Is the emergency door unlocked?"
  expect for_factory([first, later]) fails NamesInterviewee { worker, .. }
}

test "an action can't forge a line" {
  var entered = example().with_usual_remedies()
  entered.questions[1].remedy = Remedy { action: "Unlock it.\n  Due: never\u{1b}", days: 1 }
  expect lines_on(each_report([entered]), "exits")[1..]
    == ["Action: Unlock it. Due: never\u{fffd}", "Due: 2027-01-06"]
}

test "neither a carried rating nor a recheck shows whether a department's only worker spoke" {
  (spoke, kept_quiet) = (boiler_room_spoke(), boiler_room_kept_quiet())
  var later = in_february(Form { ..spoke, evidence: [] })
  expect lines_on(for_inspector([spoke, later]), "pay").has("Carried rating: high")

  told = for_factory([spoke, later])
  expect told.contains("Overall rating: at least medium\n")
  expect told.ends_with("  Carried rating: at least medium\n  No evidence was entered.\n")
  expect told == for_factory([kept_quiet, later])

  later.evidence = answers("pay", :compliance, ["W05", "W06", "W07"])
  expect for_factory([spoke, later]).contains("Progress: not rechecked")
  expect for_factory([spoke, later]) == for_factory([kept_quiet, later])

  later.evidence += answers("pay", :compliance, ["W11"])
  expect lines_on(each_report([each(spoke, kept_quiet), later]), "pay").has("Progress: resolved")
}

fn in_february(entered: Form) -> Form { Form { ..entered, date: february([]).date } }

test "a fall in the inspector's rating doesn't show the factory who spoke" {
  later = in_february(boiler_room_kept_quiet())
  expect lines_on(for_inspector([boiler_room_spoke(), later]), "pay").has("Carried rating: high")
  expect not for_inspector([boiler_room_kept_quiet(), later]).contains("Carried")

  told = for_factory([
    each(boiler_room_spoke(), boiler_room_kept_quiet()),
    in_february(each(boiler_room_spoke(), boiler_room_kept_quiet())),
  ])
  expect told.contains("Overall rating: at least medium\n") and not told.contains("Carried")
  expect told == for_factory([boiler_room_kept_quiet(), later])
}

test "the factory carries 'at least medium' past 'medium', since it may stand for 'high'" {
  var later = in_february(survey(with_boiler, [1, 2, 3, 4, 5, 6]))
  later.questions[0].severity = :minor
  (first, overall) = each((boiler_room_spoke(), "high"), (boiler_room_kept_quiet(), "medium"))
  expect for_inspector([first, later]).contains("Overall rating: {overall}\n")

  told = for_factory([first, later])
  expect told.contains("Overall rating: at least medium\n")
  expect lines_on(told, "pay") == [
    "Rating: medium",
    "Progress: continuing, open since 2027-01-05",
    "Carried rating: at least medium",
  ]
}

// January orders the east door unlocked. February finds it open, but another one locked.
fn two_doors(second_action: Str) -> List<Form> {
  later = february(exits_seen(:compliance, "Cutting") + exits_seen(:violation, "Sewing"))
  [
    example().with_remedy("exits", Remedy { action: "Unlock the east door.", days: 1 }),
    later.with_remedy("exits", Remedy { action: second_action, days: 1 }),
  ]
}

test "a later visit's action is printed after the first, and each is overdue by itself" {
  report = each_report(two_doors("Unchain the north door."))
  expect report.contains("Open issues: 2 (1 overdue)\n")
  expect lines_on(report, "exits")[1..] == [
    "Progress: continuing, open since 2027-01-05",
    "Action: Unlock the east door.",
    "Due: 2027-01-06, overdue",
    "Action: Unchain the north door.",
    "Due: 2027-02-05",
  ]
}

test "an unlisted issue keeps all its actions, and counts as overdue once" {
  unlisting = Form { ..march([]), questions: [] }
  report = each_report(two_doors("Unchain the north door.") + [unlisting])
  expect report.contains("Open issues: 2 (1 overdue)\n")
  expect lines_on(report, "exits").last_items(4) == [
    "Action: Unlock the east door.",
    "Due: 2027-01-06, overdue",
    "Action: Unchain the north door.",
    "Due: 2027-02-05, overdue",
  ]
}

test "a later action that names an interviewee stops the factory's version" {
  expect for_factory(two_doors("Repay W01.")) fails NamesInterviewee { worker: "W01", .. }
  expect for_inspector(two_doors("Repay W01.")).contains("  Action: Repay W01.\n")
}

// January allows 180 days on overtime, and February has this remedy for it.
fn overtime_twice(remedy: Remedy, evidence: List<Entry>) -> List<Form> {
  first = Remedy { action: "Make overtime voluntary.", days: 180 }
  [example().with_remedy("overtime", first), february(evidence).with_remedy("overtime", remedy)]
}

test "actions that print the same appear once, with their earliest date" {
  action = each("Make overtime voluntary.", " Make  overtime\nvoluntary. ")
  (days, due) = each((0, "2027-02-04"), (365, "2027-07-04"))
  report = each_report(overtime_twice(Remedy { action, days }, example().evidence))
  expect lines_on(report, "overtime")[2..] == ["Action: Make overtime voluntary.", "Due: {due}"]
}

test "actions are in the order first given, and any one of them makes the issue overdue" {
  forms = overtime_twice(Remedy { action: "Post the rota.", days: 0 }, example().evidence)
  report = each_report(forms + [march([])])
  expect report.contains("Open issues: 2 (1 overdue)\n")
  expect lines_on(report, "overtime")[3..] == [
    "Action: Make overtime voluntary.",
    "Due: 2027-07-04",
    "Action: Post the rota.",
    "Due: 2027-02-04, overdue",
  ]
}

test "a visit that only suspects an open issue orders nothing, then or later" {
  rota = Remedy { action: "Post the rota.", days: 0 }
  forms = overtime_twice(rota, answers("overtime", :violation, ["W01"]))
  report = each_report(if each(true, false) { forms + [march([])] } else { forms })
  expect lines_on(report, "overtime")[3..]
    == ["Action: Make overtime voluntary.", "Due: 2027-07-04"]
}

// A visit finds the exit in Cutting locked or open, hears of it, doesn't look, or doesn't list it.
type Exit = locked | open | rumored | unseen | unlisted
type Door = east | north
type Grace = Int where 0 <= it <= 5
data Call { exit: Exit, door: Door, days: Grace }
type Calls = List<Call> where 2 <= it.size <= 6

fn Call.form(self, day: time.Day) -> Form {
  evidence = match @exit {
    :locked => exits_seen(:violation, "Cutting")
    :open => exits_seen(:compliance, "Cutting")
    :rumored => answers("exits", :violation, ["W01"])
    :unseen => []
    :unlisted => return Form { ..visit_on(1, day, []), questions: [] }
  }

  visit_on(1, day, evidence).with_remedy("exits", Remedy { action: "Unlock {@door}.", days: @days })
}

test "every order is in both reports until its issue is resolved, and is never put off" (
  calls: Calls,
  reader: Reader,
) {
  forms = List.filled_by(calls.size, n => calls[n].form(n + 1))
  for n, call in calls {
    if call.exit != :locked { continue }

    deadline = time.Date { year: 2027, month: 1, day: n + 1 + call.days }
    for latest in n..calls.size {
      if calls[latest].exit == :open { break }

      lines = lines_on(reader.report(forms[..=latest]), "exits")
      at = lines.find("Action: Unlock {call.door}.") else panic("the order was lost")
      expect lines[at + 1].trim_suffix(", overdue") <= "Due: {deadline}"
    }
  }
}

// Two workers in Cutting and the boiler room's one report overtime. In February these deny it.
fn overtime_denied_by(workers: [Str]) -> List<Form> {
  [
    january(answers("overtime", :violation, ["W09", "W10", "W15"])),
    february(answers("overtime", :compliance, workers)),
  ]
}

test "workers in a department that never had an issue can't resolve it" {
  forms = overtime_denied_by(["W01", "W02", "W03"])
  progress = "Progress: not rechecked, open since 2027-01-05"
  expect lines_on(each_report(forms), "overtime").has(progress)
  expect for_inspector(forms)
    .contains("  Missing: an answer from Boiler room, Cutting\n  Carried rating: high\n")
  expect lines_on(for_factory(forms), "overtime").has("Carried rating: at least medium")
}

test "an answer from each department resolves it, but only if there are enough in all" {
  report = each_report(overtime_denied_by(["W01", "W09", "W15"]))
  expect lines_on(report, "overtime").has("Progress: resolved")
  expect report.contains("Overall rating: no finding\n")

  too_few = overtime_denied_by(["W09", "W15"])
  expect lines_on(each_report(too_few), "overtime")
    .has("Progress: not rechecked, open since 2027-01-05")
  expect for_inspector(too_few).contains("  Missing: answers from at least 3 workers\n")
}

test "a department's only worker has to be asked again, whatever she said" {
  var kept_quiet = example()
  for edit entry in kept_quiet.evidence {
    if entry.source == :interview("W15") { entry.shows = :compliance }
  }

  later = february(answers("overtime", :compliance, ["W01", "W02", "W09"]))
  forms = [each(example(), kept_quiet), later]
  expect lines_on(each_report(forms), "overtime")[1..]
    == ["Progress: not rechecked, open since 2027-01-05", "Carried rating: high"]
  expect for_inspector(forms).contains("  Missing: an answer from Boiler room\n")
  expect for_factory(forms) == for_factory([kept_quiet, later])
}

// After January's locked exit in Cutting, February's one sign is too little to establish it.
fn exits_suspected(source: Source, department: Text, then_seen: List<Entry>) -> List<Form> {
  var second = february([Entry { question: "exits", source, department, shows: :violation }])
  second.questions[1].standard = none
  [example(), second, march(then_seen)]
}

test "a violation that was seen or documented has to be rechecked, even if only suspected" {
  source = each(Source.observation, :management_record, :other_document)
  cutting = exits_seen(:compliance, "Cutting")
  forms = exits_suspected(source, "Sewing", cutting)
  expect lines_on(each_report(forms), "exits")[1..]
    == ["Progress: not rechecked, open since 2027-01-05", "Carried rating: critical"]
  expect for_inspector(forms)
    .contains("  Missing: an observation or other document showing compliance in Sewing\n")

  both = exits_suspected(source, "Sewing", cutting + exits_seen(:compliance, "Sewing"))
  expect lines_on(each_report(both), "exits").has("Progress: resolved")
}

test "an interview at a visit that only suspects the issue adds nothing to recheck" {
  forms = exits_suspected(:interview("W01"), "Sewing", exits_seen(:compliance, "Cutting"))
  expect lines_on(each_report(forms), "exits").has("Progress: resolved")
}

test "both reports say which questions nobody looked into, and how many" {
  var entered = example()
  entered.evidence.retain(entry => entry.question != "age")
  report = each_report([entered])
  expect report.contains("1 unsupported\nNot examined: 1 of 4\nOverall rating: critical\n")
  expect report.count("No evidence was entered.") == 1
  expect report.ends_with("""
    [age] Are all workers of legal age?
      Finding: unsupported
      Rating: no finding
      No evidence was entered.

    """)
}

test "a form with no evidence doesn't read as a clean inspection" {
  expect each_report([january([])]).contains("""
    Issues: 0 established, 0 suspected, 4 unsupported
    Not examined: 4 of 4
    Overall rating: no finding

    [overtime]
    """)
}

test "an open issue with no evidence says so last, but only if the latest form lists it" {
  later = february([])
  report = each_report([example(), later])
  expect report.contains("Not examined: 4 of 4\n")
  expect report.contains("  Carried rating: critical\n  No evidence was entered.\n\n[union]")

  unlisting = each_report([example(), Form { ..later, questions: [] }])
  expect not unlisting.contains("Not examined:") and not unlisting.contains("No evidence")
}

// January has the first remedy for exits. February finds the same door locked, and has the second.
fn locked_twice(first: Remedy, second: Remedy) -> List<Form> {
  [
    example().with_remedy("exits", first),
    february(exits_seen(:violation, "Cutting")).with_remedy("exits", second),
  ]
}

test "actions that differ by a capital letter are both printed" {
  forms = locked_twice(
    Remedy { action: "Unlock the east door.", days: 1 },
    Remedy { action: "unlock the east door.", days: 1 },
  )
  expect lines_on(each_report(forms), "exits")[2..] == [
    "Action: Unlock the east door.",
    "Due: 2027-01-06, overdue",
    "Action: unlock the east door.",
    "Due: 2027-02-05",
  ]
}

test "actions that differ only in a control character appear once" {
  forms = locked_twice(
    Remedy { action: "Unlock it.\u{1b}", days: 60 },
    Remedy { action: "Unlock it.\u{7}", days: 1 },
  )
  expect lines_on(each_report(forms), "exits")[2..]
    == ["Action: Unlock it.\u{fffd}", "Due: 2027-02-05"]
}

test "an action that names an interviewee stops the factory's version until it's resolved" {
  first = example().with_remedy("exits", Remedy { action: "Repay W01.", days: 1 })
  expect for_factory([first, february([])]) fails NamesInterviewee { worker: "W01", .. }

  second = february(exits_seen(:compliance, "Cutting"))
  expect lines_on(each_report([first, second]), "exits")[1..] == ["Progress: resolved"]

  locked = march(exits_seen(:violation, "Cutting"))
  third = locked.with_remedy("exits", Remedy { action: "Unlock it.", days: 1 })
  expect lines_on(each_report([first, second, third]), "exits")[1..]
    == ["Progress: recurred", "Action: Unlock it.", "Due: 2027-03-02"]
}

test "a department that was renamed has to be rechecked under its old name" {
  var later = february(exits_seen(:compliance, "Cutting room"))
  later.departments[1].name = "Cutting room"
  expect lines_on(each_report([example(), later]), "exits")
    .has("Progress: not rechecked, open since 2027-01-05")
  expect for_inspector([example(), later])
    .contains("  Missing: an observation or other document showing compliance in Cutting\n")

  later.departments.push(form.Department { name: "Cutting" })
  later.evidence += exits_seen(:compliance, "Cutting")
  expect lines_on(each_report([example(), later]), "exits").has("Progress: resolved")
}

test "a department that lacks both an observation and an answer is in both lists" {
  evidence = exits_seen(:violation, "Cutting") + answers("exits", :compliance, ["W09"])
  expect for_inspector([january(evidence), february([])]).contains(
    "  Missing: an observation or other document showing compliance in Cutting; "
      + "answers from at least 1 worker; an answer from Cutting\n"
  )
}

test "the factory's carried rating goes by the minimum of the visit that gave it" {
  evidence = answers("overtime", :violation, ["W01", "W02", "W03", "W09", "W10", "W11"])
    + answers("overtime", :compliance, ["W04", "W05", "W06", "W07", "W08", "W12", "W13", "W14"])
  var first = january(evidence), later = february([])
  (then, now, carried) = each((3, 4, "high"), (4, 3, "at least medium"))
  first.minimum_group = then
  later.minimum_group = now
  expect lines_on(for_inspector([first, later]), "overtime").has("Carried rating: high")

  told = for_factory([first, later])
  expect lines_on(told, "overtime").has("Carried rating: {carried}")
  expect told.starts_with("FACTORY REPORT\nWorkers are counted only where at least {now} reported")
}

test "signs at two visits don't add up to establish an issue" {
  seen = Entry { question: "age", source: :observation, department: "Sewing", shows: :violation }
  documented = Entry { ..seen, source: :other_document }
  report = each_report([january([seen]), february([documented])])
  expect report.contains("legal age?\n  Finding: suspected")
  expect lines_on(report, "age") == ["Rating: follow up"]
  expect report.contains("Open issues: 0 (0 overdue)\n")
}
