// The tests in this folder follow the example's violations through later visits, in both reports.
// Each file has one rule's tests. These helpers build the visits, and read the reports.
import time
import ../evidence { Stance }
import ../factory_report { FactoryReport }
import ../form { Entry, Form }
import ../history { History }
import ../inspector_report
import ../remedy { Remedy }

const example_file: [u8] = embed "../../examples/lotus.json"

// This is January's visit, with its own evidence. None of its questions has a remedy.
pub fn example() -> Form { Form.parse(example_file) }

// The example, on that day of 2027 and with only this evidence.
pub fn visit_on(month: time.Month, day: time.Day, evidence: List<Entry>) -> Form {
  Form { ..example(), date: time.Date { year: 2027, month, day }, evidence }
}

pub fn january(evidence: List<Entry>) -> Form { visit_on(1, 5, evidence) }
pub fn february(evidence: List<Entry>) -> Form { visit_on(2, 4, evidence) }
pub fn march(evidence: List<Entry>) -> Form { visit_on(3, 1, evidence) }

// Moves any other form to February.
pub fn in_february(entered: Form) -> Form { Form { ..entered, date: february([]).date } }

pub fn with_remedy(take entered: Form, id: Str, remedy: Remedy) -> Form {
  edit question = entered.questions.first_where(listed => listed.id == id) else panic("not listed")
  question.remedy = remedy
  entered
}

pub fn with_usual_remedies(take entered: Form) -> Form {
  entered.questions[0].remedy = Remedy { action: "Make overtime voluntary.", days: 30 }
  entered.questions[1].remedy = Remedy { action: "Unlock the east door.", days: 1 }
  entered.questions[2].remedy = Remedy { action: "Treat members equally.", days: 14 }
  entered
}

pub fn answers(question: Str, shows: Stance, workers: [Str]) -> List<Entry> {
  workers.map(worker => Entry { question, source: :interview(worker), shows })
}

pub fn exits_seen(shows: Stance, department: Str) -> List<Entry> {
  [Entry { question: "exits", source: :observation, department: Text(department), shows }]
}

// This February hears a little of overtime, finds an exit locked in Sewing, and establishes union.
pub fn little_put_right() -> Form {
  var entered = with_usual_remedies(
    february(
      answers("overtime", :violation, ["W01"])
        + answers("overtime", :compliance, ["W02", "W09"])
        + exits_seen(:violation, "Sewing")
        + answers("union", :violation, ["W01", "W02", "W03"])
    )
  )
  entered.questions[1].remedy = Remedy { action: "Unlock the east door.", days: 60 }
  entered
}

// January orders the east door unlocked. February finds it open, but another one locked.
pub fn two_doors(second_action: Str) -> List<Form> {
  later = february(exits_seen(:compliance, "Cutting") + exits_seen(:violation, "Sewing"))
  [
    with_remedy(example(), "exits", Remedy { action: "Unlock the east door.", days: 1 }),
    with_remedy(later, "exits", Remedy { action: second_action, days: 1 }),
  ]
}

pub fn for_inspector(forms: [Form]) -> Text { inspector_report.render_history(History.of(forms)) }
pub fn for_factory(forms: [Form]) -> Text { FactoryReport.of_history(History.of(forms)).render() }

pub type Reader = inspector | factory

pub fn Reader.report(self, forms: [Form]) -> Text {
  if self == :inspector { for_inspector(forms) } else { for_factory(forms) }
}

// Runs the test for each report, and with the forms in each order.
pub fn each_report(forms: [Form]) -> Text {
  each(Reader.all).report(if each(true, false) { copy forms } else { forms.reversed() })
}

// Returns the lines from an issue's rating to its due date, which both reports have.
pub fn lines_on(report: Str, id: Str) -> List<Text> {
  section = report.split_text("\n\n").first_where(part => part.starts_with("[{id}] "))
    else panic("no such issue")
  labels = ["Rating", "Progress", "Carried rating", "Action", "Due"]
  section.lines()
    .filter(line => labels.any(label => line.starts_with("  {label}: ")))
    .map(line => Text(line.trim()))
}
