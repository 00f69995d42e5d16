// Tries the whole library on generated inspections.
import ./evidence { Evidence, Source, Stance }
import ./factory_report { FactoryReport }
import ./form { Form }
import ./inspection { Inspection }
import ./inspector_report
import ./samples { denies, form_with, interviews, reports }
import ./verdict { EstablishedWhen, Percent, Scope, Standard, Status, WidespreadWhen }

const departments: List<Text> = ["Cutting", "Sewing", "Boiler"]

type Worker = Int where 0 <= it < 9
type Few = Int where 1 <= it <= 3
type Origin = worker | inspector | management | outsider

// Worker n is in department n % 3. For other origins, `worker` only chooses the department.
data Fact { origin: Origin, worker: Worker, shows: Stance }

fn Fact.evidence(self, prefix: Str, note: Str) -> Evidence {
  source: Source = match @origin {
    :worker => :interview("{prefix}{@worker}")
    :inspector => :observation
    :management => :management_record
    :outsider => :other_document
  }

  Evidence { source, department: departments[@worker % 3], shows: @shows, note }
}

data Bar { workers: Few, percent: Percent, spread: Few }

fn workers_reach(facts: [Fact], bar: Bar) -> Bool {
  var asked = 0, reporting = 0
  for worker in 0..9 {
    said = facts.filter(fact => fact.origin == :worker and fact.worker == worker)
    if not said.is_empty() { asked += 1 }
    if said.any(fact => fact.shows == :violation) { reporting += 1 }
  }

  reporting >= bar.workers and reporting * 100 / asked >= bar.percent
}

fn model(facts: [Fact], established: Bar, widespread: Bar) -> (Status, Scope?) {
  signs = facts.filter(fact => fact.shows == :violation)
  if signs.is_empty() { return (:unsupported, none) }

  kinds =
    signs.group_by(fact => if fact.origin == :outsider { Origin.management } else { fact.origin })
  places = signs.group_by(fact => fact.worker % 3)
  is_established = workers_reach(facts, established) or kinds.size >= established.spread
  is_widespread = workers_reach(facts, widespread) or places.size >= widespread.spread
  scope: Scope = if is_widespread { :widespread } else { :isolated }
  (if is_established { :established } else { :suspected }, scope)
}

test "verdicts match a plain model" (facts: List<Fact>, established: Bar, widespread: Bar) {
  standard = Standard {
    established: EstablishedWhen {
      workers: established.workers,
      percent: established.percent,
      source_kinds: established.spread,
    },
    widespread: WidespreadWhen {
      workers: widespread.workers,
      percent: widespread.percent,
      departments: widespread.spread,
    },
  }

  entered = Form { ..form_with(facts.map(fact => fact.evidence("W", ""))), standard }
  inspected = Inspection.of(entered)
  found = inspected.issues[0].verdict()
  expect (found.status, found.scope) == model(facts, established, widespread)
  expect FactoryReport.of(inspected).findings[0].verdict.status == found.status
}

fn factory_text(items: [Evidence]) -> Text {
  FactoryReport.of(Inspection.of(form_with(items))).render()
}

test "identifiers, notes, repeats and order leave no trace in the factory's report" (
  facts: List<Fact>,
  note: Text,
  is_large: Bool,
) {
  // Generated evidence alone is seldom enough for a breakdown.
  crowd = departments.flat_map(name => if is_large { interviews(3, 3, name) } else { [] })
  plain = crowd + facts.map(fact => fact.evidence("W", ""))
  disguised = crowd + facts.map(fact => fact.evidence("Sokha", note))
  expect factory_text(disguised.reversed() + disguised) == factory_text(plain)
}

// Between them, these can start a line, clear the screen and show "10W" as "W01".
test "no entered text can add a line to a report, or control how it's shown" {
  control = each("\n", "\r", "\u{85}", "\u{2028}", "\u{1b}", "\u{202e}")
  both_answers = [reports("Z{control}1"), denies("Z{control}1")]
  var entered = form_with(both_answers + interviews(3, 3) + interviews(3, 3, "Cutting"))
  entered.factory = "Lo{control}tus"
  entered.departments[0].name = "Cut{control}ting"
  entered.questions[0].id = "pay{control}1"
  entered.questions[0].text = "Is overtime{control}paid?"
  for edit entry in entered.evidence {
    entry.question = entered.questions[0].id
    entry.department = none
    entry.note = "Un{control}paid."
  }

  inspected = Inspection.of(entered)
  for report in [inspector_report.render(inspected), FactoryReport.of(inspected).render()] {
    expect report.contains("Cut ting") or report.contains("Cut\u{fffd}ting")
    expect ["Z", "Lo", "Cut", "pay", "overtime", "Un"].all(
      word => not report.contains(word + control)
    )
  }
}
