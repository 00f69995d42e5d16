// On one drawn visit, nothing that points to a worker leaves a trace in the factory's version.
import ./drawn { Crowd, Minimum, Rules, Seat, Topic, Worker, everywhere, form_for }
import ./factory_report { FactoryReport }
import ./form { Form }
import ./inspection { Inspection }
import ./samples { rows_in }

fn factory_text(entered: Form) -> Text { FactoryReport.of(Inspection.of(entered)).render() }

// Renames each worker, adds the note to each entry, and enters everything twice in another order.
fn disguised(take entered: Form, note: Str) -> Form {
  for edit department in entered.departments {
    department.interviewees = department.interviewees.reversed().map(id => "Sokha {id}")
  }

  for edit entry in entered.evidence {
    if entry.source is :interview(id) { entry.source = :interview("Sokha {id}") }
    entry.note = note
  }

  entered.evidence = entered.evidence.reversed() + entered.evidence
  entered
}

test "identifiers, notes, repeats and order leave no trace in the factory's report" (
  topic: Topic,
  rules: Rules,
  minimum: Minimum,
  note: Text,
  is_large: Bool,
) {
  // Drawn crowds seldom let every row be shown, and these nearly always do.
  large = Topic { ..topic, crowds: [Crowd { reporting: 3, denying: 5 }; 4] }
  plain = form_for([if is_large { large } else { topic }], rules, minimum, 0)
  expect factory_text(disguised(plain, note)) == factory_text(plain)
}

// This compares all that the library hands out, and so also what a later change adds to it.
test "swapping two workers' answers changes nothing for the factory, unless it changes the rows" (
  topic: Topic,
  rules: Rules,
  minimum: Minimum,
  seat: Seat,
) {
  before = FactoryReport.of(Inspection.of(form_for([topic], rules, minimum, 0)))
  for fact in topic.all_facts().filter(fact => fact.origin == :worker).first_items(3) {
    for place in everywhere {
      swapped =
        topic.swapping(Worker { place: fact.place, seat: fact.seat }, Worker { place, seat })
      after = FactoryReport.of(Inspection.of(form_for([swapped], rules, minimum, 0)))
      if rows_in(after.render()) == rows_in(before.render()) { expect after == before }
    }
  }
}
