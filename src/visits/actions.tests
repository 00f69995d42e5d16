// The actions that are ordered, and their due dates.
import time
import ../form { Entry, Form }
import ../remedy { Remedy }
import ./helpers {
  Reader, answers, each_report, example, exits_seen, february, lines_on, march, two_doors, visit_on,
  with_remedy, with_usual_remedies,
}

// January allows 180 days on overtime, and February has this remedy for it.
fn overtime_twice(remedy: Remedy, evidence: List<Entry>) -> List<Form> {
  first = Remedy { action: "Make overtime voluntary.", days: 180 }
  [with_remedy(example(), "overtime", first), with_remedy(february(evidence), "overtime", remedy)]
}

// A visit finds the exit in Cutting locked or open, hears of it, doesn't look, or doesn't list it.
type Exit = locked | open | rumored | unseen | unlisted
type Door = east | north
type Grace = Int where 0 <= it <= 5
data Call { exit: Exit, door: Door, days: Grace }
type Calls = List<Call> where 2 <= it.size <= 6

fn Call.form(self, day: time.Day) -> Form {
  evidence = match @exit {
    :locked => exits_seen(:violation, "Cutting")
    :open => exits_seen(:compliance, "Cutting")
    :rumored => answers("exits", :violation, ["W01"])
    :unseen => []
    :unlisted => return Form { ..visit_on(1, day, []), questions: [] }
  }

  with_remedy(visit_on(1, day, evidence), "exits", Remedy {
    action: "Unlock {@door}.",
    days: @days,
  })
}

// January has the first remedy for exits. February finds the same door locked, and has the second.
fn locked_twice(first: Remedy, second: Remedy) -> List<Form> {
  [
    with_remedy(example(), "exits", first),
    with_remedy(february(exits_seen(:violation, "Cutting")), "exits", second),
  ]
}

test "with one form, an established issue gains its action and due date, and nothing else changes" {
  reader = each(Reader.all)
  overtime = "  Rating: high\n  Action: Make overtime voluntary.\n  Due: 2027-02-04\n"
  exits = "  Rating: critical\n  Action: Unlock the east door.\n  Due: 2027-01-06\n"
  before = reader.report([example()])
  expect not before.contains("Progress:") and not before.contains("Open issues:")
  expect reader.report([with_usual_remedies(example())])
    == before.replace("  Rating: high\n", overtime).replace("  Rating: critical\n", exits)
}

test "a remedy of 0 days is due at the visit, and isn't overdue yet" {
  var entered = with_usual_remedies(example())
  entered.questions[1].remedy = Remedy { action: "Unlock it.", days: 0 }
  expect lines_on(each_report([entered]), "exits")
    == ["Rating: critical", "Action: Unlock it.", "Due: 2027-01-05"]
}

test "an action can't forge a line" {
  var entered = with_usual_remedies(example())
  entered.questions[1].remedy = Remedy { action: "Unlock it.\n  Due: never\u{1b}", days: 1 }
  expect lines_on(each_report([entered]), "exits")[1..]
    == ["Action: Unlock it. Due: never\u{fffd}", "Due: 2027-01-06"]
}

test "a later visit's action is printed after the first, and each is overdue by itself" {
  report = each_report(two_doors("Unchain the north door."))
  expect report.contains("Open issues: 2 (1 overdue)\n")
  expect lines_on(report, "exits")[1..] == [
    "Progress: continuing, open since 2027-01-05",
    "Action: Unlock the east door.",
    "Due: 2027-01-06, overdue",
    "Action: Unchain the north door.",
    "Due: 2027-02-05",
  ]
}

test "actions are in the order first given, and any one of them makes the issue overdue" {
  forms = overtime_twice(Remedy { action: "Post the rota.", days: 0 }, example().evidence)
  report = each_report(forms + [march([])])
  expect report.contains("Open issues: 2 (1 overdue)\n")
  expect lines_on(report, "overtime")[3..] == [
    "Action: Make overtime voluntary.",
    "Due: 2027-07-04",
    "Action: Post the rota.",
    "Due: 2027-02-04, overdue",
  ]
}

test "actions that print the same appear once, with their earliest date" {
  action = each("Make overtime voluntary.", " Make  overtime\nvoluntary. ")
  (days, due) = each((0, "2027-02-04"), (365, "2027-07-04"))
  report = each_report(overtime_twice(Remedy { action, days }, example().evidence))
  expect lines_on(report, "overtime")[2..] == ["Action: Make overtime voluntary.", "Due: {due}"]
}

test "actions that differ by a capital letter are both printed" {
  forms = locked_twice(
    Remedy { action: "Unlock the east door.", days: 1 },
    Remedy { action: "unlock the east door.", days: 1 },
  )
  expect lines_on(each_report(forms), "exits")[2..] == [
    "Action: Unlock the east door.",
    "Due: 2027-01-06, overdue",
    "Action: unlock the east door.",
    "Due: 2027-02-05",
  ]
}

test "actions that differ only in a control character appear once" {
  forms = locked_twice(
    Remedy { action: "Unlock it.\u{1b}", days: 60 },
    Remedy { action: "Unlock it.\u{7}", days: 1 },
  )
  expect lines_on(each_report(forms), "exits")[2..]
    == ["Action: Unlock it.\u{fffd}", "Due: 2027-02-05"]
}

test "a visit that only suspects an open issue orders nothing, then or later" {
  rota = Remedy { action: "Post the rota.", days: 0 }
  forms = overtime_twice(rota, answers("overtime", :violation, ["W01"]))
  report = each_report(if each(true, false) { forms + [march([])] } else { forms })
  expect lines_on(report, "overtime")[3..]
    == ["Action: Make overtime voluntary.", "Due: 2027-07-04"]
}

test "an unlisted issue keeps all its actions, and counts as overdue once" {
  unlisting = Form { ..march([]), questions: [] }
  report = each_report(two_doors("Unchain the north door.") + [unlisting])
  expect report.contains("Open issues: 2 (1 overdue)\n")
  expect lines_on(report, "exits").last_items(4) == [
    "Action: Unlock the east door.",
    "Due: 2027-01-06, overdue",
    "Action: Unchain the north door.",
    "Due: 2027-02-05, overdue",
  ]
}

test "every order is in both reports until its issue is resolved, and is never put off" (
  calls: Calls,
  reader: Reader,
) {
  forms = List.filled_by(calls.size, n => calls[n].form(n + 1))
  for n, call in calls {
    if call.exit != :locked { continue }

    deadline = time.Date { year: 2027, month: 1, day: n + 1 + call.days }
    for latest in n..calls.size {
      if calls[latest].exit == :open { break }

      lines = lines_on(reader.report(forms[..=latest]), "exits")
      at = lines.find("Action: Unlock {call.door}.") else panic("the order was lost")
      expect lines[at + 1].trim_suffix(", overdue") <= "Due: {deadline}"
    }
  }
}
