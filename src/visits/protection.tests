// Across visits, the factory's version names no interviewee, and doesn't show who spoke.
import ../factory_report { NamesInterviewee }
import ../form { Form }
import ../remedy { Remedy }
import ../samples { boiler_room_kept_quiet, boiler_room_spoke }
import ./helpers {
  answers, each_report, example, exits_seen, february, for_factory, for_inspector, in_february,
  lines_on, march, two_doors, with_remedy, with_usual_remedies,
}

fn january_with_sok_dara() -> Form {
  var entered = with_usual_remedies(example())
  entered.departments[0].interviewees.push("Sok Dara")
  entered
}

test "a later question can't name an earlier visit's interviewee" {
  var later = with_usual_remedies(february([]))
  later.questions[3].text = "Was Sok Dara paid?"
  forms = [january_with_sok_dara(), later]
  expect for_factory(forms) fails NamesInterviewee { worker: "Sok Dara", .. }
  expect for_inspector(forms).contains("Was Sok Dara paid?")
}

test "an action that names an interviewee stops the factory's version only if it's printed" {
  var entered = january_with_sok_dara()
  at = each(0, 2)  // Overtime is established, and union is only suspected.
  entered.questions[at].remedy = Remedy { action: "Repay Sok Dara.", days: 30 }
  expect for_inspector([entered]).contains("Repay Sok Dara.") == (at == 0)
  if at == 0 {
    expect for_factory([entered]) fails NamesInterviewee { worker: "Sok Dara", .. }
  } else {
    expect for_factory([entered]) == for_factory([with_usual_remedies(example())])
  }
}

test "an action that names an interviewee stops the factory's version until it's resolved" {
  first = with_remedy(example(), "exits", Remedy { action: "Repay W01.", days: 1 })
  expect for_factory([first, february([])]) fails NamesInterviewee { worker: "W01", .. }

  second = february(exits_seen(:compliance, "Cutting"))
  expect lines_on(each_report([first, second]), "exits")[1..] == ["Progress: resolved"]

  locked = march(exits_seen(:violation, "Cutting"))
  third = with_remedy(locked, "exits", Remedy { action: "Unlock it.", days: 1 })
  expect lines_on(each_report([first, second, third]), "exits")[1..]
    == ["Progress: recurred", "Action: Unlock it.", "Due: 2027-03-02"]
}

test "a later action that names an interviewee stops the factory's version" {
  expect for_factory(two_doors("Repay W01.")) fails NamesInterviewee { worker: "W01", .. }
  expect for_inspector(two_doors("Repay W01.")).contains("  Action: Repay W01.\n")
}

test "an unlisted issue's id, wording and action can't name a later visit's interviewee" {
  var later = Form { ..february([]), questions: [] }
  worker = each("Exits", "Emergency", "East")
  later.departments[0].interviewees.push(worker)
  var first = with_usual_remedies(example())
  first.questions[1].text = "Is the emergency door unlocked?"
  expect for_factory([first, later]) fails NamesInterviewee { worker, .. }
}

test "neither a carried rating nor a recheck shows whether a department's only worker spoke" {
  (spoke, kept_quiet) = (boiler_room_spoke(), boiler_room_kept_quiet())
  var later = in_february(Form { ..spoke, evidence: [] })
  expect lines_on(for_inspector([spoke, later]), "pay").has("Carried rating: high")

  told = for_factory([spoke, later])
  expect told.contains("Overall rating: at least medium\n")
  expect told.ends_with("  Carried rating: at least medium\n  No evidence was entered.\n")
  expect told == for_factory([kept_quiet, later])

  later.evidence = answers("pay", :compliance, ["W05", "W06", "W07"])
  expect for_factory([spoke, later]).contains("Progress: not rechecked")
  expect for_factory([spoke, later]) == for_factory([kept_quiet, later])

  later.evidence += answers("pay", :compliance, ["W11"])
  expect lines_on(each_report([each(spoke, kept_quiet), later]), "pay").has("Progress: resolved")
}

test "a fall in the inspector's rating doesn't show the factory who spoke" {
  later = in_february(boiler_room_kept_quiet())
  expect lines_on(for_inspector([boiler_room_spoke(), later]), "pay").has("Carried rating: high")
  expect not for_inspector([boiler_room_kept_quiet(), later]).contains("Carried")

  told = for_factory([
    each(boiler_room_spoke(), boiler_room_kept_quiet()),
    in_february(each(boiler_room_spoke(), boiler_room_kept_quiet())),
  ])
  expect told.contains("Overall rating: at least medium\n") and not told.contains("Carried")
  expect told == for_factory([boiler_room_kept_quiet(), later])
}
