import ./form { Department, Question }
import ./remedy { Remedy }
import ./samples { form_with, reports, usual }

fn entry_from(source: evidence.Source, department: Text? = none, question: Str = "pay") -> Entry {
  Entry { question, source, department, shows: :violation }
}

fn with_second_entry(entry: Entry) -> Inspection {
  var entered = form_with([reports("W1")])
  entered.evidence.push(entry)
  Inspection.of(entered)
}

test "another spelling is the same worker, question and department" {
  entry = entry_from(:interview(each("w-1", "W១")), each(none, some("SEWING ")), "Pay")
  expect with_second_entry(entry).issues[0].evidence == [reports("W1"), reports("W1")]
}

test "evidence has to name what the form lists" {
  expect with_second_entry(entry_from(:interview("W2"))) fails :not_listed(1, :interviewee, "W2")
  expect with_second_entry(entry_from(:observation, "Dye")) fails :not_listed(1, :department, "Dye")
  expect with_second_entry(entry_from(:observation, "Sewing", "x")) fails :not_listed(
    1,
    :question,
    "x",
  )
}

test "evidence needs the right department" {
  expect with_second_entry(entry_from(:observation)) fails :no_department(1)
  expect with_second_entry(entry_from(:interview("W1"), "Boiler")) fails :wrong_department(
    1,
    "W1",
    "Sewing",
  )
}

fn with_department(name: Str, interviewee: Str) -> Inspection {
  var entered = form_with([reports("W1")])
  entered.departments.push(Department { name, interviewees: [interviewee] })
  Inspection.of(entered)
}

test "a name is listed once, and isn't blank" {
  expect with_department("Dye", "W1") fails :listed_twice(:interviewee, "W1")
  expect with_department("Dye", "w 1") fails :spelled_twice("W1", "w 1")
  expect with_department("sewing", "W2") fails :listed_twice(:department, "sewing")
  expect with_department("Dye", " ") fails :blank_name(:interviewee)

  var entered = form_with([])
  entered.questions.push(Question { id: "PAY", text: "", severity: :minor })
  expect Inspection.of(entered) fails :listed_twice(:question, "PAY")
}

test "a stray accent or vowel sign isn't a name" {
  expect with_department("Dye", each("´", "\u{301}", "\u{17b6}")) fails :blank_name(:interviewee)
}

test "a Khmer name that's typed with other keys isn't a second worker" {
  (chenda, look_alike) = ("ចិន\u{17d2}\u{178f}\u{17b6}", "ចិន\u{17d2}\u{178a}\u{17b6}")
  var entered = form_with([reports(chenda), reports(look_alike)])
  expect Inspection.of(entered) fails :spelled_twice(chenda, look_alike)

  entered.departments = form_with([reports(chenda)]).departments
  expect Inspection.of(entered).issues[0].evidence == [reports(chenda), reports(chenda)]
}

test "a refusal says what to mend" {
  expect "{Problem.blank_name(:question)}" == "each question needs a name with a letter or a digit"
  expect "{Problem.listed_twice(:interviewee, "w 1")}" == "interviewee 'w 1' is listed twice"
  expect "{Problem.spelled_twice("Sok Dara", "SokDara")}"
    == "interviewee 'SokDara' is listed twice, also as 'Sok Dara': "
      + "if they are two people, add a number to one"
  expect "{Problem.no_department(4)}"
    == "evidence[4]: a document or an observation needs a department"
  expect "{Problem.wrong_department(4, "W1", "Sewing")}"
    == "evidence[4]: interviewee 'W1' is listed under 'Sewing'"
}

test "each question is weighed on its own evidence, by its own standard if it has one" {
  var entered = form_with([reports("W1")]), lenient = usual
  lenient.established.workers = 1
  entered.questions.push(Question { id: "age", text: "", severity: :minor, standard: lenient })
  entered.questions.push(Question { id: "heat", text: "", severity: :minor })
  entered.evidence.push(entry_from(:interview("W1"), question: "age"))
  statuses = Inspection.of(entered).issues.map(issue => issue.verdict().status)
  expect statuses == [:suspected, :established, :unsupported]
}

test "a worker can't be listed again with other spacing or accents" {
  (first, second) = each(("Sok Dara", "SokDara"), ("Sophéa", "Sophea"))
  entered = form_with([reports(first, "Cutting"), reports(second, each("Cutting", "Sewing"))])
  expect Inspection.of(entered) fails :spelled_twice(first, second)
}

test "other numbers, vowel signs and orders of words are other workers" {
  listed = ["L1-12", "L11-2", "សុខា", "សុខី", "Sok Dara", "Dara Sok"]
  inspected = Inspection.of(form_with(listed.map(id => reports(id))))
  expect evidence.count_workers(inspected.issues[0].evidence).reporting == 6
}

test "evidence still has to space and accent a name as it's listed" {
  var entered = form_with([reports("Sok Dara")])
  entered.evidence.push(entry_from(:interview(each("SokDara", "Sok Dará"))))
  expect Inspection.of(entered) fails :not_listed(1, :interviewee, _)
}

test "a remedy's days run from the visit, and have to end on a date" {
  var entered = form_with([])
  entered.questions[0].remedy = Remedy { action: "Pay it.", days: 30 }
  due = time.Date { year: 2027, month: 2, day: 4 }
  expect Inspection.of(entered).issues[0].order == Order { action: "Pay it.", due }

  entered.date = time.Date { year: 9999, month: 12, day: 2 }
  expect Inspection.of(entered) fails :due_too_late("pay")
}
