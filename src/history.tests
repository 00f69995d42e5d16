import ./factory_report { FactoryReport, NamesInterviewee }
import ./samples { form_with, reports }

fn visit_in(month: time.Month, worker: Str = "W1") -> Form {
  Form { ..form_with([reports(worker)]), date: time.Date { year: 2027, month, day: 5 } }
}

test "visits are put in order of date" {
  months: [time.Month; 3] = each([1, 2, 3], [3, 2, 1], [2, 3, 1], [3, 1, 2])
  history = History.of(months.map(month => visit_in(month)))
  expect history.earlier.map(visit => visit.date.month) == [1, 2]
  expect history.latest.date.month == 3
}

test "forms have to name one factory, in any spelling" {
  expect History.of([visit_in(1), Form { ..visit_in(2), factory: " LOTUS." }]).earlier.size == 1
  expect History.of([
    visit_in(1),
    visit_in(2),
    Form { ..visit_in(3), factory: "Lily" },
  ]) fails :bad_form(2, :other_factory("Lily", "Lotus"))
}

test "no two forms may share a date" {
  expect History.of([visit_in(1), visit_in(2), visit_in(1, "W2")]) fails :bad_form(2, :same_date(_))
}

test "a refusal says which form is at fault, by the order that they were given in" {
  expect History.of([visit_in(2), visit_in(3), visit_in(1, " ")]) fails :bad_form(
    2,
    :blank_name(:interviewee),
  )
  expect "{Refusal.bad_form(2, :no_department(4))}"
    == "forms[2]: evidence[4]: a document or an observation needs a department"
  expect History.of([]) fails :no_forms
}

test "workers aren't matched across visits, so look-alikes at two of them are accepted" {
  history = History.of([visit_in(1, "Sok Dara"), visit_in(2, "SokDara"), visit_in(3, "Sok Dara")])
  expect history.interviewees() == ["Sok Dara", "SokDara"]
}

test "the factory's version is searched for the interviewees of every visit" {
  var forms = [visit_in(1, "W1"), visit_in(2, "W2"), visit_in(3, "W3")]
  worker = each("W1", "W2", "W3")
  forms[2].questions[0].text = "Was {worker} paid?"
  expect FactoryReport.of_history(History.of(forms)) fails NamesInterviewee { worker, .. }
}
