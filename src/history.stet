// The visits to one factory, in order of date.
import time
import ./form { Form }
import ./inspection { Inspection, Problem }
import ./names

// A report is on the latest visit, in the light of the earlier ones.
pub type History { pub readonly earlier: List<Inspection>, pub readonly latest: Inspection }

// `form` is a position among the forms as they were given, from 0.
pub type Refusal = no_forms | bad_form(form: Int, problem: Problem)

pub Refusal is Shown {
  fn text(self) -> Text {
    match self {
      :no_forms => "there is no form to report on"
      :bad_form(form, problem) => "forms[{form}]: {problem}"
    }
  }
}

pub fn History.of(forms: [Form]) -> History fails Refusal {
  var visits = List<Inspection>(), dates = Set<time.Date>()
  for at, entered in forms {
    if names.key(entered.factory) != names.key(forms[0].factory) {
      fail Refusal.bad_form(at, :other_factory(entered.factory, forms[0].factory))
    }

    if dates.has(entered.date) { fail Refusal.bad_form(at, :same_date(entered.date)) }
    dates.add(entered.date)
    visits.push(Inspection.of(entered) catch problem { fail Refusal.bad_form(at, problem) })
  }

  visits.sort_by(visit => visit.date)
  latest = visits.pop() else fail Refusal.no_forms
  History { earlier: visits, latest }
}

pub fn History.of_one(take visit: Inspection) -> History { History { earlier: [], latest: visit } }

// A worker who has left is protected too.
pub fn History.interviewees(self) -> List<Text> {
  var listed = Set.of(@latest.interviewees)
  for visit in @earlier { listed.extend(visit.interviewees) }
  listed.keys()
}
