// The visits to one factory, in order of date.
import time
import ./form { Form }
import ./inspection { Inspection, Issue, Problem }
import ./names { NameKey }
import ./progress { Case, Sighting, Standing }

// A report is on the latest visit, in the light of the earlier ones.
pub type History { pub readonly earlier: List<Inspection>, pub readonly latest: Inspection }

// `form` is a position among the forms as they were given, from 0.
pub type Refusal = no_forms | bad_form(form: Int, problem: Problem)

pub Refusal is Shown {
  fn text(self) -> Text {
    match self {
      :no_forms => "there is no form to report on"
      :bad_form(form, problem) => "forms[{form}]: {problem}"
    }
  }
}

pub fn History.of(forms: [Form]) -> History fails Refusal {
  var visits = List<Inspection>(), dates = Set<time.Date>()
  for at, entered in forms {
    if names.key(entered.factory) != names.key(forms[0].factory) {
      fail Refusal.bad_form(at, :other_factory(entered.factory, forms[0].factory))
    }

    if dates.has(entered.date) { fail Refusal.bad_form(at, :same_date(entered.date)) }
    dates.add(entered.date)
    visits.push(Inspection.of(entered) catch problem { fail Refusal.bad_form(at, problem) })
  }

  visits.sort_by(visit => visit.date)
  latest = visits.pop() else fail Refusal.no_forms
  History { earlier: visits, latest }
}

pub fn History.of_one(take visit: Inspection) -> History { History { earlier: [], latest: visit } }

pub fn History.has_several(self) -> Bool { not @earlier.is_empty() }

// A worker who has left is protected too.
pub fn History.interviewees(self) -> List<Text> {
  var listed = Set.of(@latest.interviewees)
  for visit in @earlier { listed.extend(visit.interviewees) }
  listed.keys()
}

fn sightings_at(visit: Inspection) -> List<Sighting> {
  List.filled_by(visit.issues.size, position => Sighting {
    issue: visit.issues[position],
    date: visit.date,
    minimum: visit.minimum_group,
    position,
  })
}

// Returns what the earlier visits found on each question, in order of date.
fn History.trails(self) -> Map<NameKey, List<Sighting>> {
  @earlier.flat_map(sightings_at).group_by(seen => names.key(seen.issue.id))
}

// Returns one for each of the latest visit's issues.
pub fn History.standings(self) -> List<Standing> {
  trails = @trails()
  @latest.issues.map(issue => Case.of(trails.get(names.key(issue.id)) else []).standing(issue))
}

// An open issue that the latest form leaves out, with its last id and wording.
pub data UnlistedIssue { id: Text, question: Text, standing: Standing }

// These are in the order that they opened.
pub fn History.unlisted(self) -> List<UnlistedIssue> {
  listed = Set.of(@latest.issues.map(issue => names.key(issue.id)))
  var found = List<((time.Date, Int), UnlistedIssue)>()
  for key, trail in @trails() {
    if listed.has(key) { continue }

    case = Case.of(trail)
    opened = case.open.first() else continue
    Issue { id, question, .. } = trail[trail.size - 1].issue
    found.push(
      (
        (opened.date, opened.position),
        UnlistedIssue { id, question, standing: case.standing_if_unlisted() },
      )
    )
  }

  found.sorted_by(((opened, _)) => opened).map(((_, issue)) => issue)
}
