// The visits to one factory, in order of date.
import time
import ./following {
  are_sightings_at, go_together, is_no_better, is_visit_of, open_after, resolves, trail_of,
}
import ./form { Form }
import ./inspection { Inspection, Issue, Problem }
import ./names { NameKey }
import ./progress { Case, Sighting, Standing }
import ./ratings { Ratings, carried_or, no_findings }
import ./reading { same_name }

// A report is on the latest visit, in the light of the earlier ones.
pub type History { pub readonly earlier: List<Inspection>, pub readonly latest: Inspection }

// `form` is a position among the forms as they were given, from 0.
pub type Refusal = no_forms | bad_form(form: Int, problem: Problem)

pub Refusal is Shown {
  fn text(self) -> Text {
    match self {
      :no_forms => "there is no form to report on"
      :bad_form(form, problem) => "forms[{form}]: {problem}"
    }
  }
}

spec fn History.visits(self) -> [Inspection] { @earlier + [@latest] }

pub fn History.of(forms: [Form]) -> History fails Refusal {
  claim succeeds == (not forms.is_empty() and go_together(forms))
  claim if succeeds {
    result.visits().size == forms.size and every entered in forms {
      any visit in result.visits() { is_visit_of(visit, entered) }
    }
  }

  claim if succeeds {
    every at in 1..forms.size { result.visits()[at - 1].date <= result.visits()[at].date }
  }

  var visits = List<Inspection>(), dates = Set<time.Date>()
  for at, entered in forms {
    invariant go_together(forms[..at]) and visits.size == at
    invariant every n in 0..at { is_visit_of(visits[n], forms[n]) }
    invariant every date: time.Date {
      dates.has(date) == any done in forms[..at] { done.date == date }
    }

    if names.key(entered.factory) != names.key(forms[0].factory) {
      fail Refusal.bad_form(at, :other_factory(entered.factory, forms[0].factory))
    }

    if dates.has(entered.date) { fail Refusal.bad_form(at, :same_date(entered.date)) }
    dates.add(entered.date)
    visits.push(Inspection.of(entered) catch problem { fail Refusal.bad_form(at, problem) })
  }

  visits.sort_by(visit => visit.date)
  latest = visits.pop() else fail Refusal.no_forms
  History { earlier: visits, latest }
}

pub fn History.of_one(take visit: Inspection) -> History {
  claim result.earlier.is_empty() and result.latest == old visit

  History { earlier: [], latest: visit }
}

pub fn History.has_several(self) -> Bool { not @earlier.is_empty() }

// A worker who has left is protected too.
pub fn History.interviewees(self) -> List<Text> {
  claim every id: Text {
    result.has(id)
      == (@latest.interviewees.has(id) or any visit in @earlier { visit.interviewees.has(id) })
  }

  var listed = Set.of(@latest.interviewees)
  for at, visit in @earlier {
    invariant every id: Text {
      listed.has(id)
        == (@latest.interviewees.has(id)
          or any done in @earlier[..at] { done.interviewees.has(id) })
    }

    listed.extend(visit.interviewees)
  }

  listed.keys()
}

// Returns all that the earlier visits found, in order of date.
internal fn History.sightings(self) -> List<Sighting> {
  claim are_sightings_at(result, @earlier)

  var found = List<Sighting>()
  for at, visit in @earlier {
    invariant are_sightings_at(found, @earlier[..at])

    spec before = found
    found += List.filled_by(visit.issues.size, position => Sighting {
      issue: visit.issues[position],
      date: visit.date,
      minimum: visit.minimum_group,
      position,
    })

    prove found[..before.size] == before and @earlier[..at + 1][..at] == @earlier[..at]
  }

  found
}

fn by_question(sightings: [Sighting]) -> Map<NameKey, List<Sighting>> {
  claim every id: Text {
    (result.get(names.key(id)) else []) == trail_of(id, sightings)
  }

  sightings.group_by(seen => names.key(seen.issue.id))
}

// Returns one for each of the latest visit's issues.
pub fn History.standings(self) -> List<Standing> {
  claim result.size == @latest.issues.size and every at, issue in @latest.issues {
    result[at] == Case.of(trail_of(issue.id, @sightings())).standing(issue, @latest.minimum_group)
  }

  claim every at, issue in @latest.issues {
    open = open_after(trail_of(issue.id, @sightings()))
    if not resolves(issue, open) and Ratings.of(issue, @latest.minimum_group) returns latest {
      is_no_better(carried_or(latest, result[at].carried), open)
    }
  }

  claim every at, issue in @latest.issues {
    if Ratings.of(issue, @latest.minimum_group) returns latest {
      result[at].is_true_beside(latest.for_factory, latest.for_inspector)
    }
  }

  trails = by_question(@sightings())
  @latest.issues.map(
    issue => Case.of(trails.get(names.key(issue.id)) else []).standing(issue, @latest.minimum_group)
  )
}

// An open issue that the latest form leaves out, with its last id and wording.
pub data UnlistedIssue {
  id: Text,
  question: Text,
  opened: (time.Date, Int),  // the visit that opened it, and its position in that form
  standing: Standing,
}

// Returns none if the issue isn't open.
fn UnlistedIssue.of(trail: [Sighting]) -> UnlistedIssue? {
  claim (result is none) == open_after(trail).is_empty()
  claim if result is some(issue) {
    trail.last() is some(last)
      and issue.id == last.issue.id
      and issue.question == last.issue.question
      and issue.standing == Case.of(trail).standing_if_unlisted()
  }

  case = Case.of(trail)
  first = try case.open.first()
  Issue { id, question, .. } = trail[trail.size - 1].issue
  UnlistedIssue {
    id,
    question,
    opened: (first.date, first.position),
    standing: case.standing_if_unlisted(),
  }
}

// These are in the order that they opened.
pub fn History.unlisted(self) -> List<UnlistedIssue> {
  // No open issue drops out of the reports, and no other is added to them.
  claim every id: Text {
    (any issue in result { same_name(issue.id, id) })
      == (not open_after(trail_of(id, @sightings())).is_empty()
        and every issue in @latest.issues { not same_name(issue.id, id) })
  }

  claim every issue in result {
    issue.standing == Case.of(trail_of(issue.id, @sightings())).standing_if_unlisted()
  }

  claim every issue in result {
    is_no_better(
      carried_or(no_findings, issue.standing.carried),
      open_after(trail_of(issue.id, @sightings())),
    )
  }

  if @earlier.is_empty() { return [] }  // This only saves time.

  listed = Set.of(@latest.issues.map(issue => names.key(issue.id)))
  sightings = @sightings()
  trails = by_question(sightings)
  found =
    trails.filter_map((key, trail) => if listed.has(key) { none } else { UnlistedIssue.of(trail) })
  prove every issue in found {
    not listed.has(names.key(issue.id)) and UnlistedIssue.of(trail_of(issue.id, sightings)) == issue
  }

  prove every id: Text {
    if not listed.has(names.key(id)) and not open_after(trail_of(id, sightings)).is_empty() {
      trails.has(names.key(id)) and any issue in found { same_name(issue.id, id) }
    }
  }

  prove every id: Text {
    listed.has(names.key(id)) == any issue in @latest.issues { same_name(issue.id, id) }
  }

  prove every id: Text {
    every issue in found {
      if same_name(issue.id, id) { trail_of(issue.id, sightings) == trail_of(id, sightings) }
    }
  }

  found.sorted_by(issue => issue.opened)
}
