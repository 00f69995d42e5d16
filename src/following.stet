// What it means to follow an issue across visits. Only claims and proofs use this.
//
// It shares three things with the code that follows one, so these claims wouldn't notice a slip in
// them: how a visit is weighed and rated, which names match, and `one_line`, which decides whether
// two actions print the same.
import ./counting { count_different, without_repeats }
import ./evidence { Evidence, deniers, speakers }
import ./factory_verdict { rank }
import ./form { Form }
import ./history { UnlistedIssue }
import ./inspection { Inspection, Issue }
import ./progress { Sighting, Standing }
import ./ratings { CarriedRating, Ratings, carried_or, no_findings }
import ./reading { are_issues_of, is_valid, same_name }
import ./recheck { Need }
import ./remedy { Order }
import ./verdict { Rating, StatedRating, Status, is_established }
import ./phrases { one_line }

pub spec fn answering(items: [Evidence]) -> Int {
  count_different(speakers(items, :violation)) + count_different(deniers(items))
}

// True if an observation or any document showed the violation there.
pub spec fn needs_exhibit_in(items: [Evidence], department: Text) -> Bool {
  any item in items {
    item.department == department and item.source is not :interview(_) and item.shows == :violation
  }
}

// True if anyone there answered, whatever they said.
pub spec fn needs_voice_in(items: [Evidence], department: Text) -> Bool {
  any item in items {
    item.department == department and item.source is :interview(_)
  }
}

// True if a visit since the issue opened calls for this.
pub spec fn is_needed(need: Need, then: Issue) -> Bool {
  if need is not :exhibit(_) and status_of(then) != :established { return false }

  match need {
    :exhibit(department) => needs_exhibit_in(then.evidence, department)
    :answers(workers) => workers == min(then.standard.established.workers, answering(then.evidence))
    :voice(department) => needs_voice_in(then.evidence, department)
  }
}

pub spec fn is_met(need: Need, now: [Evidence]) -> Bool {
  match need {
    :exhibit(department) => any item in now {
      same_name(item.department, department)
        and item.source is :observation | :other_document
        and item.shows == :compliance
    }
    :answers(workers) => answering(now) >= workers
    :voice(department) => any item in now {
      same_name(item.department, department) and item.source is :interview(_)
    }
  }
}

pub spec fn is_needed_by_any(need: Need, open: [Sighting]) -> Bool {
  any then in open { is_needed(need, then.issue) }
}

pub spec fn status_of(issue: Issue) -> Status {
  opaque
  if issue.evidence.all(item => item.shows == :compliance) { return :unsupported }
  if is_established(issue.evidence, issue.standard.established) { :established } else { :suspected }
}

pub spec fn resolves(now: Issue, open: [Sighting]) -> Bool {
  status_of(now) == :unsupported and every need: Need {
    if is_needed_by_any(need, open) { is_met(need, now.evidence) }
  }
}

pub spec fn establishes(seen: Sighting) -> Bool { status_of(seen.issue) == :established }

pub spec fn is_sighting_at(seen: Sighting, visit: Inspection) -> Bool {
  seen.date == visit.date
    and seen.minimum == visit.minimum_group
    and 0 <= seen.position < visit.issues.size
    and seen.issue == visit.issues[seen.position]
}

// True if these are all the issues of these visits, in order.
pub spec fn are_sightings_at(sightings: [Sighting], visits: [Inspection]) -> Bool {
  last = visits.last() else return sightings.is_empty()
  start = sightings.size - last.issues.size
  start >= 0
    and are_sightings_at(sightings[..start], visits[..visits.size - 1])
    and every at, seen in sightings[start..] { seen.position == at and is_sighting_at(seen, last) }
}

pub spec fn trail_of(id: Text, sightings: [Sighting]) -> [Sighting] {
  sightings.filter(seen => same_name(seen.issue.id, id))
}

// True if this visit opens the issue, or finds a sign of it while it's open.
pub spec fn holds_open(seen: Sighting, before: [Sighting]) -> Bool {
  establishes(seen) or (status_of(seen.issue) == :suspected and not before.is_empty())
}

// The visits that have found a sign of the issue since it opened, or none if it isn't open.
pub spec fn open_after(trail: [Sighting]) -> [Sighting] {
  claim every seen in result { trail.has(seen) }
  claim result.is_empty() or establishes(result[0])

  last = trail.last() else return []
  before = open_after(trail[..trail.size - 1])
  if holds_open(last, before) {
    before + [last]
  } else if resolves(last.issue, before) {
    []
  } else {
    before
  }
}

pub proof fn one_more_visit(trail: [Sighting], at: Int) {
  require 0 <= at < trail.size

  spec before = open_after(trail[..at])
  claim open_after(trail[..at + 1])
    == if holds_open(trail[at], before) {
      before + [trail[at]]
    } else if resolves(trail[at].issue, before) {
      []
    } else {
      before
    }
}

// True if `carried` is the worst of the earlier ratings, or is none as no earlier one was worse.
spec fn is_carried(carried: StatedRating?, earlier: [StatedRating], now: StatedRating) -> Bool {
  worst = carried else return every rating in earlier { rank(rating) <= rank(now) }
  earlier.has(worst)
    and rank(worst) > rank(now)
    and every rating in earlier { rank(rating) <= rank(worst) }
}

// True if each reader carries the worst of their own earlier ratings, just when that is worse than
// their latest.
pub spec fn is_carried_from(carried: CarriedRating?, earlier: [Ratings], latest: Ratings) -> Bool {
  is_carried(
    (carried?.for_inspector).map(rating => StatedRating.exactly(rating)),
    earlier.map(then => StatedRating.exactly(then.for_inspector)),
    :exactly(latest.for_inspector),
  ) and is_carried(carried?.for_factory, earlier.map(then => then.for_factory), latest.for_factory)
}

pub spec fn ratings_at(open: [Sighting]) -> [Ratings] {
  open.map(then => Ratings.of(then.issue, then.minimum))
}

// True if each reader's rating is as bad as any that they were given at these visits.
pub spec fn is_no_better(now: Ratings, open: [Sighting]) -> Bool {
  every then in open {
    if Ratings.of(then.issue, then.minimum) returns was { now.are_as_bad_as(was) }
  }
}

spec fn inspectors_carried(standing: Standing) -> Rating {
  carried_or(no_findings, standing.carried).for_inspector
}

// The inspector's overall rating is the worst of these.
pub spec fn inspectors_ratings(
  issues: [Issue],
  standings: [Standing],
  unlisted: [UnlistedIssue],
) -> [Rating] {
  claim every issue in issues {
    if issue.verdict() returns found { result.has(found.rating) }
  }

  claim every standing in standings { result.has(inspectors_carried(standing)) }
  claim every issue in unlisted { result.has(inspectors_carried(issue.standing)) }

  issues.map(issue => issue.verdict().rating) + (
    standings.map(inspectors_carried) + unlisted.map(issue => inspectors_carried(issue.standing))
  )
}

// A visit orders nothing unless it establishes the issue.
pub spec fn ordered_by(issue: Issue) -> [Order] {
  if status_of(issue) == :established and issue.order is some(order) { [order] } else { [] }
}

pub spec fn orders_given(open: [Sighting]) -> [Order] {
  claim every then in open {
    if establishes(then) and then.issue.order is some(order) { result.has(order) }
  }

  last = open.last() else return []
  orders_given(open[..open.size - 1]) + ordered_by(last.issue)
}

pub spec fn print_alike(a: Order, b: Order) -> Bool { one_line(a.action) == one_line(b.action) }

pub spec fn printed_actions(orders: [Order]) -> [Text] {
  orders.map(order => one_line(order.action))
}

// True if `orders` has each action once, in the order and the spelling that it was first given,
// with the earliest of its dates.
pub spec fn are_merged_from(orders: [Order], given: [Order]) -> Bool {
  printed_actions(orders) == without_repeats(printed_actions(given))
    and (every one in given {
      any order in orders { print_alike(order, one) and order.due <= one.due }
    })
    and every order in orders {
      given.first_where(one => print_alike(order, one))?.action == order.action
        and any one in given { print_alike(order, one) and order.due == one.due }
    }
}

// True if the forms are valid, name one factory, and each have a date of their own.
pub spec fn go_together(forms: [Form]) -> Bool {
  every at, entered in forms {
    is_valid(entered) and every other in forms[..at] {
      same_name(other.factory, entered.factory) and other.date != entered.date
    }
  }
}

pub spec fn is_visit_of(visit: Inspection, entered: Form) -> Bool {
  visit.factory == entered.factory
    and visit.date == entered.date
    and visit.minimum_group == entered.minimum_group
    and are_issues_of(visit.issues, entered)
    and every id: Text {
      visit.interviewees.has(id)
        == any department in entered.departments { department.interviewees.has(id) }
    }
}
