// The guarantees across visits, in this order:
// - A violation and its orders stay until a visit has rechecked it, wherever it was seen and
//   wherever workers were asked.
// - While an issue is open, neither report's overall rating is better than one that the issue had.
// - Neither who said what, nor management's records of compliance, change how it's followed.
import ./counting { any_split_same_count }
import ./evidence { Evidence, deniers, speakers }
import ./factory_report { FactoryReport, Finding }
import ./factory_verdict { rank }
import ./following {
  answering, are_merged_from, establishes, inspectors_ratings, is_met, is_needed, is_needed_by_any,
  one_more_visit, open_after, ordered_by, orders_given, print_alike, printed_actions, resolves,
  status_of, trail_of,
}
import ./form { GroupSize }
import ./guarantees { repeats_and_clean_records_change_nothing }
import ./history { History, UnlistedIssue }
import ./inspection { Inspection, Issue }
import ./progress { Case, Sighting, Standing }
import ./ratings { Ratings, carried_or, no_findings }
import ./reading { same_name }
import ./recheck { Need }
import ./remedy { Order }

spec fn rechecks(now: Issue, then: Sighting) -> Bool {
  (every item in now.evidence { item.shows == :compliance }) and every need: Need {
    if is_needed(need, then.issue) { is_met(need, now.evidence) }
  }
}

// A violation stays open until one later visit has rechecked it, and found no sign of it.
pub proof fn a_violation_stays_until_rechecked(trail: [Sighting], at: Int) {
  require 0 <= at < trail.size, establishes(trail[at])
  require every later in at + 1..trail.size { not rechecks(trail[later].issue, trail[at]) }

  claim open_after(trail).has(trail[at])

  if at < trail.size - 1 {
    a_violation_stays_until_rechecked(trail[..trail.size - 1], at)
  }
}

spec fn upholds(orders: [Order], given: Order) -> Bool {
  any order in orders { print_alike(order, given) and order.due <= given.due }
}

// Whatever else is ordered, before or after, an order stays with its issue and is never put off.
pub proof fn an_order_stays_until_resolved(
  trail: [Sighting],
  then: Sighting,
  given: Order,
  now: Issue,
  minimum: GroupSize,
) {
  require open_after(trail).has(then), establishes(then), then.issue.order == given

  claim if Case.of(trail).standing(now, minimum) returns standing {
    standing.progress == :resolved or upholds(standing.orders, given)
  }

  claim if Case.of(trail).standing_if_unlisted() returns standing {
    upholds(standing.orders, given)
  }
}

spec fn clears(now: Issue, department: Text) -> Bool {
  any item in now.evidence {
    item.source is :observation | :other_document
      and item.shows == :compliance
      and same_name(item.department, department)
  }
}

// Once an issue is open, a violation that's observed or documented keeps it so until somebody finds
// compliance in that department, whatever the standard made of it.
pub proof fn what_was_seen_stays_until_cleared(trail: [Sighting], at: Int, sign: Evidence) {
  require 0 <= at < trail.size, establishes(trail[at]) or not open_after(trail[..at]).is_empty()
  require trail[at].issue.evidence.has(sign)
  require sign.source is not :interview(_), sign.shows == :violation
  require every later in at + 1..trail.size { not clears(trail[later].issue, sign.department) }

  claim not open_after(trail).is_empty()
  claim is_needed_by_any(:exhibit(sign.department), open_after(trail))

  if at < trail.size - 1 {
    what_was_seen_stays_until_cleared(trail[..trail.size - 1], at, sign)
  }
}

// A factory can't close an issue with its own papers, nor an inspector by not looking.
pub proof fn records_alone_resolve_nothing(now: Issue, then: Sighting) {
  require establishes(then)
  require every item in now.evidence { item.source == :management_record }

  claim not rechecks(now, then)

  spec workers = min(then.issue.standard.established.workers, answering(then.issue.evidence))
  prove is_needed(:answers(workers), then.issue)
  prove every item in then.issue.evidence {
    if item.shows == :violation and item.source is not :interview(_) {
      is_needed(:exhibit(item.department), then.issue)
    }
  }
}

// Nobody's complaint is closed by asking only in other departments, however few work in hers.
pub proof fn no_department_goes_unheard(now: Issue, open: [Sighting], at: Int, answer: Evidence) {
  require 0 <= at < open.size, establishes(open[at])
  require open[at].issue.evidence.has(answer), answer.source is :interview(_)

  claim if resolves(now, open) {
    any item in now.evidence {
      item.source is :interview(_) and same_name(item.department, answer.department)
    }
  }

  prove is_needed_by_any(:voice(answer.department), open)
}

// True if `then` opened an issue, or found a sign of it while it was open, and no visit has
// resolved it since, the latest included.
spec fn is_still_open(then: Sighting, sightings: [Sighting], latest: [Issue]) -> Bool {
  open = open_after(trail_of(then.issue.id, sightings))
  open.has(then) and every issue in latest {
    if same_name(issue.id, then.issue.id) { not resolves(issue, open) }
  }
}

// True if some issue, listed or not, is now rated as badly as `was` for both readers.
spec fn has_one_as_bad(
  was: Ratings,
  latest: Inspection,
  standings: [Standing],
  unlisted: [UnlistedIssue],
) -> Bool {
  (any at, standing in standings {
    at < latest.issues.size
      and Ratings.of(latest.issues[at], latest.minimum_group) returns _
      and carried_or(Ratings.of(latest.issues[at], latest.minimum_group), standing.carried)
        .are_as_bad_as(was)
  })
    or any issue in unlisted {
      carried_or(no_findings, issue.standing.carried).are_as_bad_as(was)
    }
}

// This is the argument for both overall ratings.
proof fn an_open_issue_is_covered(visits: History, then: Sighting) {
  spec issues = visits.latest.issues
  spec sightings = visits.sightings()

  require is_still_open(then, sightings, issues)
  require visits.standings() returns _, visits.unlisted() returns _
  require every issue in issues { Finding.of(issue, visits.latest.minimum_group) returns _ }

  claim if Ratings.of(then.issue, then.minimum) returns was {
    has_one_as_bad(was, visits.latest, visits.standings(), visits.unlisted())
  }

  // Either the latest form lists the issue, or it's among the unlisted ones. Its standing there
  // comes from the same visits, `then` included.
  if issues.find_where(issue => same_name(issue.id, then.issue.id)) is some(at) {
    prove trail_of(issues[at].id, sightings) == trail_of(then.issue.id, sightings)
  } else {
    unlisted = visits.unlisted()
    prove any issue in unlisted { same_name(issue.id, then.issue.id) }
    if unlisted.find_where(issue => same_name(issue.id, then.issue.id)) is some(at) {
      prove trail_of(unlisted[at].id, sightings) == trail_of(then.issue.id, sightings)
    }
  }
}

// Whatever later visits ask, find or leave out, an open issue never reads as an improvement. The
// inspector's report is proved to give the worst of `inspectors_ratings` as its overall rating.
pub proof fn no_visit_improves_the_inspectors_overall_rating(visits: History, then: Sighting) {
  spec issues = visits.latest.issues

  require is_still_open(then, visits.sightings(), issues)
  require every issue in issues {
    issue.verdict() returns _ and Finding.of(issue, visits.latest.minimum_group) returns _
  }

  claim if visits.standings() returns standings
      and visits.unlisted() returns unlisted
      and Ratings.of(then.issue, then.minimum) returns was {
    any rating in inspectors_ratings(issues, standings, unlisted) {
      Int(rating) >= Int(was.for_inspector)
    }
  }

  if visits.standings() returns _ and visits.unlisted() returns _ {
    an_open_issue_is_covered(visits, then)
  }
}

// The same holds for the factory, whose report is proved to cover each rating that it's given.
pub proof fn no_visit_improves_the_factorys_overall_rating(visits: History, then: Sighting) {
  require is_still_open(then, visits.sightings(), visits.latest.issues)

  claim if FactoryReport.of_history(visits) returns report
      and Ratings.of(then.issue, then.minimum) returns was {
    rank(report.overall_rating()) >= rank(was.for_factory)
  }

  if FactoryReport.of_history(visits) returns _ { an_open_issue_is_covered(visits, then) }
}

spec fn is_clean_record(item: Evidence) -> Bool {
  item.source == :management_record and item.shows == :compliance
}

// True if `whole` asks each worker that `part` does, whatever they say, and has its other evidence,
// apart from management's records of compliance.
spec fn looks_as_far(whole: [Evidence], part: [Evidence]) -> Bool {
  every item in part {
    if item.source is :interview(_) {
      any other in whole {
        other.source == item.source and other.department == item.department
      }
    } else {
      is_clean_record(item) or whole.has(item)
    }
  }
}

proof fn same_workers_same_count(a: [Evidence], b: [Evidence]) {
  require looks_as_far(a, b), looks_as_far(b, a)

  claim answering(a) == answering(b)

  any_split_same_count(speakers(a, :violation), deniers(a), speakers(b, :violation), deniers(b))
}

// Two findings are followed alike if they differ only in who said what, and in clean records.
spec fn are_alike(a: Issue, b: Issue) -> Bool {
  a.standard == b.standard
    and a.order == b.order
    and status_of(a) == status_of(b)
    and looks_as_far(a.evidence, b.evidence)
    and looks_as_far(b.evidence, a.evidence)
}

// Adding management's records of compliance leaves two findings alike, with one verdict.
pub proof fn clean_records_leave_it_alike(a: Issue, b: Issue) {
  require a.standard == b.standard, a.severity == b.severity, a.order == b.order
  require every item in a.evidence { b.evidence.has(item) }
  require every item in b.evidence { a.evidence.has(item) or is_clean_record(item) }

  claim if a.verdict() returns was and b.verdict() returns now { are_alike(a, b) and was == now }

  repeats_and_clean_records_change_nothing(a.evidence, b.evidence, a.standard, a.severity)
}

proof fn alike_on_a_need(a: Issue, b: Issue, need: Need) {
  require are_alike(a, b)

  claim is_needed(need, a) == is_needed(need, b)
  claim is_met(need, a.evidence) == is_met(need, b.evidence)

  same_workers_same_count(a.evidence, b.evidence)
}

spec fn are_alike_trails(a: [Sighting], b: [Sighting]) -> Bool {
  a.size == b.size and every at in 0..a.size {
    a[at].date == b[at].date
      and a[at].minimum == b[at].minimum
      and are_alike(a[at].issue, b[at].issue)
  }
}

proof fn alike_resolve_alike(a: [Sighting], a_now: Issue, b: [Sighting], b_now: Issue) {
  require are_alike_trails(a, b), are_alike(a_now, b_now)

  claim resolves(a_now, a) == resolves(b_now, b)

  prove every need: Need {
    is_needed_by_any(need, a) == is_needed_by_any(need, b)
      and is_met(need, a_now.evidence) == is_met(need, b_now.evidence)
  } by {
    // The later visits meet the same needs, and the earlier ones call for the same.
    alike_on_a_need(a_now, b_now, need)
    prove every at in 0..a.size {
      is_needed(need, a[at].issue) == is_needed(need, b[at].issue)
    } by {
      alike_on_a_need(a[at].issue, b[at].issue, need)
    }
  }
}

// Neither who said what, nor management's records of compliance, can change which visits hold an
// issue open, and so nor which ones its rating is carried from.
pub proof fn alike_stay_open_alike(a: [Sighting], b: [Sighting]) {
  require are_alike_trails(a, b)

  claim are_alike_trails(open_after(a), open_after(b))

  if a.size > 0 {
    spec last = a.size - 1
    one_more_visit(a, last)
    one_more_visit(b, last)  // Both trails take the same last step.
    alike_stay_open_alike(a[..last], b[..last])
    alike_resolve_alike(open_after(a[..last]), a[last].issue, open_after(b[..last]), b[last].issue)
  }
}

proof fn alike_order_alike(a: [Sighting], b: [Sighting]) {
  require are_alike_trails(a, b)

  claim orders_given(a) == orders_given(b)

  if a.size > 0 { alike_order_alike(a[..a.size - 1], b[..b.size - 1]) }
}

proof fn orders_merge_one_way(given: [Order]) {
  claim every a: List<Order> {
    every b: List<Order> {
      if are_merged_from(a, given) and are_merged_from(b, given) { a == b }
    }
  } by {
    if are_merged_from(a, given) and are_merged_from(b, given) {
      prove a.size == b.size and printed_actions(a).all_distinct(action => action)
      prove every at in 0..a.size { a[at] == b[at] } by {
        prove printed_actions(a)[at] == printed_actions(b)[at]
        prove a[at].action == b[at].action
        prove a[at].due <= b[at].due
        prove b[at].due <= a[at].due
      }
    }
  }
}

// Nor can they change its progress, its actions or their due dates.
pub proof fn alike_stand_alike(
  a: [Sighting],
  a_now: Issue,
  b: [Sighting],
  b_now: Issue,
  minimum: GroupSize,
) {
  require are_alike_trails(a, b), are_alike(a_now, b_now)

  claim if Case.of(a).standing(a_now, minimum) returns was
      and Case.of(b).standing(b_now, minimum) returns now {
    was.progress == now.progress and was.orders == now.orders
  }

  claim if not open_after(a).is_empty()
      and Case.of(a).standing_if_unlisted() returns was
      and Case.of(b).standing_if_unlisted() returns now {
    was.progress == now.progress and was.orders == now.orders
  }

  alike_stay_open_alike(a, b)
  alike_resolve_alike(open_after(a), a_now, open_after(b), b_now)
  alike_order_alike(open_after(a), open_after(b))
  prove ordered_by(a_now) == ordered_by(b_now)
  orders_merge_one_way(orders_given(open_after(a)))
  orders_merge_one_way(orders_given(open_after(a)) + ordered_by(a_now))
}
