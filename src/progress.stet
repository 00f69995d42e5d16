// Follows one issue from visit to visit.
import time
import ./evidence { Evidence }
import ./factory_report { Finding }
import ./factory_verdict { FactoryVerdict, are_true_of, is_true_of, overall, rank }
import ./following {
  are_merged_from, establishes, is_carried, is_met, is_needed, is_needed_by_any, one_more_visit,
  open_after, ordered_by, orders_given, resolves, status_of,
}
import ./form { GroupSize }
import ./inspection { Issue }
import ./recheck { Need, needs_of, unmet }
import ./remedy { Order, merge_orders }
import ./verdict { Rating, StatedRating, worst }

// An issue as one visit found it. `position` is its place among that form's questions.
pub data Sighting { issue: read Issue, date: time.Date, minimum: GroupSize, position: Int = 0 }

pub type Progress =
  | new
  | recurred
  | continuing(since: time.Date)
  | signs_remain(since: time.Date)
  | not_rechecked(since: time.Date)
  | resolved

// The worst rating that each reader has been given since the issue opened, if it's worse than their
// latest. Each goes by their own ratings, since even a fall in the inspector's could show who
// spoke.
pub type CarriedRating {
  pub readonly for_inspector: Rating?,
  pub readonly for_factory: StatedRating?,
}
  claim if @for_factory is some(told) and @for_inspector is some(found) { is_true_of(told, found) }

// What each reader is given at one visit.
internal type Ratings { pub readonly found: Rating, pub readonly told: StatedRating }

const unrated = Ratings { found: :no_finding, told: :exactly(:no_finding) }

internal fn Ratings.of(issue: Issue, minimum: GroupSize) -> Ratings {
  claim result.found == issue.verdict().rating and is_true_of(result.told, result.found)
  claim if Finding.of(issue, minimum) returns finding { result.told == finding.verdict.rating }

  found = issue.verdict().rating

  // This only saves time. Rows are slow to count, and can only raise a rating to the inspector's.
  without_rows = FactoryVerdict.of(issue, 0).rating
  if without_rows.lowest() == found { return Ratings { found, told: without_rows } }

  Ratings { found, told: Finding.of(issue, minimum).verdict.rating }
}

// Where an issue stands at the latest visit. It has no progress if it wasn't open before that
// visit, and isn't now.
pub data Standing {
  progress: Progress? = none,
  missing: List<Need> = [],
  carried: CarriedRating? = none,
  orders: List<Order> = [],
}

// A standing as a report gives it. It has no place for evidence or counts.
pub data FollowUp {
  progress: Progress? = none,
  carried: StatedRating? = none,
  orders: List<Order> = [],
}

pub fn FollowUp.is_open(self) -> Bool { @progress is some(found) and found != :resolved }

// This is the rating that it adds to the overall one.
pub fn FollowUp.rating(self) -> StatedRating { @carried else :exactly(:no_finding) }

// Just one of the two may carry a rating. `Standing.is_true_beside` covers that.
pub spec fn FollowUp.is_true_of(self, found: FollowUp) -> Bool {
  @progress == found.progress
    and @orders == found.orders
    and (if @carried is some(told) and found.carried is some(rating) {
      is_true_of(told, rating.lowest())
    })
}

// Given each reader's latest rating, this is true if the factory's worst is true of the
// inspector's.
pub spec fn Standing.is_true_beside(self, told: StatedRating, found: Rating) -> Bool {
  worst_told = @carried?.for_factory else told
  worst_found = @carried?.for_inspector else found
  is_true_of(worst_told, worst_found)
    and rank(worst_told) >= rank(told)
    and Int(worst_found) >= Int(found)
}

pub fn Standing.for_inspector(self) -> FollowUp {
  carried = (@carried?.for_inspector).map(rating => StatedRating.exactly(rating))
  FollowUp { progress: @progress, carried, orders: @orders }
}

pub fn Standing.for_factory(self) -> FollowUp {
  claim result.is_true_of(@for_inspector())

  FollowUp { progress: @progress, carried: @carried?.for_factory, orders: @orders }
}

// What the earlier visits leave for the next one.
pub type Case {
  // The visit that opened the issue, and each since that has established or suspected it. It's open
  // if there are any.
  pub readonly open: List<Sighting>,
  needs: List<Need>,     // all that those visits call for
  ordered: List<Order>,  // all that they ordered, with repeats
  was_resolved: Bool,
}
  claim @open.is_empty() or establishes(@open[0])
  claim every need: Need { @needs.has(need) == is_needed_by_any(need, @open) }
  claim @ordered == orders_given(@open)

fn are_met(needs: Set<Need>, now: [Evidence]) -> Bool {
  claim result == every need in needs { is_met(need, now) }

  unmet(needs.keys(), now).is_empty()
}

// `trail` is in order of date.
pub fn Case.of(trail: [Sighting]) -> Case {
  claim result.open == open_after(trail)
  claim if result.open.is_empty() {
    result.was_resolved == any seen in trail { establishes(seen) }
  }

  var open = List<Sighting>(), needs = Set<Need>(), ordered = List<Order>(), was_resolved = false
  for at, seen in trail {
    invariant open == open_after(trail[..at])
    invariant every need: Need { needs.has(need) == is_needed_by_any(need, open) }
    invariant ordered == orders_given(open)
    invariant (was_resolved or not open.is_empty()) == any done in trail[..at] { establishes(done) }

    proof one_more_visit(trail, at)
    prove resolves(seen.issue, open)
      == (status_of(seen.issue) == :unsupported
        and every need in needs { is_met(need, seen.issue.evidence) })
    status = seen.issue.verdict().status
    prove status == status_of(seen.issue)
    if open.is_empty() and status != :established { continue }

    match status {
      :established | :suspected => {
        open.push(seen)
        needs.extend(needs_of(seen.issue, status))
        if status == :established and seen.issue.order is some(order) { ordered.push(order) }
      }
      :unsupported => if are_met(needs, seen.issue.evidence) {
        open = []
        needs = Set()
        ordered = []
        was_resolved = true
      }
    }
  }

  Case { open, needs: needs.keys(), ordered, was_resolved }
}

// True if each reader's latest rating, or their carried one, is as bad as any at these visits.
pub spec fn is_no_better(
  carried: CarriedRating?,
  told: StatedRating,
  found: Rating,
  open: [Sighting],
) -> Bool {
  every then in open {
    if Ratings.of(then.issue, then.minimum) returns was {
      max(rank(told), rank(carried?.for_factory else :exactly(:no_finding))) >= rank(was.told)
        and max(Int(found), Int(carried?.for_inspector else :no_finding)) >= Int(was.found)
    }
  }
}

// Pass the latest ratings if the issue is established again. Any others are milder than those that
// it opened with.
fn Case.carried(self, now: Ratings = unrated) -> CarriedRating? {
  proved require is_true_of(now.told, now.found)

  claim is_carried_from(result, @open, now)
  claim is_no_better(result, now.told, now.found, @open)
  claim is_true_of(result?.for_factory else now.told, result?.for_inspector else now.found)

  given = @open.map(seen => Ratings.of(seen.issue, seen.minimum)) + [now]
  found = worst(given.map(ratings => ratings.found))
  told = overall(given.map(ratings => ratings.told))
  prove are_true_of(given.map(ratings => ratings.told), given.map(ratings => ratings.found))
  prove is_true_of(told, found)
  if found == now.found and told == now.told { return none }

  CarriedRating {
    for_inspector: if found == now.found { none } else { found },
    for_factory: if told == now.told { none } else { told },
  }
}

// Pass the latest visit's order if it establishes the issue.
fn Case.orders(self, latest: Order? = none) -> List<Order> {
  merge_orders(if latest is some(order) { @ordered + [order] } else { @ordered })
}

fn Case.not_rechecked(self, since: time.Date, take missing: List<Need>) -> Standing {
  Standing { progress: :not_rechecked(since), missing, carried: @carried(), orders: @orders() }
}

// True if each reader is given the worst rating that they were at these visits, just when that is
// worse than their latest.
spec fn is_carried_from(carried: CarriedRating?, open: [Sighting], now: Ratings) -> Bool {
  earlier = open.map(then => Ratings.of(then.issue, then.minimum))
  is_carried(
    (carried?.for_inspector).map(rating => StatedRating.exactly(rating)),
    earlier.map(then => StatedRating.exactly(then.found)),
    :exactly(now.found),
  ) and is_carried(carried?.for_factory, earlier.map(then => then.told), now.told)
}

pub fn Case.standing(self, now: Issue, minimum: GroupSize) -> Standing {
  spec found = status_of(now)
  spec stays_open = not @open.is_empty() and not resolves(now, @open)
  claim if @open.is_empty() {
    (result.progress == :new) == (found == :established and not @was_resolved)
      and (result.progress == :recurred) == (found == :established and @was_resolved)
      and (result.progress is none) == (found != :established)
  } else {
    (result.progress == :continuing(@open[0].date)) == (found == :established)
      and (result.progress == :signs_remain(@open[0].date)) == (found == :suspected)
      and (result.progress == :not_rechecked(@open[0].date))
        == (found == :unsupported and stays_open)
      and (result.progress == :resolved) == not stays_open
  }

  claim if not stays_open {
    result.carried is none
  } else if found == :established {
    is_carried_from(result.carried, @open, Ratings.of(now, minimum))
  } else {
    is_carried_from(result.carried, @open, unrated)
  }

  claim if stays_open and Finding.of(now, minimum) returns finding {
    is_no_better(result.carried, finding.verdict.rating, now.verdict().rating, @open)
  }

  claim if Ratings.of(now, minimum) returns given { result.is_true_beside(given.told, given.found) }

  claim if found == :established or stays_open {
    are_merged_from(result.orders, orders_given(@open) + ordered_by(now))
  } else {
    result.orders.is_empty()
  }

  claim every need: Need {
    result.missing.has(need)
      == (found == :unsupported
        and is_needed_by_any(need, @open)
        and not is_met(need, now.evidence))
  }

  status = now.verdict().status
  since = @open.first()?.date else {
    if status != :established { return Standing {} }
    progress: Progress = if @was_resolved { :recurred } else { :new }
    return Standing { progress, orders: @orders(now.order) }
  }

  match status {
    :established => Standing {
      progress: :continuing(since),
      carried: @carried(Ratings.of(now, minimum)),
      orders: @orders(now.order),
    }
    :suspected => Standing {
      progress: :signs_remain(since),
      carried: @carried(),
      orders: @orders(),
    }
    :unsupported => {
      missing = unmet(@needs, now.evidence)
      prove missing.is_empty() == every need in @needs { is_met(need, now.evidence) }
      if missing.is_empty() {
        Standing { progress: :resolved }
      } else {
        @not_rechecked(since, missing)
      }
    }
  }
}

// A visit that leaves the question out has rechecked nothing.
pub fn Case.standing_if_unlisted(self) -> Standing {
  claim if not @open.is_empty() {
    result.progress == :not_rechecked(@open[0].date)
      and is_carried_from(result.carried, @open, unrated)
      and are_merged_from(result.orders, orders_given(@open))
  }

  claim is_no_better(result.carried, :exactly(:no_finding), :no_finding, @open)
  claim result.is_true_beside(:exactly(:no_finding), :no_finding)

  since = @open.first()?.date else return Standing {}
  @not_rechecked(since, unmet(@needs, []))
}
