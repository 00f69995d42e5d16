// Follows one issue from visit to visit.
import time
import ./evidence { Evidence }
import ./factory_verdict { is_true_of }
import ./following {
  are_merged_from, establishes, is_carried_from, is_met, is_needed_by_any, is_no_better,
  one_more_visit, open_after, ordered_by, orders_given, ratings_at, resolves, status_of,
}
import ./form { GroupSize }
import ./inspection { Issue }
import ./ratings { CarriedRating, Ratings, carried_or, no_findings }
import ./recheck { Need, needs_of, unmet }
import ./remedy { Order, merge_orders }
import ./verdict { Rating, StatedRating }

// An issue as one visit found it. `position` is its place among that form's questions.
pub data Sighting { issue: read Issue, date: time.Date, minimum: GroupSize, position: Int = 0 }

pub type Progress =
  | new
  | recurred
  | continuing(since: time.Date)
  | signs_remain(since: time.Date)
  | not_rechecked(since: time.Date)
  | resolved

// Where an issue stands at the latest visit. It has no progress if it wasn't open before that
// visit, and isn't now.
pub data Standing {
  progress: Progress? = none,
  missing: List<Need> = [],
  carried: CarriedRating? = none,
  orders: List<Order> = [],
}

// A standing as a report gives it. It has no place for evidence or counts.
pub data FollowUp {
  progress: Progress? = none,
  carried: StatedRating? = none,
  orders: List<Order> = [],
}

pub fn FollowUp.is_open(self) -> Bool { @progress is some(found) and found != :resolved }

// This is the rating that it adds to the overall one.
pub fn FollowUp.rating(self) -> StatedRating { @carried else :exactly(:no_finding) }

// Just one of the two may carry a rating. `Standing.is_true_beside` covers that.
pub spec fn FollowUp.is_true_of(self, found: FollowUp) -> Bool {
  @progress == found.progress
    and @orders == found.orders
    and (if @carried is some(told) and found.carried is some(rating) {
      is_true_of(told, rating.lowest())
    })
}

// Given each reader's latest rating, this is true if the factory's worst is true of the
// inspector's.
pub spec fn Standing.is_true_beside(self, told: StatedRating, found: Rating) -> Bool {
  latest = Ratings { for_inspector: found, for_factory: told }
  worst = carried_or(latest, @carried)
  worst.agree() and worst.are_as_bad_as(latest)
}

pub fn Standing.for_inspector(self) -> FollowUp {
  carried = (@carried?.for_inspector).map(rating => StatedRating.exactly(rating))
  FollowUp { progress: @progress, carried, orders: @orders }
}

pub fn Standing.for_factory(self) -> FollowUp {
  claim result.is_true_of(@for_inspector())

  FollowUp { progress: @progress, carried: @carried?.for_factory, orders: @orders }
}

// What the earlier visits leave for the next one.
pub type Case {
  // The visit that opened the issue, and each since that has established or suspected it. It's open
  // if there are any.
  pub readonly open: List<Sighting>,
  needs: List<Need>,     // all that those visits call for
  ordered: List<Order>,  // all that they ordered, with repeats
  was_resolved: Bool,
}
  claim @open.is_empty() or establishes(@open[0])
  claim every need: Need { @needs.has(need) == is_needed_by_any(need, @open) }
  claim @ordered == orders_given(@open)

fn are_met(needs: Set<Need>, now: [Evidence]) -> Bool {
  claim result == every need in needs { is_met(need, now) }

  unmet(needs.keys(), now).is_empty()
}

// `trail` is in order of date.
pub fn Case.of(trail: [Sighting]) -> Case {
  claim result.open == open_after(trail)
  claim if result.open.is_empty() {
    result.was_resolved == any seen in trail { establishes(seen) }
  }

  var open = List<Sighting>(), needs = Set<Need>(), ordered = List<Order>(), was_resolved = false
  for at, seen in trail {
    invariant open == open_after(trail[..at])
    invariant every need: Need { needs.has(need) == is_needed_by_any(need, open) }
    invariant ordered == orders_given(open)
    invariant (was_resolved or not open.is_empty()) == any done in trail[..at] { establishes(done) }

    proof one_more_visit(trail, at)
    prove resolves(seen.issue, open)
      == (status_of(seen.issue) == :unsupported
        and every need in needs { is_met(need, seen.issue.evidence) })
    status = seen.issue.verdict().status
    prove status == status_of(seen.issue)
    if open.is_empty() and status != :established { continue }

    match status {
      :established | :suspected => {
        open.push(seen)
        needs.extend(needs_of(seen.issue, status))
        if status == :established and seen.issue.order is some(order) { ordered.push(order) }
      }
      :unsupported => if are_met(needs, seen.issue.evidence) {
        open = []
        needs = Set()
        ordered = []
        was_resolved = true
      }
    }
  }

  Case { open, needs: needs.keys(), ordered, was_resolved }
}

fn Case.carried_past(self, latest: Ratings) -> CarriedRating? {
  proved require latest.agree()

  claim is_carried_from(result, ratings_at(@open), latest)
  claim is_no_better(carried_or(latest, result), @open)
  claim carried_or(latest, result).agree()

  CarriedRating.of(@open.map(seen => Ratings.of(seen.issue, seen.minimum)), latest)
}

// A visit that establishes the issue adds its order, if its question has a remedy.
fn Case.orders_with(self, latest: Order?) -> List<Order> {
  merge_orders(if latest is some(order) { @ordered + [order] } else { @ordered })
}

// The issue stays open, though the latest visit doesn't establish it. So that visit orders nothing,
// and any rating that it gives is milder than those that the issue opened with.
fn Case.not_established(self, progress: Progress, take missing: List<Need>) -> Standing {
  Standing {
    progress,
    missing,
    carried: @carried_past(no_findings),
    orders: merge_orders(@ordered),
  }
}

pub fn Case.standing(self, now: Issue, minimum: GroupSize) -> Standing {
  spec found = status_of(now)
  spec stays_open = not @open.is_empty() and not resolves(now, @open)
  claim if @open.is_empty() {
    (result.progress == :new) == (found == :established and not @was_resolved)
      and (result.progress == :recurred) == (found == :established and @was_resolved)
      and (result.progress is none) == (found != :established)
  } else {
    (result.progress == :continuing(@open[0].date)) == (found == :established)
      and (result.progress == :signs_remain(@open[0].date)) == (found == :suspected)
      and (result.progress == :not_rechecked(@open[0].date))
        == (found == :unsupported and stays_open)
      and (result.progress == :resolved) == not stays_open
  }

  claim if not stays_open {
    result.carried is none
  } else if found == :established {
    is_carried_from(result.carried, ratings_at(@open), Ratings.of(now, minimum))
  } else {
    is_carried_from(result.carried, ratings_at(@open), no_findings)
  }

  claim if stays_open and Ratings.of(now, minimum) returns latest {
    is_no_better(carried_or(latest, result.carried), @open)
  }

  claim if Ratings.of(now, minimum) returns latest {
    result.is_true_beside(latest.for_factory, latest.for_inspector)
  }

  claim if found == :established or stays_open {
    are_merged_from(result.orders, orders_given(@open) + ordered_by(now))
  } else {
    result.orders.is_empty()
  }

  claim every need: Need {
    result.missing.has(need)
      == (found == :unsupported
        and is_needed_by_any(need, @open)
        and not is_met(need, now.evidence))
  }

  status = now.verdict().status
  since = @open.first()?.date else {
    if status != :established { return Standing {} }
    progress: Progress = if @was_resolved { :recurred } else { :new }
    return Standing { progress, orders: @orders_with(now.order) }
  }

  match status {
    :established => Standing {
      progress: :continuing(since),
      carried: @carried_past(Ratings.of(now, minimum)),
      orders: @orders_with(now.order),
    }
    :suspected => @not_established(:signs_remain(since), [])
    :unsupported => {
      missing = unmet(@needs, now.evidence)
      prove missing.is_empty() == every need in @needs { is_met(need, now.evidence) }
      if missing.is_empty() {
        Standing { progress: :resolved }
      } else {
        @not_established(:not_rechecked(since), missing)
      }
    }
  }
}

// A visit that leaves the question out has rechecked nothing.
pub fn Case.standing_if_unlisted(self) -> Standing {
  claim if not @open.is_empty() {
    result.progress == :not_rechecked(@open[0].date)
      and is_carried_from(result.carried, ratings_at(@open), no_findings)
      and are_merged_from(result.orders, orders_given(@open))
  }

  claim is_no_better(carried_or(no_findings, result.carried), @open)
  claim result.is_true_beside(:exactly(:no_finding), :no_finding)

  since = @open.first()?.date else return Standing {}
  @not_established(:not_rechecked(since), unmet(@needs, []))
}
