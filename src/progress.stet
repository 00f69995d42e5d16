// Follows one issue from visit to visit.
import time
import ./factory_report { Finding }
import ./factory_verdict { is_true_of }
import ./form { GroupSize }
import ./inspection { Issue }
import ./recheck { Need, needs_of, unmet }
import ./remedy { Order }
import ./verdict { Rating, StatedRating }

// An issue as one visit found it. `position` is its place among that form's questions.
pub data Sighting { issue: read Issue, date: time.Date, minimum: GroupSize, position: Int = 0 }

pub type Progress =
  | new
  | recurred
  | continuing(since: time.Date)
  | signs_remain(since: time.Date)
  | not_rechecked(since: time.Date)
  | resolved

// Each reader keeps the rating that they were given, since the inspector's could show who spoke.
pub type CarriedRating {
  pub readonly for_inspector: Rating,
  pub readonly for_factory: StatedRating,
}
  claim is_true_of(@for_factory, @for_inspector)

fn Sighting.rating(self) -> CarriedRating {
  CarriedRating {
    for_inspector: @issue.verdict().rating,
    for_factory: Finding.of(@issue, @minimum).verdict.rating,
  }
}

// Where an issue stands at the latest visit. It has no progress if it wasn't open before that
// visit, and isn't now.
pub data Standing {
  progress: Progress? = none,
  missing: List<Need> = [],
  carried: CarriedRating? = none,
  order: Order? = none,
}

// A standing as a report gives it. It has no place for evidence or counts.
pub data FollowUp {
  progress: Progress? = none,
  carried: StatedRating? = none,
  order: Order? = none,
}

pub fn FollowUp.is_open(self) -> Bool { @progress is some(found) and found != :resolved }

pub fn Standing.for_inspector(self) -> FollowUp {
  carried = @carried.map(rating => StatedRating.exactly(rating.for_inspector))
  FollowUp { progress: @progress, carried, order: @order }
}

pub fn Standing.for_factory(self) -> FollowUp {
  FollowUp { progress: @progress, carried: @carried?.for_factory, order: @order }
}

// What the earlier visits leave for the next one.
pub type Case {
  // The visits that have established the issue since it opened. It's open if there are any.
  pub readonly open: List<Sighting>,
  needs: List<Need>,  // all that those visits call for
  was_resolved: Bool,
}

// `trail` is in order of date.
pub fn Case.of(trail: [Sighting]) -> Case {
  var open = List<Sighting>(), needs = Set<Need>(), was_resolved = false
  for seen in trail {
    match seen.issue.verdict().status {
      :established => {
        open.push(seen)
        needs.extend(needs_of(seen.issue, seen.minimum))
      }
      :suspected => {}
      :unsupported => if not open.is_empty()
          and unmet(needs.keys(), seen.issue.evidence).is_empty() {
        open = []
        needs = Set()
        was_resolved = true
      }
    }
  }

  Case { open, needs: needs.keys(), was_resolved }
}

fn Case.carried(self) -> CarriedRating? { @open.last()?.rating() }

// The first remedy stands, so that a later visit can't put the deadline off.
fn Case.order(self) -> Order? {
  @open.first_where(seen => seen.issue.order is not none)?.issue.order
}

fn Case.not_rechecked(self, since: time.Date, take missing: List<Need>) -> Standing {
  Standing { progress: :not_rechecked(since), missing, carried: @carried(), order: @order() }
}

pub fn Case.standing(self, now: Issue) -> Standing {
  status = now.verdict().status
  since = @open.first()?.date else {
    if status != :established { return Standing {} }
    return Standing { progress: if @was_resolved { :recurred } else { :new }, order: now.order }
  }

  match status {
    :established => Standing { progress: :continuing(since), order: @order() else now.order }
    :suspected => Standing { progress: :signs_remain(since), carried: @carried(), order: @order() }
    :unsupported => {
      missing = unmet(@needs, now.evidence)
      if missing.is_empty() {
        Standing { progress: :resolved }
      } else {
        @not_rechecked(since, missing)
      }
    }
  }
}

// A visit that leaves the question out has rechecked nothing.
pub fn Case.standing_if_unlisted(self) -> Standing {
  since = @open.first()?.date else return Standing {}
  @not_rechecked(since, unmet(@needs, []))
}
