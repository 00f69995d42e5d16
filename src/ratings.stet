// The rating that each reader is given for an issue, and the one that is carried while it's open.
import ./factory_verdict { Disclosed, FactoryVerdict, are_true_of, is_true_of, overall, rank }
import ./following { is_carried_from }
import ./form { GroupSize }
import ./inspection { Issue }
import ./verdict { Rating, StatedRating, worst }

pub data Ratings { for_inspector: Rating, for_factory: StatedRating }

// These are better than the ratings of any violation.
pub const no_findings = Ratings { for_inspector: :no_finding, for_factory: :exactly(:no_finding) }

// The worst rating that each reader has been given since the issue opened, if it's worse than their
// latest. Each goes by their own ratings, since even a fall in the inspector's could show who
// spoke.
pub type CarriedRating {
  pub readonly for_inspector: Rating?,
  pub readonly for_factory: StatedRating?,
}
  claim if @for_factory is some(told) and @for_inspector is some(found) { is_true_of(told, found) }

// True if what the factory is told is true of the inspector's rating.
pub spec fn Ratings.agree(self) -> Bool { is_true_of(@for_factory, @for_inspector) }

pub spec fn Ratings.are_as_bad_as(self, other: Ratings) -> Bool {
  Int(@for_inspector) >= Int(other.for_inspector) and rank(@for_factory) >= rank(other.for_factory)
}

// Gives each reader their carried rating, or else their latest.
pub spec fn carried_or(latest: Ratings, carried: CarriedRating?) -> Ratings {
  Ratings {
    for_inspector: carried?.for_inspector else latest.for_inspector,
    for_factory: carried?.for_factory else latest.for_factory,
  }
}

// Returns what each reader is given at a visit with this minimum.
pub fn Ratings.of(issue: Issue, minimum: GroupSize) -> Ratings {
  claim result.for_inspector == issue.verdict().rating and result.agree()
  claim if Disclosed.of(issue, minimum) returns told { result.for_factory == told.verdict.rating }

  for_inspector = issue.verdict().rating

  // This only saves time. Rows are slow to count, and can only raise a rating to the inspector's.
  without_rows = FactoryVerdict.of(issue, 0).rating
  if without_rows.lowest() == for_inspector {
    return Ratings { for_inspector, for_factory: without_rows }
  }

  Ratings { for_inspector, for_factory: Disclosed.of(issue, minimum).verdict.rating }
}

// Returns none if neither reader has had a worse rating than their latest.
internal fn CarriedRating.of(earlier: [Ratings], latest: Ratings) -> CarriedRating? {
  proved require latest.agree(), every then in earlier { then.agree() }

  claim is_carried_from(result, earlier, latest)
  claim carried_or(latest, result).agree()
  claim every then in earlier { carried_or(latest, result).are_as_bad_as(then) }

  given = earlier + [latest]
  for_inspector = worst(given.map(ratings => ratings.for_inspector))
  for_factory = overall(given.map(ratings => ratings.for_factory))
  prove are_true_of(
    given.map(ratings => ratings.for_factory),
    given.map(ratings => ratings.for_inspector),
  )
  prove is_true_of(for_factory, for_inspector)
  if for_inspector == latest.for_inspector and for_factory == latest.for_factory { return none }

  CarriedRating {
    for_inspector: if for_inspector == latest.for_inspector { none } else { for_inspector },
    for_factory: if for_factory == latest.for_factory { none } else { for_factory },
  }
}
