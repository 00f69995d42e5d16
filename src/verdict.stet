// Weighs an issue's evidence against the inspector's standard.
import json { Json }
import ./counting { count_different }
import ./evidence { Evidence, Headcount, Source, Tally, deniers, places, speakers }

pub type Positive = Int where it >= 1
pub type Percent = Int where 0 <= it <= 100
pub type SourceKinds = Int where 1 <= it <= 3

// Any one of these establishes a violation: enough workers, enough kinds of source, or a source
// that suffices by itself.
pub data EstablishedWhen {
  workers: Positive,
  percent: Percent,
  source_kinds: SourceKinds,
  observation_suffices: Bool = false,
  admission_suffices: Bool = false,
}

// Either of these makes it widespread: enough workers, or enough departments.
pub data WidespreadWhen { workers: Positive, percent: Percent, departments: Positive }

pub data Standard { established: EstablishedWhen, widespread: WidespreadWhen }

pub type Severity = minor | serious | zero_tolerance

pub Standard is Json
pub Severity is Json

pub type Status = unsupported | suspected | established
pub type Scope = isolated | widespread

// These are in order, from best to worst.
pub table Rating | label: Str {
  no_finding     | "no finding"
  follow_up      | "follow up"
  low            | "low"
  medium         | "medium"
  high           | "high"
  critical       | "critical"
}

// A rating as a report gives it. Only the factory is ever told "at least".
pub type StatedRating = exactly(Rating) | at_least(Rating)

pub fn StatedRating.lowest(self) -> Rating {
  match self {
    :exactly(rating) | :at_least(rating) => rating
  }
}

// An unsupported issue has no scope.
pub data Verdict { status: Status, scope: Scope?, rating: Rating }

// True if at least `workers` report a violation, and they're at least `percent` of those asked.
fn workers_agree(count: Headcount, workers: Positive, percent: Percent) -> Bool {
  claim result
    == (count.reporting >= workers
      and count.reporting * (100 - percent) >= count.not_reporting * percent)

  count.reporting >= workers and i128(count.reporting) * 100 >= i128(count.asked()) * percent
}

fn EstablishedWhen.is_met(self, tally: Tally) -> Bool {
  workers_agree(tally.workers, @workers, @percent)
    or tally.source_kinds() >= @source_kinds
    or (@observation_suffices and tally.is_observed)
    or (@admission_suffices and tally.is_admitted)
}

fn WidespreadWhen.is_met(self, tally: Tally) -> Bool {
  workers_agree(tally.workers, @workers, @percent) or tally.departments >= @departments
}

table rate_violation(severity: Severity, scope: Scope) -> Rating {
  :minor          | :isolated   => :low
  :minor          | :widespread => :medium
  :serious        | :isolated   => :medium
  :serious        | :widespread => :high
  :zero_tolerance | _           => :critical
}

pub fn judge(tally: Tally, standard: Standard, severity: Severity) -> Verdict {
  if tally.source_kinds() == 0 {
    return Verdict { status: :unsupported, scope: none, rating: :no_finding }
  }

  scope: Scope = if standard.widespread.is_met(tally) { :widespread } else { :isolated }
  if standard.established.is_met(tally) {
    Verdict { status: :established, scope, rating: rate_violation(severity, scope) }
  } else {
    Verdict { status: :suspected, scope, rating: :follow_up }
  }
}

// These state README.md's rules on the evidence itself. They must call none of the code above, or
// a slip there would change the claims too.
pub spec fn enough_workers(items: [Evidence], workers: Int, percent: Int) -> Bool {
  reporting = count_different(speakers(items, :violation))
  asked = reporting + count_different(deniers(items))
  reporting >= workers and reporting * 100 >= asked * percent
}

spec fn shown_by(items: [Evidence], source: Source) -> Bool {
  any item in items { item.source == source and item.shows == :violation }
}

spec fn kinds_showing(items: [Evidence]) -> Int {
  interviews = any item in items { item.source is :interview(_) and item.shows == :violation }
  documents = shown_by(items, :management_record) or shown_by(items, :other_document)
  Int(interviews) + Int(shown_by(items, :observation)) + Int(documents)
}

pub spec fn is_established(items: [Evidence], rule: EstablishedWhen) -> Bool {
  enough_workers(items, rule.workers, rule.percent)
    or kinds_showing(items) >= rule.source_kinds
    or (rule.observation_suffices and shown_by(items, :observation))
    or (rule.admission_suffices and shown_by(items, :management_record))
}

spec fn is_widespread(items: [Evidence], rule: WidespreadWhen) -> Bool {
  enough_workers(items, rule.workers, rule.percent)
    or count_different(places(items)) >= rule.departments
}

pub fn weigh(items: [Evidence], standard: Standard, severity: Severity) -> Verdict {
  claim (result.status == :established) == is_established(items, standard.established)
  claim (result.scope == :widespread) == is_widespread(items, standard.widespread)

  // No sign of a violation is dismissed, and no factory is accused without one.
  claim (result.status == :unsupported) == items.all(item => item.shows == :compliance)
  claim (result.rating == :no_finding) == (result.status == :unsupported)
  claim (result.scope is none) == (result.status == :unsupported)

  // Being isolated never softens the rating of something like child labor.
  claim (result.rating == :critical)
    == (result.status == :established and severity == :zero_tolerance)

  // Otherwise an established issue starts at low, and rises a step each for being serious and for
  // being widespread.
  claim (result.rating == :follow_up) == (result.status == :suspected)
  claim if result.status == :established and severity != :zero_tolerance {
    Int(result.rating)
      == Int(Rating.low) + Int(severity == :serious) + Int(result.scope == :widespread)
  }

  judge(Tally.of(items), standard, severity)
}

pub fn worst(ratings: [Rating]) -> Rating {
  claim every rating in ratings { Int(rating) <= Int(result) }
  claim if ratings.is_empty() { result == :no_finding } else { ratings.has(result) }

  ratings.max_by(rating => Int(rating)) else :no_finding
}
