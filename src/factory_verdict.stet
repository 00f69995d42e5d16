// Decides how much of a verdict the factory is told.
//
// The inspector's scope depends on which departments the workers who spoke are in, so it can give
// away an answer that the counts keep hidden.
import ./counting { count_different, more_names_count_more }
import ./disclosure { Breakdown, each_row_shows_a_department }
import ./evidence { Evidence, Tally, count_departments, places }
import ./form { GroupSize }
import ./inspection { Issue }
import ./verdict { Rating, StatedRating, Status, Verdict, enough_workers, judge, worst }

// This can't say "isolated". If `is_widespread` is false, no scope is given.
pub data FactoryVerdict { status: Status, is_widespread: Bool, rating: StatedRating }

pub spec fn exhibits_in(items: [Evidence]) -> [Evidence] {
  items.filter(item => item.source is not :interview(_))
}

// "At least" leaves open just the one step that being widespread would add.
pub spec fn is_true_of(stated: StatedRating, rating: Rating) -> Bool {
  match stated {
    :exactly(told) => rating == told
    :at_least(told) => told is :low | :medium and Int(told) <= Int(rating) <= Int(told) + 1
  }
}

// "At least medium" may stand for "high", so it comes between "medium" and "high".
pub spec fn rank(stated: StatedRating) -> Int {
  match stated {
    :exactly(rating) => 2 * Int(rating)
    :at_least(rating) => 2 * Int(rating) + 1
  }
}

// True if none of `stated` goes beyond all the ratings, and each rating is allowed for by one of
// them.
pub spec fn are_true_of(stated: [StatedRating], ratings: [Rating]) -> Bool {
  (every one in stated {
    is_true_of(one, one.lowest()) and any rating in ratings { Int(one.lowest()) <= Int(rating) }
  })
    and every rating in ratings {
      any one in stated { rank(:exactly(rating)) <= rank(one) + 1 }
    }
}

pub spec fn FactoryVerdict.is_true_of(self, found: Verdict) -> Bool {
  @status == found.status
    and (if @is_widespread { found.scope == :widespread })
    and is_true_of(@rating, found.rating)
}

// `rows` is how many rows the factory's version prints for the issue.
internal fn FactoryVerdict.of(issue: Issue, rows: Size) -> FactoryVerdict {
  spec rule = issue.standard.widespread
  claim result.is_widespread
    == (result.status != :unsupported
      and (enough_workers(issue.evidence, rule.workers, rule.percent)
        or count_different(places(exhibits_in(issue.evidence))) >= rule.departments
        or rows >= rule.departments))

  // "At least" goes by the severity alone, so it can't hint at the scope that was withheld.
  spec lacks_scope = result.status == :established and not result.is_widespread
  claim (result.rating is :at_least(_)) == (lacks_scope and issue.severity != :zero_tolerance)
  claim if result.rating is :at_least(told) {
    told == if issue.severity == :minor { Rating.low } else { Rating.medium }
  }

  claim if rows <= count_different(places(issue.evidence)) { result.is_true_of(issue.verdict()) }

  // Interviews add to the departments only through the rows, which the factory sees anyway.
  exhibits = issue.evidence.filter(item => item.source is not :interview(_))
  proof more_names_count_more(places(exhibits), places(issue.evidence))
  tally = Tally { ..Tally.of(issue.evidence), departments: max(count_departments(exhibits), rows) }
  found = judge(tally, issue.standard, issue.severity)

  is_widespread = found.scope == :widespread
  may_be_worse = not is_widespread and found.status == :established and found.rating != :critical
  FactoryVerdict {
    status: found.status,
    is_widespread,
    rating: if may_be_worse { :at_least(found.rating) } else { :exactly(found.rating) },
  }
}

// The verdict and the counts are decided together, since the scope can depend on the rows shown.
pub data Disclosed { verdict: FactoryVerdict, workers: Breakdown? }

pub fn Disclosed.of(issue: Issue, minimum: GroupSize) -> Disclosed {
  claim result.verdict.is_true_of(issue.verdict())

  workers = Breakdown.of(issue.evidence, minimum)
  proof if workers is some(shown) { each_row_shows_a_department(shown, issue.evidence) }
  Disclosed { verdict: FactoryVerdict.of(issue, workers?.groups.size else 0), workers }
}

fn if_widespread(stated: StatedRating) -> Rating {
  match stated {
    :at_least(:low) => :medium
    :at_least(:medium) => :high
    else => stated.lowest()
  }
}

// This takes only what the factory is told, so it can add nothing to that.
pub fn overall(ratings: [StatedRating]) -> StatedRating {
  // If the ratings are true of the inspector's, this is true of the worst of those.
  claim every actual: List<Rating> {
    if are_true_of(ratings, actual) { is_true_of(result, worst(actual)) }
  }

  // It's also the worst of them.
  claim if not ratings.is_empty()
      and every stated in ratings { is_true_of(stated, stated.lowest()) } {
    ratings.has(result) and every stated in ratings { rank(stated) <= rank(result) }
  }

  lowest = worst(ratings.map(stated => stated.lowest()))
  highest = worst(ratings.map(if_widespread))
  if highest == lowest { :exactly(lowest) } else { :at_least(lowest) }
}
