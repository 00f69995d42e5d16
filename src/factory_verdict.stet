// Decides how much of a verdict the factory is told.
//
// The inspector's scope depends on which departments the workers who spoke are in, so it can give
// away an answer that the counts keep hidden.
import ./evidence { Tally, count_departments }
import ./inspection { Issue }
import ./verdict { Rating, StatedRating, Status, judge, worst }

// This can't say "isolated". If `is_widespread` is false, no scope is given.
pub data FactoryVerdict { status: Status, is_widespread: Bool, rating: StatedRating }

// `rows` is how many rows the factory's version prints for the issue.
pub fn FactoryVerdict.of(issue: Issue, rows: Size) -> FactoryVerdict {
  // Interviews add to the departments only through the rows, which the factory sees anyway.
  exhibits = issue.evidence.filter(item => item.source is not :interview(_))
  tally = Tally { ..Tally.of(issue.evidence), departments: max(count_departments(exhibits), rows) }
  found = judge(tally, issue.standard, issue.severity)

  is_widespread = found.scope == :widespread
  may_be_worse = not is_widespread and found.status == :established and found.rating != :critical
  FactoryVerdict {
    status: found.status,
    is_widespread,
    rating: if may_be_worse { :at_least(found.rating) } else { :exactly(found.rating) },
  }
}

fn if_widespread(stated: StatedRating) -> Rating {
  match stated {
    :at_least(:low) => :medium
    :at_least(:medium) => :high
    else => stated.lowest()
  }
}

// This takes only what the factory is told, so it can add nothing to that.
pub fn overall(ratings: [StatedRating]) -> StatedRating {
  lowest = worst(ratings.map(stated => stated.lowest()))
  highest = worst(ratings.map(if_widespread))
  if highest == lowest { :exactly(lowest) } else { :at_least(lowest) }
}
