// Decides which counts of workers the factory may see.
//
// Assume that management knows who was interviewed. Then "1 of 20" starts a hunt, "20 of 20" gives
// away each answer, and a total less the departments shown gives away the one that was left out.
import ./evidence { Evidence, Headcount, by_department, count_workers }
import ./form { GroupSize }

// A group with no department pools all the departments that aren't named.
pub data Group { department: Text?, workers: Headcount }

pub type Breakdown {
  pub readonly minimum: GroupSize,
  pub readonly total: Headcount,
  pub readonly groups: List<Group>,
}
  claim @total.reporting >= @minimum and @total.not_reporting >= @minimum
  claim every group in @groups {
    group.workers.reporting >= @minimum and group.workers.not_reporting >= @minimum
  }

  // Subtracting the groups from the total leaves nobody over.
  claim @groups.is_empty() or @groups.sum(group => group.workers.reporting) == @total.reporting
  claim @groups.is_empty()
    or @groups.sum(group => group.workers.not_reporting) == @total.not_reporting

fn may_show(workers: Headcount, minimum: GroupSize) -> Bool {
  min(workers.reporting, workers.not_reporting) >= minimum
}

// True if some split of this many workers' answers could be shown.
fn is_large_enough(workers: Headcount, minimum: GroupSize) -> Bool {
  workers.asked() / 2 >= minimum
}

fn combined(groups: [Group]) -> Headcount {
  Headcount {
    reporting: groups.sum(group => group.workers.reporting),
    not_reporting: groups.sum(group => group.workers.not_reporting),
  }
}

// This must go only by how many were asked. If it went by their answers, the choice of which
// departments to pool would give those answers away.
fn pool_small_groups(groups: [Group], minimum: GroupSize) -> List<Group> {
  var named = groups.filter(group => is_large_enough(group.workers, minimum))
  var pooled = groups.filter(group => not is_large_enough(group.workers, minimum))
  if combined(pooled).asked() == 0 { return named }

  if not is_large_enough(combined(pooled), minimum)
      and named.find_min_by(group => group.workers.asked()) is some(smallest) {
    pooled.push(named.remove(smallest))
  }

  named + [Group { department: none, workers: combined(pooled) }]
}

// Returns none if even the total has to be withheld. The groups are shown all together or not at
// all.
pub fn Breakdown.of(items: [Evidence], minimum: GroupSize) -> Breakdown? {
  claim (result is none)
    == (count_workers(items).reporting < minimum or count_workers(items).not_reporting < minimum)
  claim if result is some(shown) {
    shown.minimum == minimum and shown.total == count_workers(items)
  }

  total = count_workers(items)
  if not may_show(total, minimum) { return none }

  departments = by_department(items)
    .map((name, there) => Group { department: name, workers: count_workers(there) })
  groups = pool_small_groups(departments, minimum)

  // The groups add up unless a caller's evidence puts one worker in two departments.
  is_safe = groups.all(group => may_show(group.workers, minimum)) and combined(groups) == total
  Breakdown { minimum, total, groups: if is_safe and groups.size > 1 { groups } else { [] } }
}
