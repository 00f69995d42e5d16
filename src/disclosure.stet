// Decides which counts of workers the factory may see.
//
// Assume that management knows who was interviewed. Then "1 of 20" starts a hunt, "20 of 20" gives
// away each answer, and a total less the departments shown gives away the one that was left out.
import ./counting { count_different, one_of_each_counts, same_names_same_count }
import ./evidence {
  Evidence, Headcount, by_department, count_workers, deniers, is_count_of, places, speakers,
}
import ./form { GroupSize }
import ./names

pub const pool_label = "All other departments"

// A group with no department pools all the departments that aren't named.
pub data Group { department: Text?, workers: Headcount }

pub type Breakdown {
  pub readonly minimum: GroupSize,
  pub readonly total: Headcount,
  pub readonly groups: List<Group>,
}
  claim @total.reporting >= @minimum and @total.not_reporting >= @minimum
  claim every group in @groups {
    group.workers.reporting >= @minimum and group.workers.not_reporting >= @minimum
  }

  // Subtracting the groups from the total leaves nobody over.
  claim @groups.is_empty() or @groups.sum(group => group.workers.reporting) == @total.reporting
  claim @groups.is_empty()
    or @groups.sum(group => group.workers.not_reporting) == @total.not_reporting

fn may_show(workers: Headcount, minimum: GroupSize) -> Bool {
  min(workers.reporting, workers.not_reporting) >= minimum
}

// True if some split of this many workers' answers could be shown.
fn is_large_enough(workers: Headcount, minimum: GroupSize) -> Bool {
  workers.asked() / 2 >= minimum
}

// A department that's called what the pool is called goes into it, so that no two rows read alike.
fn may_name(department: Group, minimum: GroupSize) -> Bool {
  is_large_enough(department.workers, minimum)
    and department.department.map(name => names.key(name)) != names.key(pool_label)
}

fn combined(groups: [Group]) -> Headcount {
  Headcount {
    reporting: groups.sum(group => group.workers.reporting),
    not_reporting: groups.sum(group => group.workers.not_reporting),
  }
}

spec fn evidence_in(items: [Evidence], department: Text) -> [Evidence] {
  items.filter(item => item.department == department)
}

spec fn is_named(groups: [Group], department: Text) -> Bool {
  any group in groups { group.department == department }
}

spec fn evidence_outside(items: [Evidence], groups: [Group]) -> [Evidence] {
  items.filter(item => not is_named(groups, item.department))
}

// True if each number is a count of the workers that its label says it is.
pub spec fn Breakdown.is_true_to(self, items: [Evidence]) -> Bool {
  is_count_of(@total, items)
    and @groups.all_distinct(group => group.department)
    and every group in @groups {
      match group.department {
        some(name) => is_count_of(group.workers, evidence_in(items, name))
        none => is_count_of(group.workers, evidence_outside(items, @groups))
      }
    }
}

// A department that shows the violation, among those that the group counts.
spec fn place_of(group: Group, groups: [Group], items: [Evidence]) -> Text {
  there = match group.department {
    some(name) => evidence_in(items, name)
    none => evidence_outside(items, groups)
  }

  places(there).first() else ""
}

pub proof fn each_row_shows_a_department(shown: Breakdown, items: [Evidence]) {
  require shown.is_true_to(items)

  claim shown.groups.size <= count_different(places(items))

  prove every group in shown.groups {
    places(items).has(place_of(group, shown.groups, items)) and match group.department {
      some(name) => place_of(group, shown.groups, items) == name
      none => not is_named(shown.groups, place_of(group, shown.groups, items))
    }
  }

  one_of_each_counts(shown.groups.map(group => place_of(group, shown.groups, items)), places(items))
}

spec fn are_departments(groups: [Group], items: [Evidence]) -> Bool {
  groups.all_distinct(group => group.department) and every group in groups {
    group.department is some(name) and is_count_of(group.workers, evidence_in(items, name))
  }
}

proof fn same_items_same_count(count: Headcount, a: [Evidence], b: [Evidence]) {
  require is_count_of(count, a)
  require (every item in a { b.has(item) }), every item in b { a.has(item) }

  claim is_count_of(count, b)

  same_names_same_count(speakers(a, :violation), speakers(b, :violation))
  same_names_same_count(deniers(a), deniers(b))
}

fn count_by_department(items: [Evidence]) -> List<Group> {
  claim are_departments(result, items)

  by_department(items).map((name, there) => {
    workers = count_workers(there)
    proof same_items_same_count(workers, there, evidence_in(items, name))
    Group { department: name, workers }
  })
}

// This must go only by names and by how many were asked. If it went by their answers, the choice of
// which departments to pool would give those answers away.
fn departments_to_name(departments: [Group], minimum: GroupSize) -> List<Group> {
  claim every group in result { departments.has(group) }
  claim if departments.all_distinct(group => group.department) {
    result.all_distinct(group => group.department)
  }

  var named = departments.filter(group => may_name(group, minimum))
  pool = combined(departments.filter(group => not may_name(group, minimum)))
  if pool.asked() > 0
      and not is_large_enough(pool, minimum)
      and named.find_min_by(group => group.workers.asked()) is some(smallest) {
    _ = named.remove(smallest)
  }

  named
}

fn count_outside(items: [Evidence], named: [Group]) -> Headcount {
  claim is_count_of(result, evidence_outside(items, named))

  listed = Set.of(named.map(group => group.department))
  prove every item in items {
    listed.has(some(item.department)) == is_named(named, item.department)
  }

  outside = items.filter(item => not listed.has(some(item.department)))
  count_workers(outside)
}

// Returns none if even the total has to be withheld. The groups are shown all together or not at
// all.
pub fn Breakdown.of(items: [Evidence], minimum: GroupSize) -> Breakdown? {
  claim (result is none)
    == (count_workers(items).reporting < minimum or count_workers(items).not_reporting < minimum)
  claim if result is some(shown) { shown.minimum == minimum and shown.is_true_to(items) }

  total = count_workers(items)
  if not may_show(total, minimum) { return none }

  named = departments_to_name(count_by_department(items), minimum)
  pool = Group { department: none, workers: count_outside(items, named) }
  spec outside = evidence_outside(items, named)
  groups = if pool.workers.asked() > 0 { named + [pool] } else { named }
  prove evidence_outside(items, groups) == outside

  // The groups add up unless a caller's evidence puts one worker in two departments.
  is_safe = groups.all(group => may_show(group.workers, minimum)) and combined(groups) == total
  Breakdown { minimum, total, groups: if is_safe and groups.size > 1 { groups } else { [] } }
}
