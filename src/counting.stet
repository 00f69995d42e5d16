// What it means to count names once each. Only claims and proofs use this.

// Each name keeps the place where it first appears.
pub spec fn without_repeats(names: [Text]) -> [Text] {
  claim result.all_distinct(name => name)
  claim every name: Text { result.has(name) == names.has(name) }

  last = names.last() else return []
  earlier = without_repeats(names[..names.size - 1])
  if earlier.has(last) { earlier } else { earlier + [last] }
}

pub spec fn count_different(names: [Text]) -> Int { without_repeats(names).size }

pub proof fn set_counts_each_once(set: Set<Text>, names: [Text]) {
  require every name: Text { set.has(name) == names.has(name) }

  claim set.size == count_different(names)

  pigeonhole(set.keys(), name => name, without_repeats(names))
  pigeonhole(without_repeats(names), name => name, set.keys())
}

pub proof fn same_names_same_count(a: [Text], b: [Text]) {
  require every name: Text { a.has(name) == b.has(name) }

  claim count_different(a) == count_different(b)

  pigeonhole(without_repeats(a), name => name, without_repeats(b))
  pigeonhole(without_repeats(b), name => name, without_repeats(a))
}

pub proof fn more_names_count_more(part: [Text], whole: [Text]) {
  require every name in part { whole.has(name) }

  claim count_different(part) <= count_different(whole)

  pigeonhole(without_repeats(part), name => name, without_repeats(whole))
}

// The same names may be split into `a` and `b`, or into `c` and `d`.
pub proof fn any_split_same_count(a: [Text], b: [Text], c: [Text], d: [Text]) {
  require (every name in a { not b.has(name) }), every name in c { not d.has(name) }
  require every name: Text { (a.has(name) or b.has(name)) == (c.has(name) or d.has(name)) }

  claim count_different(a) + count_different(b) == count_different(c) + count_different(d)

  spec first = without_repeats(a) + without_repeats(b)
  spec second = without_repeats(c) + without_repeats(d)
  pigeonhole(first, name => name, second)
  pigeonhole(second, name => name, first)
}

pub proof fn one_of_each_counts(part: [Text], whole: [Text]) {
  require part.all_distinct(name => name), every name in part { whole.has(name) }

  claim part.size <= count_different(whole)

  pigeonhole(part, name => name, without_repeats(whole))
}

pub proof fn one_name_counts_once(names: [Text], only: Text) {
  require every name in names { name == only }

  claim count_different(names) <= 1
}

spec fn swapped(name: Text, x: Text, y: Text) -> Text {
  if name == x { y } else if name == y { x } else { name }
}

// True if `b` has the names that `a` has, with `x` for `y` and `y` for `x`.
pub spec fn are_swapped(a: [Text], b: [Text], x: Text, y: Text) -> Bool {
  (every name in a { b.has(swapped(name, x, y)) })
    and every name in b { a.has(swapped(name, x, y)) }
}

pub proof fn swapped_names_same_count(a: [Text], b: [Text], x: Text, y: Text) {
  require are_swapped(a, b, x, y)

  claim count_different(a) == count_different(b)

  pigeonhole(without_repeats(a), name => swapped(name, x, y), without_repeats(b))
  pigeonhole(without_repeats(b), name => swapped(name, x, y), without_repeats(a))
}
