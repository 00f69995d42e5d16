import ./samples { denies, exhibit, interviews, reports }

fn rows(items: [Evidence], minimum: GroupSize = 3) -> List<Text> {
  shown = Breakdown.of(items, minimum) else return []
  ["all {shown.total.reporting}/{shown.total.asked()}"] + shown.groups.map(group => {
    "{group.department else "rest"} {group.workers.reporting}/{group.workers.asked()}"
  })
}

test "a total is shown only if both sides reach the minimum" {
  expect rows(interviews(3, 3)) == ["all 3/6"]
  few = each(0, 1, 2)
  expect rows(interviews(few, 20)) == [] and rows(interviews(20, few)) == []
}

test "repeats don't make a group large enough" {
  expect rows(interviews(2, 3) + interviews(2, 3)) == []
}

test "large departments are named, and one with no interviews is left out" {
  items =
    interviews(4, 3) + interviews(3, 3, "Cutting") + [exhibit(:observation, :violation, "Dye")]
  expect rows(items) == ["all 7/13", "Cutting 3/6", "Sewing 4/7"]
}

test "small departments are pooled" {
  items = interviews(4, 3) + interviews(2, 1, "Cutting") + interviews(1, 2, "Boiler")
  expect rows(items) == ["all 7/13", "Sewing 4/7", "rest 3/6"]
}

test "a lone worker can't be found by subtraction" {
  items = interviews(4, 3) + interviews(3, 3, "Cutting") + interviews(1, 0, "Boiler")
  expect rows(items) == ["all 8/14", "Sewing 4/7", "rest 4/7"]
}

test "one lopsided department withholds them all" {
  expect rows(interviews(4, 3) + interviews(6, 0, "Cutting")) == ["all 10/13"]
}

test "rows that would count a worker twice are withheld" {
  items = interviews(4, 3) + interviews(3, 3, "Cutting") + [reports("Sewing R0", "Cutting")]
  expect rows(items) == ["all 7/13"]
}

// Tries every way that nine workers could answer. Bit n of `answers` is set if worker n reports.
test "even knowing who was asked, the counts give away nobody's answer" {
  departments = each("AAAABBBBC", "AAAAABBBB", "AAAABBCCD", "ABCDEFGHI", "AAAAAAAAA")
  var possible = Map<List<Text>, List<Int>>()
  for answers in 0..512 {
    items = List.filled_by(9, n => {
      department = departments[n..n + 1]
      if ((answers >> n) & 1) == 1 {
        reports("W{n}", department)
      } else {
        denies("W{n}", department)
      }
    })

    possible.get_or_insert(rows(items, 2), []).push(answers)
  }

  for _, candidates in possible {
    for n in 0..9 {
      expect 0 < candidates.count(answers => ((answers >> n) & 1) == 1) < candidates.size
    }
  }
}
