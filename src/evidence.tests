import ./samples { denies, exhibit, reports }

test "a worker who repeats an answer counts once" {
  said = [reports("W1"), denies("W2"), reports("W1"), denies("W2"), reports("W1")]
  expect count_workers(said) == Headcount { reporting: 1, not_reporting: 1 }
}

test "a worker who gives both answers counts once, as reporting" {
  once = Headcount { reporting: 1, not_reporting: 0 }
  expect count_workers([reports("W1"), denies("W1")]) == once
  expect count_workers([denies("W1"), reports("W1")]) == once
}

test "documents are one kind of source, whoever keeps them" {
  documents = [exhibit(:management_record, :violation), exhibit(:other_document, :violation)]
  expect Tally.of(documents).source_kinds() == 1
}

test "only evidence of a violation adds a department or a kind of source" {
  tally = Tally.of([
    reports("W1"),
    exhibit(:observation, :violation),
    denies("W2", "Cutting"),
    exhibit(:management_record, :compliance, "Packing"),
  ])
  expect tally.departments == 1 and tally.source_kinds() == 2
}
