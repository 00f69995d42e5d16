import ./samples { exhibit, interviews, reports, usual }

fn status(items: [Evidence], standard: Standard = usual) -> Status {
  weigh(items, standard, :serious).status
}

fn scope_of(items: [Evidence]) -> Scope? { weigh(items, usual, :serious).scope }

test "an issue with no sign of a violation is unsupported" {
  nothing = Verdict { status: :unsupported, scope: none, rating: :no_finding }
  expect weigh(interviews(0, each(0, 9)), usual, each(Severity.all)) == nothing
}

test "workers establish a violation when both their number and their share are enough" {
  expect status(interviews(2, 0)) == :suspected
  expect status(interviews(3, 7)) == :established
  expect status(interviews(3, 8)) == :suspected
  expect status(interviews(299, 701)) == :suspected  // 29.9% isn't rounded up.
  expect status(interviews(1, 99)) == :suspected
}

test "different kinds of source corroborate each other" {
  seen = exhibit(:observation, :violation)
  expect status([seen, seen]) == :suspected
  expect status([seen, reports("W1")]) == :established
  expect status([seen, exhibit(:other_document, :violation)]) == :established
  expect status([reports("W1"), exhibit(:management_record, :violation)]) == :established
}

test "a standard can let an observation or an admission suffice" {
  (observation_suffices, admission_suffices) = (each(false, true), each(false, true))
  established = EstablishedWhen { ..usual.established, observation_suffices, admission_suffices }
  standard = Standard { ..usual, established }
  observed = status([exhibit(:observation, :violation)], standard)
  admitted = status([exhibit(:management_record, :violation)], standard)
  expect (observed == :established) == observation_suffices
  expect (admitted == :established) == admission_suffices
  expect status([exhibit(:other_document, :violation)], standard) == :suspected
}

test "a hundred clean records don't outweigh three workers" {
  records = List.filled(100, exhibit(:management_record, :compliance))
  expect status(records + interviews(3, 0)) == :established
}

test "an issue is widespread by its workers or by its departments" {
  expect scope_of(interviews(4, 0)) == :isolated
  expect scope_of(interviews(5, 5)) == :widespread
  expect scope_of(interviews(5, 6)) == :isolated
  expect scope_of([reports("W1"), exhibit(:observation, :violation, "Cutting")]) == :widespread
}

test "an established violation is rated by severity and scope, and a suspicion is followed up" {
  isolated = Severity.all.map(severity => weigh(interviews(3, 0), usual, severity).rating)
  widespread = Severity.all.map(severity => weigh(interviews(5, 0), usual, severity).rating)
  expect isolated == [:low, :medium, :critical]
  expect widespread == [:medium, :high, :critical]
  expect weigh(interviews(1, 0), usual, each(Severity.all)).rating == :follow_up
}

expect worst([]) == :no_finding
expect worst([:follow_up, :high, :low]) == :high
