import ./evidence { Source }
import ./samples { denies, exhibit, interviews, reports, usual }
import ./verdict { SourceKinds }

// The standard asks for three workers, but by default any one sign establishes the issue.
fn lacking(then: [Evidence], now: [Evidence], source_kinds: SourceKinds = 1) -> List<Need> {
  var standard = usual
  standard.established.source_kinds = source_kinds
  issue = Issue { id: "pay", question: "", severity: :serious, standard, evidence: then }
  unmet(needs_of(issue, issue.verdict().status), now)
}

test "where a violation was seen or documented, compliance has to be" {
  then = [exhibit(each(Source.observation, :management_record, :other_document), :violation)]
  source = each(Source.observation, :other_document)
  expect lacking(then, [exhibit(source, :compliance, each("Sewing", "SEWING."))]) == []
  expect lacking(then, [exhibit(source, :compliance, "Cutting")]) == [:exhibit("Sewing")]
}

test "neither management's records nor workers' word can stand in for that" {
  now = interviews(0, 9) + [exhibit(:management_record, :compliance)]
  expect lacking([exhibit(:observation, :violation)], now) == [:exhibit("Sewing")]
}

test "where only compliance was seen, nobody has to look again" {
  expect lacking([exhibit(:observation, :compliance), reports("W1")], [denies("W1")]) == []
}

test "as many workers have to answer as the standard needs, or as answered before" {
  (before, needed) = each((1, 1), (2, 2), (3, 3), (9, 3))
  expect lacking(interviews(1, before - 1), interviews(0, needed)) == []

  voices: List<Need> = if needed == 1 { [:voice("Sewing")] } else { [] }
  expect lacking(interviews(1, before - 1), interviews(0, needed - 1))
    == [Need.answers(needed)] + voices
}

test "a worker who answers twice counts once, then and now" {
  expect lacking(interviews(3, 0), [denies("W1"), denies("W1"), denies("W2")]) == [:answers(3)]
  expect lacking(List.filled(4, reports("W1")), [denies("W2")]) == []
}

test "someone has to answer wherever anyone did, whatever they said" {
  reporting = each(0..=3)
  small = each(interviews(1, 0, "Boiler"), interviews(0, 1, "Boiler"))
  large = interviews(reporting, 4 - reporting, "Cutting")
  then = small + large + [reports("W1")]
  expect lacking(then, interviews(0, 3)) == [:voice("Boiler"), :voice("Cutting")]
  expect lacking(then, [denies("W1"), denies("W2", "Boiler"), denies("W3", "cutting")]) == []
}

test "a visit that only suspects the issue calls for a look, and for no answers" {
  then = [reports("W1", "Boiler"), exhibit(:observation, :violation)]
  expect lacking(then, [], source_kinds: 3) == [:exhibit("Sewing")]
}
