import ./evidence { Source }
import ./samples { denies, exhibit, interviews, reports, usual }

// The standard needs three workers.
fn lacking(then: [Evidence], now: [Evidence]) -> List<Need> {
  issue = Issue { id: "pay", question: "", severity: :serious, standard: usual, evidence: then }
  unmet(needs_of(issue), now)
}

test "where a violation was seen or documented, compliance has to be" {
  then = [exhibit(each(Source.observation, :management_record, :other_document), :violation)]
  source = each(Source.observation, :other_document)
  expect lacking(then, [exhibit(source, :compliance, each("Sewing", "SEWING."))]) == []
  expect lacking(then, [exhibit(source, :compliance, "Cutting")]) == [:exhibit("Sewing")]
}

test "neither management's records nor workers' word can stand in for that" {
  now = interviews(0, 9) + [exhibit(:management_record, :compliance)]
  expect lacking([exhibit(:observation, :violation)], now) == [:exhibit("Sewing")]
}

test "where only compliance was seen, nobody has to look again" {
  expect lacking([exhibit(:observation, :compliance)], []) == []
}

test "as many workers have to answer as the standard needs, or as answered before" {
  (before, needed) = each((1, 1), (2, 2), (3, 3), (9, 3))
  expect lacking(interviews(1, before - 1), interviews(0, needed)) == []

  unheard: List<Need> = if needed == 1 { [:voice("Sewing")] } else { [] }
  expect lacking(interviews(1, before - 1), interviews(0, needed - 1))
    == [Need.answers(needed)] + unheard
}

test "a worker who answers twice counts once, then and now" {
  expect lacking(interviews(3, 0), [denies("W1"), denies("W1"), denies("W2")]) == [:answers(3)]
  expect lacking(List.filled(4, reports("W1")), [denies("W2")]) == []
}

test "someone has to answer wherever anyone did, whatever they said" {
  reporting = each(0..=3)
  small = each(interviews(1, 0, "Boiler"), interviews(0, 1, "Boiler"))
  large = interviews(reporting, 4 - reporting, "Cutting")
  expect lacking(small + large, interviews(0, 3)) == [:voice("Boiler"), :voice("Cutting")]
  expect lacking(small + large, interviews(0, 2, "Boiler") + [denies("W1", "cutting")]) == []
}
