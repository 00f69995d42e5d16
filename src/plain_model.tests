// A plain model of what the reports say of one visit. It's written from README.md, and must call
// none of the code that it's compared with.
import ./drawn { Bar, Fact, Rules, departments, everywhere, staff }
import ./verdict { Severity }

pub data Count { reporting: Int, asked: Int }

pub fn count(facts: [Fact], places: [Int]) -> Count {
  var found = Count { reporting: 0, asked: 0 }
  for place in places {
    there = facts.filter(fact => fact.origin == :worker and fact.place == place)
    for seat in 0..staff {
      if there.any(fact => fact.seat == seat) { found.asked += 1 }
      if there.any(fact => fact.seat == seat and fact.shows == :violation) { found.reporting += 1 }
    }
  }

  found
}

fn Count.reaches(self, bar: Bar) -> Bool {
  @reporting >= bar.workers and @reporting * 100 / @asked >= bar.percent
}

fn Count.hides_everyone(self, minimum: Int) -> Bool {
  @reporting >= minimum and @asked - @reporting >= minimum
}

const ratings = [["low", "medium"], ["medium", "high"], ["critical", "critical"]]

// Returns the inspector's rating of an established issue.
pub fn model_rating(severity: Severity, is_widespread: Bool) -> Text {
  ratings[Int(severity)][Int(is_widespread)]
}

// Returns the inspector's words for the finding and for the rating.
pub fn model_verdict(facts: [Fact], rules: Rules, severity: Severity) -> (Text, Text) {
  signs = facts.filter(fact => fact.shows == :violation)
  if signs.is_empty() { return ("unsupported", "no finding") }

  workers = count(facts, everywhere)
  origins = Set.of(signs.map(fact => fact.origin))
  kinds = origins.size - Int(origins.has(:management) and origins.has(:outsider))
  is_established = workers.reaches(rules.established)
    or kinds >= rules.established.spread
    or (rules.seen_is_enough and origins.has(:inspector))
    or (rules.admitted_is_enough and origins.has(:management))
  is_widespread = workers.reaches(rules.widespread)
    or Set.of(signs.map(fact => fact.place)).size >= rules.widespread.spread

  scope = if is_widespread { "widespread" } else { "isolated" }
  if not is_established { return ("suspected, {scope}", "follow up") }

  ("established, {scope}", model_rating(severity, is_widespread))
}

// The same for the factory.
pub fn model_told(facts: [Fact], rules: Rules, severity: Severity, minimum: Int) -> (Text, Text) {
  (finding, rating) = model_verdict(facts, rules, severity)
  status = finding.cut(',').0
  exhibits = facts.filter(fact => fact.origin != :worker and fact.shows == :violation)
  if count(facts, everywhere).reaches(rules.widespread)
      or Set.of(exhibits.map(fact => fact.place)).size >= rules.widespread.spread
      or model_rows(facts, minimum).size >= rules.widespread.spread {
    return ("{status}, widespread", rating)
  }

  if status != "established" { return (status, rating) }

  (status, ["at least low", "at least medium", "critical"][Int(severity)])
}

pub fn model_worst(given: [Text]) -> Text {
  ["critical", "high", "medium", "low", "follow up"].first_where(
    rating => given.any(found => found.trim_prefix("at least ") == rating)
  ) else "no finding"
}

// Returns the label and the count of each row that the factory is shown under an issue's total.
fn model_rows(facts: [Fact], minimum: Int) -> List<(Text, Count)> {
  if not count(facts, everywhere).hides_everyone(minimum) { return [] }

  asked = everywhere.map(place => count(facts, [place]).asked)
  var pool = everywhere.filter(place => asked[place] < 2 * minimum)
  if 0 < count(facts, pool).asked < 2 * minimum {
    pool.push(everywhere.filter(place => not pool.has(place)).sorted_by(place => asked[place])[0])
  }

  var rows = everywhere
    .filter(place => not pool.has(place))
    .map(place => (departments[place], count(facts, [place])))
  if count(facts, pool).asked > 0 { rows.push(("All other departments", count(facts, pool))) }

  if rows.size > 1 and rows.all(((_, row)) => row.hides_everyone(minimum)) { rows } else { [] }
}

pub fn model_counts(facts: [Fact], minimum: Int) -> Text {
  total = count(facts, everywhere)
  if not total.hides_everyone(minimum) { return "" }

  var lines = "  Workers reporting a violation: {total.reporting} of {total.asked}\n"
  for (label, row) in model_rows(facts, minimum) {
    lines += "    {label}: {row.reporting} of {row.asked}\n"
  }

  lines
}
