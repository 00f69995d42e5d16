import ./evidence { Evidence }
import ./samples { exhibit, interviews, reports, usual }

fn day(n: Int) -> time.Date { time.Date { year: 2027, month: 1, day: n } }

// A visit is a letter: A or B establishes the issue, by workers in Sewing or by exhibits in
// Cutting, and a or b rechecks that. x rechecks both, ? has a worker's word of it, ! has just an
// observation of it in Cutting, and - has no evidence.
fn evidence_for(letter: Char) -> List<Evidence> {
  match letter {
    'A' => interviews(5, 0)
    'B' => [
      exhibit(:observation, :violation, "Cutting"),
      exhibit(:other_document, :violation, "Cutting"),
    ]
    'a' => interviews(0, 3)
    'b' => [exhibit(:observation, :compliance, "Cutting")]
    'x' => evidence_for('a') + evidence_for('b')
    '?' => evidence_for('x') + [reports("W1")]
    '!' => [exhibit(:observation, :violation, "Cutting")]
    else => []
  }
}

// The visits are on days 1, 2 and so on. Those in `remedies` have one, which is due that same day.
fn follow(visits: Str, remedies: [Int] = []) -> Standing {
  var issues = List<Issue>()
  for at, letter in visits.char_list() {
    issues.push(Issue {
      id: "pay",
      question: "",
      severity: :serious,
      standard: usual,
      evidence: evidence_for(letter),
      order: if remedies.has(at + 1) { Order { action: "Pay.", due: day(at + 1) } } else { none },
    })
  }

  var trail = List<Sighting>()
  for at in 1..issues.size {
    trail.push(Sighting { issue: issues[at - 1], date: day(at), minimum: 3 })
  }

  Case.of(trail).standing(issues[trail.size], 3)
}

fn progress_after(visits: Str) -> Progress? { follow(visits).progress }

test progress_after {
  "?"     => none
  "?-"    => none
  "A"     => :new
  "?xA"   => :new
  "AA"    => :continuing(day(1))
  "-A-?B" => :continuing(day(2))
  "A?"    => :signs_remain(day(1))
  "A-"    => :not_rechecked(day(1))
  "A?-"   => :not_rechecked(day(1))
  "Aa"    => :resolved
  "Aaa"   => none
  "Aa?"   => none
  "Aa-A"  => :recurred
  "AaAA"  => :continuing(day(3))
}

test "one visit has to recheck every visit that established the issue since it opened" {
  expect progress_after(each("ABa", "ABb", "ABab", "ABba")) == :not_rechecked(day(1))
  expect progress_after(each("ABx", "AaBb", "BbAa")) == :resolved
}

test "what was seen has to be rechecked just if the issue was open then, and has been since" {
  expect progress_after(each("A!a", "A!Aa", "A!ba")) == :not_rechecked(day(1))
  expect progress_after(each("A!x", "!Aa", "Aa!Aa", "A!xAa")) == :resolved
}

fn rating_carried(visits: Str) -> Rating? { follow(visits).carried?.for_inspector }

test rating_carried {
  "A-"   => :high
  "A?"   => :high
  "AB?-" => :high
  "BA?-" => :high
  "AaB-" => :medium
  "AB"   => :high
  "ABB"  => :high
  "BA"   => none
  "ABA"  => none
  "AaB"  => none
  "AaBB" => none
  "Aa"   => none
}

fn day_due(visits: Str, remedies: List<Int>) -> Int? {
  orders = follow(visits, remedies).orders
  expect orders.size <= 1  // Every visit has the same action.
  orders.first()?.due.day
}

test day_due {
  "A", [1]         => 1
  "?", [1]         => none
  "AAA", [1, 2, 3] => 1
  "AAA", [2, 3]    => 2
  "AAA", [3]       => 3
  "A?-", [2, 3]    => none
  "?A-", [1, 2]    => 2
  "Aa", [1, 2]     => none
  "AaA", [1, 3]    => 3
  "AaA", [1]       => none
}
