// Compares the factory's whole report with a plain model, which is written from README.md.
import random
import time
import ./evidence { Source, Stance }
import ./factory_report { FactoryReport }
import ./form { Department, Entry, Form, Question }
import ./inspection { Inspection }
import ./inspector_report
import ./verdict { EstablishedWhen, Percent, Severity, Standard, WidespreadWhen }

pub const departments: List<Text> = ["Boiler", "Cutting", "Packing", "Sewing"]
const staff = 10  // in each department

pub type Place = Int where 0 <= it < 4
pub type Seat = Int where 0 <= it < staff
pub type Few = Int where 1 <= it <= 3
pub type Quorum = Int where 1 <= it <= 8
pub type Minimum = Int where 2 <= it <= 3
pub type Origin = worker | inspector | management | outsider

// A worker is known by a place and a seat. Other origins ignore the seat.
pub data Fact {
  origin: Origin,
  place: Place,
  seat: Seat,
  shows: Stance,
  is_respelled: Bool = false,
}

pub data Bar { workers: Quorum, percent: Percent, spread: Few }
pub data Rules { established: Bar, widespread: Bar, seen_is_enough: Bool, admitted_is_enough: Bool }

// Generated facts alone are seldom enough for a breakdown, so a topic may add a crowd.
pub type Answers = Int where 0 <= it <= 5
pub data Crowd { reporting: Answers, denying: Answers }
pub data Topic { severity: Severity, rules: Rules?, facts: List<Fact>, crowds: [Crowd; 4]? }
type Topics = List<Topic> where it.size <= 3

pub fn Topic.all_facts(self) -> List<Fact> {
  var facts = copy @facts
  crowds = @crowds else return facts
  for place, crowd in crowds {
    for seat in 0..crowd.reporting + crowd.denying {
      shows: Stance = if seat < crowd.reporting { :violation } else { :compliance }
      facts.push(Fact { origin: :worker, place, seat, shows })
    }
  }

  facts
}

fn Rules.standard(self) -> Standard {
  Standard {
    established: EstablishedWhen {
      workers: @established.workers,
      percent: @established.percent,
      source_kinds: @established.spread,
      observation_suffices: @seen_is_enough,
      admission_suffices: @admitted_is_enough,
    },
    widespread: WidespreadWhen {
      workers: @widespread.workers,
      percent: @widespread.percent,
      departments: @widespread.spread,
    },
  }
}

fn Fact.entry(self, topic: Int) -> Entry {
  id = if @is_respelled { "w-{@place}{@seat}" } else { "W{@place}{@seat}" }
  source: Source = match @origin {
    :worker => :interview(id)
    :inspector => :observation
    :management => :management_record
    :outsider => :other_document
  }

  name = if @is_respelled { departments[@place].upper_ascii() } else { departments[@place] }
  Entry {
    question: if @is_respelled { "q {topic}" } else { "Q{topic}" },
    source,
    department: if @origin == :worker and @seat % 2 == 0 { none } else { some(name) },
    shows: @shows,
  }
}

pub fn form_for(topics: [Topic], rules: Rules, minimum: Minimum, seed: u64) -> Form {
  var entered = Form {
    factory: "Lotus",
    date: time.Date { year: 2027, month: 1, day: 5 },
    minimum_group: minimum,
    standard: rules.standard(),
    departments: [],
    questions: [],
    evidence: [],
  }

  for place, name in reverse departments {
    interviewees = List.filled_by(staff, seat => "W{place}{seat}")
    entered.departments.push(Department { name, interviewees })
  }

  for at, topic in topics {
    standard = topic.rules.map(own => own.standard())
    entered.questions.push(Question {
      id: "Q{at}",
      text: "Safe?",
      severity: topic.severity,
      standard,
    })

    entered.evidence += topic.all_facts().map(fact => fact.entry(at))
  }

  var rng = random.new(seed)
  rng.shuffle(edit entered.evidence)
  entered
}

pub data Count { reporting: Int, asked: Int }

pub fn count(facts: [Fact], places: [Int]) -> Count {
  var found = Count { reporting: 0, asked: 0 }
  for place in places {
    there = facts.filter(fact => fact.origin == :worker and fact.place == place)
    for seat in 0..staff {
      if there.any(fact => fact.seat == seat) { found.asked += 1 }
      if there.any(fact => fact.seat == seat and fact.shows == :violation) { found.reporting += 1 }
    }
  }

  found
}

pub const everywhere: List<Int> = [0, 1, 2, 3]

fn Count.reaches(self, bar: Bar) -> Bool {
  @reporting >= bar.workers and @reporting * 100 / @asked >= bar.percent
}

fn Count.hides_everyone(self, minimum: Int) -> Bool {
  @reporting >= minimum and @asked - @reporting >= minimum
}

const ratings = [["low", "medium"], ["medium", "high"], ["critical", "critical"]]

// Returns the inspector's words for the finding and for the rating.
pub fn model_verdict(facts: [Fact], rules: Rules, severity: Severity) -> (Text, Text) {
  signs = facts.filter(fact => fact.shows == :violation)
  if signs.is_empty() { return ("unsupported", "no finding") }

  workers = count(facts, everywhere)
  origins = Set.of(signs.map(fact => fact.origin))
  kinds = origins.size - Int(origins.has(:management) and origins.has(:outsider))
  is_established = workers.reaches(rules.established)
    or kinds >= rules.established.spread
    or (rules.seen_is_enough and origins.has(:inspector))
    or (rules.admitted_is_enough and origins.has(:management))
  is_widespread = workers.reaches(rules.widespread)
    or Set.of(signs.map(fact => fact.place)).size >= rules.widespread.spread

  scope = if is_widespread { "widespread" } else { "isolated" }
  if not is_established { return ("suspected, {scope}", "follow up") }

  ("established, {scope}", ratings[Int(severity)][Int(is_widespread)])
}

// The same for the factory, which is shown `rows` rows.
pub fn model_told(facts: [Fact], rules: Rules, severity: Severity, rows: Int) -> (Text, Text) {
  (finding, rating) = model_verdict(facts, rules, severity)
  status = finding.cut(',').0
  exhibits = facts.filter(fact => fact.origin != :worker and fact.shows == :violation)
  if count(facts, everywhere).reaches(rules.widespread)
      or Set.of(exhibits.map(fact => fact.place)).size >= rules.widespread.spread
      or rows >= rules.widespread.spread {
    return ("{status}, widespread", rating)
  }

  if status != "established" { return (status, rating) }

  (status, ["at least low", "at least medium", "critical"][Int(severity)])
}

pub fn model_worst(given: [Text]) -> Text {
  ["critical", "high", "medium", "low", "follow up"].first_where(
    rating => given.any(found => found.trim_prefix("at least ") == rating)
  ) else "no finding"
}

pub fn model_counts(facts: [Fact], minimum: Int) -> Text {
  total = count(facts, everywhere)
  if not total.hides_everyone(minimum) { return "" }

  asked = everywhere.map(place => count(facts, [place]).asked)
  var pool = everywhere.filter(place => asked[place] < 2 * minimum)
  if 0 < count(facts, pool).asked < 2 * minimum {
    pool.push(everywhere.filter(place => not pool.has(place)).sorted_by(place => asked[place])[0])
  }

  var rows = everywhere
    .filter(place => not pool.has(place))
    .map(place => (departments[place], count(facts, [place])))
  if count(facts, pool).asked > 0 { rows.push(("All other departments", count(facts, pool))) }

  var lines = "  Workers reporting a violation: {total.reporting} of {total.asked}\n"
  if rows.size > 1 and rows.all(((_, row)) => row.hides_everyone(minimum)) {
    for (label, row) in rows { lines += "    {label}: {row.reporting} of {row.asked}\n" }
  }

  lines
}

fn expect_model_report(topics: [Topic], rules: Rules, minimum: Minimum, seed: u64) {
  inspected = Inspection.of(form_for(topics, rules, minimum, seed))
  confidential = inspector_report.render(inspected)

  var sections = "", verdicts = List<(Text, Text)>()
  var told = List<Text>(), if_all_widespread = List<Text>()
  for at, topic in topics {
    facts = topic.all_facts()
    (finding, rating) = model_verdict(facts, topic.rules else rules, topic.severity)
    verdicts.push((finding, rating))
    expect confidential.contains("\n[Q{at}] Safe?\n  Finding: {finding}\n  Rating: {rating}\n")

    counts = model_counts(facts, minimum)
    rows = counts.lines().count(line => line.starts_with("    "))
    (told_finding, told_rating) = model_told(facts, topic.rules else rules, topic.severity, rows)
    told.push(told_rating)
    is_established = finding.starts_with("established")
    if_all_widespread.push(if is_established { ratings[Int(topic.severity)][1] } else { rating })

    sections += "\n[Q{at}] Safe?\n  Finding: {told_finding}\n  Rating: {told_rating}\n"
    if finding != "unsupported"
        and facts.any(fact => fact.origin == :management and fact.shows == :compliance) {
      sections += "  Factory records that show compliance do not overturn this.\n"
    }

    sections += counts
    if facts.is_empty() { sections += "  No evidence was entered.\n" }
  }

  issues = ["established", "suspected", "unsupported"].map(
    status => "{verdicts.count(found => found.0.starts_with(status))} {status}"
  )
  unexamined = topics.count(topic => topic.all_facts().is_empty())
  warning = if unexamined > 0 { "Not examined: {unexamined} of {topics.size}\n" } else { "" }
  summary = "Issues: {issues.join(", ")}\n{warning}Overall rating: "
  expect confidential.contains("{summary}{model_worst(verdicts.map(found => found.1))}\n")

  hedge = if model_worst(if_all_widespread) == model_worst(told) { "" } else { "at least " }
  expect FactoryReport.of(inspected).render() == """
    FACTORY REPORT
    Workers are counted only where at least {minimum} reported a violation and {minimum} did not.
    Where there is no count, workers may or may not have been asked.
    Where no scope is given, a violation may be isolated or widespread.

    Factory: Lotus
    Inspected: 2027-01-05
    {summary}{hedge}{model_worst(told)}
    {sections}
    """
}

test "the factory's report matches a plain model" (
  topics: Topics,
  rules: Rules,
  minimum: Minimum,
  seed: u64,
) {
  expect_model_report(topics, rules, minimum, seed)
}

// These are absent, small, just large enough, larger, and large but lopsided.
test "every mix of department sizes is pooled as the model says" {
  sizes = [(0, 0), (1, 0), (1, 2), (2, 2), (3, 2), (3, 1)]
  crowds = sizes.map(((reporting, denying)) => Crowd { reporting, denying })
  mix = [each(crowds), each(crowds), each(crowds), each(crowds[..3])]
  bar = Bar { workers: 3, percent: 50, spread: 2 }
  rules = Rules {
    established: bar,
    widespread: bar,
    seen_is_enough: false,
    admitted_is_enough: false,
  }

  expect_model_report(
    [Topic { severity: :minor, rules: none, facts: [], crowds: mix }],
    rules,
    2,
    0,
  )
}

pub data Worker { place: Place, seat: Seat }

// Gives each of two workers all that the other said, which may be nothing.
pub fn Topic.swapping(self, a: Worker, b: Worker) -> Topic {
  facts = @all_facts().map(fact => {
    speaker = Worker { place: fact.place, seat: fact.seat }
    if fact.origin != :worker or (speaker != a and speaker != b) { return fact }

    other = if speaker == a { b } else { a }
    Fact { ..fact, place: other.place, seat: other.seat }
  })

  Topic { ..self, facts, crowds: none }
}

pub fn rows_in(report: FactoryReport) -> List<Text> {
  report.render().lines().filter(line => line.starts_with("    ")).map(line => Text(line))
}

// This compares all that the library hands out, and so also what a later change adds to it.
test "swapping two workers' answers changes nothing for the factory, unless it changes the rows" (
  topic: Topic,
  rules: Rules,
  minimum: Minimum,
  seat: Seat,
) {
  before = FactoryReport.of(Inspection.of(form_for([topic], rules, minimum, 0)))
  for fact in topic.all_facts().filter(fact => fact.origin == :worker).first_items(3) {
    for place in everywhere {
      swapped =
        topic.swapping(Worker { place: fact.place, seat: fact.seat }, Worker { place, seat })
      after = FactoryReport.of(Inspection.of(form_for([swapped], rules, minimum, 0)))
      if rows_in(after) == rows_in(before) { expect after == before }
    }
  }
}
