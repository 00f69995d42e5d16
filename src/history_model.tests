// Compares both reports on generated visits with a plain model, which is written from README.md.
import random
import time
import ./drawn { Fact, Minimum, Place, Rules, Topic, Worker, departments, everywhere, form_for }
import ./factory_report { FactoryReport }
import ./form { Form }
import ./history { History }
import ./inspection { Inspection }
import ./inspector_report
import ./plain_model { count, model_told, model_verdict, model_worst }
import ./remedy { Remedy }
import ./samples { rows_in }

type Days = Int where 0 <= it <= 3
type Task = Int where 0 <= it < 3

// There are few tasks, so visits often order the same one, and may space it differently.
data Demand { task: Task, is_respaced: Bool, days: Days }

fn Demand.remedy(self) -> Remedy {
  Remedy { action: if @is_respaced { " Mend\n {@task}." } else { "Mend {@task}." }, days: @days }
}

// Drawn evidence would seldom resolve anything, so it may all be turned to compliance.
type Outcome = as_drawn | clean | clean_and_inspected
data Round { topic: Topic, outcome: Outcome, remedy: Demand? }

// There are two questions, which a visit may leave out or list in either order.
data Visit { rounds: [Round?; 2], is_reversed: Bool, rules: Rules, minimum: Minimum }
type Visits = List<Visit> where 1 <= it.size <= 5

fn Round.facts(self) -> List<Fact> {
  if @outcome == :as_drawn { return @topic.all_facts() }

  facts = @topic.all_facts().map(fact => Fact { ..fact, shows: :compliance })
  if @outcome == :clean { return facts }

  facts + everywhere.map(place => Fact { origin: :inspector, place, seat: 0, shows: :compliance })
}

fn Visit.listed(self) -> List<Int> {
  (if @is_reversed { [1, 0] } else { [0, 1] }).filter(q => @rounds[q] is not none)
}

fn Visit.round(self, q: Int) -> Round { @rounds[q] else panic("the question is listed") }
fn Visit.rules_for(self, q: Int) -> Rules { @round(q).topic.rules else @rules }

// Visit n is on day n + 1.
fn date_of(n: Int) -> time.Date { time.Date { year: 2027, month: 1, day: n + 1 } }

fn Visit.form(self, n: Int) -> Form {
  topics = @rounds.map(drawn => match drawn {
    some(round) => Topic { ..round.topic, facts: round.facts(), crowds: none }
    none => Topic { severity: :minor, rules: none, facts: [], crowds: none }
  })

  whole = form_for(topics, @rules, @minimum, 0)
  questions = @listed().map(q => form.Question {
    ..whole.questions[q],
    text: "Safe at visit {n}?",
    remedy: @round(q).remedy.map(demand => demand.remedy()),
  })

  Form { ..whole, date: date_of(n), questions }
}

fn forms_for(visits: [Visit]) -> List<Form> { List.filled_by(visits.size, n => visits[n].form(n)) }

// Returns the words for the finding and for the rating, as that reader is given them.
fn Visit.verdict(self, q: Int, is_factory: Bool = false) -> (Text, Text) {
  round = @rounds[q] else return ("unlisted", "no finding")
  (facts, severity) = (round.facts(), round.topic.severity)
  if not is_factory { return model_verdict(facts, @rules_for(q), severity) }

  model_told(facts, @rules_for(q), severity, @minimum)
}

fn Visit.status(self, q: Int) -> Text { @verdict(q).0.cut(',').0 }

fn Visit.facts(self, q: Int) -> List<Fact> { @rounds[q]?.facts() else [] }

fn lacks_exhibit(then: Visit, now: Visit, q: Int, place: Int) -> Bool {
  then.facts(q)
      .any(fact => fact.place == place and fact.origin != :worker and fact.shows == :violation)
    and not now.facts(q).any(
      fact => fact.place == place
        and fact.origin is :inspector | :outsider
        and fact.shows == :compliance
    )
}

fn lacks_answers(then: Visit, now: Visit, q: Int) -> Bool {
  asked = count(now.facts(q), everywhere).asked
  asked < then.rules_for(q).established.workers and asked < count(then.facts(q), everywhere).asked
}

fn lacks_voice(then: Visit, now: Visit, q: Int, place: Int) -> Bool {
  count(then.facts(q), [place]).asked > 0 and count(now.facts(q), [place]).asked == 0
}

// `since` is all the visits from the one that opened the issue.
fn rechecks(since: [Visit], now: Visit, q: Int) -> Bool { model_missing(since, now, q).is_empty() }

// Returns the numbers of the visits that have established the issue since it opened, or none if
// it isn't open.
fn establishing_visits(visits: [Visit], q: Int) -> List<Int> {
  now = visits.last() else return []
  before = establishing_visits(visits[..visits.size - 1], q)
  if now.status(q) == "established" { return before + [visits.size - 1] }

  opened = before.first() else return []
  if now.status(q) == "unsupported" and rechecks(visits[opened..visits.size - 1], now, q) {
    return []
  }

  before
}

fn model_progress(visits: [Visit], q: Int) -> Text? {
  earlier = visits[..visits.size - 1]
  opened = establishing_visits(visits, q).first() else {
    return if establishing_visits(earlier, q).is_empty() { none } else { "resolved" }
  }

  if opened == earlier.size {
    return if earlier.any(visit => visit.status(q) == "established") { "recurred" } else { "new" }
  }

  words = match visits[earlier.size].status(q) {
    "established" => "continuing"
    "suspected" => "signs remain"
    else => "not rechecked"
  }

  "{words}, open since {date_of(opened)}"
}

fn model_missing(since: [Visit], now: Visit, q: Int) -> Text {
  established = since.filter(then => then.status(q) == "established")
  exhibits = everywhere.filter(place => since.any(then => lacks_exhibit(then, now, q, place)))
  voices = everywhere.filter(place => established.any(then => lacks_voice(then, now, q, place)))
  answers = established
    .filter(then => lacks_answers(then, now, q))
    .map(then => min(then.rules_for(q).established.workers, count(then.facts(q), everywhere).asked))

  var parts = List<Text>()
  if exhibits.size > 0 {
    places = exhibits.map(place => departments[place]).join(", ")
    parts.push("an observation or other document showing compliance in {places}")
  }

  if answers.max() is some(most) {
    parts.push("answers from at least {most.with_noun("worker", "workers")}")
  }

  if voices.size > 0 {
    parts.push("an answer from {voices.map(place => departments[place]).join(", ")}")
  }

  parts.join("; ")
}

// These are all that an established issue can be rated, from best to worst.
const scale: List<Text> = ["low", "at least low", "medium", "at least medium", "high", "critical"]

fn rank(rating: Text) -> Int { scale.find(rating) else panic("the issue was established") }

// Returns the day that each outstanding task is due, in the order that they were first given.
fn model_deadlines(visits: [Visit], q: Int) -> Map<Int, Int> {
  var deadlines = Map<Int, Int>()
  for n in establishing_visits(visits, q) {
    Demand { task, days, .. } = visits[n].round(q).remedy else continue
    if deadlines.get(task) is some(due) and due <= n + days { continue }
    deadlines[task] = n + days
  }

  deadlines
}

// Returns the lines that follow the issue's rating.
fn model_follow_up(visits: [Visit], q: Int, is_factory: Bool) -> List<Text> {
  latest = visits.size - 1
  established = establishing_visits(visits, q)
  var lines = List<Text>()
  if visits.size > 1 and model_progress(visits, q) is some(progress) {
    lines.push("  Progress: {progress}")
    if progress.starts_with("not rechecked") and not is_factory {
      lines.push("  Missing: {model_missing(visits[established[0]..latest], visits[latest], q)}")
    }
  }

  ratings = established.map(n => visits[n].verdict(q, is_factory).1)
  if ratings.max_by(rank) is some(worst)
      and (established.last() != latest or ratings.last() != worst) {
    lines.push("  Carried rating: {worst}")
  }

  for task, due in model_deadlines(visits, q) {
    overdue = if due < latest { ", overdue" } else { "" }
    lines += ["  Action: Mend {task}.", "  Due: {date_of(due)}{overdue}"]
  }

  lines
}

fn model_sections(visits: [Visit], is_factory: Bool) -> List<Text> {
  latest = visits[visits.size - 1]
  var lines = List<Text>()
  for q in latest.listed() {
    (finding, rating) = latest.verdict(q, is_factory)
    lines += [
      "[Q{q}] Safe at visit {visits.size - 1}?",
      "  Finding: {finding}",
      "  Rating: {rating}",
    ]
    lines += model_follow_up(visits, q, is_factory)
  }

  for n, visit in visits {
    for q in visit.listed() {
      if latest.rounds[q] is not none or establishing_visits(visits, q).first() != n { continue }

      last =
        visits.find_last_where(other => other.rounds[q] is not none) else panic("it was listed")
      lines += ["[Q{q}] Safe at visit {last}?"] + model_follow_up(visits, q, is_factory)
    }
  }

  lines
}

fn model_lines(visits: [Visit], is_factory: Bool) -> List<Text> {
  sections = model_sections(visits, is_factory)
  ratings = sections.filter_map(
    line => (line.strip_prefix("  Rating: ") else line.strip_prefix("  Carried rating: ")).map(
      rating => Text(rating)
    )
  )
  overall = model_worst(ratings)
  if_widespread = model_worst(
    ratings.map(
      rating => rating.replace("at least medium", "high").replace("at least low", "medium")
    )
  )

  var summary: List<Text> = [
    "Overall rating: {if if_widespread == overall { "" } else { "at least " }}{overall}",
  ]
  if visits.size > 1 {
    open = [0, 1].count(q => not establishing_visits(visits, q).is_empty())
    overdue = [0, 1].count(q => model_deadlines(visits, q).any((_, due) => due < visits.size - 1))
    summary.push("Open issues: {open} ({overdue} overdue)")
  }

  summary + sections
}

const labels: List<Text> = [
  "Overall", "Open", "[", "  Finding", "  Rating", "  Progress", "  Missing", "  Carried",
  "  Action", "  Due",
]

// Leaves out the evidence and the counts, which report_model.tests covers.
fn outline(report: Str) -> List<Text> {
  report.lines()
    .filter(line => labels.any(label => line.starts_with(label)))
    .map(line => Text(line))
}

fn outlines(forms: [Form]) -> (List<Text>, List<Text>) {
  visits = History.of(forms)
  (
    outline(inspector_report.render_history(visits)),
    outline(FactoryReport.of_history(visits).render()),
  )
}

test "both reports on several visits match a plain model" (visits: Visits, seed: u64) {
  var forms = forms_for(visits), rng = random.new(seed)
  rng.shuffle(edit forms)
  expect outlines(forms) == (model_lines(visits, false), model_lines(visits, true))
}

test "management's records of compliance, at any visits, change no progress, rating or date" (
  visits: Visits,
  records: List<(u8, Place)>,
) {
  var forms = forms_for(visits)
  before = outlines(forms)
  for (n, place) in records {
    edit entered = forms[Int(n) % visits.size]
    for question in entered.questions {
      entered.evidence.insert(0, form.Entry {
        question: question.id,
        source: :management_record,
        department: departments[place],
        shows: :compliance,
      })
    }
  }

  expect outlines(forms) == before
}

fn rows_at(entered: Form) -> List<Text> {
  rows_in(FactoryReport.of(Inspection.of(entered)).render())
}

// This compares all that the library hands out, and so also what a later change adds to it.
test "a swap of two answers at any visit shows only if it changes that visit's rows" (
  visits: Visits,
  picks: (u8, u8),
) {
  forms = forms_for(visits)
  before = FactoryReport.of_history(History.of(forms))
  for n, visit in visits {
    for q in visit.listed() {
      answers = visit.facts(q).filter(fact => fact.origin == :worker)
      reports = answers.filter(fact => fact.shows == :violation)
      if reports.is_empty() { continue }

      (a, b) = (
        reports[Int(picks.0) % reports.size],
        answers[answers.size - 1 - Int(picks.1) % answers.size],
      )
      round = visit.round(q)
      topic = round.topic.swapping(
        Worker { place: a.place, seat: a.seat },
        Worker { place: b.place, seat: b.seat },
      )
      var other = copy visit, swapped = copy forms
      other.rounds[q] = Round { ..round, topic }
      swapped[n] = other.form(n)
      if rows_at(swapped[n]) == rows_at(forms[n]) {
        expect FactoryReport.of_history(History.of(swapped)) == before
      }
    }
  }
}

fn rating_after(label: Str, lines: [Text]) -> Text {
  lines.filter_map(line => line.strip_prefix(label)).first() else panic("no such line")
}

// This reads only what was printed, and asks the model nothing but which visits established an
// issue.
test "while an issue is open, no report is better overall than a rating that it has had" (
  visits: Visits,
) {
  forms = forms_for(visits)
  reports = List.filled_by(forms.size, n => outlines(forms[..n + 1]))
  for latest, now in reports {
    for q in 0..2 {
      for n in establishing_visits(visits[..latest + 1], q) {
        for (before, after) in [(reports[n].0, now.0), (reports[n].1, now.1)] {
          section =
            before.find_where(line => line.starts_with("[Q{q}]")) else panic("it was listed")
          expect rank(rating_after("Overall rating: ", after))
            >= rank(rating_after("  Rating: ", before[section..]))
        }
      }
    }
  }
}

test "both reports mark and count just the latest form's questions that have no evidence" (
  visits: Visits,
) {
  latest = visits[visits.size - 1]
  unexamined = latest.listed().filter(q => latest.facts(q).is_empty())
  count_line = "Not examined: {unexamined.size} of {latest.listed().size}"
  history = History.of(forms_for(visits))
  for report in [
    inspector_report.render_history(history),
    FactoryReport.of_history(history).render(),
  ] {
    marked = report.split_text("\n\n")
      .filter(section => section.trim_end().ends_with("\n  No evidence was entered."))
    expect marked.map(section => Text(section.cut(' ').0)) == unexamined.map(q => "[Q{q}]")
    expect report.count("Not examined:") == Int(not unexamined.is_empty())
    expect report.contains(" unsupported\n{count_line}\n") == not unexamined.is_empty()
  }
}
