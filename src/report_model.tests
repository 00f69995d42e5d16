// Compares one drawn visit's verdicts, and the factory's whole report, with the plain model.
import ./drawn { Bar, Crowd, Fact, Minimum, Rules, Topic, Topics, form_for }
import ./factory_report { FactoryReport }
import ./inspection { Inspection }
import ./inspector_report
import ./plain_model { model_counts, model_rating, model_told, model_verdict, model_worst }
import ./verdict { Severity }

fn expect_model_report(topics: [Topic], rules: Rules, minimum: Minimum, seed: u64) {
  inspected = Inspection.of(form_for(topics, rules, minimum, seed))
  confidential = inspector_report.render(inspected)

  var sections = "", verdicts = List<(Text, Text)>()
  var told = List<Text>(), if_all_widespread = List<Text>()
  for at, topic in topics {
    facts = topic.all_facts()
    (finding, rating) = model_verdict(facts, topic.rules else rules, topic.severity)
    verdicts.push((finding, rating))
    expect confidential.contains("\n[Q{at}] Safe?\n  Finding: {finding}\n  Rating: {rating}\n")

    (told_finding, told_rating) = model_told(facts, topic.rules else rules, topic.severity, minimum)
    told.push(told_rating)
    is_established = finding.starts_with("established")
    if_all_widespread.push(if is_established { model_rating(topic.severity, true) } else { rating })

    sections += "\n[Q{at}] Safe?\n  Finding: {told_finding}\n  Rating: {told_rating}\n"
    if finding != "unsupported"
        and facts.any(fact => fact.origin == :management and fact.shows == :compliance) {
      sections += "  Factory records that show compliance do not overturn this.\n"
    }

    sections += model_counts(facts, minimum)
    if facts.is_empty() { sections += "  No evidence was entered.\n" }
  }

  issues = ["established", "suspected", "unsupported"].map(
    status => "{verdicts.count(found => found.0.starts_with(status))} {status}"
  )
  unexamined = topics.count(topic => topic.all_facts().is_empty())
  warning = if unexamined > 0 { "Not examined: {unexamined} of {topics.size}\n" } else { "" }
  summary = "Issues: {issues.join(", ")}\n{warning}Overall rating: "
  expect confidential.contains("{summary}{model_worst(verdicts.map(found => found.1))}\n")

  hedge = if model_worst(if_all_widespread) == model_worst(told) { "" } else { "at least " }
  expect FactoryReport.of(inspected).render() == """
    FACTORY REPORT
    Workers are counted only where at least {minimum} reported a violation and {minimum} did not.
    Where there is no count, workers may or may not have been asked.
    Where no scope is given, a violation may be isolated or widespread.

    Factory: Lotus
    Inspected: 2027-01-05
    {summary}{hedge}{model_worst(told)}
    {sections}
    """
}

// A caller with a layout of their own reads these values, and not the printed words. There's no
// crowd, so that the workers often just reach a standard, or just miss it.
test "verdicts match a plain model" (facts: List<Fact>, rules: Rules, severity: Severity) {
  topic = Topic { severity, rules: none, facts, crowds: none }
  inspected = Inspection.of(form_for([topic], rules, 3, 0))
  found = inspected.issues[0].verdict()
  finding = if found.scope is some(scope) { "{found.status}, {scope}" } else { "{found.status}" }
  expect (finding, Text(found.rating.label)) == model_verdict(facts, rules, severity)
  expect FactoryReport.of(inspected).findings[0].verdict.status == found.status
}

test "the factory's report matches a plain model" (
  topics: Topics,
  rules: Rules,
  minimum: Minimum,
  seed: u64,
) {
  expect_model_report(topics, rules, minimum, seed)
}

// These are absent, small, just large enough, larger, and large but lopsided.
test "every mix of department sizes is pooled as the model says" {
  sizes = [(0, 0), (1, 0), (1, 2), (2, 2), (3, 2), (3, 1)]
  crowds = sizes.map(((reporting, denying)) => Crowd { reporting, denying })
  mix = [each(crowds), each(crowds), each(crowds), each(crowds[..3])]
  bar = Bar { workers: 3, percent: 50, spread: 2 }
  rules = Rules {
    established: bar,
    widespread: bar,
    seen_is_enough: false,
    admitted_is_enough: false,
  }

  expect_model_report(
    [Topic { severity: :minor, rules: none, facts: [], crowds: mix }],
    rules,
    2,
    0,
  )
}
