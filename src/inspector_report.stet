// The full report, which names interviewees and is only for inspectors.
import ./evidence {
  Evidence, Source, Tally, by_department, count_workers, source_shows, workers_saying,
}
import ./following { inspectors_ratings }
import ./history { History, UnlistedIssue }
import ./inspection { Inspection, Issue }
import ./names
import ./phrases { one_line, printed }
import ./progress { FollowUp, Standing }
import ./recheck { Need }
import ./verdict { EstablishedWhen, Rating, Verdict, WidespreadWhen, worst }
import ./wording { Heading, Occasion, share, title }

// What the report concludes. There's a verdict and a standing for each of the latest visit's
// issues.
data Conclusions {
  verdicts: List<Verdict>,
  standings: List<Standing>,
  unlisted: List<UnlistedIssue>,
  overall: Rating,
}

fn Conclusions.of(visits: History) -> Conclusions {
  claim result.overall
    == worst(inspectors_ratings(visits.latest.issues, visits.standings(), visits.unlisted()))

  verdicts = visits.latest.issues.map(issue => issue.verdict())
  standings = visits.standings()
  unlisted = visits.unlisted()
  carried = standings.map(carried_rating) + unlisted.map(issue => carried_rating(issue.standing))
  ratings = verdicts.map(found => found.rating) + carried
  prove ratings == inspectors_ratings(visits.latest.issues, standings, unlisted)
  Conclusions { verdicts, standings, unlisted, overall: worst(ratings) }
}

fn carried_rating(standing: Standing) -> Rating { standing.carried?.for_inspector else :no_finding }

fn Conclusions.follow_ups(self) -> List<FollowUp> {
  @standings.map(standing => standing.for_inspector())
    + @unlisted.map(issue => issue.standing.for_inspector())
}

const preface =
  "INSPECTOR'S REPORT\nConfidential: this identifies workers. Never give it to the factory.\n\n"

pub fn render(take inspected: Inspection) -> Text { render_history(History.of_one(inspected)) }

pub fn render_history(visits: History) -> Text {
  claim before Occasion.summary(_, _, _, given) {
    given == :exactly(
      worst(inspectors_ratings(visits.latest.issues, visits.standings(), visits.unlisted()))
    )
  }

  Inspection { factory, date, issues, .. } = visits.latest
  occasion = Occasion { factory, date, has_earlier_visits: visits.has_several() }
  found = Conclusions.of(visits)
  headings = List.filled_by(issues.size, at => heading(issues[at], found.verdicts[at]))
  var report = Text(preface)
  report += printed(occasion.summary(headings, found.follow_ups(), :exactly(found.overall)))
  for at, issue in issues {
    report += printed(headings[at].pieces())
    report += render_standing(found.standings[at], occasion)
    report += render_evidence(issue)
  }

  for issue in found.unlisted {
    report += printed(title(issue.id, issue.question)) + render_standing(issue.standing, occasion)
  }

  report
}

fn heading(issue: Issue, found: Verdict) -> Heading {
  Heading {
    id: issue.id,
    question: issue.question,
    status: found.status,
    scope: found.scope,
    rating: :exactly(found.rating),
    is_examined: not issue.evidence.is_empty(),
  }
}

fn render_standing(standing: Standing, occasion: Occasion) -> Text {
  follow_up = standing.for_inspector()
  var lines = printed(occasion.progress_line(follow_up))
  if not standing.missing.is_empty() {
    lines += "  Missing: {describe_missing(standing.missing)}\n"
  }

  lines + printed(occasion.outstanding_lines(follow_up))
}

// Two visits may have spelled one department in two ways.
fn list_departments(departments: [Text]) -> Text {
  spellings = departments.group_by(name => names.key(name))
  spellings.map((_, alike) => one_line(alike[0])).sorted().join(", ")
}

fn describe_missing(missing: [Need]) -> Text {
  var exhibits = List<Text>(), voices = List<Text>(), answers = 0
  for need in missing {
    match need {
      :exhibit(department) => exhibits.push(department)
      :answers(workers) => answers = max(answers, workers)
      :voice(department) => voices.push(department)
    }
  }

  var parts = List<Text>()
  if not exhibits.is_empty() {
    parts.push(
      "an observation or other document showing compliance in {list_departments(exhibits)}"
    )
  }

  if answers > 0 {
    parts.push("answers from at least {answers.with_noun("worker", "workers")}")
  }

  if not voices.is_empty() { parts.push("an answer from {list_departments(voices)}") }
  parts.join("; ")
}

fn render_evidence(issue: Issue) -> Text {
  if issue.evidence.is_empty() { return printed([:own(:indent), :own(:no_evidence)]) }

  tally = Tally.of(issue.evidence)
  var section = """
      Severity: {issue.severity.name.replace("_", " ")}
      To be established: {describe_established(issue.standard.established)}
      To be widespread: {describe_widespread(issue.standard.widespread)}
      Workers reporting a violation: {printed(share(tally.workers))}
      Kinds of source showing it: {tally.source_kinds()}
      Departments showing it: {tally.departments}

    """
  for conflict in conflicts(issue.evidence) { section += "  Conflict: {conflict}\n" }
  for department, items in by_department(issue.evidence) {
    section += render_department(department, items)
  }

  section
}

fn describe_workers(workers: Int, percent: Int) -> Text {
  "{workers.with_noun("worker", "workers")} and {percent}% of those asked"
}

fn describe_established(rule: EstablishedWhen) -> Text {
  var ways = describe_workers(rule.workers, rule.percent)
  ways += ", or {rule.source_kinds.with_noun("kind", "kinds")} of source"
  if rule.observation_suffices { ways += ", or an observation" }
  if rule.admission_suffices { ways += ", or management's own records" }
  ways
}

fn describe_widespread(rule: WidespreadWhen) -> Text {
  departments = rule.departments.with_noun("department", "departments")
  "{describe_workers(rule.workers, rule.percent)}, or {departments}"
}

fn describe_source(source: Source) -> Text {
  match source {
    :interview(worker) => "interview with {one_line(worker)}"
    :observation => "observation"
    :management_record => "management record"
    :other_document => "other document"
  }
}

// Lists the contrary evidence that the verdict gave no weight to.
fn conflicts(items: [Evidence]) -> List<Text> {
  var found = List<Text>()
  if items.all(item => item.shows == :compliance) { return found }

  for source in [Source.management_record, :other_document, :observation] {
    if source_shows(items, source, :compliance) {
      found.push("{describe_source(source)} shows compliance")
    }
  }

  for worker in workers_saying(items, :violation).intersection(workers_saying(items, :compliance)) {
    found.push("{one_line(worker)} gave both answers, and counts as reporting")
  }

  found
}

fn render_department(department: Str, items: [Evidence]) -> Text {
  workers = count_workers(items)
  var section = "  In {one_line(department)}"
  section += if workers.asked() > 0 { " ({printed(share(workers))} reporting):\n" } else { ":\n" }
  for item in items {
    note = if item.note.is_blank() { "" } else { ": {one_line(item.note)}" }
    section += "    {item.shows.name.pad_end(10)}  {describe_source(item.source)}{note}\n"
  }

  section
}
