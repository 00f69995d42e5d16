// The protected report for management. Its types have no place for evidence, notes or identifiers.
import time
import ./disclosure { Breakdown }
import ./evidence { source_shows }
import ./form { GroupSize }
import ./inspection { Inspection, Issue }
import ./names
import ./verdict { Verdict }
import ./wording { heading, one_line, share, summary }

pub data Finding {
  id: Text,
  question: Text,
  verdict: Verdict,
  records_disagree: Bool,
  workers: Breakdown?,
}

pub type FactoryReport {
  pub readonly factory: Text,
  pub readonly date: time.Date,
  pub readonly minimum_group: GroupSize,
  pub readonly findings: List<Finding>,
}

// `passage` would have gone to the factory. This failure is for the inspector's eyes only.
pub data NamesInterviewee { worker: Text, passage: Text }

pub NamesInterviewee is Shown {
  fn text(self) -> Text {
    "'{@passage}' would show the factory interviewee '{@worker}': reword it, or change the identifier"
  }
}

fn Finding.of(issue: Issue, minimum: GroupSize) -> Finding {
  found = issue.verdict()
  Finding {
    id: issue.id,
    question: issue.question,
    verdict: found,
    records_disagree: found.status != :unsupported
      and source_shows(issue.evidence, :management_record, :compliance),
    workers: Breakdown.of(issue.evidence, minimum),
  }
}

// Returns all the text in the report that an inspector typed.
fn FactoryReport.passages(self) -> Set<Text> {
  var passages = Set.of([@factory])
  for finding in @findings {
    passages.extend([finding.id, finding.question])
    if finding.workers is some(shown) {
      passages.extend(shown.groups.filter_map(group => group.department))
    }
  }

  passages
}

// Blanking the identifier wouldn't do, since the words around it would still describe the worker.
fn refuse_mentions(passages: Set<Text>, interviewees: [Text]) {
  wanted = interviewees.map(worker => names.letters_of(worker))
  for passage in passages {
    text = names.Searchable.of(passage)
    if wanted.find_where(name => text.mentions(name)) is some(at) {
      fail NamesInterviewee { worker: interviewees[at], passage }
    }
  }
}

pub fn FactoryReport.of(inspected: Inspection) -> FactoryReport fails NamesInterviewee {
  // Every issue is there with the inspector's verdict, and is protected by the supplied minimum.
  claim if succeeds {
    result.findings.size == inspected.issues.size and every at, finding in result.findings {
      finding.id == inspected.issues[at].id and finding.verdict == inspected.issues[at].verdict()
    }
  }

  claim if succeeds {
    every finding in result.findings {
      if finding.workers is some(shown) { shown.minimum == inspected.minimum_group }
    }
  }

  report = FactoryReport {
    factory: inspected.factory,
    date: inspected.date,
    minimum_group: inspected.minimum_group,
    findings: inspected.issues.map(issue => Finding.of(issue, inspected.minimum_group)),
  }

  refuse_mentions(report.passages(), inspected.interviewees)
  report
}

pub fn FactoryReport.render(self) -> Text {
  var report = """
    FACTORY REPORT
    Workers are counted only where at least {@minimum_group} reported a violation and {@minimum_group} did not.
    Where there is no count, workers may or may not have been asked.


    """
  report += summary(@factory, @date, @findings.map(finding => finding.verdict))
  for finding in @findings { report += finding.render() }
  report
}

fn Finding.render(self) -> Text {
  var section = heading(@id, @question, @verdict)
  if @records_disagree {
    section += "  Factory records that show compliance do not overturn this.\n"
  }

  shown = @workers else return section
  section += "  Workers reporting a violation: {share(shown.total)}\n"
  for group in shown.groups {
    name = group.department else "All other departments"
    section += "    {one_line(name)}: {share(group.workers)}\n"
  }

  section
}
