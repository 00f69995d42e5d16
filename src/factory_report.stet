// The protected report for management. Its types have no place for evidence, notes or identifiers.
import time
import ./disclosure { Breakdown }
import ./evidence { Headcount, source_shows }
import ./factory_verdict { Disclosed, FactoryVerdict, are_true_of, is_true_of, overall, rank }
import ./following { inspectors_ratings }
import ./form { GroupSize }
import ./history { History, UnlistedIssue }
import ./inspection { Inspection, Issue }
import ./names
import ./phrases { Piece, printed }
import ./progress { FollowUp, Standing }
import ./verdict { StatedRating, worst }
import ./wording { Heading, Occasion, share, title }

pub data Finding {
  id: Text,
  question: Text,
  verdict: FactoryVerdict,
  follow_up: FollowUp,
  is_examined: Bool,  // some evidence was entered
  records_disagree: Bool,
  workers: Breakdown?,
}

// An open issue that the latest form leaves out.
pub data UnlistedFinding { id: Text, question: Text, follow_up: FollowUp }

pub type FactoryReport {
  pub readonly factory: Text,
  pub readonly date: time.Date,
  pub readonly minimum_group: GroupSize,
  pub readonly has_earlier_visits: Bool,
  pub readonly findings: List<Finding>,
  pub readonly unlisted: List<UnlistedFinding>,
}

// `passage` would have gone to the factory. This failure is for the inspector's eyes only.
pub data NamesInterviewee { worker: Text, passage: Text }

pub NamesInterviewee is Shown {
  fn text(self) -> Text {
    "'{@passage}' would show the factory interviewee '{@worker}': reword it, or change the identifier"
  }
}

internal fn Finding.of(
  issue: Issue,
  minimum: GroupSize,
  follow_up: FollowUp = FollowUp {},
) -> Finding {
  claim result.verdict.is_true_of(issue.verdict())

  Disclosed { verdict: found, workers } = Disclosed.of(issue, minimum)
  Finding {
    id: issue.id,
    question: issue.question,
    verdict: found,
    follow_up,
    is_examined: not issue.evidence.is_empty(),
    records_disagree: found.status != :unsupported
      and source_shows(issue.evidence, :management_record, :compliance),
    workers,
  }
}

spec fn is_named_in(passage: Text, worker: Text) -> Bool {
  names.Searchable.of(passage).mentions(names.letters_of(worker))
}

spec fn names_anyone(pieces: [Piece], interviewees: [Text]) -> Bool {
  any piece in pieces {
    piece is :entered(passage) and any worker in interviewees { is_named_in(passage, worker) }
  }
}

fn passages(pieces: [Piece]) -> Set<Text> {
  claim every passage: Text { result.has(passage) == pieces.has(:entered(passage)) }

  var found = Set<Text>()
  for piece in pieces {
    if piece is :entered(passage) { found.add(passage) }
  }

  found
}

// Blanking the identifier wouldn't do, since the words around it would still describe the worker.
fn refuse_mentions(pieces: [Piece], interviewees: [Text]) {
  claim fails == names_anyone(pieces, interviewees)

  wanted = interviewees.map(worker => names.letters_of(worker))
  entered = passages(pieces)
  for passage in entered {
    invariant every done in entered {
      _rest.has(done) or every worker in interviewees { not is_named_in(done, worker) }
    }

    text = names.Searchable.of(passage)
    if wanted.find_where(name => text.mentions(name)) is some(at) {
      fail NamesInterviewee { worker: interviewees[at], passage }
    }

    prove every worker in interviewees { not is_named_in(passage, worker) }
  }

  prove every piece in pieces {
    if piece is :entered(passage) { entered.has(passage) }
  }
}

fn draft(visits: History) -> FactoryReport {
  inspected = visits.latest
  standings = visits.standings()
  FactoryReport {
    factory: inspected.factory,
    date: inspected.date,
    minimum_group: inspected.minimum_group,
    has_earlier_visits: visits.has_several(),
    findings: List.filled_by(
      inspected.issues.size,
      at => Finding.of(inspected.issues[at], inspected.minimum_group, standings[at].for_factory()),
    ),
    unlisted: visits.unlisted().map(issue => UnlistedFinding {
      id: issue.id,
      question: issue.question,
      follow_up: issue.standing.for_factory(),
    }),
  }
}

// True if `stated` is as bad as each rating that the factory is given, carried or not.
pub spec fn covers(
  stated: StatedRating,
  inspected: Inspection,
  standings: [Standing],
  unlisted: [UnlistedIssue],
) -> Bool {
  (every issue in inspected.issues {
    Finding.of(issue, inspected.minimum_group) returns _
      and rank(Finding.of(issue, inspected.minimum_group).verdict.rating) <= rank(stated)
  })
    and (every standing in standings { rank(standing.for_factory().rating()) <= rank(stated) })
    and every issue in unlisted { rank(issue.standing.for_factory().rating()) <= rank(stated) }
}

proof fn each_rating_is_true(
  report: FactoryReport,
  issues: [Issue],
  standings: [Standing],
  unlisted: [UnlistedIssue],
) {
  require report.findings.size == issues.size, standings.size == issues.size
  require report.unlisted.size == unlisted.size
  require every at, finding in report.findings {
    is_true_of(finding.verdict.rating, issues[at].verdict().rating)
      and standings[at].is_true_beside(finding.verdict.rating, issues[at].verdict().rating)
      and finding.follow_up == standings[at].for_factory()
  }

  require every at, finding in report.unlisted {
    unlisted[at].standing.is_true_beside(:exactly(:no_finding), :no_finding)
      and finding.follow_up == unlisted[at].standing.for_factory()
  }

  claim are_true_of(report.ratings(), inspectors_ratings(issues, standings, unlisted))

  // The overall rating is the worst of these, so it leaves none out.
  claim every finding in report.findings { report.ratings().has(finding.verdict.rating) }
  claim every standing in standings { report.ratings().has(standing.for_factory().rating()) }
  claim every issue in unlisted { report.ratings().has(issue.standing.for_factory().rating()) }
}

pub fn FactoryReport.of(take inspected: Inspection) -> FactoryReport fails NamesInterviewee {
  // So all that's claimed of several visits holds of one.
  claim succeeds == (FactoryReport.of_history(History.of_one(old inspected)) returns _)
  claim if succeeds and FactoryReport.of_history(History.of_one(old inspected)) returns report {
    result == report
  }

  FactoryReport.of_history(History.of_one(inspected))
}

pub fn FactoryReport.of_history(visits: History) -> FactoryReport fails NamesInterviewee {
  spec inspected = visits.latest

  // Every issue is there, is true of the inspector's verdict, and has the supplied minimum.
  claim if succeeds {
    result.findings.size == inspected.issues.size and every at, finding in result.findings {
      finding == Finding.of(inspected.issues[at], inspected.minimum_group, finding.follow_up)
        and finding.id == inspected.issues[at].id
        and finding.question == inspected.issues[at].question
        and finding.is_examined == (inspected.issues[at].evidence.size > 0)
        and finding.verdict
          == FactoryVerdict.of(inspected.issues[at], finding.workers?.groups.size else 0)
        and finding.verdict.is_true_of(inspected.issues[at].verdict())
    }
  }

  claim if succeeds {
    every at, finding in result.findings {
      if finding.workers is some(shown) {
        shown.minimum == inspected.minimum_group and shown.is_true_to(inspected.issues[at].evidence)
      }
    }
  }

  // So is every follow-up, whether or not the latest form lists its issue.
  claim if succeeds {
    every at, finding in result.findings {
      finding.follow_up == visits.standings()[at].for_factory()
    }
  }

  // The worst that the factory is told of an issue is true of the worst that the inspector is.
  claim if succeeds {
    every at, finding in result.findings {
      visits.standings()[at]
        .is_true_beside(finding.verdict.rating, inspected.issues[at].verdict().rating)
    }
  }

  claim if succeeds {
    result.unlisted.size == visits.unlisted().size and every at, issue in visits.unlisted() {
      result.unlisted[at].id == issue.id
        and result.unlisted[at].question == issue.question
        and result.unlisted[at].follow_up == issue.standing.for_factory()
    }
  }

  claim if succeeds {
    is_true_of(
      result.overall_rating(),
      worst(inspectors_ratings(inspected.issues, visits.standings(), visits.unlisted())),
    )
  }

  claim if succeeds {
    covers(result.overall_rating(), inspected, visits.standings(), visits.unlisted())
  }

  // All that `render` prints has been searched, and only a mention stops a report.
  claim if succeeds { not names_anyone(result.pieces(), visits.interviewees()) }
  claim if fails { names_anyone(draft(visits).pieces(), visits.interviewees()) }

  report = draft(visits)
  proof each_rating_is_true(report, inspected.issues, visits.standings(), visits.unlisted())
  refuse_mentions(report.pieces(), visits.interviewees())
  report
}

fn FactoryReport.follow_ups(self) -> List<FollowUp> {
  @findings.map(finding => finding.follow_up) + @unlisted.map(finding => finding.follow_up)
}

fn FactoryReport.ratings(self) -> List<StatedRating> {
  carried = @findings.map(finding => finding.follow_up.rating())
    + @unlisted.map(finding => finding.follow_up.rating())
  @findings.map(finding => finding.verdict.rating) + carried
}

pub fn FactoryReport.overall_rating(self) -> StatedRating { overall(@ratings()) }

pub fn FactoryReport.render(self) -> Text {
  // Text that's added here, and not to `pieces`, would go unsearched.
  claim result == printed(@pieces())

  printed(@pieces())
}

fn FactoryReport.pieces(self) -> List<Piece> {
  occasion = Occasion { factory: @factory, date: @date, has_earlier_visits: @has_earlier_visits }
  headings = @findings.map(finding => finding.heading())
  var pieces = preface(@minimum_group)
  pieces += occasion.summary(headings, @follow_ups(), @overall_rating())
  for at, finding in @findings {
    pieces += headings[at].pieces()
    pieces += follow_up_lines(finding.follow_up, occasion)
    finding.add_evidence_lines(edit pieces)
  }

  for finding in @unlisted {
    pieces += title(finding.id, finding.question) + follow_up_lines(finding.follow_up, occasion)
  }

  pieces
}

fn preface(minimum: GroupSize) -> List<Piece> {
  var pieces: List<Piece> = [:to_factory(:title), :to_factory(:minimum_opening), :number(minimum)]
  pieces += [:to_factory(:minimum_middle), :number(minimum), :to_factory(:minimum_closing)]
  pieces + [:to_factory(:no_count), :to_factory(:no_scope), :own(:line)]
}

fn Finding.heading(self) -> Heading {
  Heading {
    id: @id,
    question: @question,
    status: @verdict.status,
    scope: if @verdict.is_widespread { :widespread } else { none },
    rating: @verdict.rating,
    is_examined: @is_examined,
  }
}

fn follow_up_lines(follow_up: FollowUp, occasion: Occasion) -> List<Piece> {
  occasion.progress_line(follow_up) + occasion.outstanding_lines(follow_up)
}

fn Finding.add_evidence_lines(self, edit pieces: List<Piece>) {
  if not @is_examined { pieces += [:own(:indent), :own(:no_evidence)] }
  if @records_disagree { pieces += [:own(:indent), :to_factory(:records_disagree)] }

  shown = @workers else return
  pieces += count_line(:to_factory(:reporting), shown.total)
  for group in shown.groups {
    label: Piece = if group.department is some(name) { :entered(name) } else { :to_factory(:pool) }
    pieces.push(:own(:indent))
    pieces += count_line(label, group.workers)
  }
}

fn count_line(label: Piece, workers: Headcount) -> List<Piece> {
  [Piece.own(:indent), label, :to_factory(:colon)] + share(workers) + [Piece.own(:line)]
}
