// The wording that both reports share.
import printf
import time
import unicode
import ./disclosure { pool_label }
import ./evidence { Headcount }
import ./progress { FollowUp, Progress }
import ./verdict { Scope, StatedRating, Status }

pub table Phrase   | words: Str {
  factory_title    | "FACTORY REPORT\n"
  minimum_opening  | "Workers are counted only where at least "
  minimum_middle   | " reported a violation and "
  minimum_closing  | " did not.\n"
  no_count         | "Where there is no count, workers may or may not have been asked.\n"
  no_scope         | "Where no scope is given, a violation may be isolated or widespread.\n"
  factory          | "Factory: "
  inspected        | "Inspected: "
  issues           | "Issues: "
  not_examined     | "Not examined: "
  overall_rating   | "Overall rating: "
  open_issues      | "Open issues: "
  before_overdue   | " ("
  after_overdue    | " overdue)"
  finding          | "Finding: "
  rating           | "Rating: "
  progress         | "Progress: "
  new              | "new"
  recurred         | "recurred"
  continuing       | "continuing, open since "
  signs_remain     | "signs remain, open since "
  not_rechecked    | "not rechecked, open since "
  resolved         | "resolved"
  carried_rating   | "Carried rating: "
  action           | "Action: "
  due              | "Due: "
  overdue          | ", overdue"
  records_disagree | "Factory records that show compliance do not overturn this.\n"
  no_evidence      | "No evidence was entered.\n"
  reporting        | "Workers reporting a violation"
  pool             | pool_label
  of               | " of "
  before_id        | "["
  after_id         | "] "
  colon            | ": "
  comma            | ", "
  space            | " "
  indent           | "  "
  line             | "\n"
}

// A part of a report. Only `entered` can hold a text, so it is the one way to print what somebody
// typed, and that is what gets searched for identifiers.
pub type Piece =
  | own(Phrase)
  | status(Status)
  | scope(Scope)
  | rating(StatedRating)
  | number(Int)
  | date(time.Date)
  | entered(Text)

pub fn printed(pieces: [Piece]) -> Text {
  var text = ""
  for piece in pieces {
    match piece {
      :own(phrase) => text.add(phrase.words)
      :status(status) => text.add(status.name)
      :scope(scope) => text.add(scope.name)
      :rating(:exactly(rating)) => text.add(rating.label)
      :rating(:at_least(rating)) => text.add("at least {rating.label}")
      :number(n) => text.add_int(n)
      :date(day) => text.add("{day}")
      :entered(passage) => text.add(one_line(passage))
    }
  }

  text
}

// Entered text can't add a line to a report, or send a command to the terminal.
pub fn one_line(text: Str) -> Text { printf.replace_control_chars(unicode.words(text).join(" ")) }

// `statuses` has one for each of the latest form's questions, and `unexamined` of those have no
// evidence.
pub fn summary(
  factory: Str,
  date: time.Date,
  statuses: [Status],
  unexamined: Size,
  overall: StatedRating,
) -> List<Piece> {
  var pieces: List<Piece> = [:own(:factory), :entered(factory)]
  pieces += [:own(:line), :own(:inspected), :date(date), :own(:line), :own(:issues)]
  for at, status in Status.all.reversed() {
    if at > 0 { pieces.push(:own(:comma)) }
    count = statuses.count(found => found == status)
    pieces += [:number(count), :own(:space), :status(status)]
  }

  if unexamined > 0 {
    pieces += [
      :own(:line),
      :own(:not_examined),
      :number(unexamined),
      :own(:of),
      :number(statuses.size),
    ]
  }

  pieces + [:own(:line), :own(:overall_rating), :rating(overall), :own(:line)]
}

pub fn open_issues_line(follow_ups: [FollowUp], date: time.Date) -> List<Piece> {
  open = follow_ups.count(found => found.is_open())
  overdue = follow_ups.count(found => found.orders.any(order => order.is_overdue_on(date)))
  [
    :own(:open_issues),
    :number(open),
    :own(:before_overdue),
    :number(overdue),
    :own(:after_overdue),
    :own(:line),
  ]
}

pub fn title(id: Str, question: Str) -> List<Piece> {
  [:own(:line), :own(:before_id), :entered(id), :own(:after_id), :entered(question), :own(:line)]
}

pub fn heading(
  id: Str,
  question: Str,
  status: Status,
  scope: Scope?,
  rating: StatedRating,
) -> List<Piece> {
  var pieces = title(id, question)
  pieces += [:own(:indent), :own(:finding), :status(status)]
  if scope is some(given) { pieces += [:own(:comma), :scope(given)] }
  pieces + [:own(:line), :own(:indent), :own(:rating), :rating(rating), :own(:line)]
}

fn issue_line(label: Phrase, value: [Piece]) -> List<Piece> {
  [Piece.own(:indent), :own(label)] + value + [Piece.own(:line)]
}

pub fn progress_line(follow_up: FollowUp) -> List<Piece> {
  found = follow_up.progress else return []
  words: List<Piece> = match found {
    :new => [:own(:new)]
    :recurred => [:own(:recurred)]
    :continuing(since) => [:own(:continuing), :date(since)]
    :signs_remain(since) => [:own(:signs_remain), :date(since)]
    :not_rechecked(since) => [:own(:not_rechecked), :date(since)]
    :resolved => [:own(:resolved)]
  }

  issue_line(:progress, words)
}

// The carried rating, and each action with its due date, as of the visit on `date`.
pub fn outstanding_lines(follow_up: FollowUp, date: time.Date) -> List<Piece> {
  var pieces = List<Piece>()
  if follow_up.carried is some(rating) { pieces += issue_line(:carried_rating, [:rating(rating)]) }

  for order in follow_up.orders {
    var due: List<Piece> = [:date(order.due)]
    if order.is_overdue_on(date) { due.push(:own(:overdue)) }
    pieces += issue_line(:action, [:entered(order.action)]) + issue_line(:due, due)
  }

  pieces
}

pub fn share(count: Headcount) -> List<Piece> {
  [:number(count.reporting), :own(:of), :number(count.asked())]
}
