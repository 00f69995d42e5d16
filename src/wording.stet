// The lines that both reports have, and when each is given.
import time
import ./evidence { Headcount }
import ./phrases { Phrase, Piece }
import ./progress { FollowUp }
import ./verdict { Scope, StatedRating, Status }

// The visit that a report is on.
pub data Occasion { factory: Str, date: time.Date, has_earlier_visits: Bool }

// One of the latest form's questions, with what the report's reader is told of it.
pub data Heading {
  id: Str,
  question: Str,
  status: Status,
  scope: Scope?,
  rating: StatedRating,
  is_examined: Bool,
}

// `follow_ups` includes those of the issues that the latest form leaves out.
pub fn Occasion.summary(
  self,
  headings: [Heading],
  follow_ups: [FollowUp],
  overall: StatedRating,
) -> List<Piece> {
  summary_line(:factory, [:entered(@factory)])
    + summary_line(:inspected, [:date(@date)])
    + issues_line(headings)
    + not_examined_line(headings)
    + summary_line(:overall_rating, [:rating(overall)])
    + @open_issues_line(follow_ups)
}

fn summary_line(label: Phrase, value: [Piece]) -> List<Piece> {
  [Piece.own(label)] + value + [Piece.own(:line)]
}

fn issues_line(headings: [Heading]) -> List<Piece> {
  var counts = List<Piece>()
  for at, status in Status.all.reversed() {
    if at > 0 { counts.push(:own(:comma)) }
    count = headings.count(heading => heading.status == status)
    counts += [:number(count), :own(:space), :status(status)]
  }

  summary_line(:issues, counts)
}

fn not_examined_line(headings: [Heading]) -> List<Piece> {
  unexamined = headings.count(heading => not heading.is_examined)
  if unexamined == 0 { return [] }

  summary_line(:not_examined, [:number(unexamined), :own(:of), :number(headings.size)])
}

fn Occasion.open_issues_line(self, follow_ups: [FollowUp]) -> List<Piece> {
  if not @has_earlier_visits { return [] }

  open = follow_ups.count(found => found.is_open())
  overdue = follow_ups.count(found => found.orders.any(order => order.is_overdue_on(@date)))
  summary_line(:open_issues, [
    :number(open),
    :own(:before_overdue),
    :number(overdue),
    :own(:after_overdue),
  ])
}

pub fn title(id: Str, question: Str) -> List<Piece> {
  [:own(:line), :own(:before_id), :entered(id), :own(:after_id), :entered(question), :own(:line)]
}

pub fn Heading.pieces(self) -> List<Piece> {
  var pieces = title(@id, @question)
  pieces.reserve(10)  // This only saves time, by making room for all that follows at once.
  pieces += [:own(:indent), :own(:finding), :status(@status)]
  if @scope is some(given) { pieces += [:own(:comma), :scope(given)] }
  pieces + [:own(:line), :own(:indent), :own(:rating), :rating(@rating), :own(:line)]
}

fn issue_line(label: Phrase, value: [Piece]) -> List<Piece> {
  [Piece.own(:indent), :own(label)] + value + [Piece.own(:line)]
}

pub fn Occasion.progress_line(self, follow_up: FollowUp) -> List<Piece> {
  if not @has_earlier_visits { return [] }

  found = follow_up.progress else return []
  words: List<Piece> = match found {
    :new => [:own(:new)]
    :recurred => [:own(:recurred)]
    :continuing(since) => [:own(:continuing), :date(since)]
    :signs_remain(since) => [:own(:signs_remain), :date(since)]
    :not_rechecked(since) => [:own(:not_rechecked), :date(since)]
    :resolved => [:own(:resolved)]
  }

  issue_line(:progress, words)
}

// The carried rating, and each action with its due date.
pub fn Occasion.outstanding_lines(self, follow_up: FollowUp) -> List<Piece> {
  var pieces = List<Piece>()
  if follow_up.carried is some(rating) { pieces += issue_line(:carried_rating, [:rating(rating)]) }

  for order in follow_up.orders {
    var due: List<Piece> = [:date(order.due)]
    if order.is_overdue_on(@date) { due.push(:own(:overdue)) }
    pieces += issue_line(:action, [:entered(order.action)]) + issue_line(:due, due)
  }

  pieces
}

pub fn share(count: Headcount) -> List<Piece> {
  [:number(count.reporting), :own(:of), :number(count.asked())]
}
