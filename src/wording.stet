// The wording that both reports share.
import printf
import time
import unicode
import ./disclosure { pool_label }
import ./evidence { Headcount }
import ./verdict { Scope, StatedRating, Status }

pub table Phrase   | words: Str {
  factory_title    | "FACTORY REPORT\n"
  minimum_opening  | "Workers are counted only where at least "
  minimum_middle   | " reported a violation and "
  minimum_closing  | " did not.\n"
  no_count         | "Where there is no count, workers may or may not have been asked.\n"
  no_scope         | "Where no scope is given, a violation may be isolated or widespread.\n"
  factory          | "Factory: "
  inspected        | "Inspected: "
  issues           | "Issues: "
  overall_rating   | "Overall rating: "
  finding          | "Finding: "
  rating           | "Rating: "
  records_disagree | "Factory records that show compliance do not overturn this.\n"
  reporting        | "Workers reporting a violation"
  pool             | pool_label
  of               | " of "
  before_id        | "["
  after_id         | "] "
  colon            | ": "
  comma            | ", "
  space            | " "
  indent           | "  "
  line             | "\n"
}

// A part of a report. Only `entered` can hold a text, so it is the one way to print what somebody
// typed, and that is what gets searched for identifiers.
pub type Piece =
  | own(Phrase)
  | status(Status)
  | scope(Scope)
  | rating(StatedRating)
  | number(Int)
  | date(time.Date)
  | entered(Text)

pub fn printed(pieces: [Piece]) -> Text {
  var text = ""
  for piece in pieces {
    match piece {
      :own(phrase) => text.add(phrase.words)
      :status(status) => text.add(status.name)
      :scope(scope) => text.add(scope.name)
      :rating(:exactly(rating)) => text.add(rating.label)
      :rating(:at_least(rating)) => text.add("at least {rating.label}")
      :number(n) => text.add_int(n)
      :date(day) => text.add("{day}")
      :entered(passage) => text.add(one_line(passage))
    }
  }

  text
}

// Entered text can't add a line to a report, or send a command to the terminal.
pub fn one_line(text: Str) -> Text { printf.replace_control_chars(unicode.words(text).join(" ")) }

pub fn summary(
  factory: Str,
  date: time.Date,
  statuses: [Status],
  overall: StatedRating,
) -> List<Piece> {
  var pieces: List<Piece> = [:own(:factory), :entered(factory)]
  pieces += [:own(:line), :own(:inspected), :date(date), :own(:line), :own(:issues)]
  for at, status in Status.all.reversed() {
    if at > 0 { pieces.push(:own(:comma)) }
    count = statuses.count(found => found == status)
    pieces += [:number(count), :own(:space), :status(status)]
  }

  pieces + [:own(:line), :own(:overall_rating), :rating(overall), :own(:line)]
}

pub fn heading(
  id: Str,
  question: Str,
  status: Status,
  scope: Scope?,
  rating: StatedRating,
) -> List<Piece> {
  var pieces: List<Piece> = [:own(:line), :own(:before_id), :entered(id), :own(:after_id)]
  pieces += [:entered(question), :own(:line)]
  pieces += [:own(:indent), :own(:finding), :status(status)]
  if scope is some(given) { pieces += [:own(:comma), :scope(given)] }
  pieces + [:own(:line), :own(:indent), :own(:rating), :rating(rating), :own(:line)]
}

pub fn share(count: Headcount) -> List<Piece> {
  [:number(count.reporting), :own(:of), :number(count.asked())]
}
