// The pieces that reports are made of, and how they're printed. A piece holds no free text apart
// from what was entered, so every fixed phrase of the factory's version is listed here.
import printf
import time
import unicode
import ./disclosure { pool_label }
import ./verdict { Scope, StatedRating, Status }

// Both reports use these.
pub table Phrase | words: Str {
  factory        | "Factory: "
  inspected      | "Inspected: "
  issues         | "Issues: "
  not_examined   | "Not examined: "
  overall_rating | "Overall rating: "
  open_issues    | "Open issues: "
  before_overdue | " ("
  after_overdue  | " overdue)"
  finding        | "Finding: "
  rating         | "Rating: "
  progress       | "Progress: "
  new            | "new"
  recurred       | "recurred"
  continuing     | "continuing, open since "
  signs_remain   | "signs remain, open since "
  not_rechecked  | "not rechecked, open since "
  resolved       | "resolved"
  carried_rating | "Carried rating: "
  action         | "Action: "
  due            | "Due: "
  overdue        | ", overdue"
  no_evidence    | "No evidence was entered.\n"
  of             | " of "
  before_id      | "["
  after_id       | "] "
  comma          | ", "
  space          | " "
  indent         | "  "
  line           | "\n"
}

// Only the factory's version uses these.
pub table FactoryPhrase | words: Str {
  title                 | "FACTORY REPORT\n"
  minimum_opening       | "Workers are counted only where at least "
  minimum_middle        | " reported a violation and "
  minimum_closing       | " did not.\n"
  no_count              | "Where there is no count, workers may or may not have been asked.\n"
  no_scope              | "Where no scope is given, a violation may be isolated or widespread.\n"
  records_disagree      | "Factory records that show compliance do not overturn this.\n"
  reporting             | "Workers reporting a violation"
  pool                  | pool_label
  colon                 | ": "
}

// A part of a report. Only `entered` can hold a text, so it is the one way to print what somebody
// typed, and that is what gets searched for identifiers.
pub type Piece =
  | own(Phrase)
  | to_factory(FactoryPhrase)
  | status(Status)
  | scope(Scope)
  | rating(StatedRating)
  | number(Int)
  | date(time.Date)
  | entered(Text)

pub fn printed(pieces: [Piece]) -> Text {
  var text = ""
  for piece in pieces {
    match piece {
      :own(phrase) => text.add(phrase.words)
      :to_factory(phrase) => text.add(phrase.words)
      :status(status) => text.add(status.name)
      :scope(scope) => text.add(scope.name)
      :rating(:exactly(rating)) => text.add(rating.label)
      :rating(:at_least(rating)) => text.add("at least {rating.label}")
      :number(n) => text.add_int(n)
      :date(day) => text.add("{day}")
      :entered(passage) => text.add(one_line(passage))
    }
  }

  text
}

// Entered text can't add a line to a report, or send a command to the terminal.
pub fn one_line(text: Str) -> Text { printf.replace_control_chars(unicode.words(text).join(" ")) }
