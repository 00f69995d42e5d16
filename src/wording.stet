// The wording that both reports share.
import printf
import time
import unicode
import ./evidence { Headcount }
import ./verdict { Status, Verdict, worst }

// A part of a report. A Literal can only be written in the source code, so the one way to print
// what somebody typed is `entered`, and that is what gets searched for identifiers.
pub type Piece = own(Literal) | number(Int) | date(time.Date) | entered(Text)

pub fn printed(pieces: [Piece]) -> Text {
  var text = ""
  for piece in pieces {
    match piece {
      :own(words) => text.add(words)
      :number(n) => text.add_int(n)
      :date(day) => text.add("{day}")
      :entered(passage) => text.add(one_line(passage))
    }
  }

  text
}

// Entered text can't add a line to a report, or send a command to the terminal.
pub fn one_line(text: Str) -> Text { printf.replace_control_chars(unicode.words(text).join(" ")) }

pub fn summary(factory: Str, date: time.Date, verdicts: [Verdict]) -> List<Piece> {
  var pieces: List<Piece> = [:own("Factory: "), :entered(factory)]
  pieces += [:own("\nInspected: "), :date(date), :own("\nIssues: ")]
  for at, status in Status.all.reversed() {
    if at > 0 { pieces.push(:own(", ")) }
    count = verdicts.count(found => found.status == status)
    pieces += [:number(count), :own(" "), :own(status.name)]
  }

  overall = worst(verdicts.map(found => found.rating))
  pieces + [:own("\nOverall rating: "), :own(overall.label), :own("\n")]
}

pub fn heading(id: Str, question: Str, found: Verdict) -> List<Piece> {
  var pieces: List<Piece> = [:own("\n["), :entered(id), :own("] "), :entered(question)]
  pieces += [:own("\n  Finding: "), :own(found.status.name)]
  if found.scope is some(scope) { pieces += [:own(", "), :own(scope.name)] }
  pieces + [:own("\n  Rating: "), :own(found.rating.label), :own("\n")]
}

pub fn share(count: Headcount) -> List<Piece> {
  [:number(count.reporting), :own(" of "), :number(count.asked())]
}
