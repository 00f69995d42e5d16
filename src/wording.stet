// The wording that both reports share.
import printf
import time
import unicode
import ./evidence { Headcount }
import ./verdict { Status, Verdict, worst }

// Entered text can't add a line to a report, or send a command to the terminal.
pub fn one_line(text: Str) -> Text { printf.replace_control_chars(unicode.words(text).join(" ")) }

pub fn summary(factory: Str, date: time.Date, verdicts: [Verdict]) -> Text {
  counts = Status.all.reversed()
    .map(status => { "{verdicts.count(found => found.status == status)} {status}" })

  """
    Factory: {one_line(factory)}
    Inspected: {date}
    Issues: {counts.join(", ")}
    Overall rating: {worst(verdicts.map(found => found.rating)).label}

    """
}

pub fn heading(id: Str, question: Str, found: Verdict) -> Text {
  scope = if found.scope is some(extent) { ", {extent}" } else { "" }
  """

    [{one_line(id)}] {one_line(question)}
      Finding: {found.status}{scope}
      Rating: {found.rating.label}

    """
}

pub fn share(count: Headcount) -> Text { "{count.reporting} of {count.asked()}" }
