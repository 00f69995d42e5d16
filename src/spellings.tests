// Draws names, spells each in two ways, and tries both on a whole form.
import unicode
import ./inspection { Inspection }
import ./samples { form_with, reports }

// Each row's spellings differ only in an accent. The last three differ from each other in a vowel
// sign, so they are different letters here.
table Letter | plain: Str | accented: Str {
  a          | "a"        | "ấ"
  d          | "d"        | "đ"
  e          | "e"        | "ẹ\u{301}"
  n          | "n"        | "n\u{308}"
  o          | "o"        | "ø"
  kha        | "ខ"        | "ខ"
  khaa       | "ខា"       | "ខា"
  khii       | "ខី"        | "ខី"
}

table Gap    | spelling: Str {
  absent     | ""
  space      | " "
  no_break   | "\u{a0}"
  unseen     | "\u{200b}"
  hyphen     | "-"
  stop       | ". "
  apostrophe | "’"
  acute      | "´"
}

data Style { is_accented: Bool, is_decomposed: Bool, gap: Gap }

fn Letter.spelled(self, style: Style) -> Text {
  letter = if style.is_accented { @accented } else { @plain }
  (if style.is_decomposed { unicode.nfd(letter) } else { Text(letter) }) + style.gap.spelling
}

type Name = List<(Letter, Style, Style)> where 1 <= it.size <= 6

fn first_spelling(name: Name) -> Text {
  name.map(((letter, style, _)) => letter.spelled(style)).join("")
}

fn second_spelling(name: Name) -> Text {
  name.map(((letter, _, style)) => letter.spelled(style)).join("")
}

// Lists one interviewee in Sewing and one in Cutting, and returns the message if that's refused.
fn refusal_of(first: Str, second: Str) -> Text? {
  _ = Inspection.of(form_with([reports(first), reports(second, "Cutting")])) catch e {
    return "{e}"
  }

  none
}

test "two spellings of a name are refused, with both in the message" (name: Name) {
  (first, second) = (first_spelling(name), second_spelling(name))
  message = refusal_of(first, second) else ""
  expect message.contains("'{first}'") and message.contains("'{second}'")
}

test "another letter, another vowel sign or an added number makes another worker" (
  name: Name,
  at: Size,
  letter: Letter,
) {
  expect refusal_of(first_spelling(name), second_spelling(name) + "2") is none

  var other = copy name
  other[at % name.size].0 = letter
  if other != name {
    expect refusal_of(first_spelling(name), second_spelling(other)) is none
  }
}

test "numbers are the same only if they're parted in the same places" (gaps: [(Bool, Bool); 3]) {
  first = "L1" + gaps.map(gap => if gap.0 { "-1" } else { "1" }).join("")
  second = "L 1" + gaps.map(gap => if gap.1 { " 1" } else { "1" }).join("")
  expect (refusal_of(first, second) is none) == gaps.any(gap => gap.0 != gap.1)
}
