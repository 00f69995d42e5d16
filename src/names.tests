test "a name has one key, however it's typed" {
  expect key(each("w01", " W-01 ", "W\u{a0}01", "W០១", "Ｗ０１", "W0\u{200b}1", "W\n01"))
    == key("W01")
  expect key("សុខ\u{200b}ដារ៉ា") == key("សុខ ដារ៉ា")
}

test "an invisible character before an accent makes no second name" {
  expect key("Sophe\u{200b}\u{301}a") == key("Sophéa")
}

test "an invisible character changes no name, wherever it is" (name: Text, accent: Accent) {
  chars = unicode.nfd("{name}e{char_at(accent)}").char_list()
  hidden = chars.map(c => "{c}\u{200b}").join("")
  expect key(hidden) == key(chars.map(c => "{c}").join(""))
}

test "different names have different keys" {
  expect key("W1") != key("W01")
  expect key("1.12") != key("11.2")
  expect key("សុខ") != key("សិខ")  // These differ only in a vowel sign.
}

expect is_blank(key("")) and is_blank(key(" -\u{200b}")) and not is_blank(key("ក"))

fn finds(text: Str, name: Str) -> Bool { Searchable.of(text).mentions(letters_of(name)) }

test "a name is found in a text, even in one without spaces" {
  expect finds(each("W1", "Was w-1's pay cut?", "កម្មករW១ថា"), "W1")
  expect finds("តើដារ៉ាត្រូវបានបញ្ឈប់ទេ", "ដារ៉ា")
}

test "a name is found however it's spaced, in the list or in the text" {
  spellings = ["Sok Dara", "SokDara", "Sok\u{200b}Dara", "Sok-Dara", "S o k\nD a r a"]
  expect finds("Was {each(spellings)} paid?", each(spellings))

  numbers = ["012345", "012 345", "01-23-45", "០១២\u{200b}៣៤៥"]
  expect finds("Was {each(numbers)} paid?", each(numbers))
}

test "an invisible character parts a name from the next word" {
  gap = each("\u{200b}", "\u{200c}", "\u{200e}", "\u{2060}", "\u{ad}", "\u{feff}")
  expect finds("Was{gap}Dara{gap}paid?", "Dara")
  expect finds("Was{gap}W1{gap}2 days late?", "W1")
}

test "a name is reversed at its spaces, seen or not, and nowhere else" {
  expect finds("តើដារ៉ាសុខបានទេ", each("សុខ\u{200b}ដារ៉ា", "សុខ ដា\u{200b}រ៉ា"))
  expect finds("Was Dara-Ny Sok paid?", "Sok Dara-Ny")
  expect not finds("Was Dara Sok paid?", each("Sok-Dara", "SokDara"))
  expect not finds("Were 12 workers on L1 paid?", "L1-12") and not finds("01 W", "W01")
}

test "part of a longer word or number isn't a mention" {
  expect not finds(each("W12", "Law 1", ""), "W1")
  expect not finds(each("Sok Darany", "Visok Dara", "Sok and Dara"), "Sok Dara")
}

// These ranges have every script in daily use, and the symbols that stand for letters or digits.
test "a name is hidden only by a neighbor that makes a longer word or number of it" {
  (first, last) = each((0, 0x33ff), (0xfb00, 0xffff), (0x1d400, 0x1d7ff), (0x1f100, 0x1f2ff))
  for code in first..=last {
    c = char_at(code)
    kind = unicode.category(c)
    is_latin = unicode.script(c) == :latin
    if not (is_latin and kind == :uppercase_letter) { expect finds("{c}W01", "W01") }
    if not (is_latin and kind == :lowercase_letter) { expect finds("Dara{c}", "Dara") }
    if c is not '0'..='9' { expect finds("{c}17{c}", "17") }
  }
}

test "a near miss doesn't hide a later mention, even one that overlaps it" {
  expect finds("W12 and W1", "W1")
  expect finds("Ana Na Na", "Nana")
}

// There are few words, so that a text and a name often overlap.
table Word | spelling: Str {
  a        | "a"
  n        | "n"
  an       | "an"
  nana     | "nana"
}

table Gap | spelling: Str {
  space   | " "
  hyphen  | "-"
  line    | "\r\n"
  unseen  | "\u{200b}"
}

type Phrase = List<(Word, Gap)> where 1 <= it.size <= 6

fn typed(phrase: Phrase) -> Text {
  phrase.map(((word, gap)) => word.spelling + gap.spelling).join("")
}

fn run_together(words: [(Word, Gap)]) -> Text { words.map(((word, _)) => word.spelling).join("") }

// Joins a name's words from last to first, where only these gaps end a word.
fn backwards(name: Phrase, spaces: [Gap]) -> Text {
  var reversed = "", open = ""
  for (word, gap) in name {
    open += word.spelling
    if spaces.has(gap) { reversed = replace(edit open, "") + reversed }
  }

  open + reversed
}

test "the search agrees with trying every run of words" (text: Phrase, name: Phrase) {
  orders = [
    run_together(name),
    backwards(name, [:space, :line]),
    backwards(name, [:space, :line, :unseen]),
  ]

  var is_there = false
  for start in 0..text.size {
    for end in start + 1..=text.size {
      run = run_together(text[start..end])
      expect finds(typed(text), run)
      if orders.has(run) { is_there = true }
    }
  }

  expect finds(typed(text), typed(name)) == is_there
}

test "any name is found with its words reversed, however they're then spaced" (parts: List<Text>) {
  words = parts.flat_map(part => unicode.words(part).map(word => Text(word)))
  name = words.join(each(" ", "  ", "\u{a0}"))
  if not is_blank(key(name)) {
    expect finds("Was {words.reversed().join(each(" ", ", "))} paid?", name)
  }
}

test "any name is found between any two texts" (before: Text, name: Text, after: Text) {
  if not is_blank(key(name)) { expect finds("{before} {name} {after}", name) }
}

table Letter | plain: Str {
  a          | "a"
  e          | "e"
  n          | "n"
  o          | "o"
}

type Accent = Int where 0x300 <= it <= 0x33f
type Decoration = bare | accent(Accent) | composed(Accent) | apostrophe(Apostrophe)

table Apostrophe | spelling: Str {
  straight       | "'"
  curly          | "’"
  acute          | "´"
  grave          | "`"
  modifier       | "ʼ"
  turned         | "ʻ"
}

fn decorated(letter: Letter, decoration: Decoration) -> Text {
  match decoration {
    :bare => letter.plain
    :accent(code) => "{letter.plain}{char_at(code)}"
    :composed(code) => unicode.nfc("{letter.plain}{char_at(code)}")
    :apostrophe(mark) => letter.plain + mark.spelling
  }
}

fn char_at(code: Int) -> Char {
  Char.of(u32(code)) else panic("no test asks for a surrogate")
}

type Decorated = List<(Letter, Decoration, Decoration)> where 1 <= it.size <= 6

test "a name is found whatever accents it has, in the list or in the text" (name: Decorated) {
  listed = name.map(((letter, decoration, _)) => decorated(letter, decoration)).join("")
  written = name.map(((letter, _, decoration)) => decorated(letter, decoration)).join("")
  expect finds("Was {written} paid?", listed)
}

// A name with nothing to search for would be found in every text.
test "a name that isn't blank has something to search for" (name: Text) {
  if not is_blank(key(name)) { expect not finds("", name) }
}
