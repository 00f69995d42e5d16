// Compares names that people type, in Khmer or in English.
import text_search
import unicode
import ./khmer

// A name reduced to its words and numbers, each with a space on both sides. "W-01", "w 01" and
// "W០១" all have the key " w 01 ".
pub type NameKey = distinct Text

// Scripts such as Khmer put no spaces between words, so each of their characters stands alone.
type CharKind = digit | latin_letter | standalone | separator

fn kind_of(c: Char) -> CharKind {
  if unicode.is_digit(c) { return :digit }
  if unicode.script(c) == :latin { return :latin_letter }
  if c == ' ' or not unicode.is_printable(c) or unicode.is_punctuation_or_symbol(c) {
    return :separator
  }

  // Unicode counts apostrophes such as ʼ as letters, though of no script.
  if unicode.category(c) == :modifier_letter and unicode.script(c) == :common { return :separator }

  :standalone
}

pub fn key(name: Str) -> NameKey {
  // Khmer keyboards type a zero-width space, which nobody can see in a name.
  var visible = ""
  for c in name.chars {
    if not unicode.is_default_ignorable(c) { visible.push_char(c) }
  }

  var words = "", previous = CharKind.separator
  for c in khmer.respell(unicode.name_key(unicode.nfkc(visible))).chars {
    kind = kind_of(c)
    if kind != :separator {
      if kind != previous or kind == :standalone { words.push(' ') }
      if unicode.digit_value(c) is some(digit) { words.add_int(digit) } else { words.push_char(c) }
    }

    previous = kind
  }

  NameKey(words + " ")
}

// True if the name has no letter and no digit.
pub fn is_blank(name: NameKey) -> Bool {
  not Text(name).chars.any(c => unicode.is_letter(c) or unicode.is_digit(c))
}

// A name's key without the gaps between its letters, or the accents on its Latin ones. "Sok Dara"
// and "SokDará" have the same likeness. Numbers stay apart, so "L1-12" and "L11-2" don't.
pub type Likeness = distinct Text

// A key has one of these where an accent couldn't be joined to a letter.
fn is_loose_accent(c: Char) -> Bool {
  c is '\u{300}'..='\u{36f}' | '\u{1ab0}'..='\u{1aff}' | '\u{1dc0}'..='\u{1dff}'
}

pub fn likeness(name: Str) -> Likeness {
  var plain = ""
  for word in Text(key(name)).words() {
    if word.chars.all(unicode.is_digit) {
      plain += " {word} "
    } else if word.chars.all(c => kind_of(c) == :latin_letter) {
      plain += text_search.fold(unicode.nfd(word))
    } else if not word.chars.all(is_loose_accent) {
      plain += word
    }
  }

  Likeness(plain)
}

// A name's letters and digits, run together without accents, in each order that it may be written.
// "Sok Dará" has "sokdara" and "darasok".
pub type Letters { orders: List<Text> }

pub fn letters_of(name: Str) -> Letters {
  var orders: List<Text> = [Searchable.of(name).letters]

  // Khmer keyboards part words with a zero-width space, but one may also have strayed into a word.
  for spaced in [Text(name), name.replace("\u{200b}", " ")] {
    words = unicode.words(spaced)
    if words.size > 1 {
      orders.push_unique(Searchable.of(words.reversed().join(" ")).letters)
    }
  }

  Letters { orders }
}

// A text that's ready to be searched. `edges` has each place in `letters` where a word begins or
// ends.
pub type Searchable { letters: Text, edges: Set<Int> }

fn is_latin(c: Char, case: unicode.Category) -> Bool {
  unicode.category(c) == case and unicode.script(c) == :latin
}

// Each script's digits are in a row, so its zero tells them from another's.
fn zero_of(c: Char) -> Int? { Int(c) - try unicode.digit_value(c) }

// True if a reader would see one word or number go on. A capital after a small letter starts a new
// word, as in "workerW01".
fn runs_on(previous: Char, c: Char) -> Bool {
  if unicode.is_digit(previous) { return zero_of(previous) == zero_of(c) }
  if is_latin(previous, :lowercase_letter) { return is_latin(c, :lowercase_letter) }

  is_latin(previous, :uppercase_letter)
    and (is_latin(c, :uppercase_letter) or is_latin(c, :lowercase_letter))
}

pub fn Searchable.of(text: Str) -> Searchable {
  // The words are parted first, since `key` would read "№W01²" as "NoW012", and would drop an
  // invisible character that may be all that parts a name from the word beside it.
  var spaced = "", previous = ' '
  for c in khmer.respell(unicode.nfc(text)).chars {
    if not runs_on(previous, c) { spaced.push(' ') }
    spaced.push_char(c)
    previous = c
  }

  var letters = "", edges = Set.of([0])
  for word in text_search.fold(unicode.nfd(Text(key(spaced)))).words() {
    letters.add(word)
    edges.add(letters.size)
  }

  Searchable { letters, edges }
}

pub fn Searchable.mentions(self, name: Letters) -> Bool { name.orders.any(order => @spells(order)) }

// True if some of the text's words in a row have just these letters, however they are spaced. Part
// of a longer number or Latin word doesn't count.
fn Searchable.spells(self, wanted: Str) -> Bool {
  // The first test only saves time, since most names are nowhere in the text.
  @letters.contains(wanted)
    and @edges.any(at => @edges.has(at + wanted.size) and @letters.bytes[at..].starts_with(wanted))
}
