// Compares names that people type, in Khmer or in English.
import text_search
import unicode
import ./khmer

// A name reduced to its words and numbers, each with a space on both sides. "W-01", "w 01" and
// "W០១" all have the key " w 01 ".
pub type NameKey = distinct Text

// Scripts such as Khmer put no spaces between words, so each of their characters stands alone.
type CharKind = digit | latin_letter | standalone | separator

fn kind_of(c: Char) -> CharKind {
  if unicode.is_digit(c) { return :digit }
  if unicode.script(c) == :latin { return :latin_letter }
  if c == ' ' or not unicode.is_printable(c) or unicode.is_punctuation_or_symbol(c) {
    return :separator
  }

  // Unicode counts apostrophes such as ʼ as letters, though of no script.
  if unicode.category(c) == :modifier_letter and unicode.script(c) == :common { return :separator }

  :standalone
}

pub fn key(name: Str) -> NameKey {
  var words = "", previous = CharKind.separator
  for c in khmer.respell(unicode.name_key(unicode.nfkc(name))).chars {
    // Khmer keyboards type a zero-width space, which nobody can see in a name.
    if unicode.is_default_ignorable(c) { continue }

    kind = kind_of(c)
    if kind != :separator {
      if kind != previous or kind == :standalone { words.push(' ') }
      if unicode.digit_value(c) is some(digit) { words.add_int(digit) } else { words.push_char(c) }
    }

    previous = kind
  }

  NameKey(words + " ")
}

// True if the name has no letter and no digit.
pub fn is_blank(name: NameKey) -> Bool {
  not Text(name).chars.any(c => unicode.is_letter(c) or unicode.is_digit(c))
}

// A name's letters and digits, run together without accents. "Sok Dara" and "SokDará" both have
// "sokdara".
pub type Letters = distinct Text

pub fn letters_of(name: Str) -> Letters {
  Letters(text_search.fold(Text(key(name))).replace(" ", ""))
}

// A text that's ready to be searched. `edges` has each place in `letters` where a word begins or
// ends.
pub type Searchable { letters: Text, edges: Set<Int> }

pub fn Searchable.of(text: Str) -> Searchable {
  // An invisible character may be all that parts a name from the word beside it.
  var spaced = ""
  for c in khmer.respell(text).chars {
    spaced.push_char(if unicode.is_default_ignorable(c) { ' ' } else { c })
  }

  var letters = "", edges = Set.of([0])
  for word in text_search.fold(Text(key(spaced))).words() {
    letters.add(word)
    edges.add(letters.size)
  }

  Searchable { letters, edges }
}

// True if some of the text's words in a row spell the name, however either of them is spaced. Part
// of a longer number or Latin word doesn't count.
pub fn Searchable.mentions(self, name: Letters) -> Bool {
  wanted = Text(name)

  // The first test only saves time, since most names are nowhere in the text.
  @letters.contains(wanted)
    and @edges.any(at => @edges.has(at + wanted.size) and @letters.bytes[at..].starts_with(wanted))
}
