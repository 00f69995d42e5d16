// Compares names that people type, in Khmer or in English.
import unicode

// A name reduced to its words and numbers, each with a space on both sides. "W-01", "w 01" and
// "W០១" all have the key " w 01 ".
pub type NameKey = distinct Text

// Scripts such as Khmer put no spaces between words, so each of their characters stands alone.
type CharKind = digit | latin_letter | standalone | separator

fn kind_of(c: Char) -> CharKind {
  if unicode.is_digit(c) { return :digit }
  if unicode.script(c) == :latin { return :latin_letter }
  if c == ' ' or not unicode.is_printable(c) or unicode.is_punctuation_or_symbol(c) {
    return :separator
  }

  :standalone
}

pub fn key(name: Str) -> NameKey {
  var words = "", previous = CharKind.separator
  for c in unicode.name_key(unicode.nfkc(name)).chars {
    // Khmer keyboards type a zero-width space, which nobody can see in a name.
    if unicode.is_default_ignorable(c) { continue }

    kind = kind_of(c)
    if kind != :separator {
      if kind != previous or kind == :standalone { words.push(' ') }
      if unicode.digit_value(c) is some(digit) { words.add_int(digit) } else { words.push_char(c) }
    }

    previous = kind
  }

  NameKey(words + " ")
}

// True if the name has no letter and no digit.
pub fn is_blank(name: NameKey) -> Bool { name == " " }

// True if the name is in the text, other than as part of a longer number or Latin word.
pub fn mentions(text: NameKey, name: NameKey) -> Bool { Text(text).contains(Text(name)) }
