// Types Khmer syllables in the ways that people do, and compares the names that result.
import random
import ./names { Searchable, key, letters_of }

const muusikatoan = "\u{17c9}"
const triisap = "\u{17ca}"

// A shifter changes a consonant's sound, and only ba can take either one.
table Onset  | letter: Str | shifter: Str {
  sa         | "ស"         | ""
  shifted_sa | "ស"         | triisap
  mo         | "ម"         | ""
  shifted_mo | "ម"         | muusikatoan
  ba         | "ប"         | ""
  pa         | "ប"         | muusikatoan
  bo         | "ប"         | triisap
}

table Subscript | usual: Str         | look_alike: Str {
  absent        | ""                 | ""
  ta            | "\u{17d2}\u{178f}" | "\u{17d2}\u{178a}"
  vo            | "\u{17d2}\u{179c}" | "\u{17d2}\u{179c}"
}

table Vowel | usual: Str         | look_alike: Str            | is_above: Bool {
  absent    | ""                 | ""                         | false
  aa        | "\u{17b6}"         | "\u{17b6}"                 | false
  i         | "\u{17b7}"         | "\u{17b7}"                 | true
  ii        | "\u{17b8}"         | "\u{17b8}"                 | true
  u         | "\u{17bb}"         | "\u{17bb}"                 | false
  e         | "\u{17c1}"         | "\u{17c1}"                 | false
  oe        | "\u{17be}"         | "\u{17c1}\u{17b8}"         | true
  oo        | "\u{17c4}"         | "\u{17c1}\u{17b6}"         | false
  am        | "\u{17c6}"         | "\u{17c6}"                 | false
  um        | "\u{17bb}\u{17c6}" | "\u{17bb}\u{17c6}"         | false
  aam       | "\u{17b6}\u{17c6}" | "\u{17b6}\u{17c6}"         | true
  oh        | "\u{17c4}\u{17c7}" | "\u{17c1}\u{17b6}\u{17c7}" | false
}

const subscript_ro = "\u{17d2}\u{179a}"

data Syllable { onset: Onset, subscript: Subscript, has_ro: Bool, vowel: Vowel }
type Name = List<Syllable> where 1 <= it.size <= 3

// This is the order that the Unicode standard asks for.
fn Syllable.usual(self) -> Text {
  ro = if @has_ro { subscript_ro } else { "" }
  "{@onset.letter}{@subscript.usual}{ro}{@onset.shifter}{@vowel.usual}"
}

fn Syllable.retyped(self, edit rng: random.Rng) -> Text {
  var parts: List<Text> = [if rng.below(2) == 0 { @subscript.usual } else { @subscript.look_alike }]
  if @has_ro { parts.push(subscript_ro) }

  // A vowel above pushes the shifter below, where it looks like u. On ba, a triisap stays above.
  is_lowered = @vowel.is_above and not @onset.shifter.is_empty() and @onset != :bo
  parts.push(if is_lowered and rng.below(2) == 0 { Vowel.u.usual } else { @onset.shifter })

  vowel = if rng.below(2) == 0 { @vowel.usual } else { @vowel.look_alike }
  for sign in vowel.chars { parts.push("{sign}") }

  // A sign that's typed twice is drawn over itself, and a zero-width character isn't drawn.
  if rng.below(3) == 0 { parts.push(parts[rng.below(parts.size)]) }
  if rng.below(3) == 0 {
    parts.push(if rng.below(2) == 0 { "\u{200b}" } else { "\u{200c}" })
  }

  rng.shuffle(edit parts)
  @onset.letter + parts.join("")
}

fn retyped(name: Name, edit rng: random.Rng) -> Text {
  var typed = ""
  for syllable in name { typed += syllable.retyped(edit rng) }
  typed
}

test "a Khmer name is one name, and is found, whichever keys typed it" (name: Name, seed: u64) {
  var rng = random.new(seed)
  listed = retyped(name, edit rng)
  written = retyped(name, edit rng)
  expect key(listed) == key(name.map(syllable => syllable.usual()).join(""))
  expect Searchable.of("តើ{written}បានទេ").mentions(letters_of(listed))
}

test "syllables that look different stay different" {
  var seen = Set<names.NameKey>()
  for onset in Onset.all {
    for subscript in Subscript.all {
      for has_ro in [false, true] {
        for vowel in Vowel.all {
          expect seen.add(key(Syllable { onset, subscript, has_ro, vowel }.usual()))
        }
      }
    }
  }
}
