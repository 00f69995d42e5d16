// Khmer can be typed in several ways that look the same, and Unicode's normal forms leave them
// apart. This gives them one spelling, which is only for comparing and is never printed.
import unicode

const da = 'ដ'
const ta = 'ត'
const ba = 'ប'
const ro = 'រ'

const aa = '\u{17b6}'
const ii = '\u{17b8}'
const u = '\u{17bb}'
const oe = '\u{17be}'
const e = '\u{17c1}'
const oo = '\u{17c4}'
const nikahit = '\u{17c6}'
const muusikatoan = '\u{17c9}'  // This and triisap are shifters, which change a consonant's sound.
const triisap = '\u{17ca}'
const coeng = '\u{17d2}'  // This makes the next letter a subscript.

fn is_letter(c: Char) -> Bool { c is '\u{1780}'..='\u{17b3}' }
fn is_sign(c: Char) -> Bool { c is '\u{17b6}'..='\u{17d3}' | '\u{17dd}' }
fn is_vowel_above(c: Char) -> Bool { c is '\u{17b7}'..='\u{17ba}' | '\u{17be}' | '\u{17d0}' }

// A letter and all that's drawn around it. Each sign has its own place, whenever it was typed, and
// one that's typed twice is drawn over itself.
type Syllable { letter: Char, subscripts: List<Char> = [], signs: Set<Char> = Set() }

// Replaces these signs, if they're all there, with the one that they look like.
fn Syllable.merge(edit self, parts: [Char], whole: Char) {
  if parts.all(part => @signs.has(part)) {
    @signs.retain(sign => not parts.has(sign))
    @signs.add(whole)
  }
}

fn Syllable.spelling(take self) -> Text {
  @merge([e, aa], oo)
  @merge([e, ii], oe)

  // A vowel above pushes a shifter below, where it looks like u. On ba, a triisap stays above.
  if @signs.any(is_vowel_above) or (@signs.has(aa) and @signs.has(nikahit)) {
    @merge([muusikatoan], u)
    if @letter != ba { @merge([triisap], u) }
  }

  // A subscript ro is drawn to the left of the others.
  var text = "{@letter}"
  for subscript in @subscripts.sorted_by(c => c == ro) { text += "{coeng}{subscript}" }
  for sign in @signs.keys().sorted() { text.push_char(sign) }
  text
}

// Text in other scripts is left as it is.
pub fn respell(text: Str) -> Text {
  var respelled = "", open: Syllable? = none, is_after_coeng = false
  for c in text.chars {
    if edit open is some(syllable) {
      if unicode.is_default_ignorable(c) { continue }

      if is_sign(c) or (is_after_coeng and is_letter(c)) {
        is_after_coeng = c == coeng
        if is_letter(c) {
          // As subscripts, da and ta have the same shape.
          syllable.subscripts.push_unique(if c == da { ta } else { c })
        } else if c != coeng {
          syllable.signs.add(c)
        }

        continue
      }
    }

    if open.take() is some(done) { respelled += done.spelling() }
    is_after_coeng = false
    if is_letter(c) { open = Syllable { letter: c } } else { respelled.push_char(c) }
  }

  if open is some(last) { respelled += last.spelling() }
  respelled
}
