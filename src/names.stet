// Workspace names, and when two of them count as the same.
import unicode

const dot_above = '\u{307}'
const letter_apostrophe = '\u{2bc}'  // Unicode counts ʼ as a letter.
const hangul_letters = "ㄱㄲㄳㄴㄵㄶㄷㄸㄹㄺㄻㄼㄽㄾㄿㅀㅁㅂㅃㅄㅅㅆㅇㅈㅉㅊㅋㅌㅍㅎㅏㅐㅑㅒㅓㅔㅕㅖㅗㅘㅙㅚㅛㅜㅝㅞㅟㅠㅡㅢㅣ"

// A name as its owner spelled it. Two names are the same if their keys are.
pub type Spelling { pub readonly text: Text, pub readonly key: Text }
  claim @key == normalize(@text)

// Events, holdings and notices all share a name, since they're copied far more often than made.
pub type Name = Frozen<Spelling>

// Returns none if the text can't be printed safely, or if it has nothing but punctuation.
pub fn parse(text: Str) -> Name? {
  if text.chars.any(c => c.is_unsafe_to_print()) { return none }
  key = normalize(text)
  if key.is_empty() { none } else { Frozen.of(Spelling { text, key }) }
}

// Returns a fallback for this name, such as "Acme-2".
pub fn Spelling.numbered(self, number: Int) -> Name {
  text = "{@text}-{number}"
  key = normalize(text)
  Frozen.of(Spelling { text, key })
}

// Drops punctuation, symbols and spaces, any marks that are on those, and invisible characters. It
// ignores the case and the width of the rest, and the marks on Greek letters.
pub fn normalize(text: Str) -> Text {
  // Turkish pairs ı with I, and i with İ. Others pair i with I, so the dot on an i can't count.
  folded = unicode.nfd(unicode.name_key(in_ordinary_width(text))).replace("ı", "i")
  var key = ""
  var base: Char = ' '  // The character that a mark would be on.
  for c in folded.chars {
    if unicode.is_default_ignorable(c) { continue }
    if not is_mark(c) { base = c } else if is_lost_in_capitals(c, base) { continue }
    if is_significant(base) { key.push_char(c) }
  }

  unicode.nfc(key)
}

// Greek capitals drop their accents, and may gain a diaeresis. An iota subscript doesn't get here,
// since ignoring case has made it an iota.
fn is_lost_in_capitals(mark: Char, base: Char) -> Bool {
  (base == 'i' and mark == dot_above)
    or (unicode.script(base) is :greek and unicode.is_letter(base))
}

// NFKD is only used on the full-width and half-width forms, since it would also merge ² with 2.
fn in_ordinary_width(text: Str) -> Text {
  var ordinary = ""
  for c in text.chars {
    match c {
      '\u{ffa1}'..='\u{ffdc}' => ordinary.push_char(ordinary_hangul(c))
      '\u{ff01}'..='\u{ffee}' => ordinary.add(unicode.nfkd("{c}"))
      else => ordinary.push_char(c)
    }
  }

  ordinary
}

// NFKD takes a half-width Hangul letter past its ordinary form, to one that joins into syllables.
fn ordinary_hangul(c: Char) -> Char {
  joining = unicode.nfkd("{c}")
  hangul_letters.chars.first_where(letter => unicode.nfkd("{letter}") == joining) else c
}

fn is_mark(c: Char) -> Bool {
  unicode.category(c) is :nonspacing_mark | :spacing_mark | :enclosing_mark
}

fn is_significant(c: Char) -> Bool {
  c != ' '
    and c != letter_apostrophe
    and unicode.is_printable(c)
    and not unicode.is_punctuation_or_symbol(c)
}
