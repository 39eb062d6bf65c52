// Workspace names, and when two of them count as the same.
import unicode

// A name as its owner spelled it. Two names are the same if their keys are.
pub type Name { pub readonly text: Text, pub readonly key: Text }
  claim @key == normalize(@text)

// Returns none if the text can't be printed safely, or if it has nothing but punctuation.
pub fn Name.parse(text: Str) -> Name? {
  if text.chars.any(c => c.is_unsafe_to_print()) { return none }
  key = normalize(text)
  if key.is_empty() { none } else { Name { text, key } }
}

// Returns a fallback for this name, such as "Acme-2".
pub fn Name.numbered(self, number: Int) -> Name {
  text = "{@text}-{number}"
  key = normalize(text)
  Name { text, key }
}

// Drops punctuation, symbols, spaces and invisible characters, and ignores the case of the rest.
pub fn normalize(text: Str) -> Text {
  var kept = ""
  for c in text.chars {
    if is_significant(c) { kept.push_char(c) }
  }

  unicode.name_key(kept)
}

fn is_significant(c: Char) -> Bool {
  c != ' '
    and unicode.is_printable(c)
    and not unicode.is_punctuation_or_symbol(c)
    and not unicode.is_default_ignorable(c)
}
