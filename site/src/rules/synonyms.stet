// Words that have been replaced, and what each means now. They're a field's old values, or the
// catalog's old names.
import ./field { Key, key_of }

pub data Synonym { was: Text, now: Text }

// By the old word's key.
pub type Synonyms = Map<Key, Synonym>

pub fn just(was: Text, now: Text) -> Synonyms { Map.of([was], it => (key_of(it), Synonym { was, now })) }

pub fn current(known: Synonyms, word: Str) -> Text {
  if known.is_empty() { return word }
  known.get(key_of(word))?.now else word
}
