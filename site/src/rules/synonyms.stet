// Words that have been replaced, and what each means now. They're a field's old values, or the
// catalog's old names.
import json { Json }
import unicode
import ./field { Key, key_of }

pub data Synonym { was: Text, now: Text } where not unicode.trim(now).is_empty()
pub Synonym is Json

// By the old word's key.
pub type Synonyms = Map<Key, Synonym>

pub fn just(was: Text, now: Text) -> Synonyms {
  Map.of([was], it => (key_of(it), Synonym { was, now }))
}

pub fn current(known: Synonyms, word: Str) -> Text {
  if known.is_empty() { return word }
  known.get(key_of(word))?.now else word
}

// Says that `was` has become `now`, and so has whatever meant `was`. If `now` is an old word, this
// is going back to it. A word that's old already keeps its meaning.
pub fn added(known: Synonyms, was: Text, now: Text) -> Synonyms {
  (old_key, new_key) = (key_of(was), key_of(now))
  var after = copy known
  for _, edit it in after {
    if [old_key, new_key].has(key_of(it.now)) { it.now = now }
  }

  if old_key == new_key { return after }
  after.retain((key, _) => key != new_key)
  _ = after.get_or_insert(old_key, Synonym { was, now })
  after
}

// Both apply, except where one of `others` gives a word another meaning or would lead in a circle.
pub fn pooled(preferred: Synonyms, others: Synonyms) -> Synonyms {
  var both = copy preferred
  for key, it in others {
    now = current(both, it.now)
    if not both.has(key) and key_of(now) != key { both = added(both, it.was, now) }
  }

  both
}
