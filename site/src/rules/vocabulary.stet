// The old words that a catalog remembers, since suppliers' sheets go on using them.
import json { Json }
import ./field { Field, Key, key_of }
import ./refusal { Refusal }
import ./synonyms { Synonym, Synonyms }

// `values` goes by the key of the field's current name.
pub data Vocabulary { names: Synonyms = Map(), values: Map<Key, Synonyms> = Map() }
pub Vocabulary is Json

pub fn Vocabulary.old_names_of(self, key: Key) -> List<Synonym> {
  @names.values().filter(it => key_of(it.now) == key)
}

pub fn Vocabulary.old_values_of(self, key: Key) -> Synonyms { @values.get(key) else Map() }

// What a pasted or typed value becomes.
pub fn Vocabulary.current_value(self, key: Key, text: Str) -> Text {
  synonyms.current(@values.get(key) else return text, text)
}

// The name of each field that it remembers something for, or its key if that's all that's known.
pub fn Vocabulary.subjects(self) -> Map<Key, Text> {
  var found = Map.of(@values.keys(), key => (key, key))
  for _, it in @names { found[key_of(it.now)] = it.now }
  found
}

pub fn Vocabulary.check(self, own: Field) {
  key = key_of(own.name)
  if @names.get(key) is some(it) { fail Refusal.old_name(it) }
  for choice in own.choices() { @check_value(key, choice) }
}

// No list of a field may take one of its old values.
pub fn Vocabulary.check_value(self, key: Key, choice: Str) {
  known = @values.get(key) else return
  if known.get(key_of(choice)) is some(it) { fail Refusal.old_value(it) }
}

// Only the field that had an old name may go back to it.
pub fn Vocabulary.renamed(self, from: Text, to: Text) -> Vocabulary {
  (old_key, new_key) = (key_of(from), key_of(to))
  if old_key != new_key and @names.get(new_key) is some(it) and key_of(it.now) != old_key {
    fail Refusal.old_name(it)
  }

  var words = Vocabulary { ..self, names: synonyms.added(@names, from, to) }
  if old_key == new_key { return words }
  words.set_values(old_key, Map())
  words.set_values(new_key, synonyms.pooled(@old_values_of(new_key), @old_values_of(old_key)))
  words
}

// Neither may be an old value, unless this is going back to one.
pub fn Vocabulary.match_value(edit self, key: Key, from: Text, to: Text) {
  known = @old_values_of(key)
  if known.get(key_of(from)) is some(it) { fail Refusal.old_value(it) }
  if known.get(key_of(to)) is some(it) and key_of(it.now) != key_of(from) {
    fail Refusal.old_value(it)
  }

  @set_values(key, synonyms.added(known, from, to))
}

pub fn Vocabulary.forget_name(edit self, name: Str) {
  @names.retain((key, _) => key != key_of(name))
}

pub fn Vocabulary.forget_value(edit self, key: Key, value: Str) {
  @set_values(key, @old_values_of(key).filter((other, _) => other != key_of(value)))
}

fn Vocabulary.set_values(edit self, key: Key, take known: Synonyms) {
  if known.is_empty() { @values.retain((other, _) => other != key) } else { @values[key] = known }
}
