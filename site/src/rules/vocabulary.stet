// The old words that a catalog remembers, since suppliers' sheets go on using them.
import json { Json }
import ./field { Field, Key, key_of }
import ./refusal { Refusal }
import ./synonyms { Synonym, Synonyms }

pub data Vocabulary { names: Synonyms = Map() }
pub Vocabulary is Json

pub fn Vocabulary.old_names_of(self, key: Key) -> List<Synonym> {
  @names.values().filter(it => key_of(it.now) == key)
}

// The name of each field that it remembers something for.
pub fn Vocabulary.subjects(self) -> Map<Key, Text> {
  Map.of(@names.values(), it => (key_of(it.now), it.now))
}

pub fn Vocabulary.check(self, own: Field) {
  if @names.get(key_of(own.name)) is some(it) { fail Refusal.old_name(it) }
}

// Only the field that had an old name may go back to it.
pub fn Vocabulary.rename(edit self, from: Text, to: Text) {
  if @names.get(key_of(to)) is some(it) and not [key_of(it.now), key_of(it.was)].has(key_of(from)) {
    fail Refusal.old_name(it)
  }

  @names = synonyms.added(@names, from, to)
}

pub fn Vocabulary.forget_name(edit self, name: Str) {
  @names.retain((key, _) => key != key_of(name))
}
