part of renaming

// No other field or value differs, and neither name's values are lost. If it isn't a join, only
// the name differs.
pub spec fn is_renaming_of(after: Catalog, before: Catalog, wanted: Renaming) -> Bool {
  known_key(wanted.from) is some(old_key)
    and known_key(wanted.to) is some(new_key)
    and wanted.is_join_in(before) returns _
    and after.tree.has_shape_of(before.tree)
    and (every sku: Sku { after.products.has(sku) == before.products.has(sku) })
    and (every id, was in before.tree.categories {
      now = after.tree.categories[id].fields
      are_rules_joined(now, was.fields, old_key, new_key)
        and (wanted.is_join_in(before)
          or is_rule_renamed(now.get(new_key), was.fields.get(old_key), unicode.trim(wanted.to)))
    })
    and every sku, was in before.products {
      now = after.products[sku]
      keeps_the_rest(now, was, old_key, new_key)
        and if wanted.is_join_in(before) {
          after.vocabulary.old_values_of(new_key) returns _
            and loses_neither(now, was, old_key, new_key, after.vocabulary.old_values_of(new_key))
        } else {
          is_value_renamed(now, was, old_key, new_key, unicode.trim(wanted.to))
        }
    }
}

spec fn Job.is_done_in(self, now: Fields, was: Fields) -> Bool {
  are_rules_joined(now, was, @old_key, @new_key)
    and if @spellings.is_empty() and (@old_key == @new_key or not was.has(@new_key)) {
      is_rule_renamed(now.get(@new_key), was.get(@old_key), @new_name)
    }
}

spec fn Job.is_done_to(self, now: Product, was: Product) -> Bool {
  keeps_the_rest(now, was, @old_key, @new_key)
    and if @is_join {
      @old_key == @new_key or loses_neither(now, was, @old_key, @new_key, @spellings)
    } else {
      if @spellings.is_empty() and (@old_key == @new_key or not was.values.has(@new_key)) {
        is_value_renamed(now, was, @old_key, @new_key, @new_name)
      }
    }
}

spec fn agree_elsewhere<T>(now: Map<Key, T>, was: Map<Key, T>, old_key: Key, new_key: Key) -> Bool {
  every key: Key {
    key == old_key or key == new_key or identical(now.get(key), was.get(key))
  }
}

// A category that had either name has just the new one, which is required if either was.
spec fn are_rules_joined(now: Fields, was: Fields, old_key: Key, new_key: Key) -> Bool {
  agree_elsewhere(now, was, old_key, new_key)
    and (old_key == new_key or not now.has(old_key))
    and now.has(new_key) == (was.has(old_key) or was.has(new_key))
    and (now.get(new_key)?.is_required == true)
      == (was.get(old_key)?.is_required == true or was.get(new_key)?.is_required == true)
}

pub spec fn is_rule_renamed(now: Field?, was: Field?, name: Text) -> Bool {
  if was is some(rule) { now == Field { ..rule, name } } else { now is none }
}

spec fn keeps_the_rest(now: Product, was: Product, old_key: Key, new_key: Key) -> Bool {
  now.name == was.name
    and now.category == was.category
    and agree_elsewhere(now.values, was.values, old_key, new_key)
}

spec fn is_value_renamed(
  now: Product,
  was: Product,
  old_key: Key,
  new_key: Key,
  label: Text,
) -> Bool {
  (old_key == new_key or not now.values.has(old_key))
    and if was.values.get(old_key) is some(value) {
      now.values.get(new_key) == Value { ..value, label }
    } else {
      not now.values.has(new_key)
    }
}

spec fn loses_neither(
  now: Product,
  was: Product,
  old_key: Key,
  new_key: Key,
  spellings: Synonyms,
) -> Bool {
  (if was.values.get(old_key) is some(value) { still_has(now, value, old_key, new_key, spellings) })
    and if was.values.get(new_key) is some(value) {
      still_has(now, value, old_key, new_key, spellings)
    }
}

// It's under the old name as it was, or the new name's value says the same as its match.
spec fn still_has(
  now: Product,
  value: Value,
  old_key: Key,
  new_key: Key,
  spellings: Synonyms,
) -> Bool {
  now.values.get(old_key)?.text == value.text
    or (now.values.get(new_key) is some(kept)
      and synonyms.current(spellings, value.text) returns _
      and says(kept.text, synonyms.current(spellings, value.text)))
}

// It's that value or an equal, which may have been given a unit if it was a bare number.
spec fn says(kept: Text, text: Text) -> Bool {
  any between: Text {
    (are_alike(between, text) and is_given_unit(kept, between))
      or (is_given_unit(between, text) and are_alike(kept, between))
  }
}

spec fn is_given_unit(full: Text, text: Text) -> Bool { full == text or is_measured(full, text) }

spec fn are_alike(one: Text, other: Text) -> Bool {
  one == other
    or (is_same(one, other) returns _ and is_same(one, other))
    or (is_same(other, one) returns _ and is_same(other, one))
}
