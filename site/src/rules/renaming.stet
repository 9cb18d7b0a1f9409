// Renames a field throughout the catalog. If the new name is in use, that joins the two.
import unicode
import ./catalog { Catalog, Schema }
import ./field { Field, Fields, Key, key_of }
import ./field_form
import ./product { Product, Value }
import ./refusal { Refusal }
import ./synonyms { Synonyms }

// `old_name_wins` decides for each product that has different values under the two names.
pub data Renaming { from: Text, to: Text, old_name_wins: Bool = false }

// A field that has gone still counts, for as long as its old words are remembered.
pub fn Renaming.is_join_in(self, shop: Catalog) -> Bool {
  key = key_of(@to)
  key != key_of(@from) and (shop.has_label(key) or shop.vocabulary.subjects().has(key))
}

// The keys are the same if only the name's case changes. `spellings` has both fields' matches in a
// join, and is otherwise empty.
data Job {
  old_key: Key,
  new_key: Key,
  old_name: Text,
  new_name: Text,
  old_name_wins: Bool,
  spellings: Synonyms,
}

pub fn rename(edit shop: Catalog, wanted: Renaming) {
  (old_key, new_key, new_name) = (key_of(wanted.from), key_of(wanted.to), unicode.trim(wanted.to))
  if not shop.has_label(old_key) { fail Refusal.gone }
  if field_form.name_problem(new_name) is some(problem) { fail Refusal.unfit_field_name(problem) }
  is_join = wanted.is_join_in(shop)
  shop.vocabulary.rename(wanted.from, new_name)
  job = Job {
    old_key,
    new_key,
    old_name: wanted.from,
    new_name,
    old_name_wins: wanted.old_name_wins,
    spellings: if is_join { shop.vocabulary.old_values_of(new_key) } else { Map() },
  }

  old_schema = shop.schema()
  job.rename_rules(edit shop)
  job.rename_values(edit shop, old_schema)
}

fn Job.rename_rules(self, edit shop: Catalog) {
  for id in shop.tree.categories.keys() {
    shop.set_fields(id, @fields(shop.tree.categories[id].fields))
  }
}

fn Job.rename_values(self, edit shop: Catalog, old_schema: Schema) {
  (schema, rules) = (shop.schema(), shop.tree.rules_for(@new_key))
  for sku in shop.products.keys() {
    listed = shop.products[sku]
    shop.put(sku, @product(listed, old_schema[listed.category], schema[listed.category], rules))
  }
}

fn Job.fields(self, own: Fields) -> Fields {
  var rule = own.get(@new_key) else own.get(@old_key) else return own
  if @new_key != @old_key and own.has(@new_key) and own.get(@old_key) is some(arriving) {
    rule = rule.joined_by(arriving)
  }

  @rekeyed(own, Field { ..rule.respelled(@spellings), name: @new_name })
}

// `applied` has the fields that the product has now, and `rules` is every rule of the new name's.
fn Job.product(self, listed: Product, had: Fields, applied: Fields, rules: [Field]) -> Product {
  (kept, loser): (Value, Value?) = match (@value(listed, @new_key), @value(listed, @old_key)) {
    (some(resident), some(arriving)) if @new_key != @old_key => {
      one = @measured(resident, @new_key, had, applied)
      other = @measured(arriving, @old_key, had, applied)
      if as_one(resident, arriving, rules) is some(both) {
        (@measured(@measured(both, @new_key, had, applied), @old_key, had, applied), none)
      } else if as_one(one, other, rules) is some(both) {
        (both, none)
      } else if @old_name_wins {
        (other, listed.values[@new_key])
      } else {
        (one, listed.values[@old_key])
      }
    }
    (some(only), _) => (@measured(only, @new_key, had, applied), none)
    (none, some(only)) => (@measured(only, @old_key, had, applied), none)
    (none, none) => return listed
  }

  var values = @rekeyed(listed.values, kept)
  if loser is some(outvoted) { values[@old_key] = Value { ..outvoted, label: @old_name } }
  Product { ..listed, values }
}

// One of a product's values, under the new name and spelling.
fn Job.value(self, listed: Product, key: Key) -> Value? {
  Value { ..(try listed.values.get(key)).respelled(@spellings), label: @new_name }
}

// A bare number that had no field under `key` gets the unit of the one that it has now.
fn Job.measured(self, value: Value, key: Key, had: Fields, applied: Fields) -> Value {
  if not had.has(key) and applied.get(@new_key) is some(rule) { return value.measured_in(rule) }
  value
}

// What two equal values become. A list can allow 1.2 m and not 120 cm, so it's whichever would be
// in use wherever the other would. If neither would, both are needed.
fn as_one(one: Value, other: Value, rules: [Field]) -> Value? {
  if not product.is_same(one.text, other.text) { return none }
  if covers(one, other, rules) { return with_history_of(one, other) }
  if covers(other, one, rules) { with_history_of(other, one) } else { none }
}

fn covers(one: Value, other: Value, rules: [Field]) -> Bool {
  rules.all(
    rule => rule.allowed.admits(one.text_for(rule)) or not rule.allowed.admits(other.text_for(rule))
  )
}

// A bare number has been in use if either of the two has.
fn with_history_of(kept: Value, dropped: Value) -> Value {
  Value { ..kept, unused: if dropped.unused is none { none } else { kept.unused } }
}

// Puts `entry` under the new key, in the place of the first that had either key.
fn Job.rekeyed<T: Copy + Owned>(self, entries: Map<Key, T>, entry: T) -> Map<Key, T> {
  var renamed = Map<Key, T>()
  for key, other in entries {
    renamed[if key == @old_key { @new_key } else { key }] = other
  }

  renamed[@new_key] = entry
  renamed
}
