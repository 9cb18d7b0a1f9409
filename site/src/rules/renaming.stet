// Renames a field throughout the catalog. If the new name is in use, that joins the two.
import unicode
import ./catalog { Catalog, Schema }
import ./field { Field, Fields, Key, key_of, known_key }
import ./field_form
import ./number_guard
import ./product { Product, Sku }
import ./refusal { Refusal }
import ./synonyms { Synonyms }
import ./value { Value, is_measured, is_same }

part lemmas/renaming

// `old_name_wins` decides for each product that has different values under the two names.
pub data Renaming { from: Text, to: Text, old_name_wins: Bool = false }

// A field that has gone still counts, for as long as its old words are remembered.
pub fn Renaming.is_join_in(self, shop: Catalog) -> Bool {
  key = key_of(@to)
  key != key_of(@from) and (shop.has_label(key) or shop.vocabulary.subjects().has(key))
}

// The keys are the same if only the name's case changes. `spellings` has both fields' matches in a
// join, and is otherwise empty.
data Job {
  old_key: Key,
  new_key: Key,
  old_name: Text,
  new_name: Text,
  is_join: Bool,
  old_name_wins: Bool,
  spellings: Synonyms,
}

pub fn carry_out(edit shop: Catalog, wanted: Renaming) {
  claim if succeeds { is_renaming_of(shop, old shop, wanted) }

  (old_key, new_key, new_name) = (key_of(wanted.from), key_of(wanted.to), unicode.trim(wanted.to))
  if not shop.has_label(old_key) { fail Refusal.gone }
  if field_form.name_problem(new_name) is some(problem) { fail Refusal.unfit_field_name(problem) }
  words = shop.vocabulary.renamed(wanted.from, new_name)
  (is_join, old_schema) = (wanted.is_join_in(shop), shop.schema())
  spellings = if is_join { words.old_values_of(new_key) } else { Synonyms() }
  if is_join
      and number_guard.refusal_of_join(shop, old_schema, wanted, spellings) is some(refusal) {
    fail refusal
  }

  job = Job {
    old_key,
    new_key,
    old_name: wanted.from,
    new_name,
    is_join,
    old_name_wins: wanted.old_name_wins,
    spellings,
  }

  shop.vocabulary = words
  job.rename_rules(edit shop)
  job.rename_values(edit shop, old_schema)
}

// Of a category's own rules for the two names, the one whose kind it keeps.
pub fn leading_rule(own: Fields, old_key: Key, new_key: Key) -> read Field? {
  own.get(if own.has(new_key) { new_key } else { old_key })
}

fn Job.rename_rules(self, edit shop: Catalog) {
  claim identical(shop.products, old shop.products)
    and identical(shop.vocabulary, old shop.vocabulary)
  claim shop.tree.has_shape_of(old shop.tree)
  claim every id, was in (old shop).tree.categories {
    @is_done_in(shop.tree.categories[id].fields, was.fields)
  }

  tree = copy shop.tree
  for id, category in tree.categories {
    invariant identical(shop.products, old shop.products) and shop.tree.has_shape_of(tree)
    invariant every done, was in tree.categories {
      _rest.has(done) or @is_done_in(shop.tree.categories[done].fields, was.fields)
    }

    shop.set_fields(id, @fields(category.fields))
  }
}

fn Job.rename_values(self, edit shop: Catalog, old_schema: Schema) {
  claim identical(shop.tree, old shop.tree) and identical(shop.vocabulary, old shop.vocabulary)
  claim succeeds and every sku: Sku { shop.products.has(sku) == (old shop).products.has(sku) }
  claim every sku, was in (old shop).products { @is_done_to(shop.products[sku], was) }

  (products, schema, rules) = (copy shop.products, shop.schema(), shop.tree.rules_for(@new_key))
  for sku, listed in products {
    shop.put(sku, @product(listed, old_schema[listed.category], schema[listed.category], rules))
  }
}

fn Job.fields(self, own: Fields) -> Fields {
  claim @is_done_in(result, own)

  first = leading_rule(own, @old_key, @new_key) else return own
  has_both = @new_key != @old_key and own.has(@new_key) and own.has(@old_key)
  rule = if has_both { first.joined_by(own[@old_key]) } else { first }
  @rekeyed(own, Field { ..rule.respelled(@spellings), name: @new_name })
}

// `applied` has the fields that the product has now, and `rules` is every rule of the new name's.
fn Job.product(self, listed: Product, had: Fields, applied: Fields, rules: [Field]) -> Product {
  claim @is_done_to(result, listed)

  resident = if @is_join { @candidate(listed, @new_key, had, applied) } else { none }
  arriving = @candidate(listed, @old_key, had, applied)
  (kept, loser): (Value, Value?) = match (resident, arriving) {
    (some(one), some(other)) => if as_one(one, other, rules) is some(both) {
      (both, none)
    } else if @old_name_wins {
      (other.measured(), listed.values[@new_key])
    } else {
      (one.measured(), listed.values[@old_key])
    }
    (some(only), none) | (none, some(only)) => (only.measured(), none)
    (none, none) => return listed
  }

  var values = @rekeyed(listed.values, kept)
  if loser is some(outvoted) { values[@old_key] = Value { ..outvoted, label: @old_name } }

  Product { ..listed, values }
}

// One of a product's values, under the new name and spelling. If it had no field, it's to get the
// unit of `new_field`.
data Candidate { value: Value, new_field: Field? }

fn Job.candidate(self, listed: Product, key: Key, had: Fields, applied: Fields) -> Candidate? {
  value = Value { ..(try listed.values.get(key)).respelled(@spellings), label: @new_name }
  Candidate {
    value,
    new_field: if @is_join and not had.has(key) { applied.get(@new_key) } else { none },
  }
}

fn Candidate.measured(self) -> Value {
  claim is_given_unit(result.text, @value.text)

  @value.measured_in(@new_field else return @value)
}

// What two values become if they're equal, either as they stand or with their units.
fn as_one(one: Candidate, other: Candidate, rules: [Field]) -> Value? {
  claim if result is some(both) {
    says(both.text, one.value.text) and says(both.text, other.value.text)
  }

  value = better_of(one.value, other.value, rules)
    else return better_of(one.measured(), other.measured(), rules)
  Candidate {
    value,
    new_field: if one.new_field is none { other.new_field } else { one.new_field },
  }.measured()
}

// A list can allow 1.2 m and not 120 cm, so of two equal values, it's whichever would be in use
// wherever the other would. If neither would, both are needed.
fn better_of(one: Value, other: Value, rules: [Field]) -> Value? {
  claim if result is some(kept) {
    are_alike(kept.text, one.text) and are_alike(kept.text, other.text)
  }

  if not is_same(one.text, other.text) { return none }

  // A bare number has been in use if either of the two has.
  unused = if other.unused is none { none } else { one.unused }
  if covers(one, other, rules) { return Value { ..one, unused } }
  if covers(other, one, rules) { Value { ..other, unused } } else { none }
}

fn covers(one: Value, other: Value, rules: [Field]) -> Bool {
  (one.text, one.bare) == (other.text, other.bare)
    or rules.all(
      rule => rule.allowed.admits(one.text_for(rule))
        or not rule.allowed.admits(other.text_for(rule))
    )
}

// Puts `entry` under the new key, in the place of the first that had either key.
fn Job.rekeyed<T: Copy + Owned>(self, entries: Map<Key, T>, entry: T) -> Map<Key, T> {
  claim identical(result.get(@new_key), some(entry))
    and (@old_key == @new_key or not result.has(@old_key))
  claim agree_elsewhere(result, entries, @old_key, @new_key)

  var renamed = Map<Key, T>()
  for key, other in entries {
    invariant every any_key: Key {
      any_key == @old_key
        or any_key == @new_key
        or if _rest.has(any_key) {
          not renamed.has(any_key)
        } else {
          identical(renamed.get(any_key), entries.get(any_key))
        }
    }

    renamed[if key == @old_key { @new_key } else { key }] = other
  }

  renamed[@new_key] = entry
  renamed
}
