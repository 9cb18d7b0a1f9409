// Replaces one of a field's values with another, throughout the catalog.
import unicode
import ./catalog { Catalog }
import ./field { Fields, Key, key_of, known_key }
import ./number_guard
import ./product { Product, Sku }
import ./refusal { Refusal }
import ./synonyms { Synonyms }
import ./taxonomy { Taxonomy }

// In the field called `label`, `from` means `to`.
pub data Match { label: Text, from: Text, to: Text }

pub fn Match.spellings(self) -> Synonyms { synonyms.just(unicode.trim(@from), unicode.trim(@to)) }

pub fn carry_out(edit shop: Catalog, wanted: Match) {
  claim if succeeds { is_matching_of(shop, old shop, wanted) }
  claim if succeeds { not number_guard.forbids(wanted, old shop.tree) }

  (key, from, to) = (key_of(wanted.label), unicode.trim(wanted.from), unicode.trim(wanted.to))
  if not shop.tree.rules_for(key).any(rule => rule.can_match()) { fail Refusal.gone }
  if from.is_empty() or to.is_empty() { fail Refusal.blank_value }
  if number_guard.refusal_of_match(shop, wanted) is some(refusal) { fail refusal }

  shop.vocabulary.match_value(key, from, to)
  spellings = wanted.spellings()
  respell_rules(edit shop, key, spellings)
  respell_values(edit shop, key, spellings)
}

// That field's rules and values have the one value respelled, and nothing else differs.
pub spec fn is_matching_of(after: Catalog, before: Catalog, wanted: Match) -> Bool {
  known_key(wanted.label) is some(key)
    and wanted.spellings() returns _
    and has_rules_respelled(after.tree, before.tree, key, wanted.spellings())
    and has_values_respelled(after, before, key, wanted.spellings())
}

pub spec fn has_rules_respelled(
  after: Taxonomy,
  before: Taxonomy,
  key: Key,
  spellings: Synonyms,
) -> Bool {
  after.has_shape_of(before) and every id, was in before.categories {
    are_rules_respelled(after.categories[id].fields, was.fields, key, spellings)
  }
}

spec fn are_rules_respelled(now: Fields, was: Fields, key: Key, spellings: Synonyms) -> Bool {
  (every other: Key { other == key or identical(now.get(other), was.get(other)) })
    and if was.get(key) is some(rule) {
      rule.respelled(spellings) returns _ and now.get(key) == rule.respelled(spellings)
    } else {
      not now.has(key)
    }
}

pub spec fn has_values_respelled(
  after: Catalog,
  before: Catalog,
  key: Key,
  spellings: Synonyms,
) -> Bool {
  (every sku: Sku { after.products.has(sku) == before.products.has(sku) })
    and every sku, was in before.products { is_respelled(after.products[sku], was, key, spellings) }
}

spec fn is_respelled(now: Product, was: Product, key: Key, spellings: Synonyms) -> Bool {
  now.name == was.name
    and now.category == was.category
    and (every other: Key {
      other == key or identical(now.values.get(other), was.values.get(other))
    })
    and if was.values.get(key) is some(value) {
      value.respelled(spellings) returns _ and now.values.get(key) == value.respelled(spellings)
    } else {
      not now.values.has(key)
    }
}

fn respell_rules(edit shop: Catalog, key: Key, spellings: Synonyms) {
  claim identical(shop.products, old shop.products)
  claim has_rules_respelled(shop.tree, old shop.tree, key, spellings)

  tree = copy shop.tree
  for id, category in tree.categories {
    invariant identical(shop.products, old shop.products) and shop.tree.has_shape_of(tree)
    invariant every done, was in tree.categories {
      _rest.has(done)
        or are_rules_respelled(shop.tree.categories[done].fields, was.fields, key, spellings)
    }

    var own = category.fields
    if own.get(key) is some(rule) { own[key] = rule.respelled(spellings) }
    shop.set_fields(id, own)
  }
}

fn respell_values(edit shop: Catalog, key: Key, spellings: Synonyms) {
  claim identical(shop.tree, old shop.tree)
  claim succeeds and has_values_respelled(shop, old shop, key, spellings)

  products = copy shop.products
  for sku, was in products {
    invariant identical(shop.tree, old shop.tree)
    invariant every other: Sku { shop.products.has(other) == products.has(other) }
    invariant every done, earlier in products {
      _rest.has(done) or is_respelled(shop.products[done], earlier, key, spellings)
    }

    var listed = was
    if listed.values.get(key) is some(value) { listed.values[key] = value.respelled(spellings) }
    shop.put(sku, listed)
  }
}

// Each value that the field's lists or products have, in order of the alphabet.
pub fn known_values(shop: Catalog, key: Key) -> List<Text> {
  listed = shop.tree.rules_for(key).flat_map(rule => rule.choices())
  held = shop.products.filter_map((_, it) => it.values.get(key)?.text)
  field.without_duplicates(listed + held).sorted_by(text => key_of(text))
}
