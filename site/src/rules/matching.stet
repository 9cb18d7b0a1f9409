// Replaces one of a field's values with another, throughout the catalog.
import unicode
import ./catalog { Catalog }
import ./field { Key, key_of }
import ./refusal { Refusal }
import ./synonyms { Synonyms }
import ./taxonomy { CategoryId, Taxonomy }

// In the field called `label`, `from` means `to`.
pub data Match { label: Text, from: Text, to: Text }

pub fn carry_out(edit shop: Catalog, wanted: Match) {
  (key, from, to) = (key_of(wanted.label), unicode.trim(wanted.from), unicode.trim(wanted.to))
  if not shop.tree.rules_for(key).any(rule => rule.can_match()) { fail Refusal.gone }
  if from.is_empty() or to.is_empty() { fail Refusal.blank_value }
  shop.vocabulary.match_value(key, from, to)
  respell(edit shop, key, synonyms.just(from, to))
}

fn respell(edit shop: Catalog, key: Key, spellings: Synonyms) {
  for id in shop.tree.categories.keys() {
    var own = shop.tree.categories[id].fields
    rule = own.get(key) else continue
    own[key] = rule.respelled(spellings)
    shop.set_fields(id, own)
  }

  for sku in shop.products.keys() {
    value = shop.products[sku].values.get(key) else continue
    var listed = shop.products[sku]
    listed.values[key] = value.respelled(spellings)
    shop.put(sku, listed)
  }
}

// A field can be a number in some categories, and no match changes those rules. These are the ones
// that allow the old value and not the new.
pub fn Match.refusing_categories(self, tree: Taxonomy) -> List<CategoryId> {
  (key, from, to) = (key_of(@label), unicode.trim(@from), unicode.trim(@to))
  tree.categories.keys().filter(
    id => tree.categories[id].fields.get(key) is some(rule)
      and not rule.can_match()
      and rule.allowed.admits(from)
      and not rule.allowed.admits(to)
  )
}

// Each value that the field's lists or products have, in order of the alphabet.
pub fn known_values(shop: Catalog, key: Key) -> List<Text> {
  listed = shop.tree.rules_for(key).flat_map(rule => rule.choices())
  held = shop.products.filter_map((_, it) => it.values.get(key)?.text)
  field.without_duplicates(listed + held).sorted_by(text => key_of(text))
}
