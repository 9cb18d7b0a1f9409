// Adds a product's value to the list that lacks it, so that the product can use it.
import ./catalog { Catalog }
import ./field { Field, Key }
import ./product { Sku }
import ./refusal { Refusal }
import ./taxonomy { CategoryId, Taxonomy }

// The product's value as it spells it, if its field is a list that doesn't have it.
pub fn unlisted_value(shop: Catalog, sku: Sku, key: Key) -> Text? {
  listed = try shop.products.get(sku)
  fields = shop.tree.fields(listed.category)
  if listed.uses(key, fields) or (try fields.get(key)).allowed is not :choices(_) { return none }
  (try listed.values.get(key)).text
}

// The categories whose lists would get the value, from the top down. A child can't widen its
// parent, so the lists above the one that applies in `id` need it too.
pub fn lists_lacking(tree: Taxonomy, id: CategoryId, key: Key, value: Text) -> List<CategoryId> {
  tree.lineage(id).filter(step => lacks(tree, step, key, value))
}

// A list that's wholly held back refuses nothing. If it got the value, that would be its only one
// in common with its parent's, and so all that it allowed.
fn lacks(tree: Taxonomy, id: CategoryId, key: Key, value: Text) -> Bool {
  own = tree.categories[id].fields.get(key) else return false
  if own.allowed is not :choices(_) or own.allowed.admits(value) { return false }
  inherited = tree.inherited_field(id, key) else return true
  inherited.allowed.narrowed_by(own.allowed) is not none
}

pub fn allow(edit shop: Catalog, sku: Sku, key: Key) {
  value = unlisted_value(shop, sku, key) else fail Refusal.gone
  shop.vocabulary.check_value(key, value)
  for id in lists_lacking(shop.tree, shop.products[sku].category, key, value) {
    var own = shop.tree.categories[id].fields
    own[key] = Field { ..own[key], allowed: :choices(own[key].choices() + [value]) }
    shop.set_fields(id, own)
  }
}
