// Adds a product's value to the list that lacks it, so that the product can use it.
import ./catalog { Catalog }
import ./field { Allowed, Field, Fields, Key, has_same_key }
import ./product { Sku }
import ./refusal { Refusal }
import ./taxonomy { CategoryId, Taxonomy }

part lemmas/allowing

// The product's value as it spells it, if its field is a list that doesn't have it.
pub fn unlisted_value(shop: Catalog, sku: Sku, key: Key) -> Text? {
  listed = try shop.products.get(sku)
  fields = shop.tree.fields(listed.category)
  if listed.uses(key, fields) or (try fields.get(key)).allowed is not :choices(_) { return none }
  (try listed.values.get(key)).text
}

// The categories whose lists would get the value, from the top down. A child can't widen its
// parent, so the lists above the one that applies in `id` need it too.
pub fn lists_lacking(tree: Taxonomy, id: CategoryId, key: Key, value: Text) -> List<CategoryId> {
  require tree.has(id)
  decreases tree.categories[id].depth
  claim are_lacking(result, tree, id, key, value)

  var found = List<CategoryId>()
  if tree.parent(id) is some(parent) { found = lists_lacking(tree, parent, key, value) }
  if lacks(tree, id, key, value) { found.push(id) }
  found
}

// A list that's wholly held back refuses nothing. If it got the value, that would be its only one
// in common with its parent's, and so all that it allowed.
fn lacks(tree: Taxonomy, id: CategoryId, key: Key, value: Text) -> Bool {
  claim if tree.categories.get(id)?.fields.get(key) is some(own) {
    result
      == (not is_listed_in(own.allowed, value)
        and is_in_force(own.allowed, tree.inherited_field(id, key)?.allowed else Allowed.any_text))
  } else {
    not result
  }

  own = tree.categories[id].fields.get(key) else return false
  if own.allowed is not :choices(_) or own.allowed.admits(value) { return false }
  inherited = tree.inherited_field(id, key) else return true
  inherited.allowed.narrowed_by(own.allowed) is not none
}

pub fn carry_out(edit shop: Catalog, sku: Sku, key: Key) {
  claim if succeeds { is_allowing_of(shop, old shop, sku, key) }
  claim if succeeds { is_in_use(shop, sku, key) }

  value = unlisted_value(shop, sku, key) else fail Refusal.gone
  shop.vocabulary.check_value(key, value)
  category = shop.products[sku].category
  lacking = lists_lacking(shop.tree, category, key, value)
  extend_lists(edit shop, lacking, key, value)
  proof value_comes_down(shop.tree, old shop.tree, lacking, category, key, value)
}

// No product differs, and no other field. A list at or above the product's category may have gained
// its value, at the end, if it didn't have it.
pub spec fn is_allowing_of(after: Catalog, before: Catalog, sku: Sku, key: Key) -> Bool {
  identical(after.products, before.products)
    and identical(after.vocabulary, before.vocabulary)
    and after.tree.has_shape_of(before.tree)
    and before.products.get(sku) is some(listed)
    and listed.values.get(key) is some(value)
    and every id, was in before.tree.categories {
      identical(after.tree.categories[id].fields, was.fields)
        or (before.tree.is_within(listed.category, id)
          and is_extended(after.tree.categories[id].fields, was.fields, key, value.text)
          and was.fields.get(key) is some(rule)
          and not is_listed_in(rule.allowed, value.text))
    }
}

// The product uses its value, and so does each other in its category that has it in any case.
pub spec fn is_in_use(shop: Catalog, sku: Sku, key: Key) -> Bool {
  shop.products.get(sku) is some(listed)
    and listed.values.get(key) is some(value)
    and if shop.tree.fields(listed.category) returns fields {
      fields.get(key) is some(applied)
        and is_listed_in(applied.allowed, value.text)
        and every _, other in shop.products {
          if other.category == listed.category
              and other.values.get(key) is some(its)
              and has_same_key(its.text, value.text)
              and other.uses(key, fields) returns is_used {
            is_used
          }
        }
    }
}

fn extend_lists(edit shop: Catalog, ids: [CategoryId], key: Key, value: Text) {
  claim identical(shop.products, old shop.products)
    and identical(shop.vocabulary, old shop.vocabulary)
  claim has_lists_extended(shop.tree, old shop.tree, ids, key, value)

  tree = copy shop.tree
  for id, category in tree.categories {
    invariant identical(shop.products, old shop.products) and shop.tree.has_shape_of(tree)
    invariant every other, was in tree.categories {
      if ids.has(other) and not _rest.has(other) {
        is_extended(shop.tree.categories[other].fields, was.fields, key, value)
      } else {
        identical(shop.tree.categories[other].fields, was.fields)
      }
    }

    if ids.has(id) { shop.set_fields(id, extended(category.fields, key, value)) }
  }
}

fn extended(take own: Fields, key: Key, value: Text) -> Fields {
  claim is_extended(result, own, key, value)

  var longer = own
  if edit longer[key].allowed is :choices(choices) {
    choices.push(value)
  } else {
    panic("only a list can lack a value")
  }

  longer
}
