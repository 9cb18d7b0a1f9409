// Values that are typed in, to fill gaps or to edit one product.
import unicode
import ./catalog { Catalog }
import ./field { Key, key_of, known_key }
import ./product { Sku }
import ./refusal { Refusal }
import ./value { Value }

pub fn fill(edit shop: Catalog, skus: [Sku], label: Text, typed: Text) {
  claim is_filling_of(shop, old shop, skus, label)
  claim if succeeds and not unicode.trim(typed).is_empty() {
    every filled in skus { is_filled(shop, filled, label) }
  }

  for at, sku in skus {
    invariant unicode.trim(typed).is_empty()
      or every filled in skus[..at] { is_filled(shop, filled, label) }

    enter(edit shop, sku, label, typed)
  }
}

// Nothing differs but those products' values for that label.
pub spec fn is_filling_of(after: Catalog, before: Catalog, skus: [Sku], label: Text) -> Bool {
  keeps_places(after, before) and every sku, was in before.products {
    after.products.get(sku) is some(now) and now.name == was.name and every key: Key {
      (skus.has(sku) and known_key(label) == key)
        or identical(now.values.get(key), was.values.get(key))
    }
  }
}

// If a field of that label applies to the product, it has a value in use.
pub spec fn is_filled(shop: Catalog, sku: Sku, label: Text) -> Bool {
  shop.products.get(sku) is some(listed)
    and if shop.tree.fields(listed.category) returns fields
        and known_key(label) is some(key)
        and fields.has(key) {
          listed.uses(key, fields)
        }
}

pub fn edit_product(edit shop: Catalog, sku: Sku, name: Str, edits: [Value]) {
  claim is_edit_of(shop, old shop, sku, edits)

  rename(edit shop, sku, name)
  for value in edits {
    invariant is_edit_of(shop, old shop, sku, edits)

    enter(edit shop, sku, value.label, value.text)
  }
}

// Nothing differs but that product's name, and its values for the labels that were edited.
pub spec fn is_edit_of(after: Catalog, before: Catalog, edited: Sku, edits: [Value]) -> Bool {
  keeps_places(after, before) and every sku, was in before.products {
    after.products.get(sku) is some(now)
      and (sku == edited or identical(now, was))
      and every key: Key {
        identical(now.values.get(key), was.values.get(key))
          or any value in edits { known_key(value.label) == key }
      }
  }
}

// The same tree and the same products, each in the category that it was in.
spec fn keeps_places(after: Catalog, before: Catalog) -> Bool {
  identical(after.tree, before.tree) and every sku: Sku {
    after.products.get(sku)?.category == before.products.get(sku)?.category
  }
}

fn enter(edit shop: Catalog, sku: Sku, label: Text, typed: Str) {
  claim is_filling_of(shop, old shop, [sku], label)
  claim every other: Sku {
    other == sku or identical(shop.products.get(other), (old shop).products.get(other))
  }

  claim if succeeds and not unicode.trim(typed).is_empty() { is_filled(shop, sku, label) }

  var listed = shop.products.get(sku) else fail Refusal.gone
  fields = shop.tree.fields(listed.category)
  listed.enter(label, shop.vocabulary.current_value(key_of(label), typed), fields)
  if not unicode.trim(typed).is_empty() and listed.problem(key_of(label), fields) is some(problem) {
    fail Refusal.not_allowed(listed.name, label, problem)
  }

  shop.put(sku, listed)
}

fn rename(edit shop: Catalog, sku: Sku, name: Str) {
  var listed = shop.products.get(sku) else fail Refusal.gone
  listed.name = unicode.trim(name)
  if listed.name.is_empty() { fail Refusal.blank_name }
  shop.put(sku, listed)
}
