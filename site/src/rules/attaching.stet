// Attaches a field to a category, or replaces its rule, as the field's editor does.
import ./catalog { Catalog }
import ./field { Field, Key, key_of, known_key }
import ./product { Sku }
import ./taxonomy { CategoryId }
import ./units

// Giving a field its unit also says what the bare numbers under it were measured in. Any other edit
// of the field says nothing about them.
pub fn carry_out(edit shop: Catalog, id: CategoryId, own: Field) {
  claim if succeeds { is_measuring_of(shop, old shop, id, own) }

  sets_unit = shop.tree.would_set_unit(id, key_of(own.name), own.unit())
  shop.attach(id, own)
  if sets_unit { measure_values(edit shop, id, own) }
}

fn measure_values(edit shop: Catalog, id: CategoryId, own: Field) {
  claim identical(shop.tree, old shop.tree) and is_measuring_of(shop, old shop, id, own)

  (key, skus) = (key_of(own.name), shop.skus_within(id))
  for at, sku in skus {
    invariant every later in at..skus.size {
      identical(shop.products.get(skus[later]), (old shop).products.get(skus[later]))
    }

    invariant identical(shop.tree, old shop.tree) and is_measuring_of(shop, old shop, id, own)

    var listed = shop.products[sku]
    value = listed.values.get(key) else continue
    listed.values[key] = value.measured_in(own)
    shop.put(sku, listed)
  }
}

// The products are as they were, except that under `id` a value for that field may have been given
// its unit, and no other. One that was never in use keeps no bare form.
pub spec fn is_measuring_of(after: Catalog, before: Catalog, id: CategoryId, own: Field) -> Bool {
  (every sku: Sku { after.products.has(sku) == before.products.has(sku) })
    and every sku, was in before.products {
      after.products.get(sku) is some(now)
        and now.name == was.name
        and now.category == was.category
        and every key: Key {
          identical(now.values.get(key), was.values.get(key))
            or (known_key(own.name) == key
              and after.tree.is_within(now.category, id)
              and now.keeps_value_of(was, key)
              and was.values.get(key) is some(bare)
              and (bare.unused is none or now.values.get(key)?.bare == bare.bare)
              and units.with_unit(bare.text, own.unit()) returns _
              and now.values.get(key)?.text == units.with_unit(bare.text, own.unit()))
        }
    }
}
