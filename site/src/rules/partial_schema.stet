// The fields of just some categories, each worked out once.
//
// Use `Catalog.schema`, which has them all, unless that's too slow. This is for:
// - Previews and `Catalog.note_uses`. A move's dialog tries every destination, on a catalog that's
//   cut down to the products that move, so nearly all of its categories are empty.
// - A paste, which adds categories as it goes, and would need a new schema after each.
import ./catalog { Catalog }
import ./field { Fields }
import ./taxonomy { CategoryId, Taxonomy }

pub type PartialSchema { known: Map<CategoryId, Fields> }

pub fn PartialSchema.new() -> PartialSchema { PartialSchema { known: Map() } }

// It includes each category that has products.
pub fn PartialSchema.stocked(shop: Catalog) -> PartialSchema {
  claim result.covers(shop)

  var schema = PartialSchema()
  for _, listed in shop.products {
    invariant schema.is_true_of(shop.tree)

    schema.include(shop.tree, listed.category)
  }

  schema
}

// It only works out a category's fields the first time.
pub fn PartialSchema.include(edit self, tree: Taxonomy, id: CategoryId) {
  if not @known.has(id) { @known[id] = tree.fields(id) }
}

// The category has to have been included.
pub fn PartialSchema.fields(self, id: CategoryId) -> read Fields { @known[id] }

pub spec fn PartialSchema.is_true_of(self, tree: Taxonomy) -> Bool {
  every id, fields in @known {
    tree.has(id) and tree.fields(id) returns _ and identical(fields, tree.fields(id))
  }
}

// It has the right fields for each of the catalog's products.
pub spec fn PartialSchema.covers(self, shop: Catalog) -> Bool {
  every _, listed in shop.products {
    shop.tree.fields(listed.category) returns _
      and @known.has(listed.category)
      and identical(@known[listed.category], shop.tree.fields(listed.category))
  }
}
