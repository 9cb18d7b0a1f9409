// The proof that reversing a move brings every value back. The page doesn't call any of this.
import ./catalog { Catalog }
import ./taxonomy { CategoryId, Taxonomy }

// Moves a category and then moves it back. Every product is as it was, and so are the fields that
// apply to it, which are all that decide whether a value is in use or set aside.
pub fn there_and_back(
  before: Catalog,
  id: CategoryId,
  away: CategoryId,
  home: CategoryId,
) -> Catalog {
  require before.tree.parent(id) == home
  claim if succeeds { identical(result.products, before.products) }
  claim if succeeds {
    every other, _ in before.tree.categories {
      identical(result.tree.fields(other), before.tree.fields(other))
    }
  }

  var after = before
  after.move_category(id, away)
  after.move_category(id, home)
  prove every other, _ in before.tree.categories {
    identical(after.tree.fields(other), before.tree.fields(other))
  } by {
    same_shape_same_fields(after.tree, before.tree, other)
  }

  after
}

proof fn same_shape_same_fields(a: Taxonomy, b: Taxonomy, id: CategoryId) {
  require b.has(id)
  require every other, category in b.categories {
    a.has(other)
      and a.categories[other].parent == category.parent
      and identical(a.categories[other].fields, category.fields)
  }

  decreases b.categories[id].depth
  claim identical(a.fields(id), b.fields(id))

  if b.categories[id].parent is some(parent) { same_shape_same_fields(a, b, parent) }
}
