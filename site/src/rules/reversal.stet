// The proof that reversing a move brings every value back. The page doesn't call any of this.
import ./catalog { Catalog }
import ./change { changed }
import ./product { Sku }
import ./taxonomy { CategoryId, Taxonomy }

// Moves a category and then moves it back. Every product is as it was, and so are the fields that
// apply to it, which are all that decide whether a value is in use or set aside.
pub fn there_and_back(
  before: Catalog,
  id: CategoryId,
  away: CategoryId,
  home: CategoryId,
) -> Catalog {
  require before.tree.parent(id) == home
  claim if not before.tree.has_namesake_under(id, home) {
    succeeds == before.tree.allows_move(id, away)
  }

  claim if succeeds { identical(result.products, before.products) }
  claim if succeeds {
    every other, _ in before.tree.categories { result.tree.keeps_fields_of(before.tree, other) }
  }

  moved = changed(before, :move(id, away))
  proof way_back_is_open(moved.tree, before.tree, id, away, home)
  after = changed(moved, :move(id, home))
  prove after.tree.is_move_of(before.tree, id, home)
  prove every other, _ in before.tree.categories {
    after.tree.keeps_fields_of(before.tree, other)
  } by {
    same_shape_same_fields(after.tree, before.tree, other)
  }

  after
}

// The same for some of a category's products, moved alone.
pub fn products_there_and_back(
  before: Catalog,
  skus: List<Sku>,
  away: CategoryId,
  home: CategoryId,
) -> Catalog {
  proved require before.tree.has(home) and before.tree.has(away)
  proved require every sku in skus { before.products.get(sku)?.category == home }
  claim succeeds and identical(result.tree, before.tree)
  claim succeeds and every sku: Sku {
    identical(result.products.get(sku), before.products.get(sku))
  }

  changed(changed(before, :move_products(skus, away)), :move_products(skus, home))
}

proof fn way_back_is_open(
  moved: Taxonomy,
  before: Taxonomy,
  id: CategoryId,
  away: CategoryId,
  home: CategoryId,
) {
  require before.parent(id) == home
    and before.allows_move(id, away)
    and moved.is_move_of(before, id, away)
  claim before.has_namesake_under(id, home) or moved.allows_move(id, home)

  stays_outside(moved, before, id, away, home)
  prove moved.name(id) == before.name(id)
    and moved.name(taxonomy.root) == before.name(taxonomy.root)
  prove moved.has_fit_name(id)
  prove every other, now in moved.categories {
    before.categories.get(other) is some(was)
      and was.name == now.name
      and (other == id or was.parent == now.parent)
  }
}

// What was above a category isn't inside it after it has moved.
proof fn stays_outside(
  moved: Taxonomy,
  before: Taxonomy,
  id: CategoryId,
  away: CategoryId,
  above: CategoryId,
) {
  require before.has(id) and before.has(above) and moved.is_move_of(before, id, away)
  require before.categories[above].depth < before.categories[id].depth
  decreases before.categories[above].depth
  claim not moved.is_within(above, id)

  if before.parent(above) is some(higher) { stays_outside(moved, before, id, away, higher) }
}

proof fn same_shape_same_fields(a: Taxonomy, b: Taxonomy, id: CategoryId) {
  require b.has(id)
  require every other, category in b.categories {
    a.has(other)
      and a.categories[other].parent == category.parent
      and identical(a.categories[other].fields, category.fields)
  }

  decreases b.categories[id].depth
  claim a.keeps_fields_of(b, id)

  if b.categories[id].parent is some(parent) { same_shape_same_fields(a, b, parent) }
}
