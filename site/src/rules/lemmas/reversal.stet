part of reversal

proof fn kept_values_return(after: Catalog, before: Catalog, sku: Sku, key: Key) {
  require keeps_value(after, before, sku, key) and before.has_uses_noted()
  claim returns_if_home(after, before, sku, key)

  same_rules_same_field(after.tree, before.tree, before.products[sku].category, key)
}

proof fn noting_keeps_value(after: Catalog, made: Catalog, before: Catalog, sku: Sku, key: Key) {
  require after.has_products_of(made) and keeps_value(made, before, sku, key)
  claim keeps_value(after, before, sku, key)

  prove after.products[sku].is_still(made.products[sku])
}

proof fn same_rules_same_field(after: Taxonomy, before: Taxonomy, id: CategoryId, key: Key) {
  require before.has(id)
  decreases before.categories[id].depth
  claim if has_same_rules(after, before, id, key)
      and after.has(id)
      and before.fields(id) returns was
      and after.fields(id) returns now {
    identical(now.get(key), was.get(key))
  }

  if before.parent(id) is some(parent) { same_rules_same_field(after, before, parent, key) }
}

proof fn way_back_is_open(
  moved: Taxonomy,
  before: Taxonomy,
  id: CategoryId,
  away: CategoryId,
  home: CategoryId,
) {
  require before.parent(id) == home
    and before.allows_move(id, away)
    and moved.is_move_of(before, id, away)
  claim before.has_namesake_under(id, home) or moved.allows_move(id, home)

  stays_outside(moved, before, id, away, home)
  prove moved.name(id) == before.name(id)
    and moved.name(taxonomy.root) == before.name(taxonomy.root)
  prove moved.has_fit_name(id)
  prove every other, now in moved.categories {
    before.categories.get(other) is some(was)
      and was.name == now.name
      and (other == id or was.parent == now.parent)
  }
}

// What was above a category isn't inside it after it has moved.
proof fn stays_outside(
  moved: Taxonomy,
  before: Taxonomy,
  id: CategoryId,
  away: CategoryId,
  above: CategoryId,
) {
  require before.has(id) and before.has(above) and moved.is_move_of(before, id, away)
  require before.categories[above].depth < before.categories[id].depth
  decreases before.categories[above].depth
  claim not moved.is_within(above, id)

  if before.parent(above) is some(higher) { stays_outside(moved, before, id, away, higher) }
}

proof fn same_shape_same_fields(a: Taxonomy, b: Taxonomy, id: CategoryId) {
  require b.has(id)
  require every other, category in b.categories {
    a.has(other)
      and a.categories[other].parent == category.parent
      and identical(a.categories[other].fields, category.fields)
  }

  decreases b.categories[id].depth
  claim a.keeps_fields_of(b, id)

  if b.categories[id].parent is some(parent) { same_shape_same_fields(a, b, parent) }
}
