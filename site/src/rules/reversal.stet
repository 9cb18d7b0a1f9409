// The proof that reversing a move brings every value back. The page doesn't call any of this.
import ./catalog { Catalog }
import ./change { Change, carried_out, changed }
import ./field { Fields, Key, has_same_key, known_key }
import ./paste
import ./product { Product, Sku }
import ./taxonomy { CategoryId, Taxonomy }

part lemmas/reversal

// Moves a category and then moves it back. Every product is as it was, and so are the fields that
// apply to it, which are all that decide whether a value is in use or set aside.
pub fn there_and_back(
  before: Catalog,
  id: CategoryId,
  away: CategoryId,
  home: CategoryId,
) -> Catalog {
  require before.tree.parent(id) == home
  claim if not before.tree.has_namesake_under(id, home) {
    succeeds == before.tree.allows_move(id, away)
  }

  claim if succeeds { result.has_products_of(before) }
  claim if succeeds {
    every other, _ in before.tree.categories { result.tree.keeps_fields_of(before.tree, other) }
  }

  moved = changed(before, :move(id, away))
  proof way_back_is_open(moved.tree, before.tree, id, away, home)
  after = changed(moved, :move(id, home))
  prove after.tree.is_move_of(before.tree, id, home)
  prove every other, _ in before.tree.categories {
    after.tree.keeps_fields_of(before.tree, other)
  } by {
    same_shape_same_fields(after.tree, before.tree, other)
  }

  after
}

// The same for some of a category's products, moved alone.
pub fn products_there_and_back(
  before: Catalog,
  skus: List<Sku>,
  away: CategoryId,
  home: CategoryId,
) -> Catalog {
  proved require before.tree.has(home) and before.tree.has(away)
  proved require every sku in skus { before.products.get(sku)?.category == home }
  claim succeeds and identical(result.tree, before.tree)
  claim succeeds and every sku: Sku { result.products.has(sku) == before.products.has(sku) }
  claim succeeds and every sku, was in before.products { result.products[sku].is_still(was) }

  with_products_moved(with_products_moved(before, skus, away), skus, home)
}

fn with_products_moved(before: Catalog, skus: List<Sku>, to: CategoryId) -> Catalog {
  proved require before.tree.has(to)
  claim succeeds and identical(result.tree, before.tree)
  claim succeeds and every sku: Sku { result.products.has(sku) == before.products.has(sku) }
  claim succeeds and every sku, was in before.products {
    result.products[sku].is_still(Product {
      ..was,
      category: if skus.has(sku) { to } else { was.category },
    })
  }

  changed(before, :move_products(skus, to))
}

// Makes any run of changes, such as a move, some other work, and the move back. Unless one of them
// overwrites or deletes a value, it's still there. If its product ends up under the rules that
// it began under, a value that was in use is in use again, and is shown just as it was.
pub fn after_work(before: Catalog, work: [Change], sku: Sku, key: Key) -> Catalog {
  proved require before.products.has(sku) and before.has_uses_noted()
  proved require every step in work { not may_overwrite(step, sku, key) }
  claim if succeeds { keeps_value(result, before, sku, key) }
  claim if succeeds { returns_if_home(result, before, sku, key) }

  var shop = before
  for step in work {
    // No step loses the value, so it's still there at the end.
    invariant keeps_value(shop, before, sku, key)

    shop = after_step(shop, step, sku, key)
  }

  proof kept_values_return(shop, before, sku, key)
  shop
}

fn after_step(before: Catalog, step: Change, sku: Sku, key: Key) -> Catalog {
  proved require before.products.has(sku) and not may_overwrite(step, sku, key)
  claim if succeeds { keeps_value(result, before, sku, key) }

  after = changed(before, step)
  proof {
    if carried_out(before, step) returns made { noting_keeps_value(after, made, before, sku, key) }
  }

  after
}

// A pasted row with no SKU goes by a name, which any product may have been given by then.
pub spec fn may_overwrite(step: Change, sku: Sku, key: Key) -> Bool {
  match step {
    :enter(skus, label, _) => skus.has(sku) and known_key(label) == key
    :edit_product(edited, _, edits) => edited == sku
      and any value in edits { known_key(value.label) == key }
    :paste(rows, _) => any row in rows {
      (row.sku.is_empty() or has_same_key(row.sku, sku)) and paste.has_cell_for(row, key)
    }
    :rename_field(wanted) => known_key(wanted.from) == key or known_key(wanted.to) == key
    :match_value(wanted) => known_key(wanted.label) == key
    :remove_products(skus) => skus.has(sku)
    :replace(_) => true
    else => false
  }
}

pub spec fn keeps_value(after: Catalog, before: Catalog, sku: Sku, key: Key) -> Bool {
  before.products.get(sku) is some(was)
    and after.products.get(sku) is some(now)
    and now.keeps_value_of(was, key)
}

pub spec fn returns_if_home(after: Catalog, before: Catalog, sku: Sku, key: Key) -> Bool {
  if before.products.get(sku) is some(was)
      and after.products.get(sku) is some(now)
      and now.category == was.category
      and has_same_rules(after.tree, before.tree, was.category, key)
      and before.tree.fields(was.category) returns old_fields
      and after.tree.fields(now.category) returns new_fields
      and was.shown(key, old_fields) returns some(text)
      and now.shown(key, new_fields) returns shown {
    shown == text
  }
}

// The category has the same ancestors as before, and it and they have the same rules for this
// field.
pub spec fn has_same_rules(after: Taxonomy, before: Taxonomy, id: CategoryId, key: Key) -> Bool {
  require before.has(id)
  decreases before.categories[id].depth

  was = before.categories[id]
  after.categories.get(id) is some(now)
    and now.parent == was.parent
    and identical(now.fields.get(key), was.fields.get(key))
    and if was.parent is some(parent) { has_same_rules(after, before, parent, key) }
}
