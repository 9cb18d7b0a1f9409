// Brings a sheet's rows into the catalog.
import ./catalog { Catalog }
import ./field { Fields, Key, has_same_key, key_of, known_key }
import ./partial_schema { PartialSchema }
import ./paste/finding { Index }
import ./paste/skipping { Skip }
import ./product { Product, Sku }
import ./sheet { Row }
import ./taxonomy { CategoryId, Taxonomy, root }
import ./units { Quantity }
import ./value { Value, is_same }

part lemmas/paste

// A top-level category is at level 1.
const max_level = 100

pub data Report {
  added: List<Sku> = [],
  updated: List<Sku> = [],
  skipped: List<Text> = [],
  warnings: List<Text> = [],
}

// A row updates the product that has its SKU, or if it has none, its name. A new product with no
// category goes in `home`.
pub fn add_rows(edit shop: Catalog, rows: [Row], home: CategoryId) -> Report {
  claim if succeeds { is_paste_of(shop, old shop, rows) }
  claim adds_nothing_too_deep(shop.tree, old shop.tree)

  var report = Report {}, index = Index(shop, rows), shelves = Shelves { known: shop.tree }
  var first_rows = Map<Sku, Int>()
  for at, row in rows {
    invariant index.covers(old shop)
    invariant is_paste_of(shop, old shop, rows)
    invariant adds_nothing_too_deep(shop.tree, old shop.tree)

    spec so_far = shop
    found = index.find(row)
    category = {
      skipping.check(row, found, first_rows)
      current = if found is :one(known) { shop.products[known].category } else { home }
      shelves.category_for(edit shop, row.path, current)
    } catch Skip(skip) {
      report.skipped.push(skip.message(row))
      continue
    }

    sku = if found is :one(known) { known } else { index.enroll(row) }
    first_rows[sku] = row.number
    if shop.products.has(sku) { report.updated.push(sku) } else { report.added.push(sku) }
    report.warnings.append(shelves.stock(edit shop, sku, row, category))
    proof one_more_row(shop, so_far, old shop, rows, at, sku, category)
  }

  report
}

// Every category and product is still there. A product's name, category or value only differs if a
// row that's about it has a cell for that.
pub spec fn is_paste_of(after: Catalog, before: Catalog, rows: [Row]) -> Bool {
  after.tree.extends(before.tree) and every sku, was in before.products {
    after.products.get(sku) is some(now)
      and (now.name == was.name
        or any row in rows { is_about(row, sku, was) and not row.name.is_empty() })
      and (now.category == was.category
        or any row in rows { is_about(row, sku, was) and not row.path.is_empty() })
      and every key: Key {
        identical(now.values.get(key), was.values.get(key))
          or any row in rows { is_about(row, sku, was) and has_cell_for(row, key) }
      }
  }
}

spec fn adds_nothing_too_deep(after: Taxonomy, before: Taxonomy) -> Bool {
  every id, category in after.categories { before.has(id) or category.depth <= 100 }
}

pub spec fn is_about(row: Row, sku: Sku, listed: Product) -> Bool {
  opaque

  if row.sku.is_empty() { has_same_key(row.name, listed.name) } else { has_same_key(row.sku, sku) }
}

pub spec fn has_cell_for(row: Row, key: Key) -> Bool {
  opaque

  any value in row.values { known_key(value.label) == key }
}

// Remembers each path's category and its fields, since many rows share them. `known` is the tree
// from before the paste, so that where a row goes doesn't depend on the rows above it.
type Shelves {
  known: Taxonomy,
  by_path: Map<List<Text>, CategoryId> = Map(),
  schema: PartialSchema = PartialSchema(),
}

// Where a path puts a product that's in `current`.
fn Shelves.category_for(
  edit self,
  edit shop: Catalog,
  path: List<Text>,
  current: CategoryId,
) -> CategoryId {
  claim identical(shop.products, old shop.products) and shop.tree.extends(old shop.tree)
  claim adds_nothing_too_deep(shop.tree, old shop.tree)
  claim if succeeds and path.is_empty() { result == current }

  if path.is_empty() or is_short_for(path, current, @known) { return current }
  @by_path.get_or_insert_by(path, () => category_at(edit shop, path, @known))
}

// Returns the row's warnings.
fn Shelves.stock(
  edit self,
  edit shop: Catalog,
  sku: Sku,
  row: Row,
  category: CategoryId,
) -> List<Text> {
  claim identical(shop.tree, old shop.tree)
  claim if succeeds { is_stocking_of(shop, old shop, sku, row, category) }

  var listed = shop.products.get(sku) else Product { name: row.name, category }
  if not row.name.is_empty() { listed.name = row.name }
  listed.category = category

  @schema.include(shop.tree, category)
  fields = @schema.fields(category)
  var warnings = disagreements(row, fields)
  spec placed = listed
  for value in row.values {
    invariant every key: Key {
      has_cell_for(row, key) or identical(listed.values.get(key), placed.values.get(key))
    }

    if not repeats_amount(listed, value, fields) {
      listed.enter(value.label, value.text, fields)
    } else if unit_warning(listed, value, fields) is some(warning) {
      warnings.push("Row {row.number}: {warning}")
    }
  }

  shop.put(sku, listed)
  warnings
}

// A warning for each cell that lost to a different value.
fn disagreements(row: Row, fields: Fields) -> List<Text> {
  row.outvoted.filter_map(loser => {
    winner = try row.values.first_where(it => key_of(it.label) == key_of(loser.label))
    (won, lost) = (in_field_unit(winner, fields), in_field_unit(loser, fields))
    if is_same(won, lost) { return none }
    "Row {row.number} has different values for {winner.label}, and {won} wins over {lost}."
  })
}

fn in_field_unit(value: Value, fields: Fields) -> Text {
  units.with_unit(value.text, fields.get(key_of(value.label))?.unit() else :plain)
}

// Whether a bare number is one that the product has already. An old sheet's 40 meant 40 cm, and
// mustn't become 40 in because the product has moved since. A list or any text has no units, so
// there 10W and 10 are just two values.
fn repeats_amount(listed: Product, value: Value, fields: Fields) -> Bool {
  key = key_of(value.label)
  if fields.get(key)?.allowed is some(:any_text | :choices(_)) { return false }
  listed.values.get(key) is some(kept) and kept.is_repeated_bare_by(value.text)
}

// If the value that stays isn't in its field's unit, repeating it may have been a correction.
fn unit_warning(listed: Product, cell: Value, fields: Fields) -> Text? {
  key = key_of(cell.label)
  kept = try listed.values.get(key)
  applied = fields.get(key) else {
    stays = "{listed.name}'s {kept.label} stays {kept.text}."
    return "{stays} It has no field here, so {cell.text} is taken to mean that."
  }

  :numbers(range) = applied.allowed else return none
  if Quantity.read(kept.text)?.unit == range.unit { return none }
  example = product.shown_in(units.with_unit(cell.text, range.unit), range.unit)
  stays = "{listed.name}'s {applied.name} stays {kept.text_for(applied)}."
  if range.unit != :plain {
    return "{stays} Giving a unit, as in {example}, replaces it."
  }

  // A number that's in use here is in use bare, and may be just as it was pasted.
  if listed.shown(key, fields) == example { return none }

  is_gap = listed.gaps(fields).has(key)
  place = if is_gap { "on the Gaps tab" } else { "in the product's own dialog" }
  "{stays} Typing {example} {place} replaces it."
}

// Adds whichever of the path's categories are missing, or none if the last would be too deep.
fn category_at(edit shop: Catalog, path: [Text], known: Taxonomy) -> CategoryId {
  claim identical(shop.products, old shop.products) and shop.tree.extends(old shop.tree)
  claim adds_nothing_too_deep(shop.tree, old shop.tree)

  start = start_of(path[0], known)
  var id = start else root
  names = path[if start is none { 0 } else { 1 }..]
  level = shop.tree.categories[id].depth + names.size
  for at, name in names {
    invariant shop.tree.categories.get(id)?.depth == level - names.size + at
    invariant adds_nothing_too_deep(shop.tree, old shop.tree)

    child = shop.tree.child_named(id, name)
    if child is none and level > max_level { fail Skip.too_deep(max_level) }

    id = child else shop.add_category(id, name)
  }

  id
}

// Whether it's the end of that category's path, and can't be taken for a path from the top.
fn is_short_for(path: [Text], id: CategoryId, tree: Taxonomy) -> Bool {
  steps = tree.lineage(id)[1..]
  steps.size > path.size
    and steps[steps.size - path.size..].map(it => key_of(tree.name(it)))
      == path.map(it => key_of(it))
    and tree.child_named(root, path[0]) is none
}

// A path can begin at any category that's the only one of its name. So an old sheet still finds a
// top-level category that has been nested since.
fn start_of(name: Str, tree: Taxonomy) -> CategoryId? {
  [only] =
    tree.categories.keys().filter(id => key_of(tree.name(id)) == key_of(name)) else return none
  only
}

spec fn is_stocking_of(
  after: Catalog,
  before: Catalog,
  sku: Sku,
  row: Row,
  category: CategoryId,
) -> Bool {
  after.tree.extends(before.tree)
    and (every other: Sku {
      other == sku or identical(after.products.get(other), before.products.get(other))
    })
    and if before.products.get(sku) is some(was) {
      after.products.get(sku) is some(now)
        and now.name == (if row.name.is_empty() { was.name } else { row.name })
        and now.category == category
        and every key: Key {
          has_cell_for(row, key) or identical(now.values.get(key), was.values.get(key))
        }
    }
}
