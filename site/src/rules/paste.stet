// Brings a sheet's rows into the catalog.
import ./catalog { Catalog, Schema }
import ./field { Key, key_of }
import ./product { Product, Sku, Value }
import ./sheet { Row }
import ./taxonomy { CategoryId, Taxonomy, root }
import ./units { Quantity }

pub data Report { added: List<Sku> = [], updated: List<Sku> = [], skipped: List<Text> = [] }

// A row updates the product that has its SKU, or if it has none, its name. A new product with no
// category goes in `home`.
pub fn add_rows(edit shop: Catalog, rows: [Row], home: CategoryId) -> Report {
  var report = Report {}, index = Index(shop, rows), shelves = Shelves { known: shop.tree }
  var first_rows = Map<Sku, Int>()
  for row in rows {
    sku = index.sku_for(row, first_rows) catch Skipped(skipped) {
      report.skipped.push("Row {row.number} {skipped.reason}.")
      continue
    }

    first_rows[sku] = row.number
    if shop.products.has(sku) { report.updated.push(sku) } else { report.added.push(sku) }
    shelves.stock(edit shop, sku, row, home)
  }

  report
}

data Skipped { reason: Text }

// Finds the product that a row is about. `taken` has the SKUs that a new product mustn't be given.
type Index {
  by_sku: Map<Key, Sku> = Map(),
  by_name: Map<Key, List<Sku>> = Map(),
  taken: Set<Key>,
  last_number: Int = 0,
}

fn Index.new(shop: Catalog, rows: [Row]) -> Index {
  var index = Index { taken: Set.of(rows.map(row => key_of(row.sku))) }
  for sku, listed in shop.products { index.add(sku, listed.name) }
  index
}

fn Index.add(edit self, sku: Sku, name: Str) {
  @by_sku[key_of(sku)] = sku
  @by_name.get_or_insert(key_of(name), []).push(sku)
  @taken.add(key_of(sku))
}

fn Index.sku_for(edit self, row: Row, first_rows: Map<Sku, Int>) -> Sku {
  if row.has_stray_cells {
    fail Skipped { reason: "has a cell with no heading above it" }
  }

  if @find(row) is some(known) {
    first = first_rows.get(known) else return known
    fail Skipped { reason: "is the same product as row {first}" }
  }

  if row.name.is_empty() { fail Skipped { reason: "has no name" } }
  sku = if row.sku.is_empty() { @new_sku() } else { row.sku }
  @add(sku, row.name)
  sku
}

fn Index.find(self, row: Row) -> Sku? {
  if not row.sku.is_empty() { return @by_sku.get(key_of(row.sku)) }
  namesakes = try @by_name.get(key_of(row.name))
  if namesakes.size > 1 {
    fail Skipped { reason: "needs a SKU, since several products have its name" }
  }

  namesakes.first()
}

fn Index.new_sku(edit self) -> Sku {
  loop {
    @last_number += 1
    sku = "P-{@last_number.zero_pad(4)}"
    if not @taken.has(key_of(sku)) { return sku }
  }
}

// Remembers each path's category and its fields, since many rows share them. `known` is the tree
// from before the paste, so that where a row goes doesn't depend on the rows above it.
type Shelves {
  known: Taxonomy,
  by_path: Map<List<Text>, CategoryId> = Map(),
  schema: Schema = Map(),
}

fn Shelves.stock(edit self, edit shop: Catalog, sku: Sku, row: Row, home: CategoryId) {
  var listed = shop.products.get(sku) else Product { name: row.name, category: home }
  if not row.name.is_empty() { listed.name = row.name }
  if not row.path.is_empty() {
    listed.category =
      @by_path.get_or_insert_by(row.path, () => category_at(edit shop, row.path, @known))
  }

  fields = @schema.get_or_insert_by(listed.category, () => shop.tree.fields(listed.category))
  for value in row.values {
    if not repeats_amount(listed, value) { listed.enter(value.label, value.text, fields) }
  }

  shop.put(sku, listed)
}

// Whether a bare number is one that the product has already. An old sheet's 40 meant 40 cm, and
// mustn't become 40 in because the product has moved since.
fn repeats_amount(listed: Product, value: Value) -> Bool {
  bare = Quantity.read(value.text) else return false
  kept = listed.values.get(key_of(value.label)) else return false
  bare.unit == :plain
    and Quantity.read(kept.text) is some(known)
    and known.unit != :plain
    and known.amount == bare.amount
}

// Adds whichever of the path's categories are missing.
fn category_at(edit shop: Catalog, path: [Text], known: Taxonomy) -> CategoryId {
  start = start_of(path[0], known)
  var id = start else root
  for name in path[if start is none { 0 } else { 1 }..] {
    id = shop.tree.child_named(id, name) else shop.add_category(id, name)
  }

  id
}

// A path can begin at any category that's the only one of its name. So pasting an old sheet again
// doesn't undo the nesting that has been done since.
fn start_of(name: Str, tree: Taxonomy) -> CategoryId? {
  [only] =
    tree.categories.keys().filter(id => key_of(tree.name(id)) == key_of(name)) else return none
  only
}
