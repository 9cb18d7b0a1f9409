// Brings a sheet's rows into the catalog. Each step that a row takes has its own file in paste/.
import ./catalog { Catalog }
import ./field { Fields, Key, has_same_key, known_key }
import ./partial_schema { PartialSchema }
import ./paste/cells
import ./paste/filing { Paths, adds_nothing_too_deep }
import ./paste/finding { Index }
import ./paste/skipping { Skip }
import ./product { Product, Sku }
import ./sheet { Row }
import ./taxonomy { CategoryId }

part lemmas/paste

pub data Report {
  added: List<Sku> = [],
  updated: List<Sku> = [],
  skipped: List<Text> = [],
  warnings: List<Text> = [],
}

// A row updates the product that has its SKU, or if it has none, its name. A new product with no
// category goes in `home`.
pub fn add_rows(edit shop: Catalog, rows: [Row], home: CategoryId) -> Report {
  claim if succeeds { is_paste_of(shop, old shop, rows) }
  claim adds_nothing_too_deep(shop.tree, old shop.tree)

  var report = Report {}, index = Index(shop, rows), paths = Paths(shop.tree)
  var schema = PartialSchema(), first_rows = Map<Sku, Int>()
  for at, row in rows {
    invariant index.covers(old shop)
    invariant is_paste_of(shop, old shop, rows)
    invariant adds_nothing_too_deep(shop.tree, old shop.tree)

    spec so_far = shop
    found = index.find(row)
    category = {
      skipping.check(row, found, first_rows)
      current = if found is :one(known) { shop.products[known].category } else { home }
      paths.category_for(edit shop, row.path, current)
    } catch Skip(skip) {
      report.skipped.push(skip.message(row))
      continue
    }

    sku = if found is :one(known) { known } else { index.enroll(row) }
    first_rows[sku] = row.number
    if shop.products.has(sku) { report.updated.push(sku) } else { report.added.push(sku) }
    schema.include(shop.tree, category)
    report.warnings.append(stock(edit shop, sku, row, category, schema.fields(category)))
    proof one_more_row(shop, so_far, old shop, rows, at, sku, category)
  }

  report
}

// Adds or updates the row's product, in a category that has these fields. Returns its warnings.
fn stock(
  edit shop: Catalog,
  sku: Sku,
  row: Row,
  category: CategoryId,
  fields: Fields,
) -> List<Text> {
  claim identical(shop.tree, old shop.tree)
  claim if succeeds { is_stocking_of(shop, old shop, sku, row, category) }

  var listed = shop.products.get(sku) else Product { name: row.name, category }
  if not row.name.is_empty() { listed.name = row.name }
  listed.category = category
  warnings = cells.enter(edit listed, row, fields)
  shop.put(sku, listed)
  warnings
}

// Every category and product is still there. A product's name, category or value only differs if a
// row that's about it has a cell for that.
pub spec fn is_paste_of(after: Catalog, before: Catalog, rows: [Row]) -> Bool {
  after.tree.extends(before.tree) and every sku, was in before.products {
    after.products.get(sku) is some(now)
      and (now.name == was.name
        or any row in rows { is_about(row, sku, was) and not row.name.is_empty() })
      and (now.category == was.category
        or any row in rows { is_about(row, sku, was) and not row.path.is_empty() })
      and every key: Key {
        identical(now.values.get(key), was.values.get(key))
          or any row in rows { is_about(row, sku, was) and has_cell_for(row, key) }
      }
  }
}

pub spec fn is_about(row: Row, sku: Sku, listed: Product) -> Bool {
  opaque

  if row.sku.is_empty() { has_same_key(row.name, listed.name) } else { has_same_key(row.sku, sku) }
}

pub spec fn has_cell_for(row: Row, key: Key) -> Bool {
  opaque

  any value in row.values { known_key(value.label) == key }
}

spec fn is_stocking_of(
  after: Catalog,
  before: Catalog,
  sku: Sku,
  row: Row,
  category: CategoryId,
) -> Bool {
  after.tree.extends(before.tree)
    and (every other: Sku {
      other == sku or identical(after.products.get(other), before.products.get(other))
    })
    and if before.products.get(sku) is some(was) {
      after.products.get(sku) is some(now)
        and now.name == (if row.name.is_empty() { was.name } else { row.name })
        and now.category == category
        and every key: Key {
          has_cell_for(row, key) or identical(now.values.get(key), was.values.get(key))
        }
    }
}
