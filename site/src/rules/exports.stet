// The two results of the work, as CSV: the revised catalog, and the gaps to fill.
import csv
import ./audit { Entry }
import ./catalog { Catalog }
import ./field { Fields, Key, key_of }
import ./product { Product, Sku }
import ./sheet
import ./taxonomy { CategoryId, Taxonomy }

// Without this, Excel misreads accented letters.
const byte_order_mark = "\u{feff}"

pub fn catalog_csv(shop: Catalog) -> Text {
  columns = field_names(shop)
  csv_of(
    ["SKU", "Name", "Category"] + columns.values() + [sheet.set_aside_heading],
    catalog_rows(shop, columns.keys()),
  )
}

pub fn gaps_csv(shop: Catalog) -> Text {
  schema = shop.schema()
  rows = all_gaps(shop).map(gap => {
    allowed = schema[gap.category][gap.field_key].allowed.text()
    [gap.sku, gap.name, gap.path, gap.label, allowed, gap.reason].list()
  })

  csv_of(["SKU", "Name", "Category", "Field", "Allowed", "Problem"], rows)
}

fn csv_of(headings: [Text], rows: [List<Text>]) -> Text {
  var out = csv.Writer.for_people(',')
  out.write_row(headings)
  for row in rows { out.write_row(row) }
  byte_order_mark + out.take_text()
}

fn catalog_rows(shop: Catalog, columns: [Key]) -> List<List<Text>> {
  // Each product has exactly one row.
  claim is_permutation(result.map(row => row.first() else ""), shop.products.keys())
  claim every row in result { is_true_row(row, shop, columns) }

  (schema, order) = (shop.schema(), in_tree_order(shop.tree))
  var places = Map<CategoryId, Int>()
  for place, id in order { places[id] = place }
  skus = shop.products.keys().sorted_by(sku => places[shop.products[sku].category])
  rows = skus.map(sku => catalog_row(shop, sku, schema[shop.products[sku].category], columns))
  prove rows.map(row => row.first() else "") == skus
  rows
}

// Each value is in the unit of its product's category.
fn catalog_row(shop: Catalog, sku: Sku, fields: Fields, columns: [Key]) -> List<Text> {
  claim result.first() == sku
  claim if shop.products.get(sku) is some(it) and identical(fields, shop.tree.fields(it.category)) {
    is_true_row(result, shop, columns)
  }

  listed = shop.products[sku]
  values = columns.map(key => listed.shown(key, fields) else "")
  [sku, listed.name, shop.tree.path(listed.category)] + values + [set_aside_cell(listed, fields)]
}

// It has a product's SKU, name and category, and each value that's in use in that field's column.
spec fn is_true_row(row: [Text], shop: Catalog, columns: [Key]) -> Bool {
  opaque

  row.size == columns.size + 4
    and shop.products.get(row[0]) is some(listed)
    and row[1] == listed.name
    and row[2] == shop.tree.path(listed.category)
    and every at, key in columns {
      row[3 + at] == (listed.shown(key, shop.tree.fields(listed.category)) else "")
    }
}

fn field_names(shop: Catalog) -> Map<Key, Text> {
  // So each value that's in use has a column.
  claim every id, _ in shop.tree.categories {
    every key, _ in shop.tree.fields(id) { result.has(key) }
  }

  (schema, order) = (shop.schema(), in_tree_order(shop.tree))
  var names = Map<Key, Text>()
  for at, id in order {
    invariant every done in order[..at] {
      every key, _ in schema[done] { names.has(key) }
    }

    add_names(edit names, schema[id])
  }

  names
}

fn add_names(edit names: Map<Key, Text>, fields: Fields) {
  claim every key: Key { names.has(key) == ((old names).has(key) or fields.has(key)) }

  for key, applied in fields { _ = names.get_or_insert(key, applied.name) }
}

// The order of `tree.branch(root)`, but found by a sort, which can't leave a category out.
fn in_tree_order(tree: Taxonomy) -> List<CategoryId> {
  claim every id: CategoryId { result.has(id) == tree.has(id) }

  paths =
    Map.of(tree.categories.keys(), id => (id, tree.lineage(id).map(it => key_of(tree.name(it)))))
  tree.categories.keys().sorted_by(id => paths[id])
}

fn all_gaps(shop: Catalog) -> List<Entry> {
  // It has every gap, once, and no other.
  claim every line in result { shop.products.has(line.sku) }
  claim every sku, listed in shop.products {
    if shop.tree.fields(listed.category) returns fields {
      every key: Key {
        (any line in result { line.sku == sku and line.field_key == key })
          == (fields.has(key) and fields[key].is_required and not listed.uses(key, fields))
      }
    }
  }

  claim result.all_distinct(it => (it.sku, it.field_key))

  audit.gaps(shop, audit.findings(shop))
}

fn set_aside_cell(listed: Product, fields: Fields) -> Text {
  listed.set_aside(fields)
    .map(key => "{listed.values[key].label}: {listed.values[key].text}")
    .join("; ")
}
