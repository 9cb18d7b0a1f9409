// The two results of the work, as CSV: the revised catalog, and the gaps to fill.
import csv
import ./audit
import ./catalog { Catalog }
import ./field { Fields, Key }
import ./product { Product }
import ./sheet
import ./taxonomy { root }

// Without this, Excel misreads accented letters.
const byte_order_mark = "\u{feff}"

// Each value is in the unit of its product's category.
pub fn catalog_csv(shop: Catalog) -> Text {
  (schema, columns) = (shop.schema(), field_names(shop))
  var out = csv.Writer.for_people(',')
  out.write_row(["SKU", "Name", "Category"] + columns.values() + [sheet.set_aside_heading])
  for id in shop.tree.branch(root) {
    for sku in shop.skus_in(id) {
      listed = shop.products[sku]
      values = columns.map((key, _) => listed.shown(key, schema[id]) else "")
      out.write_row(
        [sku, listed.name, shop.tree.path(id)] + values + [set_aside_cell(listed, schema[id])]
      )
    }
  }

  byte_order_mark + out.take_text()
}

pub fn gaps_csv(shop: Catalog) -> Text {
  schema = shop.schema()
  var out = csv.Writer.for_people(',')
  out.write_row(["SKU", "Name", "Category", "Field", "Allowed", "Problem"])
  for gap in audit.gaps(shop, audit.findings(shop)) {
    allowed = schema[gap.category][gap.field_key].allowed.text()
    out.write_row([gap.sku, gap.name, gap.path, gap.label, allowed, gap.reason])
  }

  byte_order_mark + out.take_text()
}

fn field_names(shop: Catalog) -> Map<Key, Text> {
  var names = Map<Key, Text>()
  for id in shop.tree.branch(root) {
    for key, own in shop.tree.categories[id].fields { _ = names.get_or_insert(key, own.name) }
  }

  names
}

fn set_aside_cell(listed: Product, fields: Fields) -> Text {
  listed.set_aside(fields)
    .map(key => "{listed.values[key].label}: {listed.values[key].text}")
    .join("; ")
}
