// What each product lacks and has set aside, and the totals for each category.
import fields
import ./catalog { Catalog }
import ./field { Key }
import ./product { Sku, Value }
import ./taxonomy { CategoryId }

pub data Finding {
  key sku: Sku,
  name: Text,
  category: CategoryId,
  gaps: List<Key>,
  set_aside: List<Key>,
}

pub fn findings(shop: Catalog) -> List<Finding> {
  schema = shop.schema()
  shop.products.map((sku, listed) => Finding {
    sku,
    name: listed.name,
    category: listed.category,
    gaps: listed.gaps(schema[listed.category]),
    set_aside: listed.set_aside(schema[listed.category]),
  })
}

// A line in the list of gaps, or of set-aside values. `text` is empty if there's no value.
pub data Entry {
  sku: Sku,
  name: Text,
  category: CategoryId,
  path: Text,
  field_key: Key,
  label: Text,
  text: Text,
  reason: Text,
}

pub Entry is fields.Fields

pub fn Entry.id(self) -> Text { "{@sku.size} {@sku} {@field_key}" }

pub fn gaps(shop: Catalog, found: [Finding]) -> List<Entry> { entries(shop, found, it => it.gaps) }

pub fn set_aside(shop: Catalog, found: [Finding]) -> List<Entry> {
  entries(shop, found, it => it.set_aside)
}

fn entries(shop: Catalog, found: [Finding], keys_of: fn(Finding) -> List<Key>) -> List<Entry> {
  schema = shop.schema()
  found.flat_map(finding => {
    (listed, applied) = (shop.products[finding.sku], schema[finding.category])
    keys_of(finding).map(key => Entry {
      sku: finding.sku,
      name: finding.name,
      category: finding.category,
      path: shop.tree.path(finding.category),
      field_key: key,
      label: applied.get(key)?.name else listed.values[key].label,
      text: listed.values.get(key)?.text else "",
      reason: listed.problem(key, applied)
        else if applied.has(key) { "No value" } else { "Its category has no such field" },
    })
  })
}

// `direct` counts a category's own products. The others count its whole branch.
pub data Tally {
  direct: Int = 0,
  products: Int = 0,
  incomplete: Int = 0,
  gaps: Int = 0,
  set_aside: Int = 0,
}

pub fn tallies(shop: Catalog, found: [Finding]) -> Map<CategoryId, Tally> {
  var totals = Map.of(shop.tree.categories.keys(), id => (id, Tally {}))
  for category, group in found.group_by(finding => finding.category) {
    totals[category].direct = group.size
    for id in shop.tree.lineage(category) {
      edit tally = totals[id]
      tally.products += group.size
      tally.incomplete += group.count(finding => not finding.gaps.is_empty())
      tally.gaps += group.sum(finding => finding.gaps.size)
      tally.set_aside += group.sum(finding => finding.set_aside.size)
    }
  }

  totals
}

// The values in a branch that no field applies to.
pub fn unclaimed_values(shop: Catalog, id: CategoryId) -> Map<Key, List<Value>> {
  schema = shop.schema()
  var unclaimed = Map<Key, List<Value>>()
  for sku in shop.skus_within(id) {
    listed = shop.products[sku]
    for key, value in listed.values {
      if not schema[listed.category].has(key) { unclaimed.get_or_insert(key, []).push(value) }
    }
  }

  unclaimed
}
