// What each product lacks and has set aside, and the totals for each category.
import ./catalog { Catalog }
import ./field { Key }
import ./product { Sku, Value }
import ./taxonomy { CategoryId }

pub data Finding {
  key sku: Sku,
  name: Text,
  category: CategoryId,
  gaps: List<Key>,
  set_aside: List<Key>,
}

pub fn findings(shop: Catalog) -> List<Finding> {
  schema = shop.schema()
  shop.products.map((sku, listed) => Finding {
    sku,
    name: listed.name,
    category: listed.category,
    gaps: listed.gaps(schema[listed.category]),
    set_aside: listed.set_aside(schema[listed.category]),
  })
}

// `direct` counts a category's own products. The others count its whole branch.
pub data Tally {
  direct: Int = 0,
  products: Int = 0,
  incomplete: Int = 0,
  gaps: Int = 0,
  set_aside: Int = 0,
}

pub fn tallies(shop: Catalog, found: [Finding]) -> Map<CategoryId, Tally> {
  var totals = Map.of(shop.tree.categories.keys(), id => (id, Tally {}))
  for category, group in found.group_by(finding => finding.category) {
    totals[category].direct = group.size
    for id in shop.tree.lineage(category) {
      edit tally = totals[id]
      tally.products += group.size
      tally.incomplete += group.count(finding => not finding.gaps.is_empty())
      tally.gaps += group.sum(finding => finding.gaps.size)
      tally.set_aside += group.sum(finding => finding.set_aside.size)
    }
  }

  totals
}

// The values in a branch that no field applies to.
pub fn unclaimed_values(shop: Catalog, id: CategoryId) -> Map<Key, List<Value>> {
  schema = shop.schema()
  var unclaimed = Map<Key, List<Value>>()
  for sku in shop.skus_within(id) {
    listed = shop.products[sku]
    for key, value in listed.values {
      if not schema[listed.category].has(key) { unclaimed.get_or_insert(key, []).push(value) }
    }
  }

  unclaimed
}
