// What each product lacks and has set aside, and the totals for each category.
import fields
import ./catalog { Catalog }
import ./field { Key }
import ./product { Sku }
import ./taxonomy { CategoryId }
import ./value { Value }

part lemmas/audit

pub data Finding {
  key sku: Sku,
  name: Text,
  category: CategoryId,
  gaps: List<Key>,
  set_aside: List<Key>,
}

pub fn findings(shop: Catalog) -> List<Finding> {
  claim result.map(it => it.sku) == shop.products.keys()
  claim every finding in result { finding.is_true_of(shop) }

  schema = shop.schema()
  shop.products.map((sku, listed) => Finding {
    sku,
    name: listed.name,
    category: listed.category,
    gaps: listed.gaps(schema[listed.category]),
    set_aside: listed.set_aside(schema[listed.category]),
  })
}

pub spec fn Finding.is_true_of(self, shop: Catalog) -> Bool {
  shop.products.get(@sku) is some(listed)
    and @name == listed.name
    and @category == listed.category
    and shop.tree.fields(listed.category) returns _
    and listed.gaps(shop.tree.fields(listed.category)) returns _
    and @gaps == listed.gaps(shop.tree.fields(listed.category))
    and @set_aside == listed.set_aside(shop.tree.fields(listed.category))
}

// A line in the list of gaps, or of set-aside values. `text` is empty if there's no value.
pub data Entry {
  sku: Sku,
  name: Text,
  category: CategoryId,
  path: Text,
  field_key: Key,
  label: Text,
  text: Text,
  reason: Text,
}

pub Entry is fields.Fields

pub fn Entry.id(self) -> Text { "{@sku.size} {@sku} {@field_key}" }

pub fn gaps(shop: Catalog, found: [Finding]) -> List<Entry> {
  claim lists(result, found, :gaps)

  entries(shop, found, :gaps)
}

pub fn set_aside(shop: Catalog, found: [Finding]) -> List<Entry> {
  claim lists(result, found, :set_aside)

  entries(shop, found, :set_aside)
}

pub type Topic = gaps | set_aside

fn Finding.keys(self, topic: Topic) -> [Key] {
  if topic == :gaps { @gaps } else { @set_aside }
}

// There's an entry for each of the findings' keys, and no other. It only repeats if they do.
pub spec fn lists(lines: [Entry], found: [Finding], topic: Topic) -> Bool {
  (every line in lines {
    any finding in found {
      line.sku == finding.sku and finding.keys(topic).has(line.field_key)
    }
  })
    and (every finding in found {
      every key in finding.keys(topic) {
        any line in lines { line.sku == finding.sku and line.field_key == key }
      }
    })
    and if found.all_distinct(it => it.sku)
        and every finding in found { finding.keys(topic).all_distinct(key => key) } {
          lines.all_distinct(it => (it.sku, it.field_key))
        }
}

fn entries(shop: Catalog, found: [Finding], topic: Topic) -> List<Entry> {
  claim lists(result, found, topic)

  schema = shop.schema()
  var lines = List<Entry>()
  for at, finding in found {
    more = finding.keys(topic).map(key => entry(shop, finding, key, schema[finding.category]))
    proof one_more_finding(lines, more, found[..at], finding, topic)
    lines.append(more)
  }

  lines
}

fn entry(shop: Catalog, finding: Finding, key: Key, applied: field.Fields) -> Entry {
  claim result.sku == finding.sku and result.field_key == key

  listed = shop.products[finding.sku]
  Entry {
    sku: finding.sku,
    name: finding.name,
    category: finding.category,
    path: shop.tree.path(finding.category),
    field_key: key,
    label: applied.get(key)?.name else listed.values[key].label,
    text: listed.values.get(key)?.text else "",
    reason: listed.problem(key, applied)
      else if applied.has(key) { "No value" } else { "Its category has no such field" },
  }
}

// `direct` counts a category's own products. The others count its whole branch.
pub data Tally {
  direct: Int = 0,
  products: Int = 0,
  incomplete: Int = 0,
  gaps: Int = 0,
  set_aside: Int = 0,
}

pub fn tallies(shop: Catalog, found: [Finding]) -> Map<CategoryId, Tally> {
  var totals = Map.of(shop.tree.categories.keys(), id => (id, Tally {}))
  for category, group in found.group_by(finding => finding.category) {
    totals[category].direct = group.size
    for id in shop.tree.lineage(category) {
      edit tally = totals[id]
      tally.products += group.size
      tally.incomplete += group.count(finding => not finding.gaps.is_empty())
      tally.gaps += group.sum(finding => finding.gaps.size)
      tally.set_aside += group.sum(finding => finding.set_aside.size)
    }
  }

  totals
}

// The values in a branch that no field applies to.
pub fn unclaimed_values(shop: Catalog, id: CategoryId) -> Map<Key, List<Value>> {
  schema = shop.schema()
  var unclaimed = Map<Key, List<Value>>()
  for sku in shop.skus_within(id) {
    listed = shop.products[sku]
    for key, value in listed.values {
      if not schema[listed.category].has(key) { unclaimed.get_or_insert(key, []).push(value) }
    }
  }

  unclaimed
}
