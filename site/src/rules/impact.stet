// What a change would do, found by comparing the catalog before it with the one after.
import ./catalog { Catalog, Schema }
import ./change { Change, changed }
import ./field { Field, Fields, Key }
import ./product { Product, Sku }
import ./taxonomy { Taxonomy }
import ./units { Quantity }

pub table Fate | label: Str {
  carried      | "Carried over"
  converted    | "Converted"
  returned     | "Returned"
  set_aside    | "Set aside"
  missing      | "Missing"
}

// What happens to one field of one product. `detail` is as in "30 cm → 300 mm".
pub data Outcome { sku: Sku, key: Key, label: Text, fate: Fate, detail: Text }

// A category whose own field asks for more than its parent now allows, and what applies instead.
pub data Curb { category: Text, applied: Field }

// `new_gaps` names the fields that each newly incomplete product would lack.
pub data Impact {
  outcomes: List<Outcome>,
  newly_incomplete: List<Sku>,
  new_gaps: Map<Sku, List<Text>>,
  newly_complete: List<Sku>,
  curbs: List<Curb>,
}

pub type Forecast = allowed(Impact) | refused(reason: Text)

pub fn forecast(shop: Catalog, change: Change) -> Forecast {
  after = changed(shop, change) catch refusal { return :refused(refusal.message()) }
  :allowed(between(shop, after))
}

// It's none if the change would be refused.
pub fn count_newly_incomplete(shop: Catalog, change: Change) -> Int? {
  after = changed(shop, change) catch _ { return none }
  newly_incomplete(shop, after).size
}

pub fn between(before: Catalog, after: Catalog) -> Impact {
  // A preview warns of every product that would become incomplete, and of no other.
  claim every sku: Sku {
    result.newly_incomplete.has(sku) == loses_completeness(before, after, sku)
  }

  earlier_curbs = curbs(before.tree)
  (harmed, schema) = (newly_incomplete(before, after), after.schema())
  Impact {
    outcomes: outcomes(before, after),
    newly_incomplete: harmed,
    new_gaps: Map.of(harmed, sku => (sku, gap_names(after.products[sku], schema))),
    newly_complete: newly_incomplete(after, before),
    curbs: curbs(after.tree).filter(curb => not earlier_curbs.has(curb)),
  }
}

pub spec fn loses_completeness(before: Catalog, after: Catalog, sku: Sku) -> Bool {
  before.products.get(sku) is some(was)
    and after.products.get(sku) is some(now)
    and was.is_complete(before.tree.fields(was.category))
    and not now.is_complete(after.tree.fields(now.category))
}

fn newly_incomplete(before: Catalog, after: Catalog) -> List<Sku> {
  (old_schema, new_schema) = (before.schema(), after.schema())
  before.products.keys().filter(sku => {
    was = before.products[sku]
    after.products.get(sku) is some(now)
      and was.is_complete(old_schema[was.category])
      and not now.is_complete(new_schema[now.category])
  })
}

fn gap_names(listed: Product, schema: Schema) -> List<Text> {
  fields = schema[listed.category]
  listed.gaps(fields).map(key => fields[key].name)
}

// Covers the products that move, and those whose fields change under them.
fn outcomes(before: Catalog, after: Catalog) -> List<Outcome> {
  (old_schema, new_schema) = (before.schema(), after.schema())
  var found = List<Outcome>()
  for sku, was in before.products {
    now = after.products.get(sku) else continue
    (old_fields, new_fields) = (old_schema[was.category], new_schema[now.category])
    has_moved = before.tree.lineage(was.category) != after.tree.lineage(now.category)
    if not has_moved and was == now and old_fields == new_fields { continue }

    for key in new_fields.keys() + old_fields.keys().filter(it => not new_fields.has(it)) {
      (fate, detail) = fate_of(key, was, old_fields, now, new_fields) else continue
      label = (new_fields.get(key) else old_fields[key]).name
      found.push(Outcome { sku, key, label, fate, detail })
    }
  }

  found
}

fn fate_of(
  key: Key,
  was: Product,
  old_fields: Fields,
  now: Product,
  new_fields: Fields,
) -> (Fate, Text)? {
  match (was.shown(key, old_fields), now.shown(key, new_fields)) {
    (some(from), some(to)) if Quantity.read(from)?.unit != Quantity.read(to)?.unit =>
      (:converted, "{from} → {to}")
    (some(_), some(to)) => (:carried, to)
    (none, some(to)) => (:returned, to)
    (some(from), none) => (:set_aside, now.problem(key, new_fields) else from)
    (none, none) if is_required(key, new_fields) and not is_required(key, old_fields) =>
      (:missing, now.problem(key, new_fields) else "No value")
    (none, none) => none
  }
}

fn is_required(key: Key, fields: Fields) -> Bool { fields.get(key)?.is_required else false }

fn curbs(tree: Taxonomy) -> List<Curb> {
  var found = List<Curb>()
  for id, category in tree.categories {
    for key, own in category.fields {
      if tree.inherited_field(id, key) is some(inherited) and own.widening(inherited) is not none {
        found.push(Curb { category: category.name, applied: inherited.narrowed_by(own) })
      }
    }
  }

  found
}
