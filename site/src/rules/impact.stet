// What a change would do, found by comparing the catalog before it with the one after.
import ./catalog { Catalog }
import ./change { Change, changed }
import ./field { Field, Fields, Key }
import ./partial_schema { PartialSchema }
import ./product { Product, Sku }
import ./taxonomy { Taxonomy }
import ./units { Quantity }

part lemmas/impact

pub table Fate | label: Str {
  carried      | "Carried over"
  converted    | "Converted"
  returned     | "Returned"
  set_aside    | "Set aside"
  missing      | "Missing"
}

// What happens to one field of one product. `detail` is as in "30 cm → 300 mm".
pub data Outcome { sku: Sku, key: Key, label: Text, fate: Fate, detail: Text }

// A category whose own field asks for more than its parent now allows, and what applies instead.
pub data Curb { category: Text, applied: Field }

// `new_gaps` names the fields that each newly incomplete product would lack.
pub data Impact {
  outcomes: List<Outcome>,
  newly_incomplete: List<Sku>,
  new_gaps: Map<Sku, List<Text>>,
  newly_complete: List<Sku>,
  curbs: List<Curb>,
}

// What a dialog shows before its change is made. Most need just the Impact, and rewording.stet and
// paste_plan.stet each add more to that.
pub type Forecast<T> = allowed(T) | refused(reason: Text)

pub fn forecast(shop: Catalog, change: Change) -> Forecast<Impact> {
  claim if changed(shop, change) returns after {
    result is :allowed(effect) and effect.describes(shop, after)
  } else {
    result is :refused(_)
  }

  after = changed(shop, change) catch refusal { return :refused(refusal.message()) }
  :allowed(between(shop, after))
}

// A catalog that many changes are to be tried on, with its own fields worked out just once.
pub type Baseline { pub readonly shop: Catalog, schema: PartialSchema }
  claim @schema.covers(@shop)

pub fn Baseline.new(shop: Catalog) -> Baseline {
  claim identical(result.shop, shop)

  Baseline { shop, schema: PartialSchema.stocked(shop) }
}

// It's none if the change would be refused.
pub fn Baseline.count_newly_incomplete(self, change: Change) -> Int? {
  claim if changed(@shop, change) returns after {
    result is some(count) and count == casualties(@shop, after).size
  } else {
    result is none
  }

  after = changed(@shop, change) catch _ { return none }
  newly_incomplete(@shop, @schema, after, PartialSchema.stocked(after)).size
}

pub fn between(before: Catalog, after: Catalog) -> Impact {
  claim result.describes(before, after)

  earlier_curbs = curbs(before.tree)
  (old_schema, schema) = (PartialSchema.stocked(before), PartialSchema.stocked(after))
  harmed = newly_incomplete(before, old_schema, after, schema)
  Impact {
    outcomes: outcomes(before, old_schema, after, schema),
    newly_incomplete: harmed,
    new_gaps: Map.of(harmed, sku => (sku, gap_names(after.products[sku], schema))),
    newly_complete: newly_incomplete(after, schema, before, old_schema),
    curbs: curbs(after.tree).filter(curb => not earlier_curbs.has(curb)),
  }
}

// A preview warns of every product that would become incomplete, and of no other. It's as exact
// about those that would become complete, and about what would happen to each value.
pub spec fn Impact.describes(self, before: Catalog, after: Catalog) -> Bool {
  @newly_incomplete == casualties(before, after)
    and @newly_complete == casualties(after, before)
    and are_outcomes(@outcomes, before, after)
}

// Each is true, none is repeated, and none is left out.
pub spec fn are_outcomes(found: [Outcome], before: Catalog, after: Catalog) -> Bool {
  (every outcome in found { outcome.is_true_of(before, after) })
    and found.all_distinct(it => (it.sku, it.key))
    and every sku, _ in before.products { accounts_for(found, before, after, sku) }
}

spec fn Outcome.is_true_of(self, before: Catalog, after: Catalog) -> Bool {
  opaque

  before.products.get(@sku) is some(was)
    and after.products.get(@sku) is some(now)
    and if before.tree.fields(was.category) returns old_fields
        and after.tree.fields(now.category) returns new_fields {
          due_fate(@key, was, old_fields, now, new_fields) == @fate
        }
}

spec fn accounts_for(found: [Outcome], before: Catalog, after: Catalog, sku: Sku) -> Bool {
  every key: Key {
    may_omit(before, after, sku, key)
      or any outcome in found { outcome.sku == sku and outcome.key == key }
  }
}

// Only a value that just carries over, in a product that doesn't move, may go unmentioned.
spec fn may_omit(before: Catalog, after: Catalog, sku: Sku, key: Key) -> Bool {
  opaque

  if before.products.get(sku) is some(was)
      and after.products.get(sku) is some(now)
      and before.tree.fields(was.category) returns old_fields
      and after.tree.fields(now.category) returns new_fields
      and before.tree.lineage(was.category) returns old_place
      and after.tree.lineage(now.category) returns new_place
      and due_fate(key, was, old_fields, now, new_fields) is some(fate) {
    fate == :carried and old_place == new_place
  }
}

// A value is shown just when it's in use.
spec fn due_fate(
  key: Key,
  was: Product,
  old_fields: Fields,
  now: Product,
  new_fields: Fields,
) -> Fate? {
  (from, to) = (was.shown(key, old_fields), now.shown(key, new_fields))
  if from is some(old_text) and to is some(new_text) {
    has_same_unit = Quantity.read(old_text)?.unit == Quantity.read(new_text)?.unit
    return if has_same_unit { Fate.carried } else { Fate.converted }
  }

  if from is not none { return Fate.set_aside }
  if to is not none { return Fate.returned }
  is_newly_required =
    new_fields.get(key)?.is_required == true and old_fields.get(key)?.is_required != true
  if is_newly_required { Fate.missing } else { none }
}

pub spec fn casualties(before: Catalog, after: Catalog) -> [Sku] {
  before.products.keys().filter(sku => loses_completeness(before, after, sku))
}

pub spec fn loses_completeness(before: Catalog, after: Catalog, sku: Sku) -> Bool {
  completeness(before, sku) == true and completeness(after, sku) == false
}

// It's none if there's no such product.
pub spec fn completeness(shop: Catalog, sku: Sku) -> Bool? {
  listed = try shop.products.get(sku)
  if not (shop.tree.fields(listed.category) returns _) { return none }
  fields = shop.tree.fields(listed.category)
  if listed.is_complete(fields) returns _ { some(listed.is_complete(fields)) } else { none }
}

fn newly_incomplete(
  before: Catalog,
  old_schema: PartialSchema,
  after: Catalog,
  new_schema: PartialSchema,
) -> List<Sku> {
  proved require old_schema.covers(before) and new_schema.covers(after)
  claim result == casualties(before, after)

  skus = before.products.keys()
  var harmed = List<Sku>()
  for at, sku in skus {
    invariant harmed == skus[..at].filter(it => loses_completeness(before, after, it))

    was = before.products[sku]
    is_harmed = after.products.get(sku) is some(now)
      and was.is_complete(old_schema.fields(was.category))
      and not now.is_complete(new_schema.fields(now.category))
    prove is_harmed == loses_completeness(before, after, sku)
    if is_harmed { harmed.push(sku) }
  }

  harmed
}

fn gap_names(listed: Product, schema: PartialSchema) -> List<Text> {
  fields = schema.fields(listed.category)
  listed.gaps(fields).map(key => fields[key].name)
}

// Covers the products that move, and those whose fields change under them.
fn outcomes(
  before: Catalog,
  old_schema: PartialSchema,
  after: Catalog,
  new_schema: PartialSchema,
) -> List<Outcome> {
  proved require old_schema.covers(before) and new_schema.covers(after)
  claim are_outcomes(result, before, after)

  var found = List<Outcome>()
  for sku, was in before.products {
    invariant every outcome in found {
      outcome.is_true_of(before, after) and not _rest.has(outcome.sku)
    }

    invariant found.all_distinct(it => (it.sku, it.key))
    invariant every done, _ in before.products {
      _rest.has(done) or accounts_for(found, before, after, done)
    }

    now = after.products.get(sku) else continue
    old_fields = old_schema.fields(was.category)
    new_fields = new_schema.fields(now.category)
    prove identical(before.products.get(sku), some(was))
    prove before.tree.fields(was.category) returns _
      and identical(before.tree.fields(was.category), old_fields)
    prove after.tree.fields(now.category) returns _
      and identical(after.tree.fields(now.category), new_fields)
    has_moved = before.tree.lineage(was.category) != after.tree.lineage(now.category)
    if not has_moved and was == now and old_fields == new_fields {
      prove every key: Key { may_omit(before, after, sku, key) } by {
        nothing_happens(key, was, old_fields, now, new_fields)
      }

      continue
    }

    more = outcomes_of(sku, was, old_fields, now, new_fields)
    prove every outcome in more { outcome.is_true_of(before, after) }
    prove accounts_for(more, before, after, sku)
    proof outcomes_join(found, more, before, after, sku)
    found.append(more)
  }

  found
}

fn outcomes_of(
  sku: Sku,
  was: Product,
  old_fields: Fields,
  now: Product,
  new_fields: Fields,
) -> List<Outcome> {
  claim every outcome in result {
    outcome.sku == sku and due_fate(outcome.key, was, old_fields, now, new_fields) == outcome.fate
  }

  claim every key: Key {
    due_fate(key, was, old_fields, now, new_fields) is none
      or any outcome in result { outcome.key == key }
  }

  claim result.all_distinct(it => it.key)

  keys = new_fields.keys() + old_fields.keys().filter(it => not new_fields.has(it))
  var found = List<Outcome>()
  for at, key in keys {
    invariant every outcome in found {
      keys[..at].has(outcome.key)
        and outcome.sku == sku
        and due_fate(outcome.key, was, old_fields, now, new_fields) == outcome.fate
    }

    invariant every done in keys[..at] {
      due_fate(done, was, old_fields, now, new_fields) is none
        or any outcome in found { outcome.key == done }
    }

    invariant found.all_distinct(it => it.key)

    (fate, detail) = fate_of(key, was, old_fields, now, new_fields) else continue
    label = (new_fields.get(key) else old_fields[key]).name
    found.push(Outcome { sku, key, label, fate, detail })
  }

  found
}

fn fate_of(
  key: Key,
  was: Product,
  old_fields: Fields,
  now: Product,
  new_fields: Fields,
) -> (Fate, Text)? {
  spec due = due_fate(key, was, old_fields, now, new_fields)
  claim if result is some((told, _)) { due == told } else { due is none }

  match (was.shown(key, old_fields), now.shown(key, new_fields)) {
    (some(from), some(to)) if Quantity.read(from)?.unit != Quantity.read(to)?.unit =>
      (:converted, "{from} → {to}")
    (some(_), some(to)) => (:carried, to)
    (none, some(to)) => (:returned, to)
    (some(from), none) => (:set_aside, now.problem(key, new_fields) else from)
    (none, none) if is_required(key, new_fields) and not is_required(key, old_fields) =>
      (:missing, now.problem(key, new_fields) else "No value")
    (none, none) => none
  }
}

fn is_required(key: Key, fields: Fields) -> Bool { fields.get(key)?.is_required else false }

fn curbs(tree: Taxonomy) -> List<Curb> {
  var found = List<Curb>()
  for id, category in tree.categories {
    for key, own in category.fields {
      if tree.inherited_field(id, key) is some(inherited) and own.widening(inherited) is not none {
        found.push(Curb { category: category.name, applied: inherited.narrowed_by(own) })
      }
    }
  }

  found
}
