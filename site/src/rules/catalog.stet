import json { Json }
import ./field { Field, Fields, Key }
import ./merger { Merger, merged }
import ./number_guard
import ./numbering
import ./partial_schema { PartialSchema }
import ./refusal { Refusal }
import ./product { Product, Sku }
import ./taxonomy { CategoryId, Taxonomy }
import ./vocabulary { Vocabulary }

pub type Catalog {
  pub readonly tree: Taxonomy,
  pub readonly products: Map<Sku, Product>,
  highest_deleted: Sku = "P-0000",
  pub vocabulary: Vocabulary = Vocabulary {},
}
  // A product is listed once and names one category, so this puts it in exactly one.
  claim every _, listed in @products { @tree.has(listed.category) }

pub Catalog is Json

pub fn Catalog.new() -> Catalog { Catalog { tree: Taxonomy(), products: Map() } }

pub fn Catalog.is_empty(self) -> Bool {
  @products.is_empty() and @tree == Taxonomy() and @vocabulary == Vocabulary {}
}

// The highest P- number that it has ever had.
pub fn Catalog.highest_sku(self) -> Sku { numbering.highest(@highest_deleted, @products.keys()) }

// The products that are in the category itself.
pub fn Catalog.skus_in(self, id: CategoryId) -> List<Sku> {
  claim every sku: Sku {
    result.has(sku) == (@products.has(sku) and @products[sku].category == id)
  }

  @products.keys().filter(sku => @products[sku].category == id)
}

// The products that are in the category, or anywhere below it.
pub fn Catalog.skus_within(self, id: CategoryId) -> List<Sku> {
  claim result.all_distinct(sku => sku)

  @products.keys().filter(sku => @tree.is_within(@products[sku].category, id))
}

// The keys of all its fields, of the values that have no field, and of their old names.
pub fn Catalog.labels(self) -> Set<Key> {
  var labels = Set.of(@vocabulary.names.keys())
  for _, category in @tree.categories {
    for key, _ in category.fields { labels.add(key) }
  }

  for _, listed in @products {
    for key, _ in listed.values { labels.add(key) }
  }

  labels
}

// Whether a field or a value has this key.
pub fn Catalog.has_label(self, key: Key) -> Bool {
  @tree.categories.any((_, category) => category.fields.has(key))
    or @products.any((_, listed) => listed.values.has(key))
}

// Every category's fields, worked out once for a pass over many products. Where that's too slow,
// there's `PartialSchema`.
pub type Schema = Map<CategoryId, Fields>

pub fn Catalog.schema(self) -> Schema {
  claim every id, _ in @tree.categories {
    @tree.fields(id) returns _ and result.has(id) and identical(result[id], @tree.fields(id))
  }

  var schema = Schema()
  for id, _ in @tree.categories { schema[id] = @tree.fields(id) }
  schema
}

pub fn Catalog.add_category(edit self, parent: CategoryId, name: Str) -> CategoryId {
  claim identical(@products, old @products)

  @tree.add(parent, name)
}

pub fn Catalog.rename_category(edit self, id: CategoryId, name: Str) { @tree.rename(id, name) }

pub fn Catalog.attach(edit self, id: CategoryId, own: Field) {
  claim identical(@products, old @products)

  @vocabulary.check(own)

  // The guard needs the rules as they were, but a reason of the tree's is the one to give first.
  guard_refusal = number_guard.refusal_of_rule(self, own)
  @tree.attach(id, own)
  if guard_refusal is some(refusal) { fail refusal }
}

pub fn Catalog.detach(edit self, id: CategoryId, key: Key) { @tree.detach(id, key) }

pub fn Catalog.set_fields(edit self, id: CategoryId, take own: Fields) { @tree.set_fields(id, own) }

pub fn Catalog.move_category(edit self, id: CategoryId, parent: CategoryId) {
  claim identical(@products, old @products)

  @tree = @tree.moved(id, parent)
}

// Removes a category, and gives its products and its children to `heir`.
pub fn Catalog.merge(edit self, id: CategoryId, heir: CategoryId, keeps_fields: Bool) {
  claim @keeps_products_of(old self)
  claim if succeeds { merged(old @tree, id, heir, keeps_fields) returns _ }
  claim if merged(old @tree, id, heir, keeps_fields) returns plan {
    succeeds and @follows(old self, plan)
  } else {
    fails
  }

  plan = merged(@tree, id, heir, keeps_fields)
  for _, edit listed in @products {
    invariant every sku: Sku { @products.has(sku) == (old @products).has(sku) }
    invariant every sku, was in old @products {
      identical(
        @products[sku],
        if _rest.has(sku) { was } else { Product { ..was, category: plan.homes[was.category] } },
      )
    }

    listed.category = plan.homes[listed.category]
  }

  @tree = plan.tree
}

pub fn Catalog.move_products(edit self, skus: [Sku], to: CategoryId) {
  claim @keeps_products_of(old self) and identical(@tree, old @tree)
  claim succeeds == @tree.has(to)
  claim if succeeds {
    every sku, was in old @products {
      @products[sku].category == (if skus.has(sku) { to } else { was.category })
    }
  }

  if not @tree.has(to) { fail Refusal.gone }
  for at, moved in skus {
    invariant @keeps_products_of(old self)
    invariant every sku, was in old @products {
      @products[sku].category == (if skus[..at].has(sku) { to } else { was.category })
    }

    if edit @products.get(moved) is some(listed) { listed.category = to }
  }
}

// Adds a product, or replaces the one that has this SKU.
pub fn Catalog.put(edit self, sku: Sku, take listed: Product) {
  if not @tree.has(listed.category) { fail Refusal.gone }
  @products[sku] = listed
}

pub fn Catalog.remove_products(edit self, skus: [Sku]) {
  removed = Set.of(skus)
  @highest_deleted = numbering.highest(@highest_deleted, skus)
  @products.retain((sku, _) => not removed.has(sku))
}

// Records which bare numbers have come into use, since only those may return bare.
pub fn Catalog.note_uses(edit self) {
  claim @is_noting_of(old self)
  claim @has_uses_noted()

  var schema = PartialSchema()
  for _, edit listed in @products {
    invariant @products.keys() == (old @products).keys()
    invariant schema.is_true_of(@tree)
    invariant every sku, was in old @products {
      @products.get(sku) is some(now)
        and now.is_still(was)
        and if _rest.has(sku) { identical(now, was) } else { is_noted(now, was, @tree) }
    }

    if not listed.has_unused() { continue }
    schema.include(@tree, listed.category)
    listed = listed.with_uses_noted(schema.fields(listed.category))
  }
}

pub spec fn Catalog.is_noting_of(self, before: Catalog) -> Bool {
  identical(@tree, before.tree) and @has_products_of(before) and every sku, was in before.products {
    @products.get(sku) is some(now) and is_noted(now, was, @tree)
  }
}

spec fn is_noted(now: Product, was: Product, tree: Taxonomy) -> Bool {
  if not was.has_unused() { return identical(now, was) }
  tree.has(was.category)
    and tree.fields(was.category) returns _
    and was.with_uses_noted(tree.fields(was.category)) returns _
    and identical(now, was.with_uses_noted(tree.fields(was.category)))
}

// No value that's in use is marked as unused.
pub spec fn Catalog.has_uses_noted(self) -> Bool {
  every _, listed in @products {
    every key, value in listed.values {
      if value.unused is not none and @tree.fields(listed.category) returns fields {
        not listed.uses(key, fields)
      }
    }
  }
}

// Its products are as they were, except that a number may have been in use since.
pub spec fn Catalog.has_products_of(self, before: Catalog) -> Bool {
  @products.keys() == before.products.keys()
    and every sku, was in before.products { @products.get(sku) is some(now) and now.is_still(was) }
}

// No product has come or gone, and each has the name and all the values that it had.
pub spec fn Catalog.keeps_products_of(self, before: Catalog) -> Bool {
  (every sku: Sku { @products.has(sku) == before.products.has(sku) })
    and every sku, was in before.products {
      @products[sku].name == was.name and identical(@products[sku].values, was.values)
    }
}

// It has the merger's tree, and each product is in the home of the category that it was in.
pub spec fn Catalog.follows(self, before: Catalog, plan: Merger) -> Bool {
  identical(@tree, plan.tree) and every sku, was in before.products {
    @products.get(sku)?.category == plan.homes.get(was.category)
  }
}
