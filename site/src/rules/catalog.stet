import json { Json }
import ./field { Fields }
import ./product { Product, Sku }
import ./taxonomy { CategoryId, Taxonomy }

pub type Catalog { pub readonly tree: Taxonomy, pub readonly products: Map<Sku, Product> }
  // A product is listed once and names one category, so this puts it in exactly one.
  claim every _, listed in @products { @tree.has(listed.category) }

pub Catalog is Json

pub fn Catalog.new() -> Catalog { Catalog { tree: Taxonomy(), products: Map() } }

// The products that are in the category itself.
pub fn Catalog.skus_in(self, id: CategoryId) -> List<Sku> {
  @products.filter_map((sku, listed) => if listed.category == id { some(sku) } else { none })
}

// The products that are in the category, or anywhere below it.
pub fn Catalog.skus_within(self, id: CategoryId) -> List<Sku> {
  @products.filter_map((sku, listed) => if @tree.is_within(listed.category, id) {
    some(sku)
  } else {
    none
  })
}

// Every category's fields, worked out once for a pass over many products.
pub type Schema = Map<CategoryId, Fields>

pub fn Catalog.schema(self) -> Schema {
  claim every id, _ in @tree.categories {
    result.has(id) and identical(result[id], @tree.fields(id))
  }

  var schema = Schema()
  for id, _ in @tree.categories { schema[id] = @tree.fields(id) }
  schema
}
