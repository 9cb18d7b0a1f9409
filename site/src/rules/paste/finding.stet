// Finds the product that a row is about, and gives a new one its SKU.
import ../catalog { Catalog }
import ../field { Key, key_of, known_key }
import ../numbering
import ../paste { is_about }
import ../product { Sku }
import ../sheet { Row }

// A row with no SKU goes by its name, which several products may have.
pub type Found = one(Sku) | several | nothing

// `taken` has the SKUs that a new product mustn't be given.
pub type Index {
  by_sku: Map<Key, Sku> = Map(),
  by_name: Map<Key, List<Sku>> = Map(),
  taken: Set<Key>,
  last_sku: Sku,
}

// It knows each of the catalog's products, and none by another's SKU or name.
pub spec fn Index.covers(self, shop: Catalog) -> Bool {
  @is_true_of(shop) and every sku, _ in shop.products { @knows(sku) }
}

pub spec fn Index.knows(self, sku: Sku) -> Bool {
  known_key(sku) is some(key) and @by_sku.has(key) and @taken.has(key)
}

spec fn Index.is_true_of(self, shop: Catalog) -> Bool {
  (every key, sku in @by_sku { known_key(sku) == key }) and every key, namesakes in @by_name {
    every sku in namesakes {
      if shop.products.get(sku) is some(listed) { known_key(listed.name) == key }
    }
  }
}

pub fn Index.new(shop: Catalog, rows: [Row]) -> Index {
  claim result.covers(shop)

  var index = Index {
    taken: Set.of(rows.map(row => key_of(row.sku))),
    last_sku: shop.highest_sku(),
  }

  for sku, listed in shop.products {
    invariant index.is_true_of(shop)
    invariant every done, _ in shop.products { _rest.has(done) or index.knows(done) }

    index.add(sku, listed.name)
  }

  index
}

fn Index.add(edit self, sku: Sku, name: Str) {
  claim @knows(sku) and every other: Sku {
    if (old self).knows(other) { @knows(other) }
  }

  claim every shop: Catalog {
    if (old self).is_true_of(shop) and (shop.products.get(sku)?.name else name) == name {
      @is_true_of(shop)
    }
  }

  @by_sku[key_of(sku)] = sku
  @by_name.get_or_insert(key_of(name), []).push(sku)
  @taken.add(key_of(sku))
}

pub fn Index.find(self, row: Row) -> Found {
  claim every shop: Catalog {
    if @covers(shop) and result is :one(sku) and shop.products.get(sku) is some(listed) {
      is_about(row, sku, listed)
    }
  }

  claim if result is not :one(_) { row.sku.is_empty() or not @knows(row.sku) }

  if not row.sku.is_empty() {
    return :one(@by_sku.get(key_of(row.sku)) else return :nothing)
  }

  namesakes = @by_name.get(key_of(row.name)) else return :nothing
  if namesakes is [only] { :one(only) } else { :several }
}

// Returns the SKU of the row's new product.
pub fn Index.enroll(edit self, row: Row) -> Sku {
  claim every shop: Catalog {
    if (old self).covers(shop) and (row.sku.is_empty() or not (old self).knows(row.sku)) {
      @covers(shop) and not shop.products.has(result)
    }
  }

  sku = if row.sku.is_empty() { @new_sku() } else { row.sku }
  @add(sku, row.name)
  sku
}

fn Index.new_sku(edit self) -> Sku {
  claim not @knows(result) and identical(self, Index { ..old self, last_sku: @last_sku })

  loop {
    @last_sku = numbering.next(@last_sku)
    if not @taken.has(key_of(@last_sku)) { return @last_sku }
  }
}
