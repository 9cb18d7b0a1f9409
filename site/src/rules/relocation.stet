import ./catalog { Catalog }
import ./change { Change }
import ./product { Sku }
import ./taxonomy { CategoryId, root }

// A move or a merge whose destination is still to be chosen.
pub type Relocation = category(CategoryId) | merge(CategoryId) | products(List<Sku>)

pub fn Relocation.to(self, destination: CategoryId, keeps_fields: Bool) -> Change {
  match self {
    :category(id) => :move(id, destination)
    :merge(id) => :merge(id, destination, keeps_fields)
    :products(skus) => :move_products(skus, destination)
  }
}

// Every category but those in the branch that's on the move.
pub fn Relocation.destinations(self, shop: Catalog) -> List<CategoryId> {
  everywhere = shop.tree.branch(root)
  :category(id) | :merge(id) = self else return everywhere
  everywhere.filter(other => not shop.tree.is_within(other, id))
}

pub fn Relocation.is_already_at(self, destination: CategoryId, shop: Catalog) -> Bool {
  match self {
    :category(id) => shop.tree.parent(id) == destination
    :merge(_) => false
    :products(skus) => skus.all(sku => shop.products[sku].category == destination)
  }
}

pub fn Relocation.subject(self, shop: Catalog) -> Text {
  match self {
    :category(id) | :merge(id) => shop.tree.name(id)
    :products([sku]) => shop.products[sku].name
    :products(skus) => "{skus.size} products"
  }
}

// The catalog without the products that this can't affect, which is quicker to try destinations on.
// Fields that a merge keeps can reach any product under its heir.
pub fn Relocation.affected_part(self, shop: Catalog, keeps_fields: Bool) -> Catalog {
  claim @is_affected_part(result, shop, keeps_fields)

  if keeps_fields { return shop }
  moving = match self {
    :category(id) | :merge(id) => Set.of(shop.skus_within(id))
    :products(skus) => Set.of(skus)
  }

  var part = shop
  part.remove_products(shop.products.keys().filter(sku => not moving.has(sku)))
  part
}

pub spec fn Relocation.is_affected_part(
  self,
  part: Catalog,
  shop: Catalog,
  keeps_fields: Bool,
) -> Bool {
  identical(part.tree, shop.tree)
    and (every sku, listed in part.products { identical(shop.products.get(sku), some(listed)) })
    and every sku, _ in shop.products {
      part.products.has(sku) or (not keeps_fields and @leaves(sku, shop))
    }
}

// The product isn't among those that are on the move.
pub spec fn Relocation.leaves(self, sku: Sku, shop: Catalog) -> Bool {
  shop.products.get(sku) is some(listed) and match self {
    :category(id) | :merge(id) => not shop.tree.is_within(listed.category, id)
    :products(skus) => not skus.has(sku)
  }
}
