// What a rename, a join or a match would do, for showing before it's done.
import ./catalog { Catalog }
import ./change { Change, changed }
import ./field { key_of }
import ./impact { Forecast, Impact }
import ./product { Sku }
import ./renaming { Renaming }

// A product that has different values under the two names of a join.
pub data Clash { key sku: Sku, name: Text, old_name_text: Text, new_name_text: Text }

// `products` and `categories` count those that it touches.
pub data Rewording { products: Int, categories: Int, clashes: List<Clash>, effect: Impact }

pub fn forecast(shop: Catalog, change: Change) -> Forecast<Rewording> {
  claim if changed(shop, change) returns after {
    result is :allowed(plan) and plan.effect.describes(shop, after)
  } else {
    result is :refused(_)
  }

  after = changed(shop, change) catch refusal { return :refused(refusal.message()) }
  var effect = impact.between(shop, after), clashes = List<Clash>()
  if change is :rename_field(wanted) {
    // A rule that was held back under its old name is no news.
    if wanted.is_join_in(shop) {
      clashes = clashes_of(wanted, shop, after)
    } else {
      effect.curbs = []
    }
  }

  :allowed(Rewording {
    products: touched_products(shop, after, effect, clashes),
    categories: shop.tree.categories.count((id, was) => after.tree.categories[id] != was),
    clashes,
    effect,
  })
}

// Any that the preview names counts, though a join may leave its values as they are.
fn touched_products(before: Catalog, after: Catalog, effect: Impact, clashes: [Clash]) -> Int {
  named = Set.of(effect.newly_incomplete + effect.newly_complete + clashes.map(it => it.sku))
  before.products.count((sku, was) => named.has(sku) or after.products[sku] != was)
}

// Only a loser is left under the old name.
fn clashes_of(wanted: Renaming, before: Catalog, after: Catalog) -> List<Clash> {
  (old_key, new_key) = (key_of(wanted.from), key_of(wanted.to))
  before.products
    .filter((sku, _) => after.products[sku].values.has(old_key))
    .map((sku, was) => Clash {
      sku,
      name: was.name,
      old_name_text: was.values[old_key].text,
      new_name_text: was.values[new_key].text,
    })
}
