// Changes and readings that the rules' tests share.
import ./catalog { Catalog }
import ./change { changed }
import ./field { Key }
import ./matching { Match }
import ./paste_plan { Plan }
import ./product { Sku }
import ./renaming { Renaming }
import ./taxonomy { root }

// What the paste dialog would show, with the top category open.
pub fn planned(shop: Catalog, text: Str) -> Plan {
  :allowed(plan) = paste_plan.forecast(shop, text, root) else panic("the sheet can be pasted")
  plan
}

pub fn pasted(shop: Catalog, text: Str) -> Catalog { changed(shop, planned(shop, text).change) }

// It's a join if the catalog has the new name already.
pub fn renamed(shop: Catalog, from: Text, to: Text, old_name_wins: Bool = false) -> Catalog {
  changed(shop, :rename_field(Renaming { from, to, old_name_wins }))
}

pub fn matched(shop: Catalog, label: Text, from: Text, to: Text) -> Catalog {
  changed(shop, :match_value(Match { label, from, to }))
}

// All of a product's values as they're stored, as in "Width: 30 cm; Room: Hall".
pub fn values(shop: Catalog, sku: Sku) -> Text {
  shop.products[sku].values.map((_, it) => "{it.label}: {it.text}").join("; ")
}

// It's none unless the value is in use.
pub fn shown(shop: Catalog, sku: Sku, key: Key) -> Text? {
  shop.products[sku].shown(key, shop.tree.fields(shop.products[sku].category))
}
