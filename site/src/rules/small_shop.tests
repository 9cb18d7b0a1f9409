// A catalog that's small enough to work out answers for by hand.
import ./builders { choice, number }
import ./catalog { Catalog }
import ./product { Product }
import ./taxonomy { CategoryId, root }

pub const indoor = 1
pub const lamps = 2
pub const garden = 3
pub const lanterns = 4

pub fn stock(edit shop: Catalog, sku: Str, category: CategoryId, entries: [(Str, Str)]) {
  var listed = Product { name: sku, category }
  for (label, text) in entries { listed.enter(label, text, shop.tree.fields(category)) }
  shop.put(sku, listed)
}

pub fn new() -> Catalog {
  var shop = Catalog()
  _ = shop.add_category(root, "Indoor")
  _ = shop.add_category(indoor, "Lamps")
  _ = shop.add_category(root, "Garden")
  _ = shop.add_category(garden, "Lanterns")
  shop.attach(indoor, number("Width", :centimeter))
  shop.attach(indoor, choice("Room", ["Hall", "Study"]))
  shop.attach(lamps, choice("Bulb", ["E27", "E14"]))
  shop.attach(garden, number("Width", :millimeter))
  shop.attach(garden, choice("Bulb", ["E27", "GU10"]))
  shop.attach(garden, choice("Rating", ["IP44", "IP65"]))
  stock(edit shop, "arc", lamps, [
    ("Width", "30"), ("Room", "Hall"), ("Bulb", "E27"), ("Rating", "IP44"),
  ])
  stock(edit shop, "bud", lamps, [("Width", "12.5"), ("Room", "Study"), ("Bulb", "E14")])
  stock(edit shop, "cone", lamps, [("Width", "20"), ("Bulb", "E27"), ("Rating", "IP65")])
  stock(edit shop, "dusk", lanterns, [("Width", "150"), ("Bulb", "GU10"), ("Rating", "IP65")])
  shop
}
