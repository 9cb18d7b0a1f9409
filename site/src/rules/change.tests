import ./builders { number }
import ./small_shop { garden, indoor, lamps, lanterns, stock }
import ./taxonomy { root }

fn set_aside(shop: Catalog, sku: Sku) -> List<Key> {
  shop.products[sku].set_aside(shop.tree.fields(shop.products[sku].category))
}

fn paths(shop: Catalog) -> List<Text> { shop.tree.branch(root)[1..].map(id => shop.tree.path(id)) }

test "a value is set aside by a move, and returns when that's reversed" {
  moved = changed(small_shop.new(), :move(lamps, garden))
  expect set_aside(moved, "bud") == ["room", "bulb"]
  expect changed(moved, :move(lamps, indoor)) == small_shop.new()
}

test "a value is set aside when its product moves alone, and returns when that moves back" {
  moved = changed(small_shop.new(), :move_products(["dusk"], indoor))
  expect set_aside(moved, "dusk") == ["bulb", "rating"]
  expect changed(moved, :move_products(["dusk"], lanterns)) == small_shop.new()
}

test "a merge can keep the fields that its heir lacks, as optional ones" {
  plain = changed(small_shop.new(), :merge(lamps, lanterns, false))
  expect plain.skus_in(lanterns) == ["arc", "bud", "cone", "dusk"]
  expect set_aside(plain, "arc") == ["room"]

  keeping = changed(small_shop.new(), :merge(lamps, lanterns, true))
  expect set_aside(keeping, "arc").is_empty()
  expect keeping.products["dusk"].is_complete(keeping.tree.fields(lanterns))
}

test "subcategories with the same name merge along with their parents" {
  shop = changed(
    changed(small_shop.new(), :rename_category(lanterns, "LAMPS")),
    :merge(garden, indoor, false),
  )
  expect paths(shop) == ["Indoor", "Indoor > Lamps"]
  expect shop.skus_in(lamps).size == 4
}

test "a child can take the place of a parent of the same name" {
  shop = changed(
    changed(small_shop.new(), :rename_category(lanterns, "Garden")),
    :merge(garden, root, false),
  )
  expect paths(shop) == ["Garden", "Indoor", "Indoor > Lamps"]
}

test "attaching a field gives its unit to the bare numbers under it, and to no others" {
  var shop = small_shop.new()
  stock(edit shop, "under", lamps, [("Weight", "2")])
  stock(edit shop, "measured", lamps, [("Weight", "2 lb")])
  stock(edit shop, "elsewhere", garden, [("Weight", "2")])
  shop = changed(shop, :attach(indoor, number("Weight", :kilogram)))
  expect shop.products.filter_map((_, it) => it.values.get("weight")?.text) == ["2 kg", "2 lb", "2"]
}

test "a bare number gets the attached field's unit, though its subcategory shows another" {
  var shop = small_shop.new()
  stock(edit shop, "bench", root, [("Width", "120")])
  shop = changed(shop, :move_products(["bench"], garden))
  shop = changed(shop, :attach(root, number("Width", :centimeter)))
  expect shop.products["bench"].shown("width", shop.tree.fields(garden)) == "1200 mm"
}
