import ./builders { choice, number }
import ./change { changed }
import ./field { Field }
import ./helpers { matched }
import ./small_shop { garden, indoor, lamps, stock }
import ./taxonomy { root }

fn texts(shop: Catalog, key: Key) -> List<Text> {
  shop.products.map((_, listed) => listed.values[key].text)
}

fn lists(shop: Catalog, key: Key) -> List<Text> {
  shop.tree.rules_for(key).map(rule => rule.allowed.text())
}

test "a match reaches every list and product, and no list gets a duplicate" {
  shop = matched(small_shop.new(), "Bulb", " e27", "GU10 ")
  expect lists(shop, "bulb") == ["GU10, E14", "GU10"]
  expect texts(shop, "bulb") == ["GU10", "E14", "GU10", "GU10"]
}

test "a match replaces only whole values, of that field alone, even where they're set aside" {
  var shop = small_shop.new()
  shop.attach(root, Field { name: "Note", is_required: false })
  stock(edit shop, "eve", indoor, [("Bulb", "e27"), ("Note", "E27")])
  stock(edit shop, "fay", indoor, [("Bulb", "E27 LED")])
  shop = matched(shop, "Bulb", "E27", "Screw")
  expect texts(shop, "bulb") == ["Screw", "E14", "Screw", "GU10", "Screw", "E27 LED"]
  expect shop.products["eve"].values["note"].text == "E27"
}

test "a match may change just the case" {
  shop = matched(small_shop.new(), "Bulb", "E27", "e27")
  expect lists(shop, "bulb") == ["e27, E14", "e27, GU10"] and texts(shop, "bulb")[0] == "e27"
}

test "a match needs two values, and a field that's text or a list" {
  (label, from, to) =
    each(("Bulb", " ", "E27"), ("Bulb", "E27", ""), ("Width", "1", "2"), ("Hue", "a", "b"))
  expect matched(small_shop.new(), label, from, to) fails Refusal
}

test "a number that got a unit while it was away returns as its match" {
  var shop = small_shop.new()
  shop.attach(lamps, choice("Size", ["39", "40"]))
  stock(edit shop, "eve", lamps, [("Size", "40")])
  shop =
    changed(changed(shop, :move_products(["eve"], garden)), :attach(garden, number("Size", :inch)))
  expect matched(shop, "Size", "40", "Large") fails Refusal.would_replace_number(
    :new_match(_, _, _)
  )
  shop = matched(changed(shop, :detach(garden, "size")), "Size", "40", "Large")
  shop = changed(changed(shop, :forget_value("size", "40")), :attach(garden, number("Size", :inch)))
  expect shop.products["eve"].shown("size", shop.tree.fields(garden)) == "40 in"
  expect shop.products["eve"].shown("size", shop.tree.fields(lamps)) == "Large"
}
