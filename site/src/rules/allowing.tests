import ./builders { choice, number }
import ./change { changed }
import ./helpers { pasted, shown }
import ./impact
import ./sample
import ./small_shop { garden, indoor, lamps, lanterns, stock }

fn allowed(shop: Catalog, sku: Sku, key: Key) -> Catalog { changed(shop, :allow_value(sku, key)) }

// Each list that differs, by what it has gained at its end.
fn additions(after: Catalog, before: Catalog, key: Key) -> List<Text> {
  after.tree.categories.filter((id, now) => now != before.tree.categories[id]).map((id, now) => {
    was = before.tree.categories[id].fields[key].allowed.text()
    "{now.name}{now.fields[key].allowed.text().strip_prefix(was) else " was rewritten"}"
  })
}

test "an allowed value goes in the list that's inherited, as the product spells it" {
  before = pasted(sample.shop(), "SKU,Material\nSE-101,BAMBOO\nTA-201,Bamboo\nPA-701,Bamboo")
  after = allowed(before, "SE-101", "material")
  expect additions(after, before, "material") == ["Furniture, BAMBOO"]
  expect ["SE-101", "SE-118", "TA-201", "PA-701"].map(sku => shown(after, sku, "material") else "")
    == ["BAMBOO", "BAMBOO", "", ""]
  expect after.products == before.products
}

test "an allowed value goes in each list above that lacks it, and in no other" {
  (value, due) = each(
    ("Glass", "Desks, Glass"),
    ("Teak", "Tables, Teak | Desks, Teak"),
    ("Cork", "Furniture, Cork | Tables, Cork | Desks, Cork"),
  )
  before = pasted(sample.shop(), "SKU,Material\nDE-301,{value}")
  after = allowed(before, "DE-301", "material")
  expect additions(after, before, "material").join(" | ") == due
  expect shown(after, "DE-301", "material") == value
}

test "Allow leaves a list as it is, if that has the value and is held back" {
  before = changed(small_shop.new(), :move(lamps, garden))
  after = allowed(before, "bud", "bulb")
  expect additions(after, before, "bulb") == ["Garden, E14"]
    and shown(after, "bud", "bulb") == "E14"
}

// Lamps has its own rule for Bulb, which Garden's list holds back altogether.
fn clashing(own: Field, value: Str) -> Catalog {
  var shop = small_shop.new()
  shop.attach(lamps, own)
  shop = changed(shop, :move(lamps, garden))
  stock(edit shop, "bud", lamps, [("Bulb", value)])
  shop
}

test "Allow adds nothing to a rule that's wholly held back, so its other products keep their values" {
  before = clashing(each(choice("Bulb", ["E14"]), number("Bulb", :plain)), "B22")
  after = allowed(before, "bud", "bulb")
  expect additions(after, before, "bulb") == ["Garden, B22"]
  expect shown(after, "bud", "bulb") == "B22" and shown(after, "arc", "bulb") == "E27"
}

test "a first value in common narrows a list that was held back, and the preview says so" {
  before = clashing(choice("Bulb", ["E14"]), "E14")
  :allowed(effect) = impact.forecast(before, :allow_value("bud", "bulb")) else panic("it's a gap")
  expect effect.newly_incomplete == ["arc", "cone"]
  expect shown(allowed(before, "bud", "bulb"), "bud", "bulb") == "E14"
}

test "a number that got a unit while it was away is allowed as its gap shows it" {
  var shop = small_shop.new()
  shop.attach(lamps, Field { name: "Size" })
  stock(edit shop, "eve", lamps, [("Size", "40")])
  shop = changed(changed(shop, :attach(lamps, number("Size", :inch))), :detach(lamps, "size"))
  shop.attach(indoor, choice("Size", ["S"]))
  expect shown(allowed(shop, "eve", "size"), "eve", "size") == "40 in"
}

test "Allow refuses an old value until it's forgotten" {
  var shop = small_shop.new()
  shop.attach(lamps, choice("Size", ["Large"]))
  shop.attach(lanterns, number("Size", :inch))

  // Only an older save can have both that rule and this match.
  shop.vocabulary.match_value("size", "40 in", "Large")
  shop = changed(changed(shop, :enter(["dusk"], "Size", "40")), :move_products(["dusk"], lamps))
  expect allowed(shop, "dusk", "size") fails Refusal.old_value(_)
  shop = changed(shop, :forget_value("size", "40 in"))
  expect shown(allowed(shop, "dusk", "size"), "dusk", "size") == "40 in"
}

test "there's nothing to allow for a number, or a value that's missing, fieldless or in use" {
  (sku, key) = each(
    ("DE-304", "height"),
    ("TA-205", "shape"),
    ("SE-108", "weather rating"),
    ("SE-101", "material"),
    ("XX-000", "material"),
  )
  expect allowed(sample.shop(), sku, key) fails Refusal.gone
}
