import json
import ./builders { choice, number }
import ./change { changed }
import ./helpers { matched, renamed }
import ./small_shop { garden, indoor, lamps, lanterns, stock }
import ./taxonomy { root }
import ./units

test "a match from a number is refused, naming each category where the field is a number" {
  var shop = small_shop.new()
  shop.attach(lamps, choice("Size", ["40", "Large"]))
  shop.attach(garden, number("Size", each(units.Unit.plain, :inch), most: 10))
  shop.attach(lanterns, shop.tree.fields(garden)["size"])
  wanted = Match { label: "Size", from: each(" 40", "1,5", "40 KG"), to: each("Large", "41") }
  expect change.objection(shop, :match_value(wanted))
    == "Size is a number in Garden, Lanterns, so “{wanted.from.trim()}” can't be matched to another value."
  expect matched(shop, "Size", "Large", "41").tree.fields(lamps)["size"].choices() == ["40", "41"]
  expect matched(shop, "Bulb", "40", "E27") succeeds
}

test "a number's rule counts while a parent's list holds it back" {
  var shop = small_shop.new()
  shop.attach(lamps, number("Size", :plain))
  shop.attach(garden, choice("Size", ["S", "M"]))
  shop = changed(shop, :move(lamps, garden))
  expect matched(shop, "Size", "40", "M") fails Refusal.would_replace_number(:new_match(_, _, [
    "Lamps",
  ]))
}

// Size is a number in Lamps, and remembers that 40 and 42 are matched.
fn older_save() -> Catalog {
  var shop = small_shop.new()
  shop.attach(garden, choice("Size", ["S", "M"]))
  shop.attach(lamps, number("Size", :plain))
  for from in ["40", "42"] { shop.vocabulary.match_value("size", from, "M") }
  json.decode<Catalog>(json.encode(shop))
}

test "in an older save, a match from a number stays until it's forgotten" {
  var shop = older_save()
  expect changed(shop, :enter(["dusk"], "Size", "40")).products["dusk"].values["size"].text == "M"
  shop = changed(changed(shop, :forget_value("size", "40")), :enter(["arc"], "Size", "40"))
  expect shop.products["arc"].values["size"].text == "40"
}

test "an older save opens and can be changed, but no other field may join the one that has both" {
  shop = changed(Catalog(), :replace(older_save()))
  step: change.Change = each(
    change.Change.attach(lamps, number("Depth", :inch)),
    :rename_field(Renaming { from: "Room", to: "Rating" }),
    :match_value(Match { label: "Bulb", from: "E27", to: "Screw" }),
    :merge(lamps, lanterns, true),
    :attach(lamps, number("Size", :plain, most: 50)),
    :rename_field(Renaming { from: "Size", to: "Fit" }),
  )
  expect changed(shop, step) succeeds
  expect renamed(shop, "Width", "Size") fails Refusal.would_replace_number(:remembered(_))
}

test "refusing a rule or a join names each match from a number, and forgetting those is enough" {
  var shop = small_shop.new()
  for (label, from, to) in [
    ("Bulb", "5 W", "E14"), ("Bulb", "ES", "E27"), ("Room", "5 w", "Hall"),
    ("Room", "1,5", "Study"),
  ] {
    shop = matched(shop, label, from, to)
  }

  // A match that outlasts its field counts too.
  shop = changed(changed(shop, :detach(indoor, "room")), :remove_products(["arc", "bud"]))
  expect change.objection(shop, :attach(root, number("Room", :plain)))
    == "A remembered match would replace a number: 5 w → Hall in Room; 1,5 → Study in Room. Forgetting those matches on the Fields tab lets you go on."
  expect renamed(shop, "Width", "Room") fails Refusal.would_replace_number(:remembered([_, _]))

  shop = renamed(shop, "Bulb", "Room")
  expect renamed(shop, "Room", "Width") fails Refusal.would_replace_number(:remembered([_, _]))
  for value in ["5 W", "1,5"] { shop = changed(shop, :forget_value("room", value)) }
  expect renamed(shop, "Room", "Width").vocabulary.old_values_of("width").size == 1
}

test "a join that drops the only number rule is refused just if a match would replace its number" {
  size = each("40", "41")
  var shop = small_shop.new()
  shop.attach(lamps, choice("Fit", ["S", "M"]))
  shop.attach(lamps, number("Size", :plain))
  stock(edit shop, "eve", lamps, [("Size", size)])
  shop = matched(shop, "Fit", "40", "M")
  if size == "40" {
    expect renamed(shop, "Size", "Fit") fails Refusal.would_replace_number(:remembered([
      ("Fit", _),
    ]))
  } else {
    expect renamed(shop, "Size", "Fit").products["eve"].values["fit"].text == "41"
  }
}
