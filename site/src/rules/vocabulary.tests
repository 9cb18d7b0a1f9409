import json
import ./catalog { Catalog }
import ./change { changed }
import ./paste_plan { Plan }
import ./renaming { Renaming }
import ./small_shop { lamps }
import ./taxonomy { root }

fn renamed(shop: Catalog, names: [Text]) -> Catalog {
  var after = shop
  for at in 1..names.size {
    after = changed(after, :rename_field(Renaming { from: names[at - 1], to: names[at] }))
  }

  after
}

fn planned(shop: Catalog, text: Str) -> Plan {
  :planned(plan) = paste_plan.read(shop, text, root) else panic("it can be read")
  plan
}

fn pasted(shop: Catalog, text: Str) -> Catalog { changed(shop, planned(shop, text).change) }

fn old_names(shop: Catalog) -> Text {
  shop.vocabulary.names.map((_, it) => "{it.was} → {it.now}").join(", ")
}

test "old names follow later renames, and a change of case isn't one" {
  shop = renamed(small_shop.new(), ["Width", "Span", "Reach", "REACH"])
  expect old_names(shop) == "Width → REACH, Span → REACH"
  expect old_names(renamed(shop, ["REACH", "width"])) == "Span → width, REACH → width"
  expect old_names(renamed(shop, ["REACH", "Room"])) == "Width → Room, Span → Room, REACH → Room"
}

test "no other field may take an old name, until it's forgotten" {
  shop = renamed(small_shop.new(), ["Width", "Span"])
  taking: change.Change = each(
    change.Change.attach(lamps, Field { name: "WIDTH" }),
    :rename_field(Renaming { from: "Room", to: "width" }),
  )
  expect changed(shop, taking) fails Refusal.old_name(_)
  expect changed(changed(shop, :forget_name("Width")), taking) succeeds
}

test "renaming the values that lost a join leaves the old name with its field" {
  shop = renamed(small_shop.new(), ["Rating", "Bulb"])
  after = renamed(shop, ["Rating", each("Seal", "RATING")])
  expect old_names(after) == "Rating → Bulb" and after.products["arc"].values.size == 4
}

test "the paste dialog doesn't suggest a field for the values that lost a join" {
  shop = renamed(small_shop.new(), ["Rating", "Bulb"])
  expect planned(shop, "SKU,Room\narc,Study").fieldless_labels.is_empty()
}

test "of a row's columns for one field, the current name's wins, or else the leftmost" {
  shop = renamed(small_shop.new(), ["Width", "Span", "Reach"])
  (cells, due, losers) = each(
    ("1,2,3", "3 cm", "1 cm,2 mm"),
    ("1,2,", "1 cm", "2 mm"),
    (",2,", "2 mm", ""),
    ("2,20,0.02 m", "0.02 m", ""),
  )
  plan = planned(shop, "SKU,span,Width (mm),Reach\narc,{cells}")
  expect plan.notes == ["span is read as Reach.", "Width is read as Reach."]
  expect plan.warnings == losers.split(',')
    .list()
    .filter(it => not it.is_empty())
    .map(lost => "Row 2 has different values for Reach, and {due} wins over {lost}.")
  values = changed(shop, plan.change).products["arc"].values
  expect values["reach"].text == due and values.size == 4
}

test "two columns of one old name are still refused" {
  shop = renamed(small_shop.new(), ["Width", "Span"])
  expect paste_plan.read(shop, "SKU,Width,width\narc,1,2", root) is :unreadable(_)
}

test "an old name fills its field, whatever else its heading could mean" {
  name = each("Title", "Code", "Category path")
  shop = renamed(changed(small_shop.new(), :attach(root, Field { name })), [name, "Motto"])
  expect pasted(shop, "{each("SKU", "Name")},{name}\narc,dusk")
    == changed(shop, :enter(["arc"], "Motto", "dusk"))
}

test "old words are saved, and an older save has none" {
  shop = renamed(small_shop.new(), ["Width", "Span"])
  expect json.decode<Catalog>(json.encode(shop)) == shop
  (older, some(_)) = json.encode(small_shop.new()).cut_text(`,"vocabulary"`) else panic("it's last")
  expect json.decode<Catalog>(older + "}") == small_shop.new()
}
