import json
import ./builders { choice }
import ./catalog { Catalog }
import ./change { changed }
import ./helpers { matched, pasted, planned, renamed }
import ./matching { Match }
import ./paste_plan
import ./renaming { Renaming }
import ./small_shop { lamps }
import ./taxonomy { root }
import ./value { Value }

// Renames the first name to the second, that to the third, and so on.
fn renamed_through(shop: Catalog, names: [Text]) -> Catalog {
  var after = shop
  for at in 1..names.size { after = renamed(after, names[at - 1], names[at]) }
  after
}

// The matches are written as in "Gray>Grey Navy>Blue".
fn matched_in_turn(shop: Catalog, label: Text, matches: Str) -> Catalog {
  var after = shop
  for pair in matches.words() {
    (from, some(to)) = pair.cut('>') else panic("it's a pair")
    after = matched(after, label, from, to)
  }

  after
}

fn old_values(shop: Catalog, key: Key) -> Text {
  shop.vocabulary.old_values_of(key).map((_, it) => "{it.was}>{it.now}").join(" ")
}

fn old_names(shop: Catalog) -> Text {
  shop.vocabulary.names.map((_, it) => "{it.was} → {it.now}").join(", ")
}

test "old names follow later renames, and a change of case isn't one" {
  shop = renamed_through(small_shop.new(), ["Width", "Span", "Reach", "REACH"])
  expect old_names(shop) == "Width → REACH, Span → REACH"
  expect old_names(renamed(shop, "REACH", "width")) == "Span → width, REACH → width"
  expect old_names(renamed(shop, "REACH", "Room")) == "Width → Room, Span → Room, REACH → Room"
}

test "no other field may take an old name, until it's forgotten" {
  shop = renamed(small_shop.new(), "Width", "Span")
  taking: change.Change = each(
    change.Change.attach(lamps, Field { name: "WIDTH" }),
    :rename_field(Renaming { from: "Room", to: "width" }),
  )
  expect changed(shop, taking) fails Refusal.old_name(_)
  expect changed(changed(shop, :forget_name("Width")), taking) succeeds
}

test "renaming the values that lost a join leaves the old name with its field" {
  shop = renamed(small_shop.new(), "Rating", "Bulb")
  after = renamed(shop, "Rating", each("Seal", "RATING"))
  expect old_names(after) == "Rating → Bulb" and after.products["arc"].values.size == 4
}

test "the paste dialog doesn't suggest a field for the values that lost a join" {
  shop = renamed(small_shop.new(), "Rating", "Bulb")
  expect planned(shop, "SKU,Room\narc,Study").fieldless_labels.is_empty()
}

test "of a row's columns for one field, the current name's wins, or else the leftmost" {
  shop = renamed_through(small_shop.new(), ["Width", "Span", "Reach"])
  (cells, due, losers) = each(
    ("1,2,3", "3 cm", "1 cm,2 mm"),
    ("1,2,", "1 cm", "2 mm"),
    (",2,", "2 mm", ""),
    ("2,20,0.02 m", "0.02 m", ""),
  )
  plan = planned(shop, "SKU,span,Width (mm),Reach\narc,{cells}")
  expect plan.notes == ["span is read as Reach.", "Width is read as Reach."]
  expect plan.warnings == losers.split(',')
    .list()
    .filter(it => not it.is_empty())
    .map(lost => "Row 2 has different values for Reach, and {due} wins over {lost}.")
  values = changed(shop, plan.change).products["arc"].values
  expect values["reach"].text == due and values.size == 4
}

test "a sheet with two columns of one old name is refused" {
  shop = renamed(small_shop.new(), "Width", "Span")
  expect paste_plan.forecast(shop, "SKU,Width,width\narc,1,2", root) is :refused(_)
}

test "an old name fills its field, whatever else its heading could mean" {
  name = each("Title", "Code", "Category path")
  shop = renamed(changed(small_shop.new(), :attach(root, Field { name })), name, "Motto")
  expect pasted(shop, "{each("SKU", "Name")},{name}\narc,dusk")
    == changed(shop, :enter(["arc"], "Motto", "dusk"))
}

test "old words are saved, and an older save has none" {
  shop = matched(renamed(small_shop.new(), "Width", "Span"), "Bulb", "E27", "Screw")
  expect json.decode<Catalog>(json.encode(shop)) == shop
  (older, some(_)) = json.encode(small_shop.new()).cut_text(`,"vocabulary"`) else panic("it's last")
  expect json.decode<Catalog>(older + "}") == small_shop.new()
}

test "old values follow later matches and renames, and can be matched back" {
  (matches, due) = each(
    ("E27>ES ES>Screw", "E27>Screw ES>Screw"),
    ("E27>ES E14>ES ES>e27", "E14>e27 ES>e27"),
    ("E27>ES ES>es", "E27>es"),
    ("E27>e27", ""),
  )
  shop = renamed(matched_in_turn(small_shop.new(), "Bulb", matches), "Bulb", "Fitting")
  expect old_values(shop, "fitting") == due and old_values(shop, "bulb") == ""
}

test "an old value is refused by its field's lists and by other matches, until it's forgotten" {
  shop = matched(small_shop.new(), "Bulb", "E27", "Screw")
  using: change.Change = each(
    change.Change.attach(lamps, choice("BULB", ["E14", "e27"])),
    :match_value(Match { label: "Bulb", from: "E14", to: "E27" }),
    :match_value(Match { label: "Bulb", from: "E27", to: "E14" }),
  )
  expect changed(shop, using) fails Refusal.old_value(_)
  expect changed(shop, :attach(lamps, choice("Spare", ["E27"]))) succeeds

  forgotten = changed(shop, :forget_value("bulb", "E27"))
  expect forgotten.vocabulary == Vocabulary {} and changed(forgotten, using) succeeds
}

test "an old value becomes the new one, however it's entered" {
  shop = matched(small_shop.new(), "Bulb", "E27", "Screw")
  entering: change.Change = each(
    planned(shop, "SKU,Bulb\nbud,e27").change,
    :enter(["bud"], "Bulb", " e27 "),
    :edit_product("bud", "bud", [Value { label: "Bulb", text: "E27" }]),
  )
  expect changed(shop, entering).products["bud"].values["bulb"].text == "Screw"
  expect pasted(shop, "SKU,Room\nbud,E27").products["bud"].values["room"].text == "E27"
}

test "two columns that only differ by an old value get no warning" {
  shop = renamed(matched(small_shop.new(), "Bulb", "E27", "Screw"), "Bulb", "Fitting")
  expect planned(shop, "SKU,Bulb,Fitting\nbud,E27,screw").warnings.is_empty()
}

test "after a join both fields' matches apply, and the new name's win a conflict" {
  (old_matches, new_matches, due, list) = each(
    ("a>b", "c>d", "c>d a>b", "b, d"),
    ("a>b", "a>c", "a>c", "c, b, d"),
    ("a>b", "b>a", "b>a", "a, c, d"),
    ("a>b", "b>c", "b>c a>c", "c, d"),
    ("b>c", "a>b", "a>c b>c", "c, d"),
    ("b>c d>a", "a>b c>d", "a>d c>d b>d", "d"),
  )
  var shop = Catalog()
  for name in ["Tint", "Hue"] { shop.attach(root, choice(name, ["a", "b", "c", "d"])) }
  shop = pasted(shop, "SKU,Name,Tint,Hue\n1,One,a,\n2,Two,,b\n3,Three,c,\n4,Four,,d")
  shop = renamed(
    matched_in_turn(matched_in_turn(shop, "Tint", old_matches), "Hue", new_matches),
    "Tint",
    "Hue",
  )
  expect old_values(shop, "hue") == due and shop.tree.fields(root)["hue"].allowed.text() == list
  expect shop.products.all((_, it) => it.is_complete(shop.tree.fields(root)))
}

test "a join compares a product's two values once the matches have been applied" {
  var shop = pasted(Catalog(), "SKU,Name,Color,Colour\n1,One,Gray,Grey")
  shop.attach(root, Field { name: "Colour" })
  shop = renamed(matched(shop, "Colour", "Gray", "Grey"), "Color", "Colour")
  expect shop.products["1"].values.keys() == ["colour"]
}
