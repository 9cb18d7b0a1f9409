import ./builders { choice, number }
import ./change { changed }
import ./helpers { pasted, renamed, shown, values }
import ./small_shop { garden, indoor, lamps }
import ./taxonomy { CategoryId }
import ./units
import ./value { is_same }

const desks = 1
const rugs = 2

// A desk with these two values, and a category of rugs.
fn desk_shop(width: Str, breadth: Str, rules: [(CategoryId, Field)] = []) -> Catalog {
  text = "SKU;Name;Category;Width;Breadth\nD1;Desk;Desks;{width};{breadth}\nR1;Mat;Rugs"
  var shop = pasted(Catalog(), text)
  for (id, own) in rules { shop = changed(shop, :attach(id, own)) }
  shop
}

test "a rename reaches every rule and every value, and each keeps its place" {
  name = each("Span", "WIDTH")
  shop = renamed(renamed(small_shop.new(), "Width", " {name} "), "Rating", "Seal")
  expect shop.tree.fields(lamps).map((_, it) => it.name) == [name, "Room", "Bulb"]
  expect shop.tree.fields(garden)[key_of(name)] == number(name, :millimeter)
  expect values(shop, "arc") == "{name}: 30 cm; Room: Hall; Bulb: E27; Seal: IP44"
  expect shop.products["arc"].set_aside(shop.tree.fields(lamps)) == ["seal"]
}

test "a rename follows a new field's naming rules" {
  name = each("", " ", "sku", "Name", "Category", "Set aside", "Span (cm)")
  expect renamed(small_shop.new(), "Width", name) fails Refusal.unfit_field_name(_)
}

test "a rename is a join just if another field or value has the name" {
  shop = desk_shop("1", "2", [(rugs, Field { name: "Pile" })])
  joins =
    ["breadth", "Pile", "WIDTH", "Span"].map(to => Renaming { from: "Width", to }.is_join_in(shop))
  expect joins == [true, true, false, false]
}

test "where a category has both fields of a join, lists are pooled, and otherwise the new name's rule stays" {
  (is_new_required, is_old_required) = (each(true, false), each(true, false))
  (resident, arriving, due) = each(
    (choice("Width", ["S", "M"]), choice("Breadth", ["L", "s"]), choice("Width", ["S", "M", "L"])),
    (choice("Width", ["S"]), Field { name: "Breadth" }, choice("Width", ["S"])),
    (number("Width", :inch), choice("Breadth", ["L"]), number("Width", :inch)),
    (number("Width", :inch, most: 9), number("Breadth", :meter), number("Width", :inch, most: 9)),
  )
  shop = desk_shop("", "", [
    (desks, Field { ..arriving, is_required: is_old_required }),
    (desks, Field { ..resident, is_required: is_new_required }),
  ])
  expect renamed(shop, "Breadth", "Width").tree.fields(desks).values()
    == [Field { ..due, is_required: is_new_required or is_old_required }]
}

test "a child's rule is held back by the parent's that it's joined to, and is kept" {
  shop = renamed(small_shop.new(), "Bulb", "Room")
  expect shop.tree.fields(lamps)["room"] == shop.tree.fields(indoor)["room"]
  expect shop.tree.categories[lamps].fields["room"] == choice("Room", ["E27", "E14"])
}

test "in a join, a product's equal values become one" {
  (width, breadth) = each(
    ("Wide", "WIDE"),
    ("120 cm", "1.2 m"),
    ("127 cm", "50 in"),
    ("1.5", "1,50"),
    ("0", "-0.0"),
    ("0.0000001 m", "0.0001 mm"),
  )
  expect values(
    renamed(desk_shop(width, breadth), "Breadth", "Width", old_name_wins: each(true, false)),
    "D1",
  ) == "Width: {width}"
}

test "if a product's two values differ in a join, the loser stays under the old name" {
  (width, breadth) = each(
    ("Wide", "Narrow"),
    ("120 cm", "120"),
    ("1 W", "1 ml"),
    ("5 cm", "-5 cm"),
    ("39.37 in", "1 m"),
    ("1.0000001 m", "1.0000002 m"),
    ("007", "7"),
  )
  shop = desk_shop(width, breadth)
  expect values(renamed(shop, "Breadth", "Width"), "D1") == "Width: {width}; Breadth: {breadth}"
  expect values(renamed(shop, "Breadth", "Width", old_name_wins: true), "D1")
    == "Width: {breadth}; Breadth: {width}"
}

test "any two quantities can be compared" (one: Text, other: Text) {
  expect is_same(one, other) == is_same(other, one)
  figure = each("5.", ".5", "-.5", "5,", "-5", "00.50", "1.2345678901234567890123")
  expect is_same("{figure} m", "{figure}m") == (units.Quantity.read(figure) is not none)
}

test "a join gives a bare number the unit if it had no field, under whichever name" {
  rules = [(desks, number("Width", :centimeter))]
  expect values(renamed(desk_shop("", "60", rules), "Breadth", "Width"), "D1") == "Width: 60 cm"
  expect values(renamed(desk_shop("", "60", rules), "Width", "Breadth"), "D1") == "Breadth: 60 cm"
  expect values(renamed(desk_shop("0.6 m", "60", rules), "Breadth", "Width"), "D1")
    == "Width: 0.6 m"

  had_field = desk_shop("", "60", rules + [(desks, Field { name: "Breadth" })])
  expect values(renamed(had_field, "Breadth", "Width"), "D1") == "Width: 60"
}

test "a number that a move set aside returns bare, though a join gave it a unit" {
  var shop = desk_shop(each("", "40"), "40", [
    (desks, number("Breadth", :plain)),
    (rugs, number("Width", :inch)),
  ])
  shop = renamed(changed(shop, :move_products(["D1"], rugs)), "Breadth", "Width")
  expect shown(shop, "D1", "width") == "40 in" and values(shop, "D1") == "Width: 40 in"
  expect shown(changed(shop, :move_products(["D1"], desks)), "D1", "width") == "40"
}

test "of two equal values, a join keeps the spelling that a list needs" {
  rules = [(desks, choice("Breadth", ["1.2 m"]))]
  away = changed(desk_shop("120 cm", "1.2 m", rules), :move_products(["D1"], rugs))
  expect values(renamed(away, "Breadth", "Width"), "D1") == "Width: 1.2 m"

  needs_both = changed(away, :attach(rugs, choice("Width", ["120 cm"])))
  expect values(renamed(needs_both, "Breadth", "Width"), "D1") == "Width: 120 cm; Breadth: 1.2 m"
}
