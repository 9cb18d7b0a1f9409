import ./builders { choice, number }

const furniture = 1
const lamps = 2
const desk_lamps = 3
const garden = 4

fn shop() -> Taxonomy {
  var tree = Taxonomy()
  _ = tree.add(root, "Furniture")
  _ = tree.add(furniture, "Lamps")
  _ = tree.add(lamps, "Desk lamps")
  _ = tree.add(root, "Garden")
  tree.attach(furniture, number("Width", :centimeter))
  tree.attach(lamps, choice("Bulb", ["E27", "E14", "GU10"]))
  tree.attach(desk_lamps, choice("Bulb", ["E14", "GU10"]))
  tree.attach(garden, choice("Bulb", ["E27", "GU10"]))
  tree
}

test "fields pass down, and not up or sideways" {
  tree = shop()
  expect tree.fields(desk_lamps).values()
    == [number("Width", :centimeter), choice("Bulb", ["E14", "GU10"])]
  expect tree.fields(furniture).keys() == ["width"]
  expect tree.fields(garden).keys() == ["bulb"]
}

test "a field can't be attached if it widens one from any level above" {
  var tree = shop()
  expect tree.attach(desk_lamps, choice("BULB", ["B22"])) fails Refusal.widens(:choices(_), _)
  expect tree.attach(desk_lamps, Field { name: "Width" }) fails Refusal.widens(:other_kind, _)
  expect tree == shop()
}

test "narrowing a parent narrows its children too" {
  var tree = shop()
  tree.attach(lamps, choice("Bulb", ["E27", "E14"]))
  expect tree.fields(desk_lamps)["bulb"] == choice("Bulb", ["E14"])
}

test "each category has a path of its own" {
  var tree = shop()
  expect tree.branch(root).map(id => tree.path(id)) == [
    "All products",
    "Furniture",
    "Furniture > Lamps",
    "Furniture > Lamps > Desk lamps",
    "Garden",
  ]
  expect tree.add(root, " garden ") fails Refusal.name_taken("Garden")
  expect tree.rename(furniture, "Garden") fails Refusal.name_taken("Garden")
  expect tree.add(root, "A > B") fails Refusal.separator_in_name
  expect tree.add(root, " ") fails Refusal.blank_name
  tree.rename(garden, "GARDEN ")
  expect tree.name(garden) == "GARDEN"
}
