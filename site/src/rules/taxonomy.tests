import ./builders { choice, number }

const furniture = 1
const lamps = 2
const desk_lamps = 3
const garden = 4

fn shop() -> Taxonomy {
  var tree = Taxonomy()
  _ = tree.add(root, "Furniture")
  _ = tree.add(furniture, "Lamps")
  _ = tree.add(lamps, "Desk lamps")
  _ = tree.add(root, "Garden")
  tree.attach(furniture, number("Width", :centimeter))
  tree.attach(lamps, choice("Bulb", ["E27", "E14", "GU10"]))
  tree.attach(desk_lamps, choice("Bulb", ["E14", "GU10"]))
  tree.attach(garden, choice("Bulb", ["E27", "GU10"]))
  tree
}

test "fields pass down, and not up or sideways" {
  tree = shop()
  expect tree.fields(desk_lamps).values()
    == [number("Width", :centimeter), choice("Bulb", ["E14", "GU10"])]
  expect tree.fields(furniture).keys() == ["width"]
  expect tree.fields(garden).keys() == ["bulb"]
}

test "a field can't be attached if it widens one from any level above" {
  var tree = shop()
  expect tree.attach(desk_lamps, choice("BULB", ["B22"])) fails Refusal.widens(:choices(_), _)
  expect tree.attach(desk_lamps, Field { name: "Width" }) fails Refusal.widens(:other_kind, _)
  expect tree == shop()
}

test "narrowing a parent narrows its children too" {
  var tree = shop()
  tree.attach(lamps, choice("Bulb", ["E27", "E14"]))
  expect tree.fields(desk_lamps)["bulb"] == choice("Bulb", ["E14"])
}

test "each category has a path of its own" {
  var tree = shop()
  expect tree.branch(root).map(id => tree.path(id)) == [
    "All products",
    "Furniture",
    "Furniture > Lamps",
    "Furniture > Lamps > Desk lamps",
    "Garden",
  ]
  expect tree.add(root, " garden ") fails Refusal.name_taken("Garden")
  expect tree.rename(furniture, "Garden") fails Refusal.name_taken("Garden")
  expect tree.add(root, "A > B") fails Refusal.separator_in_name
  expect tree.add(root, " ") fails Refusal.blank_name
  tree.rename(garden, "GARDEN ")
  expect tree.name(garden) == "GARDEN"
}

test "a moved branch takes its new parent's fields, and gets its own back when it returns" {
  var tree = shop()
  tree.move(lamps, garden)
  expect tree.path(desk_lamps) == "Garden > Lamps > Desk lamps"
  expect tree.fields(desk_lamps).values() == [choice("Bulb", ["GU10"])]
  tree.move(lamps, root)
  tree.move(lamps, furniture)
  expect tree == shop()
}

test "a move that would break the tree is refused" {
  var tree = shop()
  _ = tree.add(garden, "lamps")
  expect tree.move(lamps, lamps) fails Refusal.inside_itself
  expect tree.move(furniture, desk_lamps) fails Refusal.inside_itself
  expect tree.move(root, garden) fails Refusal.root
  expect tree.move(lamps, furniture) fails Refusal.already_there
  expect tree.move(lamps, garden) fails Refusal.name_taken("lamps")
  expect tree.move(lamps, 99) fails Refusal.gone
}

test "a dissolved category's children go to its heir" {
  var tree = shop()
  expect tree.dissolve(lamps, desk_lamps) fails Refusal.inside_itself
  tree.dissolve(lamps, garden)
  expect not tree.has(lamps) and tree.path(desk_lamps) == "Garden > Desk lamps"
}

test "the top category keeps its name, and no other can take it" {
  var tree = shop()
  expect tree.rename(root, "Shop") fails Refusal.root
  expect tree.rename(lamps, "ALL products") fails Refusal.root_name
  expect tree.add(garden, "All products") fails Refusal.root_name
}

test "an edit starts from a field that can be saved, and doesn't copy the parent's limits" {
  var tree = shop()
  tree.attach(furniture, number("Width", :centimeter, most: 90))
  expect tree.editable_field(furniture, "width") == number("Width", :centimeter, most: 90)
  expect tree.editable_field(lamps, "width") == number("Width", :centimeter)
  tree.move(lamps, garden)
  expect tree.editable_field(lamps, "bulb") == choice("Bulb", ["E27", "GU10"])
}

test "an edit keeps a limit that's in force, though the parent holds back the other" {
  var tree = shop()
  tree.attach(lamps, number("Width", :centimeter, least: 65, most: 125))
  tree.attach(furniture, number("Width", :centimeter, most: 120))
  expect tree.editable_field(lamps, "width") == number("Width", :centimeter, least: 65)
}
