import json
import test_tabs { css, open_tab }
import ./rules/sample
import ./steps { add_products, go_to, open_at, open_empty, preview_move, seen, show }

with test_tabs

test "the first visit shows the sample shop, with each branch's counts" {
  tab = open_tab("/")
  expect tab.texts(css(".completeness p")) == ["47 of 55 products complete"]
  expect tab.texts(css(".category-row .name")).join(", ")
    == "All products, Furniture, Lamps, Floor lamps, Table lamps, Seating, Storage, Tables, Desks, Outdoor, Garden lights, Patio, Rugs"
  expect tab.texts(css(".category-row .count")).join(" ") == "55 42 10 4 6 18 5 9 4 9 4 5 4"
  expect tab.texts(css(".category-row .badge")).map(it => Text(it.first_bytes(1))).join(" ")
    == "8 6 1 1 2 1 2 1 1 1 1"
}

test "the map has a square for each product, and a tag for each field" {
  tab = open_tab("/")
  expect tab.count(css(".box .square")) == 55 and tab.count(css(".box .square.incomplete")) == 8
  tab.click("Open Tables")
  expect tab.count(css(".box .square")) == 9 and tab.is_visible("Hallway console needs Shape")
  expect tab.texts(css(".inherited .tag"))
    == ["Brand", "Width cm", "Depth cm", "Height cm", "Material"]
  expect tab.texts(css(".box .tag.narrowed")) == ["Material", "Height cm", "Material", "Shape"]
}

test "the map draws 120 of a category's products, and counts the rest" {
  set_time_limit(120s)
  tab = open_empty()
  add_products(tab, "Name\n{List.filled_by(125, at => "Item {at}").join("\n")}")
  expect tab.count(css(".box .square")) == 120 and seen(tab, ".squares small") == "and 5 more"
}

test "a category is added, renamed and, while it's empty, deleted" {
  tab = open_at("Outdoor")
  expect not tab.is_visible("Delete category")
  tab.click("New category…")
  tab.type("Category name", "patio")
  tab.press("enter")
  expect seen(tab, "dialog .alert").starts_with("There's already a category called “Patio”")
  tab.type("Category name", "Grills")
  tab.press("enter")
  go_to(tab, "Grills")
  tab.click("Rename category")
  tab.type("Category name", "Barbecues")
  tab.click("Rename")
  expect seen(tab, "h1") == "Barbecues"
  tab.click("Delete category")
  expect seen(tab, ".box .title") == "Outdoor | Garden lights | Patio"
}

test "the welcome shows a move, and goes once the sample is changed" {
  tab = open_tab("/")
  tab.click("What if Lamps moved to Outdoor?")
  expect seen(tab, ".verdict h3") == "5 products would become incomplete"
  tab.click("Move")
  expect not tab.is_visible("What if Lamps moved to Outdoor?")
}

test "every section fits a phone" {
  set_time_limit(120s)
  tab = open_at("Seating")
  tab.resize(390, 800)
  for section in ["Fields", "Products", "Gaps", "Set aside", "Map"] {
    show(tab, section)
    expect not tab.overflows_horizontally(css("html"))
      and not tab.overflows_horizontally(css("main"))
  }
}

test "no run of clicks and keys makes the page panic" {
  set_time_limit(120s)
  tab = open_at("Seating")
  show(tab, each("Map", "Fields", "Products", "Gaps"))
  tab.run_random_steps(60)
}

test "every section and the move dialog are drawn, even for hundreds of levels" {
  set_time_limit(120s)

  // Only pasting has a limit, so moves or an older save can still go this deep.
  var shop = sample.shop(), id = sample.category("Rugs")
  for _ in 0..each(10, 11, 400) { id = shop.add_category(id, "Small") }
  _ = shop.add_category(id, "Mats")
  tab = open_tab("/")
  tab.store(:local, "catalog", json.encode(shop))
  add_products(tab, "Name,Category\nMat,Mats")
  for section in ["Fields", "Products", "Gaps", "Set aside", "Map"] { show(tab, section) }

  // Each of the 56 products has a square, or is counted in a box that's drawn closed.
  expect tab.count(css(".box .square"))
      + tab.count(css(".box small", text: "1 more product inside"))
    == 56
  preview_move(tab, "Rugs", "Outdoor")
  expect seen(tab, ".verdict h3") == "3 products would become incomplete"
}
