import test_tabs { css, open_tab }
import ./app
import ./steps {
  add_products, go_to, move, open_at, pick, preview_merge, preview_move, progress, seen, show,
}

with test_tabs

test "a move is previewed value by value, and does what the preview said" {
  tab = open_at("Floor lamps")
  tab.click("Move…")
  expect tab.is_disabled("Move")
  pick(tab, "Outdoor")
  expect seen(tab, ".casualties li")
    == "Arc floor lamp would lack Weather rating | Tripod lamp would lack Material, Weather rating | Reading light would lack Weather rating"

  // Brand, Bulb type and three Materials carry over, and three dimensions convert, for four lamps.
  expect seen(tab, ".fates dd") == "11 | 12 | 1 | 5 | 3"
  expect seen(tab, "summary strong")
    == "Brand | Width | Depth | Height | Material | Weather rating | Bulb type | Power"
  expect seen(tab, ".shares > span")
    == "4 carried over | 4 converted | 4 converted | 4 converted | 3 carried over | 1 set aside | 1 returned | 3 missing | 4 carried over | 4 set aside"
  tab.click(css("summary strong", text: "Width"))
  expect seen(tab, "[open] > ul .detail")
    == "40 cm → 15.75 in | 58 cm → 22.83 in | 24 cm → 9.45 in | 32 cm → 12.6 in"
  expect progress(tab) == "47 of 55 products complete"

  tab.click("Move")
  expect progress(tab) == "44 of 55 products complete"
  expect seen(tab, ".crumbs button") == "All products | Outdoor"
}

test "moving back after a reload returns what was set aside" {
  tab = open_tab("/")
  move(tab, "Floor lamps", "Outdoor")
  tab.reload()
  preview_move(tab, "Floor lamps", "Lamps")
  expect seen(tab, ".fates .fate-returned dd") == "5"
  expect seen(tab, ".mended") == "3 products would become complete."
  tab.click("Move")
  expect progress(tab) == "47 of 55 products complete"
}

test "each destination shows its cost, and a category's own branch isn't offered" {
  tab = open_at("Furniture")
  tab.click("Move…")
  expect seen(tab, ".destinations .name") == "All products | Outdoor | Garden lights | Patio | Rugs"

  // Of 36 complete products, six have a weather rating, and three of those have a garden bulb.
  expect seen(tab, ".destinations .badge") == "30 | 33 | 30 | 36"
  pick(tab, "All products")
  expect tab.is_disabled("Move")
  pick(tab, "Outdoor")
  expect tab.texts(css(".curb"))[0]
    == "Furniture can't widen its parent's Material, so there it would be required: Teak, Steel, Glass, Rattan."
}

test "a drag only opens the preview, which Escape leaves" {
  tab = open_tab("/")
  tab.drag(css(".categories .name", text: "Rugs"), css(".categories .name", text: "Patio"))
  expect seen(tab, "dialog h2") == "Move Rugs into Patio"
  tab.press("escape")
  expect tab.count(css("dialog")) == 0 and tab.is_disabled("Undo last change")
}

test "a merge can keep its fields, and can be undone and redone" {
  tab = open_tab("/")
  preview_merge(tab, "Garden lights", "Patio")
  expect seen(tab, ".fates .fate-set_aside dd") == "8"
  tab.click("Give Patio these as optional fields: Bulb type, Power")
  expect seen(tab, ".fates .fate-set_aside dd") == "0"
  tab.click("Merge")
  expect seen(tab, "h1") == "Patio" and tab.count(css(".box .square")) == 9
  tab.click("Undo")
  expect tab.count(css(".box .square")) == 5
  tab.press("ctrl+shift+z")
  expect tab.count(css(".box .square")) == 9
}

test "another tab's merge closes a dialog about that category, and can't be undone from here" {
  set_time_limit(120s)
  first = open_tab("/")
  move(first, "Rugs", "Outdoor")
  first.click("Move…")
  second = open_tab("/")
  preview_merge(second, "Rugs", "Patio")
  second.click("Merge")
  expect first.count(css("dialog")) == 0 and seen(first, "h1") == "All products"
  expect first.is_disabled("Undo last change")
}

test "a merge names the fields that a subcategory would keep" {
  tab = open_tab("/")
  add_products(tab, "Name,Category\nFestoon,Outdoor > Sale > Patio")
  go_to(tab, "Sale")
  tab.click("Open Patio")
  show(tab, "Fields")
  tab.click("New field…")
  tab.type("Field name", "Discount")
  tab.click("Save field")
  go_to(tab, "Sale")
  tab.click("Merge…")

  // The tick outlasts the change of destination, so it mustn't go out of sight.
  pick(tab, "Rugs")
  tab.click(css("dialog [type=checkbox]"))
  pick(tab, "Outdoor")
  expect seen(tab, "dialog label") == "Give Outdoor these as optional fields: Discount (in Patio)"
}
