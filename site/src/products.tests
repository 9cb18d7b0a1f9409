import test_tabs { css, open_tab }
import ./app
import ./steps { go_to, open_at, pick, progress, seen, show }

with test_tabs

test "a category's table has a column for each of its fields" {
  tab = open_at("Rugs")
  show(tab, "Products")
  expect seen(tab, "tbody tr:last-child td")
    .ends_with("Hearth rug | RU-904 | Has gaps | Needed | 0.7 m | 1.2 m | Wool")
}

test "a product is edited in any unit, and a value that isn't allowed is refused" {
  tab = open_tab("/")
  tab.click("Little scholar desk needs Height")
  expect seen(tab, ".set-aside p") == "Height: 58 cm is less than 65 cm"
  tab.type("Height", "2 m")
  expect seen(tab, "dialog .alert") == "Height of Little scholar desk: 2 m is more than 125 cm."
  expect tab.is_disabled("Save product")
  tab.type("Height", "30 in")
  tab.click("Save product")
  tab.click("Little scholar desk")
  expect tab.value("Height") == "76.2 cm" and progress(tab) == "48 of 55 products complete"
}

test "saving a product keeps what's set aside, and Cancel keeps nothing" {
  tab = open_tab("/")
  tab.click("Step stool needs Material")
  tab.type("Material", "Pine")
  tab.click("Cancel")
  tab.click("Step stool needs Material")
  tab.type("Material", "Oak")
  tab.type("Material", "Choose…")
  tab.type("Product name", "Steps")
  tab.click("Save product")
  tab.click("Steps needs Material")
  expect seen(tab, ".set-aside p").starts_with("Material: Bamboo isn't one of")
}

test "selected products move after a preview, or are deleted" {
  tab = open_at("Rugs")
  show(tab, "Products")
  tab.click(css("tbody tr:first-child [type=checkbox]"))
  tab.click("Move selected…")
  pick(tab, "Patio")
  expect seen(tab, ".casualties li") == "Berber rug would lack Height, Material, Weather rating"
  tab.click("Move")
  expect tab.is_disabled("Delete selected")
  tab.click(css("tbody tr:first-child [type=checkbox]"))
  tab.click("Delete selected")
  expect seen(tab, "tbody .link") == "Striped flatweave | Hearth rug"
  go_to(tab, "Patio")
  expect seen(tab, "tbody tr:last-child td")
    .contains("Berber rug | RU-901 | Has gaps | Casa Lume | 78.74 in")
}
