import test_tabs { css, open_tab }
import ./app
import ./steps { go_to, move, open_at, progress, seen, show }

with test_tabs

test "a branch's gaps and set-aside values are counted and listed, with reasons" {
  tab = open_at("Seating")
  expect seen(tab, "[role=tab] .badge") == "7 | 18 | 2 | 3"
  show(tab, "Gaps")
  expect seen(tab, "tbody .link") == "Pico sofa bed | Step stool"
  expect seen(tab, "tbody td:nth-child(3)") == "Depth | Material"
  expect seen(tab, "tbody td:nth-child(4)").starts_with("No value | Bamboo isn't one of Oak")
  show(tab, "Set aside")
  expect seen(tab, "tbody td:nth-child(3)") == "Sheltered | All-weather | Bamboo"
}

test "a gap is filled only by a value that's allowed" {
  tab = open_at("Seating")
  show(tab, "Gaps")
  tab.type("Depth of Pico sofa bed", "9 kg")
  tab.press("enter")
  expect tab.is_visible("Depth of Pico sofa bed: 9 kg can't be converted to centimeters.")
  tab.type("Depth of Pico sofa bed", "90")
  tab.press("enter")
  tab.type("Material of Step stool", "Pine")
  tab.click("Fill Material of Step stool")
  expect tab.is_visible("There are no gaps to fill here.")
  expect progress(tab) == "49 of 55 products complete"

  tab.click("Undo")
  expect seen(tab, "tbody .link") == "Step stool"
}

test "gaps in one field are filled together" {
  tab = open_tab("/")
  move(tab, "Floor lamps", "Outdoor")
  go_to(tab, "Outdoor")

  // The Tripod lamp has two gaps, so here they outnumber the incomplete products.
  expect seen(tab, "[role=tab] .badge") == "6 | 13 | 5 | 10"
  expect seen(tab, "[aria-selected=true] .category-row .badge").starts_with("4 incomplete")

  show(tab, "Gaps")
  tab.click(css("thead [type=checkbox]"))
  expect tab.is_visible("To fill several at once, select gaps in just one field.")

  // The second row is the Tripod lamp's Material.
  tab.click(css("tbody tr:nth-child(2) [type=checkbox]"))
  tab.type("Weather rating of the selected products", "Sheltered")
  tab.click("Fill Weather rating of the selected products")
  expect tab.is_visible("Filled 4 gaps in Weather rating.")
    and seen(tab, "tbody .link") == "Tripod lamp"
}
