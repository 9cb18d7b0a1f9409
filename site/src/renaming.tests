import csv
import test_tabs { BrowserTab, open_tab }
import ./app
import ./steps {
  add_field, add_products, delete_every_product, exported, open_empty, open_merged_sofa_shop,
  outlook, preview_rename, progress, seen, show,
}

with test_tabs

test "a field is renamed in every category, if the name would do for a new one" {
  set_time_limit(120s)
  tab = open_tab("/")
  preview_rename(tab, "Lamps", "Power", "Power")
  expect tab.is_disabled("Rename")
  for (name, reason) in [("SKU", "every catalog"), ("Wattage (W)", "unit"), ("", "a name")] {
    tab.type("New name", name)
    expect tab.is_disabled("Rename") and seen(tab, "dialog .alert").contains(reason)
  }

  tab.type("New name", "POWER")
  expect seen(tab, "dialog .alert") == ""
  expect outlook(tab)
    == "This touches 14 products and 2 categories. | No product would become incomplete"
  tab.click("Rename")
  expect exported(tab)[0].contains(",Bulb type,POWER,")
}

test "two lists that a merge brought together are joined" {
  set_time_limit(120s)
  tab = open_merged_sofa_shop()
  preview_rename(tab, "Sofas", "Color", "Colour")
  expect seen(tab, ".joining") == "The catalog already has Colour, so this joins the two."
  expect outlook(tab)
    == "This touches 2 products and 1 category. | No product would become incomplete | 2 products would become complete. | Loft | Den"
  tab.click("Join")
  expect seen(tab, ".identity > *") == "Colour | Required"
  expect seen(tab, ".fields .tag") == "Grey | Green | Gray | Navy"
}

fn preview_breadth_as_width() -> BrowserTab {
  tab = open_empty()
  add_products(
    tab,
    "SKU,Name,Category,Width,Breadth\nD1,Desk,Desks,120 cm,1.2 m\nD2,Bench,Desks,90 cm,200 cm\nD3,Stool,Desks,,20 in\nD4,Shelf,Desks,,60",
  )
  add_field(tab, "Desks", "Width", unit: "centimeters", most: "150")
  preview_rename(tab, "Desks", "Breadth", "Width")
  tab
}

test "values with no field are joined to one, and the new name's win" {
  set_time_limit(120s)
  tab = preview_breadth_as_width()
  expect seen(tab, ".clashes li") == "Bench has Width “90 cm” and Breadth “200 cm”"
  expect tab.is_checked("Width's values win")
  expect outlook(tab)
    == "This touches 4 products and 0 categories. | No product would become incomplete | 2 products would become complete. | Stool | Shelf"
  tab.click("Join")
  expect exported(tab)[1..] == [
    "D1,Desk,Desks,120 cm,",
    "D2,Bench,Desks,90 cm,Breadth: 200 cm",
    "D3,Stool,Desks,50.8 cm,",
    "D4,Shelf,Desks,60 cm,",
  ]

  add_products(tab, "SKU,Breadth (mm)\nD3,400")
  expect exported(tab)[3] == "D3,Stool,Desks,40 cm,"
}

test "in a join, the old name's values win if that's chosen" {
  set_time_limit(120s)
  tab = preview_breadth_as_width()
  tab.click("Breadth's values win")
  expect outlook(tab)
    == "This touches 4 products and 0 categories. | 1 product would become incomplete | Bench would lack Width | 2 products would become complete. | Stool | Shelf"
  tab.click("Join")
  expect csv.rows(exported(tab)[2], ',')[0]
    == ["D2", "Bench", "Desks", "", "Width: 200 cm; Breadth: 90 cm"]
  expect progress(tab) == "3 of 4 products complete"
}

test "an old name is shown with values that have no field, and after those have gone" {
  set_time_limit(120s)
  tab = open_empty()
  add_products(tab, "SKU,Name,Category,Cost\nD1,Desk,Desks,99")
  preview_rename(tab, "Desks", "Cost", "Price")
  tab.click("Rename")
  expect seen(tab, ".suggestions .old-word") == "Cost" and seen(tab, ".leftovers") == ""

  delete_every_product(tab)
  show(tab, "Fields")
  expect seen(tab, ".leftovers :is(strong, .old-word)") == "Price | Cost"
  tab.click("Forget the name Cost")
  expect seen(tab, ".leftovers") == ""
}
