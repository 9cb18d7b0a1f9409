import test_tabs { css, open_tab }
import ./app
import ./steps { open_at, progress, seen }

with test_tabs

test "a paste is summed up first, and pasting it twice adds nothing more" {
  tab = open_tab("/")
  for figures in ["3 | 0 | 1 | 0", "0 | 3 | 0 | 0"] {
    tab.click("Paste products")
    expect tab.is_disabled("Add to catalog")
    tab.click("Try the example")
    expect seen(tab, ".stats dd") == figures
    expect seen(tab, ".arrivals li")
      == "Furniture > Lamps > Table lamps: 1 product | Furniture > Lamps > Wall lamps: 2 products, 1 with gaps"
    tab.click("Add to catalog")
    expect progress(tab) == "49 of 58 products complete"
  }
}

test "a paste that moves a product warns of what it would lack" {
  tab = open_tab("/")
  tab.click("Paste products")
  tab.type("Rows", "SKU\tCategory\nST-401\tTables\nST-401\tRugs")
  expect seen(tab, ".casualties li") == "Library bookcase would lack Shape"
  expect seen(tab, ".skipped li") == "Row 3 is the same product as row 2."
  expect seen(tab, ".waiting").contains(": Shelves.")
}

test "rows with no headings are refused, and a dropped file goes in the open category" {
  tab = open_at("Rugs")
  tab.click("Paste products")
  tab.type("Rows", "Doormat,Jute")
  expect seen(tab, "dialog .alert").starts_with("The first row")
    and tab.is_disabled("Add to catalog")
  tab.add_file("mats.csv", "text/csv", "Name,Fiber\r\nDoormat,Jute\r\n".bytes)
  tab.drop_files("Rows", ["mats.csv"])
  tab.click("Add to catalog")
  expect tab.count(css(".box .square")) == 5
    and tab.is_visible("Doormat needs Brand, Width, Length")
}

test "a category cell that's full of > doesn't break the page" {
  set_time_limit(120s)
  tab = open_tab("/")
  tab.click("Paste products")
  tab.paste("Rows", "Name,Category\nBench,{"<p>Oak</p>".repeat(150)}")
  tab.click("Add to catalog")
  tab.reload()
  expect progress(tab) == "47 of 56 products complete"
}
