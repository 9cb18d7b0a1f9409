import test_tabs { BrowserTab, css, open_tab }
import ./app
import ./steps { add_products, exported, open_empty, preview_paste, progress, seen, show }

with test_tabs

test "a pasted sheet becomes a revised catalog and a list of gaps" {
  set_time_limit(120s)
  tab = open_tab("/")
  tab.click("Start with my products")
  tab.type(
    "Rows",
    "Name,Category,Weight\nSencha,Tea,100 g\nAssam,Tea,250\nMocha,Coffee,1 lb\nJava,Coffee,",
  )
  tab.click("Add to catalog")
  show(tab, "Fields")
  tab.click("Make a field for Weight")
  tab.click("Save field")
  for item in ["Revised catalog (CSV)", "Gaps to fill (CSV)"] {
    tab.click("Export")
    tab.click(item)
  }

  files = tab.downloads().map(file => Text(file.text()))
  expect files[0].lines() == [
    "SKU,Name,Category,Weight,Set aside",
    "P-0003,Mocha,Coffee,453.59237 g,",
    "P-0004,Java,Coffee,,",
    "P-0001,Sencha,Tea,100 g,",
    "P-0002,Assam,Tea,250 g,",
  ]
  expect files[1].lines()[1..] == ["P-0004,Java,Coffee,Weight,grams,No value"]
}

test "a backup is restored once that's confirmed, and another file changes nothing" {
  tab = open_tab("/")
  tab.click("Export")
  tab.click("Backup, with fields (JSON)")
  tab.add_file("good.json", "application/json", tab.downloads()[0].body)
  tab.add_file("other.json", "application/json", `{}`.bytes)
  tab.click("Start with my products")
  tab.click("Try the example")
  tab.click("Add to catalog")
  for name in ["other.json", "good.json"] {
    tab.click("Open")
    tab.type(css("input[type=file]"), name)
    expect progress(tab) == "3 of 3 products complete"
  }

  expect seen(tab, ".toast[data-kind=error]").contains("isn't a Shelfwise backup")
  tab.click("Replace")
  expect progress(tab) == "47 of 55 products complete"
}

test "work goes on when the browser can't save it" {
  tab = open_tab("/")
  tab.set_storage_full(true)
  tab.click("What if Lamps moved to Outdoor?")
  tab.click("Move")
  tab.click("Hearth rug needs Brand")
  tab.type("Brand", "Fenwick")
  tab.click("Save product")
  expect progress(tab) == "43 of 55 products complete"
  expect seen(tab, "[role=alert]").contains("couldn't be saved")
}

test "a saved catalog that can't be read is reported" {
  tab = open_tab("/")
  tab.store(:local, "catalog", "damaged")
  expect seen(tab, "main .alert").contains("can't be read")
}

fn delete_every_product(tab: BrowserTab) {
  show(tab, "Products")
  tab.click(css("thead [type=checkbox]"))
  tab.click("Delete selected")
}

test "an old export brings a deleted product back, and replaces no other" {
  set_time_limit(120s)
  tab = open_empty()
  add_products(tab, "Name,Category\nChair,Seats")
  earlier = exported(tab).join("\n")
  delete_every_product(tab)
  tab.reload()
  add_products(tab, "Name,Category\nLamp,Lamps")
  preview_paste(tab, earlier)
  expect seen(tab, ".stats dd") == "1 | 0 | 0 | 0"
  tab.click("Add to catalog")
  expect exported(tab)[1..] == ["P-0002,Lamp,Lamps,", "P-0001,Chair,Seats,"]
}

test "a backup remembers a deleted product's SKU" {
  set_time_limit(120s)
  tab = open_empty()
  add_products(tab, "SKU,Name\np-0001,Chair")
  delete_every_product(tab)
  tab.click("Export")
  tab.click("Backup, with fields (JSON)")

  other = open_tab("/", browser: "laptop")
  other.add_file("backup.json", "application/json", tab.downloads()[0].body)
  other.click("Open")
  other.type(css("input[type=file]"), "backup.json")

  // A catalog with nothing in it opens on the paste dialog.
  other.paste("Rows", "Name\nLamp")
  other.click("Add to catalog")
  expect exported(other)[1..] == ["P-0002,Lamp,All products,"]
}

test "a new catalog's SKUs start afresh" {
  tab = open_empty()
  add_products(tab, "Name\nChair")
  delete_every_product(tab)
  tab.click("Open")
  tab.click("An empty catalog")
  tab.paste("Rows", "Name\nLamp")
  tab.click("Add to catalog")
  expect exported(tab)[1..] == ["P-0001,Lamp,All products,"]
}
