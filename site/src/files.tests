import test_tabs { open_blank_tab, open_tab }
import ./app
import ./steps {
  add_products, backup, delete_every_product, download, exported, open_backup, open_empty,
  preview_paste, progress, seen, show,
}

with test_tabs

test "a pasted sheet becomes a revised catalog and a list of gaps" {
  set_time_limit(120s)
  tab = open_tab("/")
  tab.click("Start with my products")
  tab.type(
    "Rows",
    "Name,Category,Weight\nSencha,Tea,100 g\nAssam,Tea,250\nMocha,Coffee,1 lb\nJava,Coffee,",
  )
  tab.click("Add to catalog")
  show(tab, "Fields")
  tab.click("Make a field for Weight")
  tab.click("Save field")
  expect exported(tab) == [
    "SKU,Name,Category,Weight,Set aside",
    "P-0003,Mocha,Coffee,453.59237 g,",
    "P-0004,Java,Coffee,,",
    "P-0001,Sencha,Tea,100 g,",
    "P-0002,Assam,Tea,250 g,",
  ]
  expect download(tab, "Gaps to fill (CSV)").lines()[1..]
    == ["P-0004,Java,Coffee,Weight,grams,No value"]
}

test "a backup is restored once that's confirmed, and another file changes nothing" {
  tab = open_tab("/")
  good = backup(tab)
  tab.click("Start with my products")
  tab.click("Try the example")
  tab.click("Add to catalog")
  for text in [`{}`, good] {
    open_backup(tab, text)
    expect progress(tab) == "3 of 3 products complete"
  }

  expect seen(tab, ".toast[data-kind=error]").contains("isn't a Shelfwise backup")
  tab.click("Replace")
  expect progress(tab) == "47 of 55 products complete"
}

test "the sample shop only replaces a catalog once that's confirmed, and one Undo brings it back" {
  set_time_limit(120s)
  tab = open_empty()
  add_products(tab, "SKU,Name\nA,a")
  for (answer, due) in [("Cancel", "1 of 1 product"), ("Replace", "47 of 55 products")] {
    expect exported(tab)[1..] == ["A,a,All products,"]
    tab.click("Open")
    tab.click("The sample shop")
    expect tab.is_visible("Replace this catalog?")
    tab.click(answer)
    expect progress(tab) == "{due} complete"
  }

  tab.click("Undo last change")
  expect exported(tab)[1..] == ["A,a,All products,"]
}

test "work goes on when the browser can't save it" {
  tab = open_tab("/")
  tab.set_storage_full(true)
  tab.click("What if Lamps moved to Outdoor?")
  tab.click("Move")
  tab.click("Hearth rug needs Brand")
  tab.type("Brand", "Fenwick")
  tab.click("Save product")
  expect progress(tab) == "43 of 55 products complete"
  expect seen(tab, "[role=alert]").contains("couldn't be saved")
}

// As the page wrote it in January 2027, with a value in each state and old words of both kinds.
const earlier_save = `{"tree":{"categories":[[0,{"name":"All products","depth":0,"fields":{"colour":{"name":"Colour","allowed":{"choices":["Grey"]},"is_required":true}}}],[1,{"name":"Shoes","parent":0,"depth":1,"fields":{"size":{"name":"Size","allowed":{"numbers":{"unit":"inch","most":{"amount":50.000000,"unit":"inch"}}},"is_required":true}}}]]},"products":{"S1":{"name":"Clog","category":1,"values":{"size":{"label":"Size","text":"40 in","bare":"40"},"colour":{"label":"Colour","text":"Grey"},"pack":{"label":"Pack","text":"6","unused":{}}}}},"highest_deleted":"P-0007","vocabulary":{"names":{"tint":{"was":"Tint","now":"Colour"}},"values":{"colour":{"gray":{"was":"Gray","now":"Grey"}}}}}`

test "an earlier version's save opens, and nothing in it is lost" {
  open_blank_tab().store(:local, "catalog", earlier_save)
  tab = open_tab("/")
  expect exported(tab)[1..] == ["S1,Clog,Shoes,Grey,40 in,Pack: 6"]
  expect backup(tab) == earlier_save
}

test "a saved catalog that can't be read is reported" {
  tab = open_tab("/")
  tab.store(:local, "catalog", "damaged")
  expect seen(tab, "main .alert").contains("can't be read")
}

test "an old export brings a deleted product back, and replaces no other" {
  set_time_limit(120s)
  tab = open_empty()
  add_products(tab, "Name,Category\nChair,Seats")
  earlier = exported(tab).join("\n")
  delete_every_product(tab)
  tab.reload()
  add_products(tab, "Name,Category\nLamp,Lamps")
  preview_paste(tab, earlier)
  expect seen(tab, ".stats dd") == "1 | 0 | 0 | 0"
  tab.click("Add to catalog")
  expect exported(tab)[1..] == ["P-0002,Lamp,Lamps,", "P-0001,Chair,Seats,"]
}

test "a backup remembers a deleted product's SKU" {
  set_time_limit(120s)
  tab = open_empty()
  add_products(tab, "SKU,Name\np-0001,Chair")
  delete_every_product(tab)
  other = open_tab("/", browser: "laptop")
  open_backup(other, backup(tab))

  // A catalog with nothing in it opens on the paste dialog.
  other.paste("Rows", "Name\nLamp")
  other.click("Add to catalog")
  expect exported(other)[1..] == ["P-0002,Lamp,All products,"]
}

test "a new catalog's SKUs start afresh" {
  tab = open_empty()
  add_products(tab, "Name\nChair")
  delete_every_product(tab)
  tab.click("Open")
  tab.click("An empty catalog")
  tab.paste("Rows", "Name\nLamp")
  tab.click("Add to catalog")
  expect exported(tab)[1..] == ["P-0001,Lamp,All products,"]
}
