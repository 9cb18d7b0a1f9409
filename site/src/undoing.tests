import json
import test_tabs { BrowserTab, css, open_tab }
import ./app
import ./rules/catalog { Catalog }
import ./steps { add_products, open_empty, progress, seen }

with test_tabs

const overtaken = "Another tab has saved since, so Undo and Redo would erase its work."

fn saved_skus(tab: BrowserTab) -> List<Text> {
  json.decode<Catalog>(tab.stored(:local, "catalog") else "").products.keys()
}

// A is saved, and then come 1,000 products that are too large to be.
fn open_overfull() -> BrowserTab {
  tab = open_empty()
  add_products(tab, "SKU,Name\nA,a")
  rows = List.filled_by(1000, at => "N{at},n{at},{"x".repeat(6000)}")
  add_products(tab, "SKU,Name,Note\n{rows.join("\n")}")
  expect seen(tab, "[role=alert]").contains("couldn't be saved")
  tab
}

test "after a failed save, Undo erases neither another tab's work nor what's on the screen" {
  set_time_limit(180s)
  first = open_overfull()
  second = open_tab("/")
  add_products(second, "SKU,Name\nB,b")
  expect progress(first) == "1,001 of 1,001 products complete"

  first.click("Undo last change")
  first.press("ctrl+z")
  expect saved_skus(second) == ["A", "B"] and progress(second) == "2 of 2 products complete"
  expect progress(first) == "1,001 of 1,001 products complete"
  expect seen(first, ".toast[data-kind=error]").contains(overtaken)
  for tab in [first, second] {
    tab.reload()
    expect tab.is_visible("a") and tab.is_visible("b") and tab.count(css(".box .square")) == 2
  }
}

test "with no other tab, Undo takes back a paste that was too large, and saving goes on" {
  set_time_limit(180s)
  tab = open_overfull()
  tab.click("Undo last change")
  expect progress(tab) == "1 of 1 product complete"
  add_products(tab, "SKU,Name\nD,d")
  tab.reload()
  expect saved_skus(tab) == ["A", "D"] and progress(tab) == "2 of 2 products complete"
}
