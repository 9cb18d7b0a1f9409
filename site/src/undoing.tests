import json
import random
import test_tabs { BrowserTab, css, open_blank_tab, open_tab }
import ./app
import ./rules/catalog { Catalog }
import ./rules/taxonomy { root }
import ./steps { add_products, open_empty, progress, seen }

with test_tabs

const overtaken = "Another tab has saved since, so Undo and Redo would erase its work."

fn saved_shop(tab: BrowserTab) -> Catalog {
  json.decode<Catalog>(tab.stored(:local, "catalog") else "")
}

fn saved_skus(tab: BrowserTab) -> List<Text> { saved_shop(tab).products.keys() }

test "Undo takes back the last 100 changes, and no more" {
  set_time_limit(300s)
  tab = open_empty()
  add_products(tab, "SKU,Name\nA,a")
  for number in 1..=101 { add_products(tab, "SKU,Name\nA,n{number}") }
  for _ in 0..100 { tab.click("Undo last change") }
  expect tab.is_visible("n1") and saved_shop(tab).products["A"].name == "n1"
  expect tab.is_disabled("Undo last change")
}

// A is saved, and then come 1,000 products that are too large to be.
fn open_overfull() -> BrowserTab {
  tab = open_empty()
  add_products(tab, "SKU,Name\nA,a")
  rows = List.filled_by(1000, at => "N{at},n{at},{"x".repeat(6000)}")
  add_products(tab, "SKU,Name,Note\n{rows.join("\n")}")
  expect seen(tab, "[role=alert]").contains("couldn't be saved")
  tab
}

test "after a failed save, Undo erases neither another tab's work nor what's on the screen" {
  set_time_limit(180s)
  first = open_overfull()
  second = open_tab("/")
  add_products(second, "SKU,Name\nB,b")
  expect progress(first) == "1,001 of 1,001 products complete"

  first.click("Undo last change")
  first.press("ctrl+z")
  expect saved_skus(second) == ["A", "B"] and progress(second) == "2 of 2 products complete"
  expect progress(first) == "1,001 of 1,001 products complete"
  expect seen(first, ".toast[data-kind=error]").contains(overtaken)
  for tab in [first, second] {
    tab.reload()
    expect tab.is_visible("a") and tab.is_visible("b") and tab.count(css(".box .square")) == 2
  }
}

test "with no other tab, Undo takes back a paste that was too large, and saving goes on" {
  set_time_limit(180s)
  tab = open_overfull()
  tab.click("Undo last change")
  expect progress(tab) == "1 of 1 product complete"
  add_products(tab, "SKU,Name\nD,d")
  tab.reload()
  expect saved_skus(tab) == ["A", "D"] and progress(tab) == "2 of 2 products complete"
}

test "further work in a tab that has been overtaken doesn't bring Undo or Redo back" {
  set_time_limit(180s)
  first = open_empty()
  add_products(first, "SKU,Name\nA,a")
  first.set_storage_full(true)
  for name in ["x", "y"] { add_products(first, "SKU,Name\nA,{name}") }
  first.click("Undo last change")
  first.set_storage_full(false)
  second = open_tab("/")
  add_products(second, "SKU,Name\nB,b")
  saved = saved_shop(second)
  first.click("Redo")

  // These change nothing, go back to what this tab last saved, and change something else.
  add_products(first, "SKU,Name\nA,{each("x", "a", "z")}")
  for keys in ["ctrl+z", "ctrl+z", "ctrl+shift+z"] {
    first.press(keys)
    expect saved_shop(second) == saved
  }
}

type Action = add | add_unsaved | undo | redo | reload | add_unheard

// What a tab could undo and redo, as long as nobody else has saved since it was loaded.
data Seat { tab: BrowserTab, undos: Int = 0, redos: Int = 0, is_alone: Bool = true }

fn shown_count(tab: BrowserTab) -> Int { tab.count(css(".categories .name")) }

fn saved_names(tab: BrowserTab) -> List<Text> {
  saved_shop(tab).tree.categories.map((_, it) => it.name)
}

// A frozen tab doesn't hear of a save.
fn save_unheard(tab: BrowserTab, name: Text) {
  var shop = saved_shop(tab)
  _ = shop.add_category(root, name)
  tab.store(:local, "catalog", json.encode(shop), is_heard: false)
}

test "in any run of two tabs, Undo and Redo only ever take back or restore a tab's own work" {
  set_time_limit(300s)

  // A run takes some seconds in Chromium, which is too long for hundreds of generated seeds.
  seed = each(0..8)
  open_blank_tab().store(:local, "catalog", json.encode(Catalog()))
  var rng = random.new(seed), seats = [Seat { tab: open_tab("/") }, Seat { tab: open_tab("/") }]
  actions = Action.all[..] + [Action.add, :add_unsaved, :undo, :undo, :redo]
  for number in 0..24 {
    (at, action) = (rng.below(2), actions[rng.below(actions.size)])
    Seat { tab, undos, redos, is_alone } = copy seats[at]
    (saved, shown) = (saved_names(tab), shown_count(tab))
    match action {
      :add | :add_unsaved => {
        tab.set_storage_full(action == :add_unsaved)
        tab.click("New category…")
        tab.paste("Category name", "{at}-{number}")
        tab.press("enter")
        tab.set_storage_full(false)
        seats[at] = Seat { tab, undos: undos + 1, is_alone }
      }
      :undo | :redo => {
        tab.press(if action == :undo { "ctrl+z" } else { "ctrl+shift+z" })
        expect saved_names(tab).filter(name => not name.starts_with("{at}-"))
          == saved.filter(name => not name.starts_with("{at}-"))
        gain = if action == :undo { -min(undos, 1) } else { min(redos, 1) }
        if is_alone { expect shown_count(tab) == shown + gain }
        seats[at] = Seat { tab, undos: undos + gain, redos: redos - gain, is_alone }
      }
      :reload => {
        tab.reload()
        seats[at] = Seat { tab }
      }
      :add_unheard => {
        save_unheard(tab, "unheard-{number}")
        seats[at].is_alone = false
      }
    }

    if saved_names(tab) != saved { seats[1 - at].is_alone = false }
  }
}
