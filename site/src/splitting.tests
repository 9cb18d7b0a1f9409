import test_tabs { css, open_tab }
import ./app
import ./steps { go_to, open_at, progress, seen }

with test_tabs

test "a crowded category is offered its best split, whose parts can be renamed" {
  tab = open_at("Seating")
  tab.click("Crowded. Split by Seat type?")
  expect seen(tab, ".proposal[aria-pressed=true] small") == "79%"
  expect seen(tab, ".part strong") == "5 products | 5 products | 4 products | 4 products"
  tab.type("Name for Sofa", "stool")
  expect tab.is_disabled("Split")
  tab.type("Name for Sofa", "Couches")
  tab.click("Split")
  expect seen(tab, ".box .title") == "Seating | Armchair | Couches | Dining chair | Stool"
  expect tab.count(css(".crowding")) == 0 and progress(tab) == "47 of 55 products complete"
  go_to(tab, "Couches")
  expect tab.count(css(".box .square")) == 5 and seen(tab, ".box .narrowed") == "Seat type"
}

test "products with a rare value, or none, stay behind" {
  tab = open_at("Seating")
  tab.click("Split…")
  tab.click("Split by Material")
  expect seen(tab, ".staying") == "2 products stay in Seating, with a rare value or none."
  tab.click("Split")
  expect tab.count(css(".box:not(.leaf) > .squares .square")) == 2
}

test "the person says what counts as crowded" {
  tab = open_tab("/")
  expect seen(tab, ".category-row:has(.crowded) .name") == "Seating"
  tab.type("Crowded above", "5")
  tab.press("enter")
  tab.reload()
  expect seen(tab, ".category-row:has(.crowded) .name") == "Table lamps | Seating"
}
