import test_tabs { BrowserTab, css, open_tab }
import ./app
import ./steps { add_field, add_products, go_to, open_at, open_empty, progress, seen, show }

with test_tabs

test "a crowded category is offered its best split, whose parts can be renamed" {
  tab = open_at("Seating")
  tab.click("Crowded. Split by Seat type?")
  expect seen(tab, ".proposal[aria-pressed=true] small") == "79%"
  expect seen(tab, ".part strong") == "5 products | 5 products | 4 products | 4 products"
  tab.type("Name for Sofa", "stool")
  expect tab.is_disabled("Split")
  tab.type("Name for Sofa", "Couches")
  tab.click("Split")
  expect seen(tab, ".box .title") == "Seating | Armchair | Couches | Dining chair | Stool"
  expect tab.count(css(".crowding")) == 0 and progress(tab) == "47 of 55 products complete"
  go_to(tab, "Couches")
  expect tab.count(css(".box .square")) == 5 and seen(tab, ".box .narrowed") == "Seat type"
}

test "products with a rare value, or none, stay behind" {
  tab = open_at("Seating")
  tab.click("Split…")
  tab.click("Split by Material")
  expect seen(tab, ".staying") == "2 products stay in Seating, with a rare value or none."
  tab.click("Split")
  expect tab.count(css(".box:not(.leaf) > .squares .square")) == 2
}

test "the person says what counts as crowded" {
  tab = open_tab("/")
  expect seen(tab, ".category-row:has(.crowded) .name") == "Seating"
  tab.type("Crowded above", "5")
  tab.press("enter")
  tab.reload()
  expect seen(tab, ".category-row:has(.crowded) .name") == "Table lamps | Seating"
}

// Opens the dialog on two proposals whose parts are both called Yes and No.
fn split_yes_or_no() -> BrowserTab {
  tab = open_tab("/")
  tab.click("Start with my products")
  tab.paste("Rows", "Name,Dimmable,Solar\nA,Yes,Yes\nB,Yes,No\nC,No,Yes\nD,No,No")
  tab.click("Add to catalog")
  show(tab, "Fields")
  for label in ["Dimmable", "Solar"] {
    tab.click("Make a field for {label}")
    tab.click("Save field")
  }

  tab.click("Split…")
  tab
}

test "a name that's typed for one field's part isn't given to another's" {
  tab = split_yes_or_no()
  tab.type("Name for Yes", "Dimmable lamps")
  tab.click("Split by Solar")
  tab.click("Split")
  expect seen(tab, ".categories .name") == "All products | No | Yes"
}

test "each part keeps the name that was typed for it, in whatever order they're typed" {
  tab = split_yes_or_no()
  parts = [("Dimmable", "Yes"), ("Solar", "Yes"), ("Solar", "No"), ("Dimmable", "No")]
  start = each(0..4)
  for (label, part) in parts[start..] + parts[..start] {
    tab.click("Split by {label}")
    tab.type("Name for {part}", "{label} {part}")
  }

  for (label, part) in parts {
    tab.click("Split by {label}")
    expect tab.value("Name for {part}") == "{label} {part}"
  }
}

test "a split has at most eight parts, and products with the other values stay complete" {
  set_time_limit(120s)
  tab = open_empty()
  rows = List.filled_by(20, at => "Shoe {at},Shoes,Brand {at % 10}")
  add_products(tab, "Name,Category,Brand\n{rows.join("\n")}")
  add_field(tab, "Shoes", "Brand")
  tab.click("Split…")
  expect seen(tab, ".proposal > :is(strong, small)") == "Brand | 58%"
  expect tab.texts(css(".part strong")) == List.filled(8, Text("2 products"))
  expect seen(tab, ".staying") == "4 products stay in Shoes, with a rare value or none."
  tab.click("Split")
  expect tab.texts(css(".categories .name"))[2..] == List.filled_by(8, at => "Brand {at}")
  expect progress(tab) == "20 of 20 products complete"
}
