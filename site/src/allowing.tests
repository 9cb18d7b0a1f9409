import test_tabs { BrowserTab, css, open_tab }
import ./app
import ./steps {
  add_products, exported, go_to, move, open_size_shop, outlook, preview_match, preview_move,
  progress, seen, show,
}

with test_tabs

// Leaves the dialog open.
fn preview_allow(tab: BrowserTab, category: Str, gap: Str) {
  go_to(tab, category)
  show(tab, "Gaps")
  tab.click("Allow {gap}")
}

fn materials(tab: BrowserTab, category: Str) -> Text {
  go_to(tab, category)
  show(tab, "Fields")
  seen(tab, ".fields > :nth-child(5) .steps > :last-child span.tag")
}

fn row_of(tab: BrowserTab, sku: Str) -> Text {
  exported(tab).first_where(line => line.starts_with(sku)) else panic("each product has a row")
}

const furniture = "Oak | Walnut | Pine | Teak | Steel | Glass | Rattan | Fabric | Leather"

test "a gap's value is allowed after a preview, as one Undo" {
  set_time_limit(120s)
  tab = open_tab("/")
  before = exported(tab)
  preview_allow(tab, "Seating", "Step stool's Material")
  expect outlook(tab)
    == "“Bamboo” would be added to Furniture's Material. | No product would become incomplete | 1 product would become complete. | Step stool"
  tab.click("Cancel")
  expect exported(tab) == before and tab.is_disabled("Undo last change")

  tab.click("Allow Step stool's Material")
  tab.click("Allow")
  expect seen(tab, "tbody .link") == "Pico sofa bed"
  expect materials(tab, "Furniture") == "{furniture} | Bamboo"
  expect progress(tab) == "48 of 55 products complete"
  row = row_of(tab, "SE-118")
  expect row.contains(",Bamboo,") and row.ends_with(",")

  tab.click("Undo last change")
  expect materials(tab, "Furniture") == furniture and exported(tab) == before
  show(tab, "Gaps")
  expect tab.is_visible("Allow Step stool's Material")
}

test "an allowed value comes into use in any case, but only where its list applies" {
  set_time_limit(120s)
  tab = open_tab("/")
  add_products(tab, "SKU,Material\nSE-101,BAMBOO\nTA-201,Bamboo\nPA-701,Bamboo")
  expect progress(tab) == "44 of 55 products complete"
  preview_allow(tab, "Seating", "Step stool's Material")
  expect seen(tab, ".completed li") == "Harbor sofa | Step stool"
  tab.click("Allow")
  expect ["SE-101", "SE-118"].all(sku => row_of(tab, sku).contains(",Bamboo,"))
  expect materials(tab, "Furniture") == "{furniture} | Bamboo"
  go_to(tab, "All products")
  show(tab, "Gaps")
  expect tab.is_visible("Allow Harvest table's Material")
    and tab.is_visible("Allow Plantation bench's Material")
  expect progress(tab) == "46 of 55 products complete"
}

test "Allow adds a value to the category's own list, and no other, if those above have it" {
  set_time_limit(120s)
  tab = open_tab("/")
  add_products(tab, "SKU,Material\nDE-301,Glass")
  preview_allow(tab, "Desks", "Scribe desk's Material")
  expect seen(tab, ".reach") == "“Glass” would be added to Desks' Material."
  tab.click("Allow")
  expect ["Desks", "Tables", "Furniture", "Outdoor"].map(it => materials(tab, it)) == [
    "Oak | Walnut | Pine | Steel | Glass",
    "Oak | Walnut | Pine | Steel | Glass",
    furniture,
    "Teak | Steel | Glass | Rattan",
  ]
  expect progress(tab) == "47 of 55 products complete"
}

test "Allow adds a value to the lists above that lack it, and the dialog names each" {
  set_time_limit(120s)
  tab = open_tab("/")
  add_products(tab, "SKU,Material\nDE-301,Bamboo")
  preview_allow(tab, "Desks", "Scribe desk's Material")
  expect seen(tab, ".reach")
    == "“Bamboo” would be added to Furniture's, Tables' and Desks' Material."
  expect seen(tab, ".completed li") == "Step stool | Scribe desk"
  tab.click("Allow")
  expect materials(tab, "Desks") == "Oak | Walnut | Pine | Steel | Bamboo"
  expect progress(tab) == "48 of 55 products complete"
}

test "a value that's allowed while it's away still returns, and stays in that list" {
  set_time_limit(120s)
  tab = open_tab("/")
  move(tab, "Floor lamps", "Outdoor")
  preview_allow(tab, "Floor lamps", "Tripod lamp's Material")
  expect outlook(tab)
    == "“Walnut” would be added to Outdoor's Material. | No product would become incomplete | No product would become complete."
  tab.click("Allow")
  expect seen(tab, "tbody .link") == "Arc floor lamp | Tripod lamp | Reading light"
  expect seen(tab, "tbody td:nth-child(3)") == "Weather rating | Weather rating | Weather rating"

  tab.reload()
  move(tab, "Floor lamps", "Lamps")
  expect row_of(tab, "FL-602").contains(",Walnut,")
  expect progress(tab) == "47 of 55 products complete"
  expect materials(tab, "Outdoor") == "Teak | Steel | Glass | Rattan | Walnut"
}

test "a value with a comma is one value, and the field's editor keeps it so" {
  set_time_limit(120s)
  tab = open_tab("/")
  add_products(tab, "SKU,Material\nST-401,\"Oak, oiled\"")
  preview_allow(tab, "Storage", "Library bookcase's Material")
  tab.click("Allow")
  expect materials(tab, "Furniture") == "{furniture} | Oak, oiled"

  tab.click("Edit Material")
  tab.click("Save field")
  expect tab.count(css("dialog")) == 0 and materials(tab, "Furniture") == "{furniture} | Oak, oiled"

  tab.click("Edit Material")
  tab.type("Allowed values", "Cork,")
  tab.click("Save field")
  expect materials(tab, "Furniture") == "{furniture} | Oak, oiled | Cork"
  expect progress(tab) == "47 of 55 products complete"
}

test "only a gap whose value isn't listed has Allow" {
  tab = open_tab("/")
  show(tab, "Gaps")
  expect tab.count(css("tbody .link")) == 8
  expect seen(tab, "tbody td:nth-child(4) button") == "Match… | Allow…"
    and tab.is_visible("Allow Step stool's Material")
}

test "a list may allow a number, and a category where the field is a number keeps its own" {
  set_time_limit(120s)
  (unit, size) = each(("no unit", "40"), ("inches", "40 in"))
  tab = open_size_shop(unit)
  preview_match(tab, "Shirts", "Size", "Medium", "M")
  tab.click("Match")
  preview_allow(tab, "Shirts", "Tee's Size")
  tab.click("Allow")
  show(tab, "Fields")
  expect seen(tab, ".fields .tag") == "S | M | 40" and progress(tab) == "3 of 3 products complete"
  expect exported(tab)[1..] == ["T1,Tee,Shirts,40,", "T2,Vest,Shirts,M,", "S1,Clog,Shoes,{size},"]
}

test "the Allow dialog closes if an Undo or another tab takes its gap away" {
  set_time_limit(120s)
  tab = open_tab("/")
  add_products(tab, "SKU,Material\nDE-301,Glass")
  preview_allow(tab, "Desks", "Scribe desk's Material")
  tab.click("Undo")
  expect tab.count(css("dialog")) == 0

  preview_allow(tab, "Seating", "Step stool's Material")
  expect tab.count(css("dialog")) == 1
  other = open_tab("/")
  preview_allow(other, "Seating", "Step stool's Material")
  other.click("Allow")
  expect tab.count(css("dialog")) == 0 and materials(tab, "Furniture") == "{furniture} | Bamboo"
}

fn is_clear_of_toasts(tab: BrowserTab) -> Bool {
  toasts = tab.bounding_box(css(".toasts"))
  tab.bounding_boxes(css(".modal footer button"))
    .all(it => it.y >= toasts.y + toasts.height or it.y + it.height <= toasts.y)
}

test "on a phone, the Undo toast stays clear of a tall dialog's buttons" {
  set_time_limit(120s)
  tab = open_tab("/")
  tab.resize(390, 700)
  preview_allow(tab, "Seating", "Step stool's Material")
  tab.click("Allow")
  preview_move(tab, "Lamps", "Outdoor")
  expect tab.is_visible("Allowed Bamboo in Material.") and is_clear_of_toasts(tab)
  tab.click("Undo")
  expect progress(tab) == "47 of 55 products complete"
}

test "on a phone, a long toast stays clear of a short dialog's buttons" {
  set_time_limit(120s)
  tab = open_tab("/")
  add_products(tab, "SKU,Material\nSE-118,{"Bamboo and ".repeat(30)}cork")
  tab.resize(390, 700)
  preview_allow(tab, "Seating", "Step stool's Material")
  tab.click("Allow")
  tab.click("Rename category")
  expect tab.is_visible("Undo") and is_clear_of_toasts(tab)
}
