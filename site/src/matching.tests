import test_tabs { css, open_tab }
import ./app
import ./steps {
  add_field, add_list, add_products, exported, go_to, move, open_empty, open_merged_sofa_shop,
  open_size_shop, open_sofa_shop, outlook, preview_match, preview_rename, progress, seen, show,
}

with test_tabs

test "values that a move set aside return under their new name and spelling" {
  set_time_limit(120s)
  tab = open_tab("/")
  move(tab, "Floor lamps", "Outdoor")
  preview_rename(tab, "Lamps", "Power", "Wattage")
  expect outlook(tab)
    == "This touches 14 products and 2 categories. | No product would become incomplete"
  tab.click("Rename")
  preview_match(tab, "Lamps", "Material", "Walnut", "Black walnut")
  expect outlook(tab)
    == "This touches 6 products and 3 categories. | No product would become incomplete"
  tab.click("Match")

  tab.reload()
  move(tab, "Floor lamps", "Lamps")
  expect progress(tab) == "47 of 55 products complete"
  for (category, row, due) in [
    ("Desks", 5, "Oak | Black walnut | Pine | Steel"),
    ("Outdoor", 5, "Teak | Steel | Glass | Rattan"),
  ] {
    go_to(tab, category)
    show(tab, "Fields")
    expect seen(tab, ".fields > :nth-child({row}) .steps > :last-child span.tag") == due
  }

  go_to(tab, "Floor lamps")
  show(tab, "Products")
  tab.click("Tripod lamp")
  expect tab.value("Wattage") == "60 W" and tab.value("Material") == "Black walnut"
}

test "a join and a match leave one column, and are one Undo each" {
  set_time_limit(120s)
  tab = open_merged_sofa_shop()
  before = exported(tab)
  preview_rename(tab, "Sofas", "Color", "Colour")
  tab.click("Join")
  preview_match(tab, "Sofas", "Colour", "Gray", "Grey")
  expect outlook(tab)
    == "This touches 1 product and 1 category. | No product would become incomplete"
  tab.click("Match")
  expect seen(tab, ".fields .tag") == "Grey | Green | Navy"
  expect exported(tab) == [
    "SKU,Name,Category,Colour,Set aside",
    "A1,Oslo,Sofas,Grey,",
    "A2,Bergen,Sofas,Green,",
    "B1,Loft,Sofas,Grey,",
    "B2,Den,Sofas,Navy,",
  ]

  expect seen(tab, ".old-word") == "Color | Gray → Grey"
  for _ in 0..2 { tab.click("Undo last change") }
  expect seen(tab, ".old-word") == ""
  expect exported(tab) == before and before[3] == "B1,Loft,Sofas,,Gray,"
}

test "a child's list is narrowed by the one that it's joined to, until it moves back" {
  set_time_limit(120s)
  tab = open_sofa_shop()
  move(tab, "Couches", "Sofas")
  preview_match(tab, "Couches", "Color", "Gray", "Grey")
  tab.click("Match")
  preview_rename(tab, "Couches", "Color", "Colour")
  expect outlook(tab)
    .ends_with("No product would become incomplete | 1 product would become complete. | Loft")
  tab.click("Join")
  expect seen(tab, ".steps > :last-child span.tag") == "Grey"
  expect exported(tab)[4] == "B2,Den,Sofas > Couches,,Colour: Navy"
  expect progress(tab) == "3 of 4 products complete"

  move(tab, "Couches", "All products")
  expect exported(tab)[2] == "B2,Den,Couches,Navy," and progress(tab) == "4 of 4 products complete"
  go_to(tab, "Sofas")
  show(tab, "Fields")
  expect seen(tab, ".fields .tag") == "Grey | Green"
}

test "a value that isn't listed is matched from its gap" {
  set_time_limit(120s)
  tab = open_empty()
  add_products(
    tab,
    "SKU,Name,Category,Finish,Coating\nT1,Table,Home,Oiled,\nT2,Tray,Home > Kitchen,,Painted",
  )
  add_list(tab, "Home", "Finish", "Oiled, Lacquered", is_required: false)
  add_field(tab, "Kitchen", "Coating")
  before = exported(tab)
  preview_rename(tab, "Kitchen", "Coating", "Finish")
  expect outlook(tab)
    == "This touches 1 product and 1 category. | 1 product would become incomplete | Tray would lack Finish"
  tab.click("Cancel")
  expect exported(tab) == before

  preview_rename(tab, "Kitchen", "Coating", "Finish")
  tab.click("Join")
  expect seen(tab, ".identity > *") == "Finish | Required"
  expect exported(tab)[2] == "T2,Tray,Home > Kitchen,,Finish: Painted"
  go_to(tab, "Home")
  show(tab, "Fields")
  expect seen(tab, ".identity > *") == "Finish | Optional"

  show(tab, "Gaps")
  tab.click("Match Tray's Finish")
  expect tab.value("This value") == "Painted" and tab.is_focused("Means")
  tab.type("Means", "lac")
  tab.click(css("[role=option]", text: "Lacquered"))
  expect outlook(tab).ends_with("1 product would become complete. | Tray")
  tab.click("Match")
  expect exported(tab)[2] == "T2,Tray,Home > Kitchen,Lacquered,"
  expect progress(tab) == "2 of 2 products complete"
}

test "a match isn't offered for a number, or for a gap with no value" {
  tab = open_tab("/")
  go_to(tab, "Seating")
  show(tab, "Fields")
  expect tab.is_visible("Match a value of Brand") and not tab.is_visible("Match a value of Width")
  show(tab, "Gaps")
  expect tab.is_visible("Match Step stool's Material")
    and seen(tab, "tbody td:nth-child(4) button") == "Match… | Allow…"
}

test "a match from a number is refused, and names the category where the field is a number" {
  set_time_limit(120s)
  tab = open_size_shop(each("no unit", "inches"))
  preview_match(tab, "Shirts", "Size", "40", "M")
  expect tab.is_disabled("Match")
  expect seen(tab, "dialog .alert")
    == "Size is a number in Shoes, so “40” can't be matched to another value."

  tab.type("This value", "Medium")
  expect outlook(tab).ends_with("1 product would become complete. | Vest")
  tab.click("Match")
  expect progress(tab) == "2 of 3 products complete"
}

const forget_it = "Forgetting that match on the Fields tab lets you go on."

test "a join that would bring a number under a remembered match is refused, until that's forgotten" {
  set_time_limit(120s)
  tab = open_empty()
  add_products(tab, "SKU,Name,Category,Size,Fit\nS1,Clog,Shoes,40,\nT1,Tee,Shirts,,40")
  add_field(tab, "Shoes", "Size", unit: "no unit")
  add_list(tab, "Shirts", "Fit", "S, M")
  preview_match(tab, "Shirts", "Fit", "40", "M")
  tab.click("Match")
  for (category, from, to) in [("Shoes", "Size", "Fit"), ("Shirts", "Fit", "Size")] {
    preview_rename(tab, category, from, to)
    expect seen(tab, "dialog .alert")
      == "A remembered match would replace a number: 40 → M in Fit. {forget_it}"
    expect tab.is_disabled("Rename")
    tab.click("Cancel")
  }

  tab.click("Forget the value 40")
  preview_rename(tab, "Shirts", "Fit", "Size")
  tab.click("Join")
  expect exported(tab)[1..] == ["T1,Tee,Shirts,M,", "S1,Clog,Shoes,40,"]
  expect progress(tab) == "2 of 2 products complete"
}

test "a field can't become a number while it remembers a match from one" {
  set_time_limit(120s)
  tab = open_empty()
  add_products(tab, "SKU,Name,Category,Size\nT1,Tee,Shirts,40\nT2,Vest,Shirts,Medium")
  add_list(tab, "Shirts", "Size", "S, M")
  for from in ["40", "Medium"] {
    preview_match(tab, "Shirts", "Size", from, "M")
    tab.click("Match")
  }

  add_products(tab, "SKU,Name,Category,Size\nS1,Clog,Shoes,41")
  go_to(tab, "Shoes")
  tab.click("Make a field for Size")
  for unit in ["no unit", "inches"] {
    tab.type("Unit", unit)
    expect seen(tab, "dialog .alert")
      == "A remembered match would replace a number: 40 → M in Size. {forget_it}"
    expect tab.is_disabled("Save field")
  }

  tab.type("Kind of value", "Any text")
  expect tab.is_enabled("Save field")
  tab.click("Cancel")

  tab.click("Forget the value 40")
  add_field(tab, "Shoes", "Size", unit: "no unit")
  add_products(tab, "SKU,Name,Category,Size\nS2,Mule,Shoes,40\nT3,Polo,Shirts,Medium")
  expect exported(tab)[3..] == ["T3,Polo,Shirts,M,", "S1,Clog,Shoes,41,", "S2,Mule,Shoes,40,"]
  expect progress(tab) == "5 of 5 products complete"
}
