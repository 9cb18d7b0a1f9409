import test_tabs { BrowserTab, css }
import ./app
import ./steps { go_to, move, open_at, progress, seen, show }

with test_tabs

fn open_fields(category: Str) -> BrowserTab {
  tab = open_at(category)
  show(tab, "Fields")
  tab
}

test "each field shows how it was narrowed on its way down" {
  tab = open_fields("Desks")
  expect seen(tab, ".fields strong") == "Brand | Width | Depth | Height | Material | Shape"
  expect seen(tab, ".fields > :nth-child(4) .tag")
    == "centimeters, at most 240 cm | centimeters, from 65 cm to 125 cm"
  expect seen(tab, ".fields > :nth-child(5) .source") == "Furniture | Tables | Desks"
  expect seen(tab, ".fields > :nth-child(5) del") == "Teak | Rattan | Fabric | Leather | Glass"
}

test "a child is offered only its parent's choices, and sees whom narrowing them would hurt" {
  tab = open_fields("Table lamps")
  tab.click("Narrow Bulb type")
  expect seen(tab, ".ticks label") == "E27 | E14 | B22 | GU10" and tab.is_disabled("Save field")
  tab.click("B22")
  expect seen(tab, ".casualties li") == "Banker's lamp would lack Bulb type"
  tab.click("Save field")
  expect seen(tab, ".fields del") == "B22" and progress(tab) == "46 of 55 products complete"
}

test "a child can't raise a limit, change the kind or drop a requirement" {
  tab = open_fields("Desks")
  tab.click("Edit Height")
  match each("limit", "kind", "requirement") {
    "limit" => tab.type("Most", "2.5 m")
    "kind" => tab.type("Kind of value", "Any text")
    else => tab.click("Required")
  }

  expect tab.is_disabled("Save field") and seen(tab, "dialog .alert").contains("parent")
}

test "a new field passes down, and can't take the name of one that's there" {
  tab = open_fields("Lamps")
  tab.click("New field…")
  tab.type("Field name", "power")
  expect seen(tab, "dialog .alert") == "Lamps already has a field called Power."
  tab.type("Field name", "Plug")
  tab.type("Kind of value", "One of a list")
  tab.type("Allowed values", "UK, EU")
  tab.click("Save field")
  expect progress(tab) == "38 of 55 products complete"
  go_to(tab, "Floor lamps")
  expect seen(tab, ".fields > :last-child .tag") == "UK | EU"
}

test "a removed field's values are set aside, and suggest it again" {
  tab = open_fields("Rugs")
  tab.click("Remove Length")
  expect seen(tab, ".shares > span") == "4 set aside"
  tab.click("Remove")
  expect seen(tab, ".suggested") == "Length (4)"
  tab.click("Make a field for Length")
  expect seen(tab, ".shares > span") == "4 returned"
  tab.click("Save field")
  expect seen(tab, ".fields > :last-child .tag") == "meters"
}

test "the editor only promises a unit to bare numbers if saving would give them one" {
  tab = open_fields("Rugs")
  tab.click("Edit Length")
  tab.type("Most", "9")
  expect seen(tab, ".limits + small") == "Other units are converted."
  tab.type("Unit", "feet")
  expect seen(tab, ".limits + small").ends_with("no unit are taken as feet.")
}

test "a category's own rule can be saved as it is, which is no change, unless it's held back" {
  set_time_limit(120s)
  tab = open_fields("Desks")
  for name in ["Height", "Material"] {
    tab.click("Edit {name}")
    tab.click("Save field")
  }

  expect tab.count(css("dialog")) == 0 and tab.is_disabled("Undo last change")

  move(tab, "Desks", "Outdoor")
  show(tab, "Fields")
  tab.click("Edit Material")
  expect tab.is_disabled("Save field")
}
