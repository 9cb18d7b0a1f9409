import test_tabs { open_tab }
import ./app
import ./steps {
  add_products, backup, exported, go_to, open_backup, open_matched_sofa_shop, preview_match,
  preview_paste, preview_rename, progress, seen, show,
}

with test_tabs

test "old words go with a backup, and are read as the new ones until they're forgotten" {
  set_time_limit(180s)
  first = open_matched_sofa_shop()
  preview_rename(first, "Sofas", "Colour", "Shade")
  first.click("Rename")

  tab = open_tab("/", browser: "laptop")
  open_backup(tab, backup(first))
  preview_paste(tab, "SKU,Name,Category,Color\nB3,Nook,Sofas,GRAY")
  expect seen(tab, ".old-columns") == "Color is read as Shade."
  tab.click("Add to catalog")
  expect exported(tab)[5] == "B3,Nook,Sofas,Grey," and progress(tab) == "5 of 5 products complete"

  tab.reload()
  go_to(tab, "Sofas")
  show(tab, "Fields")
  expect seen(tab, ".old-word") == "Color | Colour | Gray → Grey"
  tab.click("New field…")
  tab.type("Field name", "Color")
  expect seen(tab, "dialog .alert").starts_with("“Color” is an old name of Shade.")
  expect tab.is_disabled("Save field")
  tab.click("Cancel")
  tab.click("Edit Shade")
  tab.type("Allowed values", "Gray,")
  expect seen(tab, "dialog .alert").starts_with("“Gray” is an old value that means Grey.")
  expect tab.is_disabled("Save field")
  tab.click("Cancel")

  preview_paste(tab, "SKU,Color,Shade\nB3,Navy,Green\nB2,Gray,")
  expect seen(tab, ".warnings li")
    == "Row 2 has different values for Shade, and Green wins over Navy."
  tab.click("Add to catalog")
  expect exported(tab)[4..] == ["B2,Den,Sofas,Grey,", "B3,Nook,Sofas,Green,"]

  tab.click("Forget the name Color")
  tab.click("Forget the value Gray")
  expect seen(tab, ".old-word") == "Colour"
  add_products(tab, "SKU,Color\nB3,Navy")
  expect exported(tab)[5] == "B3,Nook,Sofas,Green,Color: Navy"
}

test "a field can be renamed back, and a value matched back" {
  set_time_limit(120s)
  tab = open_matched_sofa_shop()
  preview_rename(tab, "Sofas", "Colour", "Color")
  tab.click("Rename")
  preview_match(tab, "Sofas", "Color", "Grey", "Gray")
  tab.click("Match")
  expect seen(tab, ".old-word") == "Colour | Grey → Gray"
  add_products(tab, "SKU,Colour\nA2,Grey\nB2,Gray")
  expect exported(tab) == [
    "SKU,Name,Category,Color,Set aside",
    "A1,Oslo,Sofas,Gray,",
    "A2,Bergen,Sofas,Gray,",
    "B1,Loft,Sofas,Gray,",
    "B2,Den,Sofas,Gray,",
  ]
}
