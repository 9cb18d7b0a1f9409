import test_tabs { BrowserTab }
import ./app
import ./steps {
  add_field, add_products, exported, go_to, move, open_empty, preview_merge, progress, seen, show,
}

with test_tabs

fn preview_merge_into_misc(unit: Str?) -> BrowserTab {
  tab = open_empty()
  add_products(
    tab,
    "SKU,Name,Category,Width\nD1,Desk,Desks,120\nD2,Bench,Desks,90 cm\nM1,Mat,Misc,wide",
  )
  add_field(tab, "Desks", "Width", unit: "centimeters")
  add_field(tab, "Misc", "Width", unit: unit)
  preview_merge(tab, "Desks", "Misc")
  tab
}

test "a number that got its unit later keeps it under any text" {
  set_time_limit(120s)
  tab = preview_merge_into_misc(none)
  expect seen(tab, ".fates dd") == "2 | 0 | 0 | 0 | 0"
  tab.click("Merge")
  expect exported(tab)[1..] == ["D1,Desk,Misc,120 cm,", "D2,Bench,Misc,90 cm,", "M1,Mat,Misc,wide,"]
}

test "a number that got its unit later is set aside by a plain number" {
  set_time_limit(120s)
  tab = preview_merge_into_misc("no unit")
  expect seen(tab, ".casualties li") == "Desk would lack Width | Bench would lack Width"
  tab.click("Merge")
  expect exported(tab)[1..3] == ["D1,Desk,Misc,,Width: 120 cm", "D2,Bench,Misc,,Width: 90 cm"]
}

test "a shoe size that got a unit while it was away returns bare, even after a reload" {
  set_time_limit(120s)
  tab = open_empty()
  add_products(tab, "Name,Category,Size\nClog,Shoes,40\nLongboard,Boards,40")
  add_field(tab, "Shoes", "Size", unit: "no unit")
  add_field(tab, "Boards", "Size", unit: "inches")
  move(tab, "Shoes", "Boards")
  go_to(tab, "Boards")
  show(tab, "Fields")
  tab.click("Edit Size")
  tab.type("Unit", "centimeters")
  tab.click("Save field")
  expect exported(tab)[1..]
    == ["P-0002,Longboard,Boards,101.6 cm,", "P-0001,Clog,Boards > Shoes,40 cm,"]

  tab.reload()
  move(tab, "Shoes", "All products")
  expect exported(tab)[1..] == ["P-0002,Longboard,Boards,101.6 cm,", "P-0001,Clog,Shoes,40,"]
  expect progress(tab) == "2 of 2 products complete"
}

test "a number field rounds to six places before its limits, whether that's pasted or typed" {
  set_time_limit(120s)
  tab = open_empty()
  add_products(tab, "SKU,Name,Category\nD1,A,Desks\nM1,Mat,Misc")
  add_field(tab, "Desks", "Width", unit: "inches", most: "40")
  add_field(tab, "Misc", "Width")
  go_to(tab, "Desks")
  add_products(
    tab,
    "Name,Width\nA,39.37007874\nB,12.300000000000001\nC,40.0000004\nD,40.0000005\nMat,39.37007874",
  )
  expect exported(tab)[1..] == [
    "D1,A,Desks,39.370079 in,",
    "P-0001,B,Desks,12.3 in,",
    "P-0002,C,Desks,40 in,",
    "P-0003,D,Desks,,Width: 40.0000005 in",
    "M1,Mat,Misc,39.37007874,",
  ]

  show(tab, "Gaps")
  expect seen(tab, "tbody td:nth-child(4)") == "40.0000005 in is more than 40 in"
  tab.type("Width of D", "39.9999985")
  tab.press("enter")
  expect exported(tab)[4] == "P-0003,D,Desks,39.999999 in,"
}

test "a barcode keeps its leading zeros in a number field, even after a reload" {
  set_time_limit(120s)
  tab = open_empty()
  add_products(tab, "SKU,Name,UPC\nS1,Clog,885909950805")
  add_field(tab, "All products", "UPC", unit: "no unit")
  add_products(tab, "SKU,Name,UPC\nS2,Mule,036000291452")
  for _ in 0..2 {
    expect progress(tab) == "2 of 2 products complete"
    show(tab, "Products")
    expect seen(tab, "tbody td:last-child") == "885909950805 | 036000291452"
    expect exported(tab)[2] == "S2,Mule,All products,036000291452,"
    tab.reload()
  }
}

test "only digits with no unit are shown as they were entered, and limits go by their amount" {
  set_time_limit(120s)
  tab = open_empty()
  add_products(
    tab,
    "SKU,Name,Category,Pack,Width\nA,Pins,Boxes,007,08\nB,Nails,Boxes,012,8\nC,Tacks,Boxes,0.50,8",
  )
  add_field(tab, "Boxes", "Pack", unit: "no unit", most: "10")
  add_field(tab, "Boxes", "Width", unit: "centimeters")
  expect exported(tab)[1..]
    == ["A,Pins,Boxes,007,8 cm,", "B,Nails,Boxes,,8 cm,Pack: 012", "C,Tacks,Boxes,0.5,8 cm,"]
  show(tab, "Gaps")
  expect seen(tab, "tbody td:nth-child(4)") == "012 is more than 10"
}
