import csv
import test_tabs { css, open_tab }
import ./app
import ./steps {
  add_field, add_list, add_products, exported, move, open_at, open_empty, preview_paste, progress,
  seen, show,
}

with test_tabs

test "a paste is summed up first, and pasting it twice adds nothing more" {
  tab = open_tab("/")
  for figures in ["3 | 0 | 1 | 0", "0 | 3 | 0 | 0"] {
    tab.click("Paste products")
    expect tab.is_disabled("Add to catalog")
    tab.click("Try the example")
    expect seen(tab, ".stats dd") == figures
    expect seen(tab, ".arrivals li")
      == "Furniture > Lamps > Table lamps: 1 product | Furniture > Lamps > Wall lamps: 2 products, 1 with gaps"
    tab.click("Add to catalog")
    expect progress(tab) == "49 of 58 products complete"
  }
}

test "a paste that moves a product warns of what it would lack" {
  tab = open_tab("/")
  tab.click("Paste products")
  tab.type("Rows", "SKU\tCategory\nST-401\tTables\nST-401\tRugs")
  expect seen(tab, ".casualties li") == "Library bookcase would lack Shape"
  expect seen(tab, ".skipped li") == "Row 3 is the same product as row 2."
  expect seen(tab, ".waiting").contains(": Shelves.")
}

test "rows with no headings are refused, and a dropped file goes in the open category" {
  tab = open_at("Rugs")
  tab.click("Paste products")
  tab.type("Rows", "Doormat,Jute")
  expect seen(tab, "dialog .alert").starts_with("The first row")
    and tab.is_disabled("Add to catalog")
  tab.add_file("mats.csv", "text/csv", "Name,Fiber\r\nDoormat,Jute\r\n".bytes)
  tab.drop_files("Rows", ["mats.csv"])
  tab.click("Add to catalog")
  expect tab.count(css(".box .square")) == 5
    and tab.is_visible("Doormat needs Brand, Width, Length")
}

test "a category cell that's full of > doesn't break the page" {
  set_time_limit(120s)
  tab = open_tab("/")
  preview_paste(
    tab,
    "Name,Category\nBench,{"<p>Oak</p>".repeat(150)}\nStool,{"<p>Oak</p>".repeat(50)}",
  )
  expect seen(tab, ".stats dd") == "1 | 0 | 100 | 1"
  tab.click("Add to catalog")
  tab.reload()
  expect progress(tab) == "47 of 56 products complete"
}

test "a name that swallows rows is skipped, and the dialog says why" {
  tab = open_empty()
  text = "SKU,Name,Width\nA1,\"Oslo sofa,80\nA2,Bergen sofa,90\nA3,Loft couch,72\"\nA4,Den couch,60"
  preview_paste(tab, text.replace(",", each(",", "\t")))
  expect seen(tab, ".stats dd") == "1 | 0 | 0 | 1"
  expect seen(tab, ".skipped li")
    == "Row 2 is skipped, since its Name has 3 lines. A quote may be unclosed."
  tab.click("Add to catalog")
  expect exported(tab)[1..] == ["A4,Den couch,All products,Width: 60"]
}

test "a value of several lines is kept, with a warning" {
  tab = open_empty()
  preview_paste(tab, "SKU,Name,Care\nB1,Rug,\"Shake out.\nKeep dry.\"")
  expect seen(tab, ".stats dd") == "1 | 0 | 0 | 0"
  expect seen(tab, ".warnings li") == "Row 2's Care has 2 lines. A quote may be unclosed."
  tab.click("Add to catalog")
  expect csv.rows(exported(tab).join("\n"), ',')[1]
    == ["B1", "Rug", "All products", "Care: Shake out.\nKeep dry."]
}

test "a bare number that leaves a wrong unit in place says so, and one with a unit mends it" {
  set_time_limit(120s)
  tab = open_empty()
  add_products(tab, "SKU,Name,Category,Width\nD1,Desk,Desks,120 kg\nD2,Bench,Desks,90 cm")
  add_field(tab, "Desks", "Width", unit: "centimeters")
  preview_paste(tab, "SKU,Width\nD1,120\nD2,90")
  expect seen(tab, ".warnings li")
    == "Row 2: Desk's Width stays 120 kg. Giving a unit, as in 120 cm, replaces it."
  tab.click("Add to catalog")
  expect progress(tab) == "1 of 2 products complete"

  preview_paste(tab, "SKU,Width (cm)\nD1,120")
  expect seen(tab, ".warnings li") == ""
  tab.click("Add to catalog")
  expect exported(tab)[1] == "D1,Desk,Desks,120 cm," and progress(tab) == "2 of 2 products complete"
}

test "a bare number that leaves a unit under a plain number says where to type it" {
  set_time_limit(120s)
  tab = open_empty()
  add_products(tab, "SKU,Name,Category,Width\nD1,Desk,Desks,120 cm")
  add_field(tab, "Desks", "Width", unit: "no unit")
  preview_paste(tab, "SKU,Width,Price\nD1,120,99")
  expect seen(tab, ".warnings li")
    == "Row 2: Desk's Width stays 120 cm. Typing 120 on the Gaps tab replaces it."
  expect seen(tab, ".waiting").ends_with(": Price. Attach those on the Fields tab.")
  expect seen(tab, ".disallowed").ends_with("their field doesn't allow them: Width.")
  tab.click("Add to catalog")

  show(tab, "Gaps")
  tab.type("Width of Desk", "120")
  tab.press("enter")
  expect exported(tab)[1] == "D1,Desk,Desks,120,Price: 99"
}

test "under a list, a pasted number replaces a value that looks like it with a unit" {
  set_time_limit(120s)
  (choices, mended) = each(("9, 10, 9W, 10W", ""), ("9, 10", "2 products would become complete."))
  tab = open_empty()
  add_products(tab, "SKU,Name,Category,Size\nS1,Clog,Shoes,10W\nS2,Boot,Shoes,9W")
  add_list(tab, "Shoes", "Size", choices)
  preview_paste(tab, "SKU,Size\nS1,10\nS2,10")
  expect seen(tab, ".mended") == mended and seen(tab, ".warnings li") == ""
  tab.click("Add to catalog")
  expect exported(tab)[1..] == ["S1,Clog,Shoes,10,", "S2,Boot,Shoes,10,"]
  expect progress(tab) == "2 of 2 products complete"
}

test "under any text, a pasted number replaces a value that looks like it with a unit" {
  set_time_limit(120s)
  tab = open_empty()
  add_products(tab, "SKU,Name,Category,Model\nM1,Tank,Misc,500L\nM2,Rod,Misc,120 cm")
  add_field(tab, "Misc", "Model")
  add_products(tab, "SKU,Model\nM1,500\nM2,120")
  expect exported(tab)[1..] == ["M1,Tank,Misc,500,", "M2,Rod,Misc,120,"]
}

test "with no field, a bare number leaves the unit that it had, and the dialog says so" {
  set_time_limit(120s)
  tab = open_empty()
  add_products(tab, "SKU,Name,Category,Width\nD1,Desk,Office > Desks,120")
  add_field(tab, "Office", "Width", unit: "centimeters")
  move(tab, "Desks", "All products")
  preview_paste(tab, "SKU,Width\nD1,120")
  expect seen(tab, ".warnings li")
    == "Row 2: Desk's Width stays 120 cm. It has no field here, so 120 is taken to mean that."
  tab.click("Add to catalog")

  move(tab, "Desks", "Office")
  expect exported(tab)[1] == "D1,Desk,Office > Desks,120 cm,"
  expect progress(tab) == "1 of 1 product complete"
  preview_paste(tab, "SKU,Width\nD1,120")
  expect seen(tab, ".stats dd") == "0 | 1 | 0 | 0" and seen(tab, ".warnings li") == ""
}

fn long_path(letter: Str, levels: Size) -> Text {
  List.filled_by(levels, at => "{letter}{at + 1}").join(" > ")
}

test "a row that would make a category below level 100 is skipped, and changes nothing" {
  set_time_limit(120s)
  tab = open_empty()
  preview_paste(
    tab,
    "Name,Category\nB,{long_path("b", 101)}\nC,{long_path("c", 5000)}\nA,{long_path("a", 100)}",
  )
  expect seen(tab, ".stats dd") == "1 | 0 | 100 | 2"
  reason = "is too deep, since it would make a category deeper than level 100."
  expect seen(tab, ".skipped li") == "Row 2 {reason} | Row 3 {reason}"
  tab.click("Add to catalog")
  expect exported(tab)[1..] == ["P-0001,A,{long_path("a", 100)},"]
  expect tab.texts(css(".category-row .name"))[1..].join(" > ") == long_path("a", 100)

  preview_paste(tab, "Name,Category\nD,a100 > Extra")
  expect seen(tab, ".stats dd") == "0 | 0 | 0 | 1" and seen(tab, ".skipped li") == "Row 2 {reason}"
}

test "on a small screen, each of the dialog's lists has room for its line" {
  set_time_limit(120s)
  tab = open_tab("/")
  tab.resize(390, 700)
  preview_paste(tab, "SKU,Name,Category,Width\nA1,\"Oslo\nsofa\"\nSE-101,,Patio,212")
  for list in [".skipped", ".warnings", ".arrivals"] {
    expect tab.bounding_box(css(list)).height >= tab.bounding_box(css("{list} li")).height
  }
}

test "a path only begins at a nested category that was there before the paste" {
  set_time_limit(120s)
  (desk, stool) = ("Desk,Furniture > Tables", "Stool,Tables")
  (pastes, new_categories, path) = each(
    (["{desk}\n{stool}"].list(), "3", "Tables"),
    ([Text(desk), stool].list(), "0", "Furniture > Tables"),
  )
  tab = open_empty()
  for rows in pastes[..pastes.size - 1] { add_products(tab, "Name,Category\n{rows}") }
  preview_paste(tab, "Name,Category\n{pastes[pastes.size - 1]}")
  expect tab.texts(css(".stats dd"))[2] == new_categories
  tab.click("Add to catalog")
  expect exported(tab)[1..] == ["P-0001,Desk,Furniture > Tables,", "P-0002,Stool,{path},"]
}

test "a heading's unit only goes to a cell of plain figures, and the others get no warning" {
  set_time_limit(120s)
  tab = open_empty()
  preview_paste(
    tab,
    "SKU,Name,Width (in)\nA,Shelf,23 1/2\nB,Rack,23½\nC,Rail,40 to 60\nD,Rod,40-60",
  )
  expect seen(tab, ".stats dd") == "4 | 0 | 0 | 0" and seen(tab, ".warnings li, .skipped li") == ""
  tab.click("Add to catalog")
  add_field(tab, "All products", "Width")
  expect exported(tab)[1..] == [
    "A,Shelf,All products,23 1/2 in,",
    "B,Rack,All products,23½,",
    "C,Rail,All products,40 to 60,",
    "D,Rod,All products,40-60 in,",
  ]
}

test "a dropped file that isn't UTF-8 is refused, until one that is takes its place" {
  tab = open_empty()
  tab.click("Paste products")
  tab.add_file("old.csv", "text/csv", concat(["Name\nCaf", [u8(233)]]))
  tab.drop_files("Rows", ["old.csv"])
  expect seen(tab, "dialog .alert")
    == "old.csv can't be read. Save it as “CSV UTF-8”, or paste its cells."
  expect tab.is_disabled("Add to catalog")

  tab.add_file("new.csv", "text/csv", "Name\nCafé".bytes)
  tab.drop_files("Rows", ["new.csv"])
  expect seen(tab, "dialog .alert") == "" and seen(tab, ".stats dd") == "1 | 0 | 0 | 0"
  tab.click("Add to catalog")
  expect exported(tab)[1..] == ["P-0001,Café,All products,"]
}
