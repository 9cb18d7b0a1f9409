import ./builders { number }
import ./field { Field }
import ./field_form { FieldForm }
import ./small_shop
import ./taxonomy { root }
import ./units { Quantity, Unit }

fn pasted(shop: Catalog, text: Str) -> Catalog { changed(shop, plan(shop, text, root).change) }

test "a column called Title fills a field of that name, and renames nothing" {
  shop = changed(small_shop.new(), :attach(root, Field { name: "Title" }))
  arc = pasted(shop, "SKU,Title\narc,Dune").products["arc"]
  expect arc.name == "arc" and arc.values.get("title")?.text == "Dune"
}

test "a column fills its field or set-aside value, whatever else its heading could mean" {
  label = each(sheet.sku_headings + sheet.name_headings + sheet.category_headings)
  own = FieldForm { name: label }.field() catch _ { return }
  shop = changed(small_shop.new(), each(Change.attach(root, own), :enter(["bud"], label, "x")))
  expect pasted(shop, "{each("SKU", "Name")},{label}\narc,dusk")
    == changed(shop, :enter(["arc"], label, "dusk"))
}

test "wherever a quote joins rows, the plan says where, and how many lines it took" {
  headings: List<Text> = ["SKU", "Title", "Category", "Width (cm)", "Set aside", ""]
  (separator, ending) = (each(",", "\t"), each("\n", "\r\n", "\r"))
  (opens, closes, lines) = (each(0..6), each(0..6), each(2, 3))
  var rows =
    [headings] + List.filled_by(4, at => ["A{at}", "Sofa {at}", "Sofas", "80", "", ""].list())

  // A ditto mark is a quote too, and can leave the line break at the very edge of its cell.
  (first, last) = each((`"Oslo`, `72"`), (`"`, `"`))
  rows[1][opens] = first
  rows[lines][closes] = last
  made = plan(Catalog(), rows.map(row => row.join(separator)).join(ending), root)

  column = if opens == 5 { "column 6" } else { headings[opens] }
  news = "{column} has {lines} lines. A quote may be unclosed."
  if opens < 3 {
    expect made.report.skipped == ["Row 2 is skipped, since its {news}"]
    expect made.report.added == rows[lines + 1..].map(row => row[0]) and made.warnings.is_empty()
  } else {
    expect made.warnings == ["Row 2's {news}"]
  }
}

test "a quote in the headings is warned of too, and so is each of a row's cells" {
  expect plan(Catalog(), "\nSKU,Name,\"Width\nA1,Sofa,72\"\nA2,Den,60", root).warnings
    == ["Row 2's column 3 has 2 lines. A quote may be unclosed."]

  made = plan(Catalog(), "SKU,Name,Care\n\"A\n1\",\"B\n\nig\",\"C\nare\"", root)
  expect made.report.skipped == [
    "Row 2 is skipped, since its SKU has 2 lines and its Name has 3 lines. A quote may be unclosed.",
  ]
  expect made.warnings == ["Row 2's Care has 2 lines. A quote may be unclosed."]
}

test "under a number field, a pasted number takes effect or gets a warning, and never both" {
  (had, unit, amount) = (each(Unit.all), each(Unit.all), each(120, 90))
  var shop = pasted(Catalog(), "SKU,Name,Category,Width\nD1,Desk,,120 {had.symbol}\nD2,Bench,Desks")
  shop = changed(shop, :attach(shop.products["D2"].category, number("Width", unit)))

  // The field and the name that count are the ones that the row gives it.
  made = plan(shop, "SKU,Name,Category,WIDTH\nD1,Table,Desks,{amount}", root)
  stored = changed(shop, made.change).products["D1"].values["width"].text
  if Quantity.read(stored) == Quantity.read("{amount} {unit.symbol}") {
    expect made.warnings.is_empty()
  } else if unit == :plain {
    expect made.warnings
      == ["Row 2: Table's Width stays {stored}. Typing 120 on the Gaps tab replaces it."]
  } else {
    expect made.warnings == [
      "Row 2: Table's Width stays {stored}. Giving a unit, as in 120 {unit.symbol}, replaces it.",
    ]
  }
}

test "an optional field has no gap, so its warning points to the product" {
  var shop = pasted(Catalog(), "SKU,Name,Width\nD1,Desk,120 cm")
  shop = changed(shop, :attach(root, number("Width", :plain, is_required: false)))
  expect plan(shop, "SKU,Width\nD1,120", root).warnings
    == ["Row 2: Desk's Width stays 120 cm. Typing 120 in the product's own dialog replaces it."]
}

test "a number that's in use bare gets no warning, though it has had a unit" {
  var shop = pasted(Catalog(), "SKU,Name,Size\nS1,Clog,40")
  for unit in [Unit.plain, :inch, :plain] {
    shop = changed(shop, :attach(root, number("Size", unit)))
  }

  expect shop.products["S1"].values["size"].text == "40 in"
  expect plan(shop, "SKU,Size\nS1,40", root).warnings.is_empty()
}
