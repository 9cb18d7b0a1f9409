import ./builders { choice, number }
import ./field { Field }
import ./field_form { FieldForm }
import ./helpers { pasted, planned }
import ./small_shop
import ./taxonomy { root }
import ./units { Quantity, Unit }

test "a column called Title fills a field of that name, and renames nothing" {
  shop = changed(small_shop.new(), :attach(root, Field { name: "Title" }))
  arc = pasted(shop, "SKU,Title\narc,Dune").products["arc"]
  expect arc.name == "arc" and arc.values.get("title")?.text == "Dune"
}

test "a column fills its field or set-aside value, whatever else its heading could mean" {
  label = each(sheet.sku_headings + sheet.name_headings + sheet.category_headings)
  own = FieldForm { name: label }.field() catch _ { return }
  shop = changed(small_shop.new(), each(Change.attach(root, own), :enter(["bud"], label, "x")))
  expect pasted(shop, "{each("SKU", "Name")},{label}\narc,dusk")
    == changed(shop, :enter(["arc"], label, "dusk"))
}

test "wherever a quote joins rows, the plan says where, and how many lines it took" {
  headings: List<Text> = ["SKU", "Title", "Category", "Width (cm)", "Set aside", ""]
  (separator, ending) = (each(",", "\t"), each("\n", "\r\n", "\r"))
  (opens, closes, lines) = (each(0..6), each(0..6), each(2, 3))
  var rows =
    [headings] + List.filled_by(4, at => ["A{at}", "Sofa {at}", "Sofas", "80", "", ""].list())

  // A ditto mark is a quote too, and can leave the line break at the very edge of its cell.
  (first, last) = each((`"Oslo`, `72"`), (`"`, `"`))
  rows[1][opens] = first
  rows[lines][closes] = last
  made = planned(Catalog(), rows.map(row => row.join(separator)).join(ending))

  column = if opens == 5 { "column 6" } else { headings[opens] }
  news = "{column} has {lines} lines. A quote may be unclosed."
  if opens < 3 {
    expect made.report.skipped == ["Row 2 is skipped, since its {news}"]
    expect made.report.added == rows[lines + 1..].map(row => row[0]) and made.warnings.is_empty()
  } else {
    expect made.warnings == ["Row 2's {news}"]
  }
}

test "an unclosed quote is warned of in the headings, and in each of a row's cells" {
  expect planned(Catalog(), "\nSKU,Name,\"Width\nA1,Sofa,72\"\nA2,Den,60").warnings
    == ["Row 2's column 3 has 2 lines. A quote may be unclosed."]

  made = planned(Catalog(), "SKU,Name,Care\n\"A\n1\",\"B\n\nig\",\"C\nare\"")
  expect made.report.skipped == [
    "Row 2 is skipped, since its SKU has 2 lines and its Name has 3 lines. A quote may be unclosed.",
  ]
  expect made.warnings == ["Row 2's Care has 2 lines. A quote may be unclosed."]
}

test "under a number field, a pasted number takes effect or gets a warning, and never both" {
  (had, unit, amount) = (each(Unit.all), each(Unit.all), each(120, 90))
  var shop = pasted(Catalog(), "SKU,Name,Category,Width\nD1,Desk,,120 {had.symbol}\nD2,Bench,Desks")
  shop = changed(shop, :attach(shop.products["D2"].category, number("Width", unit)))

  // The field and the name that count are the ones that the row gives it.
  made = planned(shop, "SKU,Name,Category,WIDTH\nD1,Table,Desks,{amount}")
  stored = changed(shop, made.change).products["D1"].values["width"].text
  if Quantity.read(stored) == Quantity.read("{amount} {unit.symbol}") {
    expect made.warnings.is_empty()
  } else if unit == :plain {
    expect made.warnings
      == ["Row 2: Table's Width stays {stored}. Typing 120 on the Gaps tab replaces it."]
  } else {
    expect made.warnings == [
      "Row 2: Table's Width stays {stored}. Giving a unit, as in 120 {unit.symbol}, replaces it.",
    ]
  }
}

test "a paste's warning about an optional field points to the product, since it has no gap" {
  var shop = pasted(Catalog(), "SKU,Name,Width\nD1,Desk,120 cm")
  shop = changed(shop, :attach(root, number("Width", :plain, is_required: false)))
  expect planned(shop, "SKU,Width\nD1,120").warnings
    == ["Row 2: Desk's Width stays 120 cm. Typing 120 in the product's own dialog replaces it."]
}

test "a number that's in use bare, though it has had a unit, is only warned of if it's shown otherwise" {
  var shop = pasted(Catalog(), "SKU,Name,Size\nS1,Clog,40")
  for unit in [Unit.plain, :inch, :plain] {
    shop = changed(shop, :attach(root, number("Size", unit)))
  }

  expect shop.products["S1"].values["size"].text == "40 in"
  expect planned(shop, "SKU,Size\nS1,40").warnings.is_empty()
  expect planned(shop, "SKU,Size\nS1,040").warnings
    == ["Row 2: Clog's Size stays 40. Typing 040 in the product's own dialog replaces it."]
}

// Values that are easy to take for one another.
fn lookalikes() -> List<Text> {
  ["10", "010", "10.0", "9"].flat_map(amount => ["", "W", " cm", " in"].map(it => amount + it))
    + ["wide"]
}

// Clog has that Size and no field. If it's well traveled, it has been under two number fields.
fn shop_with_clog(size: Text, is_well_traveled: Bool) -> Catalog {
  var shop = pasted(Catalog(), "SKU,Name,Size\nS1,Clog,{size}")
  if is_well_traveled {
    for unit in [Unit.plain, :inch] { shop = changed(shop, :attach(root, number("Size", unit))) }
  }

  changed(shop, :detach(root, "size"))
}

test "a cell gives a product what it gives a new one, or else the dialog names what stays" {
  set_time_limit(120s)
  rule: Field? = each(
    some(Field { name: "Size" }),
    choice("Size", lookalikes()),
    choice("Size", ["10"]),
    number("Size", :plain),
    number("Size", :centimeter),
    number("Size", :watt, most: 9),
    none,
  )
  var shop = shop_with_clog(each(lookalikes()), each(false, true))
  shoes = shop.add_category(root, "Shoes")
  if rule is some(own) { shop.attach(shoes, own) }
  fields = shop.tree.fields(shoes)

  for cell in lookalikes() {
    made = planned(shop, "SKU,Name,Category,Size\nS1,,Shoes,{cell}\nS2,Mule,Shoes,{cell}")
    after = changed(shop, made.change)
    (clog, mule) = (after.products["S1"], after.products["S2"])
    if made.warnings is [warning] {
      expect rule?.can_match() != true and warning.contains("Clog's Size stays")
      expect clog.values["size"].text == shop.products["S1"].values["size"].text
    } else {
      expect made.warnings.is_empty() and clog.shown("size", fields) == mule.shown("size", fields)
      (kept, due) = (clog.values["size"].text, mule.values["size"].text)
      is_same_number = rule?.can_match() == false
        and Quantity.read(due) is some(amount)
        and Quantity.read(kept) == amount
      expect clog.uses("size", fields) or kept == due or is_same_number
    }
  }
}
