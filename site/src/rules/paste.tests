import json
import ./change { changed }
import ./helpers { values }
import ./small_shop { garden, lamps, lanterns }
import ./taxonomy { root }

// The small shop once these rows are added, with Garden as their home, and the report on them.
fn added_to_garden(text: Str) -> (Catalog, Report) {
  var shop = small_shop.new()
  report = add_rows(edit shop, sheet.read(text), garden)
  (shop, report)
}

test "rows are filed under their paths, which are made as needed" {
  (shop, report) = added_to_garden(
    "Title\tCategory\nJute mat\tindoor > Rugs>Small\nRake\t\nSpot\tLamps\nCard\tAll products"
  )
  expect report.added.map(sku => shop.tree.path(shop.products[sku].category))
    == ["Indoor > Rugs > Small", "Garden", "Indoor > Lamps", "All products"]
}

test "a unit comes from the cell, or else the heading, or else the field" {
  (shop, _) = added_to_garden("SKU,Name,Width (in)\na,A,2 cm\nb,B,2\nc,C,18\"")
  expect ["a", "b", "c"].map(sku => values(shop, sku))
    == ["Width: 2 cm", "Width: 2 in", "Width: 18\""]
  expect values(added_to_garden("SKU;Name;Width\na;A;2,5").0, "a") == "Width: 2.5 mm"
}

test "a known product is updated, and its blank cells change nothing" {
  (shop, report) = added_to_garden("SKU,Name,Category,Width,Room\nBUD,,,,Hall")
  expect report == Report { updated: ["bud"] }
  expect shop.products["bud"].category == lamps
    and values(shop, "bud") == "Width: 12.5 cm; Room: Hall; Bulb: E14"
}

test "a product that's listed under two categories stays in the first" {
  (shop, report) = added_to_garden("Name,Category\nGlow,Lanterns\nglow,Lamps")
  expect report == Report { added: ["P-0001"], skipped: ["Row 3 is the same product as row 2."] }
  expect shop.products["P-0001"].category == lanterns
}

test "a made-up SKU never takes one from a later row" {
  expect added_to_garden("SKU,Name\n,First\np-0001,Second").1.added == ["P-0002", "p-0001"]
}

test "rows that can't be trusted are skipped, with a reason" {
  expect added_to_garden("SKU,Name\nx,\ny,Chair, oak\n,\nv,Twin\nw,Twin\n,Twin").1.skipped == [
    "Row 2 has no name.",
    "Row 3 has a cell with no heading above it.",
    "Row 7 needs a SKU, since several products have its name.",
  ]
}

test "a sheet needs headings that make sense" {
  text = each("Oak chair,40 cm", "Name,Width,width (cm)", "Name,name", "Name\n\"open")
  expect sheet.read(text) fails sheet.Unreadable { .. }
}

test "no text makes a paste panic" (text: Text) {
  _ = added_to_garden("Name,Category,Width\n{text}") catch _ { return }
}

test "an old sheet undoes neither a move nor the units that its numbers were in" {
  var shop = small_shop.new()
  shop.move_category(lamps, garden)
  moved = copy shop
  _ = add_rows(edit shop, sheet.read("SKU,Category,Width\narc,Lamps,30"), root)
  expect shop == moved
}

test "a made-up SKU never takes that of a product from an earlier paste" {
  var shop = added_to_garden("SKU,Name\np-0001,First").0
  expect add_rows(edit shop, sheet.read("Name\nSecond"), garden) == Report { added: ["P-0002"] }
}

test "pasting a sheet twice leaves a product in place, though its category now has a namesake" {
  text = "SKU,Name,Category\narc,arc,Lamps\nspike,Spike,Garden > Lamps"
  var shop = added_to_garden(text).0
  _ = add_rows(edit shop, sheet.read(text), garden)
  expect shop.tree.path(shop.products["arc"].category) == "Indoor > Lamps"
}

type Place = Int where 0 <= it <= 6

test "a row that ends its product's path moves it nowhere, unless it's a path from the top too" (
  additions: List<(Place, Bool)>,
) {
  var shop = small_shop.new()
  for (parent, is_lamps) in additions.first_items(6) {
    _ = shop.add_category(parent, if is_lamps { "LAMPS" } else { "Sale" }) catch _ { continue }
  }

  for home in shop.tree.branch(root) {
    shop.move_products(["arc"], home)
    names = shop.tree.lineage(home).map(id => Text(shop.tree.name(id)))
    for from, name in names {
      if from > 1 and shop.tree.child_named(root, name) is not none { continue }
      rows = sheet.read("SKU,Category\narc,{names[from..].join(">").lower_ascii()}")
      expect changed(shop, :paste(rows, root)) == shop
    }
  }
}

test "a path from the top moves a product out of a category of the same name" {
  var shop = small_shop.new()
  top = shop.add_category(root, "Lamps")
  _ = add_rows(edit shop, sheet.read("SKU,Category\narc,Lamps"), root)
  expect shop.products["arc"].category == top
}

type SkuStep = make_up | paste(Place) | delete(Place) | reload

test "a made-up SKU is one that the catalog has never had" (steps: List<SkuStep>) {
  given: List<Text> = [
    "P-0001",
    "p-0002",
    "p-0004",
    "P-3",
    "P-9999",
    "P-{Int.max_value()}",
    "p-{"9".repeat(40)}",
  ]
  var shop = Catalog(), had = Set<Text>()
  for at, step in steps {
    match step {
      :make_up => {
        [sku] =
          add_rows(edit shop, sheet.read("Name\nLamp {at}"), root).added else panic("it's new")
        expect not had.has(sku.lower_ascii())
      }
      :paste(place) =>
        shop = changed(shop, :paste(sheet.read("SKU,Name\n{given[place]},Mat"), root))
      :delete(count) =>
        shop = changed(shop, :remove_products(shop.products.keys().reversed().first_items(count)))
      :reload => shop = json.decode<Catalog>(json.encode(shop))
    }

    for sku, _ in shop.products { had.add(sku.lower_ascii()) }
  }
}

test "an older save goes on from its highest P- number, even if that's deleted first" {
  saved = json.encode(added_to_garden("SKU,Name\np-0012,Mat\nP-0007,Rug\nP-99x,Pot\nQ-0500,Pan").0)
  (older, some(_)) = saved.cut_text(`,"highest_deleted"`) else panic("it's the last member")
  var shop = json.decode<Catalog>(older + "}")
  if each(false, true) { shop.remove_products(["p-0012"]) }
  expect add_rows(edit shop, sheet.read("Name\nLamp\nVase"), root).added == ["P-0013", "P-0014"]
}

test "a path is too deep just if it needs a new category below level 100, wherever it begins" {
  (start, more) = (each(1, 98, 100, 102), each(0, 1, 2, 3, 99, 100))
  var shop = Catalog(), id = root
  for level in 1..=102 { id = shop.add_category(id, "a{level}") }
  shop.put("mat", Product { name: "Mat", category: root })
  before = copy shop

  sku = each("mat", "")
  report = add_rows(
    edit shop,
    sheet.read("SKU,Name,Category\n{sku},Rug,a{start}{">x".repeat(more)}"),
    root,
  )
  if more > 0 and start + more > 100 {
    expect shop == before and report.skipped.size == 1 and report.added + report.updated == []
  } else {
    [filed] = (report.added + report.updated) else panic("it isn't skipped")
    expect shop.tree.lineage(shop.products[filed].category).size == 1 + start + more
  }
}

test "a row that's too deep doesn't stop a later one about its product" {
  report = added_to_garden("Name,Category\nRug,{"x>".repeat(101)}\nRug,Rugs").1
  expect report.added == ["P-0001"] and report.skipped.size == 1
}
