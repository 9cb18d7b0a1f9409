import json
import ./builders { number }
import ./change { Change, changed }
import ./helpers { pasted, renamed }
import ./sample
import ./small_shop { garden, lamps }
import ./taxonomy { root }
import ./units
import ./value { Value }

fn cells(text: Str) -> List<Text> { csv.rows(text, ',').map(row => row.join("|")) }

test "the revised catalog has converted values, and lists those that are set aside" {
  shop = changed(small_shop.new(), :move(lamps, garden))
  expect cells(catalog_csv(shop)) == [
    "SKU|Name|Category|Width|Bulb|Rating|Room|Set aside",
    "arc|arc|Garden > Lamps|300 mm|E27|IP44||Room: Hall",
    "bud|bud|Garden > Lamps|125 mm||||Room: Study; Bulb: E14",
    "cone|cone|Garden > Lamps|200 mm|E27|IP65||",
    "dusk|dusk|Garden > Lanterns|150 mm|GU10|IP65||",
  ]
  expect cells(gaps_csv(shop)) == [
    "SKU|Name|Category|Field|Allowed|Problem",
    "bud|bud|Garden > Lamps|Bulb|E27|E14 isn't one of E27",
    "bud|bud|Garden > Lamps|Rating|IP44, IP65|No value",
  ]
}

test "pasting the revised catalog back changes nothing, even where it was rounded" {
  start = sample.shop()
  shop = changed(start, :move(start.products["TL-501"].category, start.products["PA-701"].category))
  expect changed(shop, :paste(sheet.read(catalog_csv(shop)), root)) == shop
}

test "the revised catalog is in the order that the page lists its categories" {
  tree = sample.shop().tree
  expect in_tree_order(tree) == tree.branch(root)
}

test "an empty catalog's results have just their headings" {
  expect cells(catalog_csv(Catalog())) == ["SKU|Name|Category|Set aside"]
  expect cells(gaps_csv(Catalog())) == ["SKU|Name|Category|Field|Allowed|Problem"]
}

test "no text in a cell splits, joins or changes a row" (pairs: List<(Text, Text)>) {
  awkward: List<List<Text>> = [["Chair, oak", "18\""], ["two\r\nlines", "=1+1"], ["", ""]]
  rows = awkward + pairs.map(pair => [pair.0, pair.1].list())
  read = csv.rows(csv_of(["SKU", "Name"], rows), ',')
  expect read[1..].map(row => row.map(cell => csv.unescape_formula(cell))) == rows
}

type Zeros = Size where it <= 20

test "digits reach the revised catalog as they were entered, however that was" (
  amount: u32,
  zeros: Zeros,
  earlier_zeros: Zeros,
) {
  (code, earlier) = ("{"0".repeat(zeros)}{amount}", "{"0".repeat(earlier_zeros)}{amount}")
  limit = units.Amount(Int(amount))
  attaching = Change.attach(root, number("UPC", :plain, least: limit, most: limit))
  entering = each(
    Change.paste(sheet.read("SKU,UPC\nS1,{code}"), root),
    :enter(["S1"], "UPC", code),
    :edit_product("S1", "Clog", [Value { label: "UPC", text: code }]),
  )

  var shop = pasted(Catalog(), "SKU,Name,UPC\nS1,Clog,{earlier}")
  for step in each([attaching, entering], [entering, attaching]) { shop = changed(shop, step) }
  shop = renamed(shop, "UPC", "Barcode")
  shop = json.decode<Catalog>(json.encode(shop))
  expect cells(catalog_csv(shop))[1] == "S1|Clog|All products|{code}|"
  expect changed(shop, :paste(sheet.read(catalog_csv(shop)), root)) == shop
}
