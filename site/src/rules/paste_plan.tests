import ./field { Field }
import ./field_form { FieldForm }
import ./small_shop
import ./taxonomy { root }

fn pasted(shop: Catalog, text: Str) -> Catalog { changed(shop, plan(shop, text, root).change) }

test "a column called Title fills a field of that name, and renames nothing" {
  shop = changed(small_shop.new(), :attach(root, Field { name: "Title" }))
  arc = pasted(shop, "SKU,Title\narc,Dune").products["arc"]
  expect arc.name == "arc" and arc.values.get("title")?.text == "Dune"
}

test "a column fills its field or set-aside value, whatever else its heading could mean" {
  label = each(sheet.sku_headings + sheet.name_headings + sheet.category_headings)
  own = FieldForm { name: label }.field() catch _ { return }
  shop = changed(small_shop.new(), each(Change.attach(root, own), :enter(["bud"], label, "x")))
  expect pasted(shop, "{each("SKU", "Name")},{label}\narc,dusk")
    == changed(shop, :enter(["arc"], label, "dusk"))
}
