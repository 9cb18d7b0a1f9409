import ./field { Field }
import ./small_shop
import ./taxonomy { root }

fn pasted(shop: Catalog, text: Str) -> Catalog { changed(shop, plan(shop, text, root).change) }

test "a column called Title fills a field of that name, and renames nothing" {
  shop = changed(small_shop.new(), :attach(root, Field { name: "Title" }))
  arc = pasted(shop, "SKU,Title\narc,Dune").products["arc"]
  expect arc.name == "arc" and arc.values.get("title")?.text == "Dune"
}
