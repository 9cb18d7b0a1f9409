import ./change { changed }
import ./small_shop
import ./value { Value }

fn values(shop: Catalog, sku: Sku) -> Text {
  shop.products[sku].values.map((_, it) => it.text).join(", ")
}

test "an edit renames, replaces and clears, and leaves what's set aside" {
  edits = [
    Value { label: "WIDTH", text: "31" },
    Value { label: "Room", text: "" },
    Value { label: "Rating", text: "" },
  ]
  shop = changed(small_shop.new(), :edit_product("arc", " Arch ", edits))
  expect shop.products["arc"].name == "Arch" and values(shop, "arc") == "31 cm, E27, IP44"
  expect changed(shop, :edit_product("arc", " ", [])) fails Refusal.blank_name
}

test "several gaps aren't filled if one of their fields refuses the value" {
  expect changed(
    small_shop.new(),
    :enter(["arc", "dusk"], "Bulb", "E14"),
  ) fails Refusal.not_allowed("dusk", "Bulb", _)
}
