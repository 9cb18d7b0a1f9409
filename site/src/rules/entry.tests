import ./change { changed }
import ./helpers { values }
import ./small_shop
import ./value { Value }

test "an edit renames, replaces and clears, and leaves what's set aside" {
  edits = [
    Value { label: "WIDTH", text: "31" },
    Value { label: "Room", text: "" },
    Value { label: "Rating", text: "" },
  ]
  shop = changed(small_shop.new(), :edit_product("arc", " Arch ", edits))
  expect shop.products["arc"].name == "Arch"
    and values(shop, "arc") == "WIDTH: 31 cm; Bulb: E27; Rating: IP44"
  expect changed(shop, :edit_product("arc", " ", [])) fails Refusal.blank_name
}

test "several gaps aren't filled if one of their fields refuses the value" {
  expect changed(
    small_shop.new(),
    :enter(["arc", "dusk"], "Bulb", "E14"),
  ) fails Refusal.not_allowed("dusk", "Bulb", _)
}
