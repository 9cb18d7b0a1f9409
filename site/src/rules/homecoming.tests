import ./small_shop { garden, indoor, lamps }

test "a value returns under its new name" {
  wanted = Renaming { from: "Room", to: "Place" }
  shop = renamed_while_away(small_shop.new(), lamps, garden, indoor, wanted, "arc")
    else panic("it's no join")
  expect shop.products["arc"].shown("place", shop.tree.fields(lamps)) == "Hall"
}

test "a value returns under its new spelling" {
  wanted = Match { label: "Room", from: "Hall", to: "Lobby" }
  shop = matched_while_away(small_shop.new(), lamps, garden, indoor, wanted, "arc")
  expect shop.products["arc"].shown("room", shop.tree.fields(lamps)) == "Lobby"
}
