import ./builders { choice }
import ./change { Change, changed }
import ./small_shop { garden, indoor, lamps }

fn impact_of(change: Change) -> Impact {
  between(small_shop.new(), changed(small_shop.new(), change))
}

fn lines(impact: Impact) -> List<Text> {
  impact.outcomes.map(it => "{it.sku} {it.label} {it.fate.name}: {it.detail}")
}

test "a move accounts for each value of each product that it touches" {
  impact = impact_of(:move(lamps, garden))
  expect lines(impact) == [
    "arc Width converted: 30 cm → 300 mm",
    "arc Bulb carried: E27",
    "arc Rating returned: IP44",
    "arc Room set_aside: Hall",
    "bud Width converted: 12.5 cm → 125 mm",
    "bud Bulb set_aside: E14 isn't one of E27",
    "bud Rating missing: No value",
    "bud Room set_aside: Study",
    "cone Width converted: 20 cm → 200 mm",
    "cone Bulb carried: E27",
    "cone Rating returned: IP65",
  ]
  expect impact.newly_incomplete == ["bud"] and impact.newly_complete == ["cone"]
  expect impact.curbs == [Curb { category: "Lamps", applied: choice("Bulb", ["E27"]) }]
}

test "a product that was already incomplete isn't counted again" {
  expect impact_of(:attach(indoor, Field { name: "Brand" })).newly_incomplete == ["arc", "bud"]
}

test "an optional field leaves nothing missing" {
  impact = impact_of(:attach(indoor, Field { name: "Brand", is_required: false }))
  expect impact.newly_incomplete.is_empty() and impact.outcomes.all(it => it.fate == :carried)
}
