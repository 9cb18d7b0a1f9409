import ./sample
import ./taxonomy { root }

test "the sample has just the gaps that were left in it" {
  gaps = findings(sample.shop()).flat_map(it => it.gaps.map(key => "{it.sku} {key}"))
  expect gaps == [
    "SE-105 depth",
    "SE-118 material",
    "TA-205 shape",
    "DE-304 height",
    "ST-405 shelves",
    "TL-506 bulb type",
    "PA-705 weather rating",
    "RU-904 brand",
  ]
}

test "a tally counts a whole branch" {
  shop = sample.shop()
  totals = tallies(shop, findings(shop))
  expect totals[root] == Tally { products: 55, incomplete: 8, gaps: 8, set_aside: 13 }
  expect totals[shop.products["TA-201"].category]
    == Tally { direct: 5, products: 9, incomplete: 2, gaps: 2, set_aside: 1 }
}
