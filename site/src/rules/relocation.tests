import ./impact { Baseline }
import ./sample

test "the affected part gives the same count as the whole catalog" {
  shop = sample.shop()
  id = sample.category(each("Lamps", "Desks", "Garden lights"))
  (what, keeps_fields) = each(
    (Relocation.category(id), false),
    (Relocation.merge(id), false),
    (Relocation.merge(id), true),
    (Relocation.products(shop.skus_within(id)), false),
  )
  part = what.affected_part(shop, keeps_fields)
  for destination in what.destinations(shop) {
    wanted = what.to(destination, keeps_fields)
    expect Baseline(part).count_newly_incomplete(wanted)
      == Baseline(shop).count_newly_incomplete(wanted)
  }
}
