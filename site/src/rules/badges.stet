// The proof that a destination's badge, which is counted on a cut-down catalog, has the same number
// as the preview, which is worked out on all of it. The page doesn't call any of this.
import ./catalog { Catalog }
import ./change { carried_out, changed }
import ./impact { Baseline, casualties, forecast, loses_completeness }
import ./merger
import ./product { Sku }
import ./relocation { Relocation }
import ./taxonomy { CategoryId, Taxonomy }

pub fn badge_matches_preview(
  what: Relocation,
  shop: Catalog,
  to: CategoryId,
  keeps_fields: Bool,
) -> Bool {
  claim result

  (part, wanted) = (what.affected_part(shop, keeps_fields), what.to(to, keeps_fields))
  badge = Baseline(part).count_newly_incomplete(wanted)
  preview = forecast(shop, wanted)
  :allowed(effect) = preview else return badge is none
  proof {
    if changed(shop, wanted) returns after and changed(part, wanted) returns part_after {
      part_has_every_casualty(what, to, keeps_fields, shop, after, part, part_after)
    }
  }

  badge == effect.newly_incomplete.size
}

proof fn part_has_every_casualty(
  what: Relocation,
  to: CategoryId,
  keeps_fields: Bool,
  shop: Catalog,
  after: Catalog,
  part: Catalog,
  part_after: Catalog,
) {
  require what.is_affected_part(part, shop, keeps_fields)
  require changed(shop, what.to(to, keeps_fields)) returns whole and identical(whole, after)
  require changed(part, what.to(to, keeps_fields)) returns piece and identical(piece, part_after)
  claim casualties(part, part_after).size == casualties(shop, after).size

  prove every sku, _ in shop.products {
    if not part.products.has(sku) { is_untouched(sku, shop, after) }
  } by {
    what_stays_is_untouched(what, to, shop, after, sku)
  }

  if carried_out(shop, what.to(to, keeps_fields)) returns made
      and carried_out(part, what.to(to, keeps_fields)) returns part_made {
    prove identical(part_made.tree, made.tree)
    prove every sku, _ in part.products {
      identical(part_made.products.get(sku), made.products.get(sku))
    }

    prove every sku, _ in part.products {
      identical(part_after.products.get(sku), after.products.get(sku))
    } by {
      noted_alike(after, made, part_after, part_made, sku)
    }
  }

  others_are_unharmed(shop, after, part, part_after)
}

proof fn noted_alike(
  after: Catalog,
  made: Catalog,
  part_after: Catalog,
  part_made: Catalog,
  sku: Sku,
) {
  require after.is_noting_of(made) and part_after.is_noting_of(part_made)
  require identical(part_made.tree, made.tree)
    and identical(part_made.products.get(sku), made.products.get(sku))
  claim identical(part_after.products.get(sku), after.products.get(sku))
}

spec fn is_untouched(sku: Sku, before: Catalog, after: Catalog) -> Bool {
  before.products.get(sku) is some(was)
    and after.products.get(sku) is some(now)
    and now.is_still(was)
    and after.tree.keeps_fields_of(before.tree, was.category)
}

proof fn what_stays_is_untouched(
  what: Relocation,
  to: CategoryId,
  shop: Catalog,
  after: Catalog,
  sku: Sku,
) {
  require changed(shop, what.to(to, false)) returns whole and identical(whole, after)
  require what.leaves(sku, shop)
  claim is_untouched(sku, shop, after)

  category = shop.products[sku].category
  if what is :category(id) { outsiders_keep_fields(after.tree, shop.tree, id, category) }
  if what is :merge(id)
      and merger.merged(shop.tree, id, to, false) returns plan
      and carried_out(shop, what.to(to, false)) returns made {
    prove made.follows(shop, plan)
      and plan.tree.has(category)
      and plan.homes.get(category) == category
    outsiders_keep_fields(plan.tree, shop.tree, id, category)
  }

  prove after.products.get(sku)?.category == category by { cases what }
}

proof fn outsiders_keep_fields(after: Taxonomy, before: Taxonomy, top: CategoryId, id: CategoryId) {
  require before.has(id) and not before.is_within(id, top)
  require every other, was in before.categories {
    before.is_within(other, top)
      or (after.categories.get(other) is some(now)
        and now.parent == was.parent
        and identical(now.fields, was.fields))
  }

  decreases before.categories[id].depth
  claim after.keeps_fields_of(before, id)

  if before.parent(id) is some(parent) { outsiders_keep_fields(after, before, top, parent) }
}

proof fn others_are_unharmed(shop: Catalog, after: Catalog, part: Catalog, part_after: Catalog) {
  require identical(part.tree, shop.tree) and identical(part_after.tree, after.tree)
  require every sku, was in part.products {
    identical(shop.products.get(sku), some(was))
      and identical(part_after.products.get(sku), after.products.get(sku))
  }

  require every sku, _ in shop.products { part.products.has(sku) or is_untouched(sku, shop, after) }
  claim casualties(part, part_after).size == casualties(shop, after).size

  prove every sku: Sku {
    loses_completeness(part, part_after, sku) == loses_completeness(shop, after, sku)
  }

  casualties_are_the_harmed(part, part_after)
  casualties_are_the_harmed(shop, after)
  same_members_same_size(casualties(part, part_after), casualties(shop, after))
}

proof fn casualties_are_the_harmed(before: Catalog, after: Catalog) {
  claim casualties(before, after).all_distinct(sku => sku)
  claim every sku: Sku {
    casualties(before, after).has(sku) == loses_completeness(before, after, sku)
  }
}

proof fn same_members_same_size(some_skus: [Sku], others: [Sku]) {
  require some_skus.all_distinct(sku => sku) and others.all_distinct(sku => sku)
  require (every sku in some_skus { others.has(sku) })
    and every sku in others { some_skus.has(sku) }
  claim some_skus.size == others.size

  pigeonhole(some_skus, sku => sku, others)
  pigeonhole(others, sku => sku, some_skus)
}
