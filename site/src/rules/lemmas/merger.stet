part of merger

proof fn inner_merge_stays_inside(
  before: Taxonomy,
  first: Taxonomy,
  next: Taxonomy,
  id: CategoryId,
  heir: CategoryId,
  child: CategoryId,
) {
  require before.is_destination_for(id, heir) and before.parent(child) == id
  require first.keeps_outside_of(before, id) and next.keeps_outside_of(first, child)
  claim next.keeps_outside_of(before, id) and next.has(heir)
  claim every sibling: CategoryId {
    if sibling != child and first.parent(sibling) == heir { next.parent(sibling) == heir }
  }

  prove every other, _ in before.categories {
    if not before.is_within(other, id) { not first.is_within(other, child) }
  } by {
    outsiders_stay_outside(first, before, id, other, child)
  }
}

proof fn mergers_compose(
  before: Taxonomy,
  first: Merger,
  next: Merger,
  both: Merger,
  id: CategoryId,
  heir: CategoryId,
  child: CategoryId,
  twin: CategoryId,
) {
  require before.parent(child) == id
    and before.parent(twin) == heir
    and first.tree.has(twin)
    and first.tree.has(child)
    and next.tree.has(heir)
  require has_same_key(before.categories[child].name, before.categories[twin].name)
  require first.is_merge_of(before, id, heir) and next.is_merge_of(first.tree, child, twin)
  require identical(both.tree, next.tree)
  require every other, home in first.homes { both.homes.get(other) == next.homes.get(home) }
  claim both.is_merge_of(before, id, heir)

  prove first.tree.parent(child) == heir and first.tree.parent(twin) == heir
  prove next.tree.parent(twin) == heir and next.homes.get(heir) == heir
  prove has_same_key(next.tree.categories[twin].name, first.tree.categories[child].name)
}
