// What a merge does to the tree. It never looks at the products, which just follow `homes`.
import ./field { Field, has_same_key }
import ./refusal { Refusal }
import ./taxonomy { CategoryId, Taxonomy, outsiders_stay_outside }

part lemmas/merger

// `homes` says where the products of each of the old categories go.
pub data Merger { tree: Taxonomy, homes: Map<CategoryId, CategoryId> }

// Subcategories that end up side by side with the same name are merged too.
pub fn merged(before: Taxonomy, id: CategoryId, heir: CategoryId, keeps_fields: Bool) -> Merger
    fails Refusal {
  claim if succeeds { before.is_destination_for(id, heir) }
  claim if succeeds { result.is_merge_of(before, id, heir) }
  claim if succeeds { result.tree.keeps_outside_of(before, id) }
  claim if succeeds and not keeps_fields { keeps_own_fields(result.tree, before) }
  claim if before.is_destination_for(id, heir) and not keeps_fields { succeeds }

  var merger = dissolved(before, id, heir, keeps_fields)
  children = before.children(id)
  for at, child in children {
    invariant every later in at..children.size { merger.tree.parent(children[later]) == heir }
    invariant merger.is_merge_of(before, id, heir)
    invariant merger.tree.keeps_outside_of(before, id)
    invariant keeps_fields or keeps_own_fields(merger.tree, before)

    if before.child_named(heir, before.name(child)) is some(twin) and merger.tree.has(twin) {
      proof outsiders_stay_outside(merger.tree, before, id, twin, child)
      next = merged(merger.tree, child, twin, keeps_fields)
      spec first = merger
      merger = merger.followed_by(next)
      proof inner_merge_stays_inside(before, first.tree, next.tree, id, heir, child)
      proof mergers_compose(before, first, next, merger, id, heir, child, twin)
    }
  }

  merger
}

// A field that a merge gives to a category.
pub data Kept { category: CategoryId, own: Field }

// All that keeping fields would add to a merge, which is nothing if it would be refused.
pub fn kept_fields(before: Taxonomy, id: CategoryId, heir: CategoryId) -> List<Kept> {
  after = merged(before, id, heir, true).tree catch _ { return [] }
  after.branch(heir).flat_map(category => {
    had = before.categories[category].fields
    gained = after.categories[category].fields.filter((key, _) => not had.has(key))
    gained.map((_, own) => Kept { category, own })
  })
}

// Merges just the one category.
fn dissolved(before: Taxonomy, id: CategoryId, heir: CategoryId, keeps_fields: Bool) -> Merger {
  claim if succeeds { before.is_destination_for(id, heir) }
  claim if before.is_destination_for(id, heir) and not keeps_fields { succeeds }
  claim if succeeds {
    every child: CategoryId {
      if before.parent(child) == id { result.tree.parent(child) == heir }
    }
  }

  claim if succeeds { result.is_merge_of(before, id, heir) }
  claim if succeeds { result.tree.keeps_outside_of(before, id) }
  claim if succeeds and not keeps_fields { keeps_own_fields(result.tree, before) }

  var tree = before
  tree.dissolve(id, heir)
  if keeps_fields {
    spec smaller = tree
    for lost in before.fields_lacking(id, heir) {
      invariant tree.has_shape_of(smaller)

      tree.attach(heir, Field { ..lost, is_required: false })
    }
  }

  var homes = Map.of(before.categories.keys(), other => (other, other))
  homes[id] = heir
  Merger { tree, homes }
}

fn Merger.followed_by(self, next: Merger) -> Merger {
  claim identical(result.tree, next.tree)
  claim every other, home in @homes {
    result.homes.has(other) and result.homes.get(other) == next.homes.get(home)
  }

  homes = Map.of(@homes.keys(), other => (other, next.homes[@homes[other]]))
  Merger { tree: next.tree, homes }
}

// `id` has gone into `heir`, and no category is new. One that's still there is its own home. Any
// but `id` has a home of its own name, just under its parent's home.
pub spec fn Merger.is_merge_of(self, before: Taxonomy, id: CategoryId, heir: CategoryId) -> Bool {
  not @tree.has(id)
    and @homes.get(id) == heir
    and (every other, _ in @tree.categories { before.has(other) and @homes.get(other) == other })
    and every other, was in before.categories {
      @homes.get(other) is some(home)
        and @tree.categories.get(home) is some(now)
        and if other != id {
          has_same_key(now.name, was.name)
            and if was.parent is some(parent) { now.parent == @homes.get(parent) }
        }
    }
}

pub spec fn keeps_own_fields(after: Taxonomy, before: Taxonomy) -> Bool {
  every other, now in after.categories {
    before.categories.get(other) is some(was) and identical(now.fields, was.fields)
  }
}
