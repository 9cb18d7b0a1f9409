// Finds the category that a row's path names, and makes whichever of its categories are missing.
import ../catalog { Catalog }
import ../field { key_of }
import ../taxonomy { CategoryId, Taxonomy, root }
import ./skipping { Skip }

// A top-level category is at level 1.
const max_level = 100

// `known` is the tree from before the paste, so that where a row goes doesn't depend on the rows
// above it. `by_path` remembers each path's category, since many rows share one.
pub type Paths { known: Taxonomy, by_path: Map<List<Text>, CategoryId> }

pub fn Paths.new(known: Taxonomy) -> Paths { Paths { known, by_path: Map() } }

// Where a path puts a product that's in `current`.
pub fn Paths.category_for(
  edit self,
  edit shop: Catalog,
  path: List<Text>,
  current: CategoryId,
) -> CategoryId {
  claim identical(shop.products, old shop.products) and shop.tree.extends(old shop.tree)
  claim adds_nothing_too_deep(shop.tree, old shop.tree)
  claim if succeeds and path.is_empty() { result == current }

  if path.is_empty() or is_short_for(path, current, @known) { return current }
  @by_path.get_or_insert_by(path, () => category_at(edit shop, path, @known))
}

pub spec fn adds_nothing_too_deep(after: Taxonomy, before: Taxonomy) -> Bool {
  every id, category in after.categories { before.has(id) or category.depth <= 100 }
}

// Adds whichever of the path's categories are missing, or none if the last would be too deep.
fn category_at(edit shop: Catalog, path: [Text], known: Taxonomy) -> CategoryId {
  claim identical(shop.products, old shop.products) and shop.tree.extends(old shop.tree)
  claim adds_nothing_too_deep(shop.tree, old shop.tree)

  start = start_of(path[0], known)
  var id = start else root
  names = path[if start is none { 0 } else { 1 }..]
  level = shop.tree.categories[id].depth + names.size
  for at, name in names {
    invariant shop.tree.categories.get(id)?.depth == level - names.size + at
    invariant adds_nothing_too_deep(shop.tree, old shop.tree)

    child = shop.tree.child_named(id, name)
    if child is none and level > max_level { fail Skip.too_deep(max_level) }

    id = child else shop.add_category(id, name)
  }

  id
}

// Whether it's the end of that category's path, and can't be taken for a path from the top.
fn is_short_for(path: [Text], id: CategoryId, tree: Taxonomy) -> Bool {
  steps = tree.lineage(id)[1..]
  steps.size > path.size
    and steps[steps.size - path.size..].map(it => key_of(tree.name(it)))
      == path.map(it => key_of(it))
    and tree.child_named(root, path[0]) is none
}

// A path can begin at any category that's the only one of its name. So an old sheet still finds a
// top-level category that has been nested since.
fn start_of(name: Str, tree: Taxonomy) -> CategoryId? {
  [only] =
    tree.categories.keys().filter(id => key_of(tree.name(id)) == key_of(name)) else return none
  only
}
