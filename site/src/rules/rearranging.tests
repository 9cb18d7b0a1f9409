// Takes random runs of moves and merges in the small shop, with one list, and checks its paths,
// gaps and saves. The model of all the rules is plain_shop.tests, which runs.tests drives.
import json
import ./audit
import ./builders { choice }
import ./catalog { Catalog }
import ./change { Change, changed }
import ./impact
import ./product { Sku }
import ./small_shop
import ./taxonomy { root }

// With so few of each, steps often meet.
type Place = Int where 0 <= it <= 6
type Bulb = e27 | e14 | gu10
type Name = lamps | garden | shed
type Item = arc | bud | cone | dusk

type Step =
  | add(Place, Name)
  | move(Place, Place)
  | merge(Place, Place, Bool)
  | limit(Place, Bulb, Bulb, Bool)
  | unlimit(Place)
  | shelve(Item, Place)

fn Step.change(self) -> Change {
  match self {
    :add(parent, name) => :add_category(parent, name.name)
    :move(id, parent) => :move(id, parent)
    :merge(id, heir, keeps_fields) => :merge(id, heir, keeps_fields)
    :limit(id, one, other, is_required) =>
      :attach(id, choice("Bulb", [one.name, other.name], is_required: is_required))
    :unlimit(id) => :detach(id, "bulb")
    :shelve(item, to) => :move_products([item.name], to)
  }
}

fn lacks_a_bulb(shop: Catalog, sku: Sku) -> Bool {
  var allowed = Bulb.all.list(), is_required = false
  for id in shop.tree.lineage(shop.products[sku].category) {
    own = shop.tree.categories[id].fields.get("bulb") else continue
    shared = allowed.filter(bulb => own.allowed.text().lower_ascii().contains(bulb.name))
    if not shared.is_empty() { allowed = shared }
    is_required = is_required or own.is_required
  }

  is_required
    and not allowed.any(bulb => bulb.name == shop.products[sku].values["bulb"].text.lower_ascii())
}

fn gaps(shop: Catalog) -> Map<Sku, List<Text>> {
  Map.of(audit.findings(shop), it => (it.sku, it.gaps))
}

test "any run of moves and merges keeps paths distinct, gaps right and each move reversible" (
  steps: List<Step>,
) {
  var shop = small_shop.new()
  for step in steps {
    after = changed(shop, step.change()) catch _ { continue }
    (was, now) = (gaps(shop), gaps(after))
    expect now.all((sku, keys) => keys.has("bulb") == lacks_a_bulb(after, sku))
    expect impact.between(shop, after).newly_complete
      == was.keys().filter(sku => not was[sku].is_empty() and now[sku].is_empty())

    // Every category can be reached from the root, by a path that no other has.
    paths = Set.of(after.tree.branch(root).map(id => after.tree.path(id).lower_ascii()))
    expect paths.size == after.tree.categories.size

    // `there_and_back` proves that the way back is open unless the old parent has a namesake. No
    // run may make one.
    if step is :move(id, _) and shop.tree.parent(id) is some(home) {
      expect changed(after, :move(id, home)) == shop
    }

    shop = after
  }

  expect json.try_decode<Catalog>(json.encode(shop)) == shop
}
