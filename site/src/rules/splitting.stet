// Divides a crowded category along one of its fields, and proposes ways to do that.
import unicode
import ./catalog { Catalog }
import ./field { Field, Key, Range, key_of }
import ./product { Sku }
import ./taxonomy { CategoryId }
import ./units { Amount, Quantity, Unit }

const max_parts = 8
const min_part_size = 2

// A new subcategory, which narrows one field and takes some of its parent's products.
pub data Part { name: Text, narrowed: Field, skus: List<Sku> }

pub fn carry_out(edit shop: Catalog, id: CategoryId, parts: [Part]) {
  claim shop.keeps_products_of(old shop)
  claim if succeeds { is_split_of(shop, old shop, id, parts) }

  for at, part in parts {
    invariant shop.keeps_products_of(old shop)
    invariant is_split_of(shop, old shop, id, parts[..at])

    child = shop.add_category(id, part.name)
    shop.attach(child, part.narrowed)
    shop.move_products(part.skus, child)
  }
}

// A product that a part lists is in a new child of `id`, which has that part's name and field.
// Every other product, and every category that there was, is where it was.
pub spec fn is_split_of(after: Catalog, before: Catalog, id: CategoryId, parts: [Part]) -> Bool {
  after.tree.extends(before.tree) and every sku, was in before.products {
    after.products.get(sku) is some(now)
      and if part_with(sku, parts) is some(part) {
        not before.tree.has(now.category)
          and after.tree.categories.get(now.category) is some(child)
          and child.parent == id
          and child.name == unicode.trim(part.name)
          and child.has_own(part.narrowed)
      } else {
        now.category == was.category
      }
  }
}

// The last part that lists a product.
pub spec fn part_with(sku: Sku, parts: [Part]) -> Part? {
  last = try parts.last()
  if last.skus.has(sku) { last } else { part_with(sku, parts[..parts.size - 1]) }
}

// `score` is the percentage of pairs of products that would go to different subcategories. It's
// highest when the parts are even, and few products stay behind.
pub data Proposal { key key: Key, label: Text, parts: List<Part>, staying: Int, score: Int }

// The best comes first. A field is left out if over three quarters of the products would still be
// together.
pub fn proposals(shop: Catalog, id: CategoryId) -> List<Proposal> {
  (fields, skus) = (shop.tree.fields(id), shop.skus_in(id))
  var found = List<Proposal>()
  for key, applied in fields {
    entries = skus
      .filter(sku => shop.products[sku].uses(key, fields))
      .map(sku => Entry { sku, text: shop.products[sku].values[key].text_for(applied) })
    parts = if applied.allowed is :numbers(range) {
      by_size(entries, applied, range)
    } else {
      by_value(entries, applied)
    }

    sizes = parts.map(part => Int(part.skus.size))
    staying = skus.size - sizes.sum()
    if parts.size >= 2 and (sizes + [staying]).all(size => size * 4 <= skus.size * 3) {
      found.push(Proposal {
        key,
        label: applied.name,
        parts,
        staying,
        score: score(sizes, skus.size),
      })
    }
  }

  found.sorted_by(proposal => -proposal.score)
}

data Entry { sku: Sku, text: Text }

fn score(sizes: [Int], total: Int) -> Int {
  placed = sizes.sum()
  100 * sizes.sum(size => size * (placed - size)) / (total * (total - 1))
}

// A part for each of the commonest values.
fn by_value(entries: [Entry], applied: Field) -> List<Part> {
  groups = entries
    .group_by(entry => key_of(entry.text))
    .values()
    .filter(group => group.size >= min_part_size)
    .sorted_by(group => -group.size)
  groups.first_items(max_parts).map(group => Part {
    name: group[0].text,
    narrowed: Field { ..applied, allowed: :choices([group[0].text]) },
    skus: group.map(entry => entry.sku),
  })
}

// Two parts, divided at a round number as near the middle as the values allow.
fn by_size(entries: [Entry], applied: Field, range: Range) -> List<Part> {
  measured = entries
    .filter_map(entry => Quantity.read(entry.text).map(it => (it, entry.sku)))
    .sorted_by(it => it.0.magnitude())
  sizes = measured.map(it => it.0)
  at = middle_step(sizes) else return []
  cut = round_between(sizes[at - 1], sizes[at], range.unit) else return []
  small = Part {
    name: "{applied.name} up to {cut.text()}",
    narrowed: Field { ..applied, allowed: :numbers(Range { unit: range.unit, most: cut }) },
    skus: measured[..at].map(it => it.1),
  }

  // Between whole counts there's nothing to leave out, so "up to 2" is followed by "from 3".
  start = if range.unit == :plain and sizes.all(is_whole) {
    Quantity { ..cut, amount: cut.amount + 1 }
  } else {
    cut
  }

  large = Part {
    name: "{applied.name} from {start.text()}",
    narrowed: Field { ..applied, allowed: :numbers(Range { unit: range.unit, least: start }) },
    skus: measured[at..].map(it => it.1),
  }

  [small, large]
}

fn is_whole(size: Quantity) -> Bool { size.amount.round(0, :down) == size.amount }

// The position nearest the middle at which a sorted list steps up to a larger value.
fn middle_step(sizes: [Quantity]) -> Int? {
  var steps = List<Int>()
  for at in min_part_size..=sizes.size - min_part_size {
    if sizes[at - 1].magnitude() < sizes[at].magnitude() { steps.push(at) }
  }

  steps.min_by(at => (2 * at - sizes.size).abs())
}

// The roundest amount of `unit` that's at least `low`, and less than `high`.
fn round_between(low: Quantity, high: Quantity, unit: Unit) -> Quantity? {
  from = (try low.amount.mul_div(low.unit.steps, unit.steps, :ceiling)).units
  for power in reverse 0..12 {
    for step in [5 * Int(10).pow(power), Int(10).pow(power)] {
      cut = Quantity {
        amount: Amount.units(from.ceil_div(step).checked_mul(step) else continue),
        unit,
      }

      if cut.magnitude() < high.magnitude() { return cut }
    }
  }

  none
}
