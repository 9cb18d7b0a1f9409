// Everything that the catalog's keeper can do. A preview and the real thing both go through
// `changed`, or for a paste through a function that's proved to equal it, so they can't disagree.
// A change that's more than one of Catalog's methods has a file of its own, with its spec.
import unicode
import ./allowing
import ./attaching
import ./catalog { Catalog }
import ./entry
import ./field { Field, Key }
import ./matching { Match }
import ./merger { merged }
import ./number_guard
import ./paste
import ./product { Sku }
import ./renaming { Renaming }
import ./sheet
import ./splitting { Part }
import ./taxonomy { CategoryId }
import ./value { Value }

pub type Change =
  | move(id: CategoryId, parent: CategoryId)
  | merge(id: CategoryId, heir: CategoryId, keeps_fields: Bool)
  | split(id: CategoryId, parts: List<Part>)
  | move_products(skus: List<Sku>, to: CategoryId)
  | add_category(parent: CategoryId, name: Text)
  | rename_category(id: CategoryId, name: Text)
  | attach(id: CategoryId, own: Field)
  | detach(id: CategoryId, key: Key)
  | rename_field(Renaming)
  | match_value(Match)
  | allow_value(sku: Sku, key: Key)
  | forget_name(Text)
  | forget_value(key: Key, value: Text)
  | enter(skus: List<Sku>, label: Text, typed: Text)
  | edit_product(sku: Sku, name: Text, edits: List<Value>)
  | remove_products(skus: List<Sku>)
  | paste(rows: List<sheet.Row>, home: CategoryId)
  | replace(Catalog)

// Nearly any change can put a bare number in use, so that's noted after all of them.
pub fn changed(before: Catalog, change: Change) -> Catalog {
  claim if carried_out(before, change) returns made {
    succeeds and result.is_noting_of(made)
  } else {
    fails
  }

  claim if succeeds {
    carried_out(before, change) returns _ and result.has_uses_noted()
  }

  claim if succeeds and change is :allow_value(sku, key) { allowing.is_in_use(result, sku, key) }

  var after = carried_out(before, change)
  spec unnoted = after
  after.note_uses()
  proof {
    if change is :allow_value(sku, key) { allowing.noting_keeps_use(after, unnoted, sku, key) }
  }

  after
}

// A paste's preview needs the report on its rows too, which `changed` drops. Calling both would
// paste the whole sheet twice for each key that's typed.
pub fn changed_by_paste(
  before: Catalog,
  rows: List<sheet.Row>,
  home: CategoryId,
) -> (Catalog, paste.Report) {
  claim if succeeds {
    changed(before, :paste(rows, home)) returns after and identical(result.0, after)
  }

  var after = copy before
  report = paste.add_rows(edit after, rows, home)
  after.note_uses()
  (after, report)
}

pub fn carried_out(before: Catalog, change: Change) -> Catalog {
  // However the catalog is rearranged, no product and no value is lost or rewritten.
  claim if succeeds
      and change is :move(_, _)
        | :merge(_, _, _)
        | :split(_, _)
        | :move_products(_, _)
        | :detach(_, _) {
    result.keeps_products_of(before)
  }

  // A move is accepted whenever it's sound, and does just what it says.
  claim if change is :move(id, parent) {
    succeeds == before.tree.allows_move(id, parent)
      and if succeeds {
        result.tree.is_move_of(before.tree, id, parent)
          and identical(result.products, before.products)
      }
  }

  // Its new tree doesn't depend on the products, which the badges rely on.
  claim if succeeds and change is :move(id, parent) {
    before.tree.moved(id, parent) returns tree and identical(result.tree, tree)
  }

  claim if change is :move_products(skus, to) {
    succeeds == before.tree.has(to)
      and if succeeds {
        identical(result.tree, before.tree) and every sku, was in before.products {
          result.products[sku].category == (if skus.has(sku) { to } else { was.category })
        }
      }
  }

  // A merge is accepted just when `merged` accepts it, and each product follows its category.
  claim if change is :merge(id, heir, keeps_fields) {
    if merged(before.tree, id, heir, keeps_fields) returns plan {
      succeeds and result.follows(before, plan) and plan.is_merge_of(before.tree, id, heir)
    } else {
      fails
    }
  }

  claim if succeeds and change is :merge(id, heir, keeps_fields) {
    merged(before.tree, id, heir, keeps_fields) returns _
  }

  claim if succeeds and change is :split(id, parts) {
    splitting.is_split_of(result, before, id, parts)
  }

  // The other changes leave alone every product and value that they don't name.
  claim if succeeds and change is :enter(skus, label, typed) {
    entry.is_filling_of(result, before, skus, label)
      and (unicode.trim(typed).is_empty()
        or every sku in skus { entry.is_filled(result, sku, label) })
  }

  claim if succeeds and change is :edit_product(sku, _, edits) {
    entry.is_edit_of(result, before, sku, edits)
  }

  claim if change is :remove_products(skus) {
    succeeds and identical(result.tree, before.tree) and every sku: Sku {
      if skus.has(sku) {
        not result.products.has(sku)
      } else {
        identical(result.products.get(sku), before.products.get(sku))
      }
    }
  }

  claim if succeeds and change is :paste(rows, _) { paste.is_paste_of(result, before, rows) }

  claim if succeeds and change is :attach(id, own) {
    attaching.is_measuring_of(result, before, id, own)
  }

  claim if succeeds and change is :rename_field(wanted) {
    renaming.is_renaming_of(result, before, wanted)
  }

  claim if succeeds and change is :match_value(wanted) {
    matching.is_matching_of(result, before, wanted)
      and not number_guard.forbids(wanted, before.tree)
  }

  claim if succeeds and change is :allow_value(sku, key) {
    allowing.is_allowing_of(result, before, sku, key) and allowing.is_in_use(result, sku, key)
  }

  claim if change is :forget_name(_) | :forget_value(_, _) {
    succeeds and identical(result.products, before.products) and identical(result.tree, before.tree)
  }

  claim if succeeds and change is :add_category(_, _) | :rename_category(_, _) | :detach(_, _) {
    identical(result.products, before.products)
  }

  var after = copy before
  match change {
    :move(id, parent) => after.move_category(id, parent)
    :merge(id, heir, keeps_fields) => after.merge(id, heir, keeps_fields)
    :split(id, parts) => splitting.carry_out(edit after, id, parts)
    :move_products(skus, to) => after.move_products(skus, to)
    :add_category(parent, name) => _ = after.add_category(parent, name)
    :rename_category(id, name) => after.rename_category(id, name)
    :attach(id, own) => attaching.carry_out(edit after, id, own)
    :detach(id, key) => after.detach(id, key)
    :rename_field(wanted) => renaming.carry_out(edit after, wanted)
    :match_value(wanted) => matching.carry_out(edit after, wanted)
    :allow_value(sku, key) => allowing.carry_out(edit after, sku, key)
    :forget_name(name) => after.vocabulary.forget_name(name)
    :forget_value(key, value) => after.vocabulary.forget_value(key, value)
    :enter(skus, label, typed) => entry.fill(edit after, skus, label, typed)
    :edit_product(sku, name, edits) => entry.edit_product(edit after, sku, name, edits)
    :remove_products(skus) => after.remove_products(skus)
    :paste(rows, home) => _ = paste.add_rows(edit after, rows, home)
    :replace(other) => after = other
  }

  after
}

// Why a change would be refused, if it would.
pub fn objection(shop: Catalog, change: Change) -> Text? {
  _ = changed(shop, change) catch refused { return refused.message() }
  none
}
