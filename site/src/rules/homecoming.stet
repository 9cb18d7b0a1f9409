// The proof that a value which a move set aside still returns, if its field is renamed or its value
// matched while it's away. The page doesn't call any of this.
import unicode
import ./catalog { Catalog }
import ./change { carried_out, changed }
import ./field { Allowed, Field, Key, key_of, known_key }
import ./matching { Match, has_rules_respelled }
import ./product { Sku }
import ./renaming { Renaming, is_rule_renamed }
import ./synonyms { Synonyms }
import ./taxonomy { CategoryId, Taxonomy }

part lemmas/homecoming

// Moves a category, renames a field, and moves the category back. It's none for a join. The value
// is in use under its new name just if it was under the old, and is shown as it was.
pub fn renamed_while_away(
  before: Catalog,
  id: CategoryId,
  away: CategoryId,
  home: CategoryId,
  wanted: Renaming,
  sku: Sku,
) -> Catalog? {
  proved require before.tree.parent(id) == home and before.products.has(sku)
  claim if succeeds and result is some(after) {
    is_shown_alike(after, before, sku, key_of(wanted.from), key_of(wanted.to))
  }

  (old_key, new_key, name) = (key_of(wanted.from), key_of(wanted.to), Text(unicode.trim(wanted.to)))
  moved = with_move(before, id, away, sku)
  if wanted.is_join_in(moved) { return none }
  renamed = with_rename(moved, wanted, sku, old_key, new_key, name)
  after = with_move(renamed, id, home, sku)
  proof renamed_rules_come_home(
    after.tree, renamed.tree, moved.tree, before.tree, id, away, home, old_key, new_key, name,
  )
  proof renamed_value_returns(after, before, sku, old_key, new_key, name)
  after
}

spec fn is_shown_alike(
  after: Catalog,
  before: Catalog,
  sku: Sku,
  old_key: Key,
  new_key: Key,
) -> Bool {
  before.products.get(sku) is some(was)
    and after.products.get(sku) is some(now)
    and if before.tree.fields(was.category) returns old_fields
        and after.tree.fields(now.category) returns new_fields
        and was.shown(old_key, old_fields) returns old_text
        and now.shown(new_key, new_fields) returns new_text {
          new_text == old_text
        }
}

// The same for a match. If every rule that the value came under was text or a list that allowed
// it, it's in use under its new spelling.
pub fn matched_while_away(
  before: Catalog,
  id: CategoryId,
  away: CategoryId,
  home: CategoryId,
  wanted: Match,
  sku: Sku,
) -> Catalog {
  proved require before.tree.parent(id) == home and before.products.has(sku)
  claim if succeeds {
    returns_if_allowed(result, before, sku, key_of(wanted.label))
  }

  (key, spellings) = (key_of(wanted.label), wanted.spellings())
  moved = with_move(before, id, away, sku)
  matched = with_match(moved, wanted, sku, key, spellings)
  after = with_move(matched, id, home, sku)
  proof matched_rules_come_home(
    after.tree, matched.tree, moved.tree, before.tree, id, away, home, key, spellings,
  )
  proof matched_value_returns(after, before, sku, key, spellings)
  after
}

spec fn returns_if_allowed(after: Catalog, before: Catalog, sku: Sku, key: Key) -> Bool {
  before.products.get(sku) is some(was)
    and after.products.get(sku) is some(now)
    and if was.values.get(key) is some(value)
        and (all_allow(before.tree, was.category, key, value.text)
          or (value.bare is some(bare) and all_allow(before.tree, was.category, key, bare)))
        and after.tree.fields(now.category) returns fields
        and fields.has(key)
        and now.uses(key, fields) returns is_used {
          is_used
        }
}

spec fn all_allow(tree: Taxonomy, id: CategoryId, key: Key, text: Text) -> Bool {
  require tree.has(id)
  decreases tree.categories[id].depth

  category = tree.categories[id]
  (if category.fields.get(key) is some(rule) { lists(rule.allowed, text) })
    and if category.parent is some(parent) { all_allow(tree, parent, key, text) }
}

// Text or a list allows the value. Unlike `admits`, a proof needn't show that this returns.
spec fn lists(allowed: Allowed, text: Text) -> Bool {
  match allowed {
    :any_text => true
    :choices(choices) => known_key(text) is some(key)
      and any choice in choices { known_key(choice) == key }
    :numbers(_) => false
  }
}
