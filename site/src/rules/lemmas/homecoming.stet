part of homecoming

// The product is in the same category, and its value under `new_key` reads as `old_key`'s did.
spec fn carries(after: Catalog, before: Catalog, sku: Sku, old_key: Key, new_key: Key) -> Bool {
  before.products.get(sku) is some(was)
    and after.products.get(sku) is some(now)
    and now.category == was.category
    and if was.values.get(old_key) is some(earlier) {
      now.values.get(new_key) is some(value)
        and value.text == earlier.text
        and value.bare == earlier.bare
    } else {
      not now.values.has(new_key)
    }
}

spec fn carries_match(
  after: Catalog,
  before: Catalog,
  sku: Sku,
  key: Key,
  spellings: Synonyms,
) -> Bool {
  before.products.get(sku) is some(was)
    and after.products.get(sku) is some(now)
    and now.category == was.category
    and if was.values.get(key) is some(earlier) {
      now.values.get(key) is some(value)
        and is_match(value.text, earlier.text, spellings)
        and if earlier.bare is some(bare) {
          value.bare is some(it) and is_match(it, bare, spellings)
        }
    }
}

spec fn is_match(now: Text, was: Text, spellings: Synonyms) -> Bool {
  synonyms.current(spellings, was) returns _ and now == synonyms.current(spellings, was)
}

spec fn has_rules_renamed(
  after: Taxonomy,
  before: Taxonomy,
  old_key: Key,
  new_key: Key,
  name: Text,
) -> Bool {
  after.has_shape_of(before) and every id, was in before.categories {
    is_rule_renamed(after.categories[id].fields.get(new_key), was.fields.get(old_key), name)
  }
}

fn with_move(before: Catalog, id: CategoryId, parent: CategoryId, sku: Sku) -> Catalog {
  proved require before.products.has(sku)
  claim if succeeds {
    result.products.has(sku) and result.tree.is_move_of(before.tree, id, parent)
  }

  claim if succeeds {
    every key: Key { carries(result, before, sku, key, key) }
  }

  after = changed(before, :move(id, parent))
  proof {
    if carried_out(before, :move(id, parent)) returns made { noting_carries(after, made, sku) }
  }

  after
}

fn with_rename(
  before: Catalog,
  wanted: Renaming,
  sku: Sku,
  old_key: Key,
  new_key: Key,
  name: Text,
) -> Catalog {
  proved require before.products.has(sku) and not wanted.is_join_in(before)
  proved require known_key(wanted.from) == old_key
    and known_key(wanted.to) == new_key
    and name == unicode.trim(wanted.to)
  claim if succeeds {
    has_rules_renamed(result.tree, before.tree, old_key, new_key, name)
  }

  claim if succeeds { carries(result, before, sku, old_key, new_key) }

  after = changed(before, :rename_field(wanted))
  proof {
    if carried_out(before, :rename_field(wanted)) returns made {
      prove renaming.is_renaming_of(made, before, wanted)
      prove carries(made, before, sku, old_key, new_key)
      noting_carries(after, made, sku)
      prove carries(after, made, sku, new_key, new_key)
    }
  }

  after
}

fn with_match(before: Catalog, wanted: Match, sku: Sku, key: Key, spellings: Synonyms) -> Catalog {
  proved require before.products.has(sku)
  proved require known_key(wanted.label) == key and identical(spellings, wanted.spellings())
  claim if succeeds {
    has_rules_respelled(result.tree, before.tree, key, spellings)
  }

  claim if succeeds { carries_match(result, before, sku, key, spellings) }

  after = changed(before, :match_value(wanted))
  proof {
    if carried_out(before, :match_value(wanted)) returns made {
      prove carries_match(made, before, sku, key, spellings)
      noting_carries(after, made, sku)
    }
  }

  after
}

proof fn noting_carries(after: Catalog, made: Catalog, sku: Sku) {
  require after.has_products_of(made) and made.products.has(sku)
  claim after.products.has(sku) and every key: Key { carries(after, made, sku, key, key) }

  prove after.products[sku].is_still(made.products[sku])
}

proof fn renamed_rules_come_home(
  after: Taxonomy,
  renamed: Taxonomy,
  moved: Taxonomy,
  before: Taxonomy,
  id: CategoryId,
  away: CategoryId,
  home: CategoryId,
  old_key: Key,
  new_key: Key,
  name: Text,
) {
  require before.parent(id) == home and moved.is_move_of(before, id, away)
  require has_rules_renamed(renamed, moved, old_key, new_key, name)
    and after.is_move_of(renamed, id, home)
  claim has_rules_renamed(after, before, old_key, new_key, name)

  prove every other, _ in before.categories {
    moved.has(other) and renamed.has(other) and after.has(other)
  }
}

proof fn matched_rules_come_home(
  after: Taxonomy,
  matched: Taxonomy,
  moved: Taxonomy,
  before: Taxonomy,
  id: CategoryId,
  away: CategoryId,
  home: CategoryId,
  key: Key,
  spellings: Synonyms,
) {
  require before.parent(id) == home and moved.is_move_of(before, id, away)
  require has_rules_respelled(matched, moved, key, spellings)
    and after.is_move_of(matched, id, home)
  claim has_rules_respelled(after, before, key, spellings)

  prove every other, _ in before.categories {
    moved.has(other) and matched.has(other) and after.has(other)
  }
}

proof fn renamed_value_returns(
  after: Catalog,
  before: Catalog,
  sku: Sku,
  old_key: Key,
  new_key: Key,
  name: Text,
) {
  require has_rules_renamed(after.tree, before.tree, old_key, new_key, name)
  require carries(after, before, sku, old_key, new_key)
  claim is_shown_alike(after, before, sku, old_key, new_key)

  renamed_rules_combine_alike(
    after.tree,
    before.tree,
    before.products[sku].category,
    old_key,
    new_key,
    name,
  )
}

proof fn renamed_rules_combine_alike(
  after: Taxonomy,
  before: Taxonomy,
  id: CategoryId,
  old_key: Key,
  new_key: Key,
  name: Text,
) {
  require before.has(id) and has_rules_renamed(after, before, old_key, new_key, name)
  decreases before.categories[id].depth
  claim if before.fields(id) returns was and after.fields(id) returns now {
    is_rule_renamed(now.get(new_key), was.get(old_key), name)
  }

  if before.parent(id) is some(parent) {
    renamed_rules_combine_alike(after, before, parent, old_key, new_key, name)
  }
}

proof fn matched_value_returns(
  after: Catalog,
  before: Catalog,
  sku: Sku,
  key: Key,
  spellings: Synonyms,
) {
  require has_rules_respelled(after.tree, before.tree, key, spellings)
  require carries_match(after, before, sku, key, spellings)
  claim returns_if_allowed(after, before, sku, key)

  (was, now) = (before.products[sku], after.products[sku])
  if was.values.get(key) is some(earlier) and now.values.get(key) is some(value) {
    matches_stay_allowed(
      after.tree, before.tree, was.category, key, spellings, earlier.text, value.text,
    )
    if earlier.bare is some(bare) and value.bare is some(matched) {
      matches_stay_allowed(after.tree, before.tree, was.category, key, spellings, bare, matched)
    }
  }
}

proof fn matches_stay_allowed(
  after: Taxonomy,
  before: Taxonomy,
  id: CategoryId,
  key: Key,
  spellings: Synonyms,
  text: Text,
  matched: Text,
) {
  require before.has(id) and has_rules_respelled(after, before, key, spellings)
  require is_match(matched, text, spellings)
  decreases before.categories[id].depth
  claim if all_allow(before, id, key, text)
      and after.fields(id) returns fields
      and fields.get(key) is some(applied) {
    lists(applied.allowed, matched)
  }

  prove after.has(id) and after.parent(id) == before.parent(id)

  if all_allow(before, id, key, text) and before.categories[id].fields.get(key) is some(rule) {
    match_is_listed(rule, spellings, text, matched)
  }

  if before.parent(id) is none {
    prove if after.fields(id) returns fields { identical(fields, after.categories[id].fields) }
  }

  if before.parent(id) is some(parent) {
    taxonomy.own_fields_take_effect(after, id, parent, key)
    matches_stay_allowed(after, before, parent, key, spellings, text, matched)
    if after.fields(parent) returns above
        and above.get(key) is some(outer)
        and after.categories[id].fields.get(key) is some(own) {
      both_list(outer, own, matched)
    }
  }
}

proof fn match_is_listed(rule: Field, spellings: Synonyms, text: Text, matched: Text) {
  require is_match(matched, text, spellings) and lists(rule.allowed, text)
  claim if rule.respelled(spellings) returns own { lists(own.allowed, matched) }
}

proof fn both_list(outer: Field, own: Field, text: Text) {
  claim if lists(outer.allowed, text)
      and lists(own.allowed, text)
      and outer.narrowed_by(own) returns both {
    lists(both.allowed, text)
  }
}
