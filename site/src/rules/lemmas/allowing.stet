part of allowing

// Unlike `admits`, a proof needn't show that this returns.
spec fn is_listed_in(allowed: Allowed, text: Text) -> Bool {
  allowed is :choices(choices) and any choice in choices { has_same_key(choice, text) }
}

spec fn is_extended(now: Fields, was: Fields, key: Key, value: Text) -> Bool {
  (every other: Key { other == key or identical(now.get(other), was.get(other)) })
    and was.get(key) is some(rule)
    and now.get(key) is some(longer)
    and longer.name == rule.name
    and longer.is_required == rule.is_required
    and ends_in(longer.allowed, rule.allowed, value)
}

spec fn ends_in(now: Allowed, was: Allowed, value: Text) -> Bool {
  was is :choices(choices) and now is :choices(more) and more == choices + [value]
}

spec fn has_lists_extended(
  after: Taxonomy,
  before: Taxonomy,
  ids: [CategoryId],
  key: Key,
  value: Text,
) -> Bool {
  after.has_shape_of(before) and every id, was in before.categories {
    if ids.has(id) {
      is_extended(after.categories[id].fields, was.fields, key, value)
    } else {
      identical(after.categories[id].fields, was.fields)
    }
  }
}

spec fn are_lacking(
  ids: [CategoryId],
  tree: Taxonomy,
  id: CategoryId,
  key: Key,
  value: Text,
) -> Bool {
  tree.has(id) and every other, _ in tree.categories {
    if tree.is_within(id, other) {
      lacks(tree, other, key, value) returns _ and ids.has(other) == lacks(tree, other, key, value)
    } else {
      not ids.has(other)
    }
  }
}

// A list that applied now has the value, and has gained no other. So a list below it that was
// wholly held back still is, unless it has the value too.
spec fn gains(now: Allowed, was: Allowed, value: Text) -> Bool {
  match was {
    :any_text => now is :any_text
    :numbers(_) => true
    :choices(choices) => now is :choices(more)
      and (any it in more { has_same_key(it, value) })
      and every it in more {
        has_same_key(it, value) or any earlier in choices { has_same_key(it, earlier) }
      }
  }
}

// Whether a category's own list is in force under what it inherits.
spec fn is_in_force(own: Allowed, inherited: Allowed) -> Bool {
  own is :choices(inner) and match inherited {
    :any_text => true
    :numbers(_) => false
    :choices(outer) => any one in outer {
      any other in inner { has_same_key(one, other) }
    }
  }
}

// A category's own rule has been given the value, or didn't need it.
spec fn is_ready(now: Allowed, was: Allowed, inherited: Allowed, value: Text) -> Bool {
  ends_in(now, was, value)
    or (now == was and (is_listed_in(was, value) or not is_in_force(was, inherited)))
}

proof fn narrowing_gains(outer_now: Field, outer: Field, own_now: Field, own: Field, value: Text) {
  require gains(outer_now.allowed, outer.allowed, value)
  require is_ready(own_now.allowed, own.allowed, outer.allowed, value)
  claim if outer.narrowed_by(own) returns was and outer_now.narrowed_by(own_now) returns now {
    gains(now.allowed, was.allowed, value)
  }

  if outer.narrowed_by(own) returns was and outer_now.narrowed_by(own_now) returns now {
    narrowing_a_list(outer, own)

    // The lists narrow in the same way afterward, so the two results can be compared.
    narrowing_a_list(outer_now, own_now)
    if outer.allowed is :choices(_) {
      lists_gain(
        now.allowed, was.allowed, outer_now.allowed, outer.allowed, own_now.allowed, own.allowed,
        value,
      )
    }
  }
}

// `both` has the outer list's values that the own list shares, or all of them if that's held back.
spec fn is_narrowing(both: Allowed, outer: Allowed, own: Allowed) -> Bool {
  outer is :choices(wide)
    and both is :choices(kept)
    and if is_in_force(own, outer) {
      (every it in kept { wide.has(it) and is_listed_in(own, it) })
        and every it in wide { kept.has(it) or not is_listed_in(own, it) }
    } else {
      kept == wide
    }
}

proof fn narrowing_a_list(outer: Field, own: Field) {
  claim if outer.allowed is :choices(_) and outer.narrowed_by(own) returns both {
    is_narrowing(both.allowed, outer.allowed, own.allowed)
  }
}

proof fn lists_gain(
  now: Allowed,
  was: Allowed,
  outer_now: Allowed,
  outer: Allowed,
  own_now: Allowed,
  own: Allowed,
  value: Text,
) {
  require is_narrowing(was, outer, own) and is_narrowing(now, outer_now, own_now)
  require gains(outer_now, outer, value) and is_ready(own_now, own, outer, value)
  claim gains(now, was, value)
}

proof fn value_comes_down(
  after: Taxonomy,
  before: Taxonomy,
  ids: [CategoryId],
  id: CategoryId,
  key: Key,
  value: Text,
) {
  require before.has(id) and has_lists_extended(after, before, ids, key, value)
  require every other, _ in before.categories {
    if before.is_within(id, other) {
      lacks(before, other, key, value) returns _
        and ids.has(other) == lacks(before, other, key, value)
    }
  }

  decreases before.categories[id].depth
  claim if before.fields(id) returns was and after.fields(id) returns now {
    if was.get(key) is some(rule) {
      now.get(key) is some(applied) and gains(applied.allowed, rule.allowed, value)
    } else {
      not now.has(key)
    }
  }

  prove after.has(id) and after.parent(id) == before.parent(id)

  if before.parent(id) is some(parent) {
    value_comes_down(after, before, ids, parent, key, value)
    taxonomy.own_fields_take_effect(before, id, parent, key)
    taxonomy.own_fields_take_effect(after, id, parent, key)
    if before.fields(parent) returns was
        and after.fields(parent) returns now
        and was.get(key) is some(outer)
        and now.get(key) is some(outer_now)
        and before.categories[id].fields.get(key) is some(own)
        and after.categories[id].fields.get(key) is some(own_now) {
      narrowing_gains(outer_now, outer, own_now, own, value)
    }
  }
}

pub proof fn noting_keeps_use(after: Catalog, made: Catalog, sku: Sku, key: Key) {
  require is_in_use(made, sku, key)
  require identical(after.tree, made.tree) and after.has_products_of(made)
  claim is_in_use(after, sku, key)

  prove every other, now in after.products {
    made.products.get(other) is some(was)
      and now.category == was.category
      and now.values.get(key)?.text == was.values.get(key)?.text
  }
}
