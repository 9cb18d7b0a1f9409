part of impact

proof fn nothing_happens(
  key: Key,
  was: Product,
  old_fields: Fields,
  now: Product,
  new_fields: Fields,
) {
  require was == now and old_fields == new_fields
  claim if due_fate(key, was, old_fields, now, new_fields) is some(fate) { fate == :carried }

  prove identical(was.values.get(key), now.values.get(key))
}

proof fn outcomes_join(
  found: [Outcome],
  more: [Outcome],
  before: Catalog,
  after: Catalog,
  sku: Sku,
) {
  require found.all_distinct(it => (it.sku, it.key))
    and every outcome in found { outcome.sku != sku }
  require more.all_distinct(it => it.key) and every outcome in more { outcome.sku == sku }
  claim (found + more).all_distinct(it => (it.sku, it.key))
  claim every other: Sku {
    if accounts_for(found, before, after, other) or accounts_for(more, before, after, other) {
      accounts_for(found + more, before, after, other)
    }
  }
}
