// A match never replaces a number. A remembered match applies wherever its field's values are
// entered, so matching a shirt's Size 40 to M would turn each shoe's 40 into M too.
//
// So no field may have both a number rule and a match from a value that reads as a number. A rule
// that's held back counts, since a move can bring it into force again. Three changes could bring
// the two together, and each asks here first: a new match, a new rule and a join.
//
// The exception is an older save, which may have both already. It still opens, and its match goes
// on applying until it's forgotten. That field's rules can be edited, but it can't be joined.
import unicode
import ./catalog { Catalog, Schema }
import ./field { Field, Fields, Key, key_of, known_key }
import ./matching { Match }
import ./refusal { Refusal }
import ./renaming { Renaming }
import ./synonyms { Synonym, Synonyms }
import ./taxonomy { Taxonomy }
import ./units { Quantity }

// The match that would replace a number. Each remembered one comes with its field's name.
pub type Threat =
  | new_match(label: Text, value: Text, categories: List<Text>)
  | remembered(matches: List<(Text, Synonym)>)

pub fn Threat.message(self) -> Text {
  match self {
    :new_match(label, value, categories) => "{label} is a number in {categories.join(", ")}, so “{value}” can't be matched to another value."
    :remembered(matches) => {
      named = matches.map(((label, it)) => "{it.was} → {it.now} in {label}").join("; ")
      those = if matches.size == 1 { "that match" } else { "those matches" }
      "A remembered match would replace a number: {named}. Forgetting {those} on the Fields tab lets you go on."
    }
  }
}

pub fn refusal_of_match(shop: Catalog, wanted: Match) -> Refusal? {
  claim result is not none or not forbids(wanted, shop.tree)

  from = unicode.trim(wanted.from)
  categories = categories_with_number_rule(shop.tree, key_of(wanted.label))
  if Quantity.read(from) is none or categories.is_empty() { return none }
  :would_replace_number(:new_match(wanted.label, from, categories))
}

pub fn refusal_of_rule(shop: Catalog, own: Field) -> Refusal? {
  key = key_of(own.name)
  if not is_number(own) or from_numbers(shop.vocabulary.old_values_of(key)).is_empty() {
    return none
  }

  // It has both already, so it's from an older save.
  if not categories_with_number_rule(shop.tree, key).is_empty() { return none }
  naming_matches(shop, [own.name])
}

// `shop` and its `schema` are from before the join, and `pooled` has the matches that it will
// apply.
pub fn refusal_of_join(
  shop: Catalog,
  schema: Schema,
  wanted: Renaming,
  pooled: Synonyms,
) -> Refusal? {
  matches = from_numbers(pooled)
  if matches.is_empty() { return none }

  (old_key, new_key) = (key_of(wanted.from), key_of(wanted.to))
  keeps_number_rule = shop.tree.categories.any(
    (_, it) => renaming.leading_rule(it.fields, old_key, new_key) is some(rule) and is_number(rule)
  )

  // Where a category has both fields, its number rule may give way just as a match reaches the
  // values that were under it.
  if keeps_number_rule
      or [old_key, new_key].any(key => has_matched_number(shop, schema, key, matches)) {
    return naming_matches(shop, [wanted.from, unicode.trim(wanted.to)])
  }

  none
}

// Whether one of the matches is from a value that's under a number rule.
fn has_matched_number(shop: Catalog, schema: Schema, key: Key, matches: Synonyms) -> Bool {
  shop.products.any(
    (_, listed) => schema[listed.category].get(key) is some(applied)
      and is_number(applied)
      and listed.values.get(key) is some(value)
      and matches.has(key_of(value.text_for(applied)))
  )
}

// Names the matches that have to be forgotten before these fields can be numbers.
fn naming_matches(shop: Catalog, labels: [Text]) -> Refusal {
  matches = labels.flat_map(
    label => from_numbers(shop.vocabulary.old_values_of(key_of(label))).map((_, it) => (label, it))
  )
  :would_replace_number(:remembered(matches))
}

fn from_numbers(matches: Synonyms) -> Synonyms {
  matches.filter((_, it) => Quantity.read(it.was) is not none)
}

fn is_number(rule: Field) -> Bool { rule.allowed is :numbers(_) }

// Their names, for a refusal.
fn categories_with_number_rule(tree: Taxonomy, key: Key) -> List<Text> {
  claim result.is_empty() != has_number_rule(tree, key)

  numeric = tree.categories.keys()
    .filter(id => tree.categories[id].fields.get(key)?.allowed is some(:numbers(_)))
  numeric.map(id => tree.categories[id].name)
}

// The match is from a value that reads as a number, and some category's rule for the field is one.
pub spec fn forbids(wanted: Match, tree: Taxonomy) -> Bool {
  known_key(wanted.label) is some(key)
    and Quantity.read(unicode.trim(wanted.from)) returns _
    and Quantity.read(unicode.trim(wanted.from)) is not none
    and has_number_rule(tree, key)
}

spec fn has_number_rule(tree: Taxonomy, key: Key) -> Bool {
  any _, category in tree.categories { category.fields.get(key)?.allowed is some(:numbers(_)) }
}
