// A field, the values that it allows, and how a category narrows one that it inherits.
import json { Json }
import unicode
import ./synonyms { Synonyms }
import ./units { Quantity, Unit }

// A name with its case and outer spaces ignored. Fields with the same key are the same field,
// wherever in the tree they're attached.
pub type Key = Text

pub fn key_of(name: Str) -> Key { unicode.name_key(name) }

// For claims. To a proof it's none if `key_of` doesn't return, so nobody has to show that it does.
pub fn known_key(name: Str) -> Key? { key_of(name) }

pub spec fn has_same_key(one: Text, other: Text) -> Bool { known_key(one) == known_key(other) }

// Values are shown in `unit`. Each limit keeps its own unit, so inheriting one never rounds it.
pub data Range { unit: Unit, least: Quantity? = none, most: Quantity? = none }

pub type Allowed = any_text | choices(List<Text>) | numbers(Range)

pub data Field { name: Text, allowed: Allowed = :any_text, is_required: Bool = true }
pub Field is Json

pub type Fields = Map<Key, Field>

// A text or a list has no unit, just as a plain number hasn't.
pub fn Field.unit(self) -> Unit {
  if @allowed is :numbers(range) { range.unit } else { :plain }
}

// It's empty unless the field is a list.
pub fn Field.choices(self) -> List<Text> {
  if @allowed is :choices(choices) { choices } else { [] }
}

// Whether one of its values can be said to mean another.
pub fn Field.can_match(self) -> Bool { @allowed is not :numbers(_) }

pub fn Field.respelled(self, spellings: Synonyms) -> Field {
  claim result.name == @name and result.is_required == @is_required
  claim if spellings.is_empty() or @allowed is not :choices(_) { result == self }

  // A list allows the match of each value that it allowed.
  claim every value: Text {
    if @can_match()
        and @allowed.admits(value)
        and synonyms.current(spellings, value) returns matched {
      result.allowed.admits(matched)
    }
  }

  if spellings.is_empty() { return self }
  :choices(choices) = @allowed else return self
  respelled = choices.map(choice => synonyms.current(spellings, choice))
  Field { ..self, allowed: :choices(without_duplicates(respelled)) }
}

pub fn is_listed(choices: [Text], value: Str) -> Bool {
  claim result == (any choice in choices { known_key(choice) == known_key(value) })

  wanted = key_of(value)

  // Most values are spelled as their list spells them, and that's much quicker to find.
  choices.has(value) or choices.any(choice => key_of(choice) == wanted)
}

// For looking up a whole list's values in another, where `is_listed` would take quadratic time.
fn keys_of(choices: [Text]) -> Set<Key> {
  claim every choice in choices { known_key(choice) is some(key) and result.has(key) }
  claim every key in result {
    any choice in choices { known_key(choice) == key }
  }

  Set.of(choices.map(choice => key_of(choice)))
}

// Those of `choices` that `others` lists too.
fn shared_with(choices: [Text], others: [Text]) -> List<Text> {
  claim every kept in result {
    choices.has(kept) and any other in others { has_same_key(kept, other) }
  }

  claim every choice in choices {
    result.has(choice) or every other in others { not has_same_key(choice, other) }
  }

  listed = keys_of(others)
  choices.filter(choice => listed.has(key_of(choice)))
}

// Keeps the first spelling of each.
pub fn without_duplicates(choices: [Text]) -> List<Text> {
  claim result.all_distinct(choice => known_key(choice))
  claim every choice in result { choices.has(choice) }
  claim every choice in choices {
    any kept in result { has_same_key(kept, choice) }
  }

  var kept = List<Text>(), keys = Set<Key>()
  for at, choice in choices {
    invariant kept.all_distinct(it => known_key(it))
    invariant every it in kept {
      choices.has(it) and known_key(it) is some(key) and keys.has(key)
    }

    invariant every key in keys {
      any it in kept { known_key(it) == key }
    }

    invariant every done in choices[..at] { known_key(done) is some(key) and keys.has(key) }

    if keys.add(key_of(choice)) { kept.push(choice) }
  }

  kept
}

pub fn Range.admits(self, quantity: Quantity) -> Bool {
  if quantity.unit.dimension != @unit.dimension { return false }
  if @least is some(least) and quantity.magnitude() < least.magnitude() { return false }
  if @most is some(most) and quantity.magnitude() > most.magnitude() { return false }
  true
}

pub fn Allowed.admits(self, value: Str) -> Bool {
  match self {
    :any_text => true
    :choices(choices) => is_listed(choices, value)
    :numbers(range) => Quantity.read(value) is some(quantity) and range.admits(quantity)
  }
}

pub fn Range.is_empty(self) -> Bool {
  @least is some(least) and @most is some(most) and least.magnitude() > most.magnitude()
}

fn higher(a: Quantity?, b: Quantity?) -> Quantity? {
  first = a else return b
  second = b else return a
  if first.magnitude() > second.magnitude() { a } else { b }
}

fn lower(a: Quantity?, b: Quantity?) -> Quantity? {
  first = a else return b
  second = b else return a
  if first.magnitude() < second.magnitude() { a } else { b }
}

// A list can narrow a list, and a length a length. Any text goes with anything.
pub spec fn Allowed.is_same_kind(self, other: Allowed) -> Bool {
  match (self, other) {
    (:any_text, _) | (_, :any_text) | (:choices(_), :choices(_)) => true
    (:numbers(one), :numbers(another)) => one.unit.dimension == another.unit.dimension
    else => false
  }
}

// The values that both allow. It's none if they clash, by being of different kinds or by having no
// value in common.
pub fn Allowed.narrowed_by(self, own: Allowed) -> Allowed? {
  claim if result is some(both) {
    every value: Text { both.admits(value) == (@admits(value) and own.admits(value)) }
  }

  claim if result is none and @is_same_kind(own) {
    every value: Text { not (@admits(value) and own.admits(value)) }
  }

  match (self, own) {
    (:any_text, _) => own
    (_, :any_text) => self
    (:choices(outer), :choices(inner)) => {
      shared = shared_with(outer, inner)
      if shared.is_empty() { none } else { Allowed.choices(shared) }
    }
    (:numbers(outer), :numbers(inner)) if outer.unit.dimension == inner.unit.dimension => {
      shared = Range {
        unit: inner.unit,
        least: higher(outer.least, inner.least),
        most: lower(outer.most, inner.most),
      }

      if shared.is_empty() { none } else { Allowed.numbers(shared) }
    }
    else => none
  }
}

// The parent's limits apply anyway, and a copy of them would outlast a change there.
pub fn Allowed.without_limits_of(self, parent: Allowed) -> Allowed {
  // Under that parent, it allows just what it did.
  claim every value: Text {
    if parent.admits(value) { result.admits(value) == @admits(value) }
  }

  (:numbers(range), :numbers(outer)) = (self, parent) else return self
  :numbers(Range {
    unit: range.unit,
    least: if range.least == outer.least { none } else { range.least },
    most: if range.most == outer.most { none } else { range.most },
  })
}

// The field that applies where this one is inherited and `own` is attached. A move can put any two
// together, and where they clash, the parent's values stand.
pub fn Field.narrowed_by(self, own: Field) -> Field {
  claim result.is_required == (@is_required or own.is_required)
  claim every value: Text {
    if result.allowed.admits(value) { @allowed.admits(value) }
  }

  // If they're of one kind and share a value, it allows just what both do.
  claim every shared: Text {
    if @allowed.is_same_kind(own.allowed)
        and @allowed.admits(shared)
        and own.allowed.admits(shared) {
      every value: Text {
        result.allowed.admits(value) == (@allowed.admits(value) and own.allowed.admits(value))
      }
    }
  }

  // Even in a clash, a value that both allow isn't set aside.
  claim every value: Text {
    if @allowed.admits(value) and own.allowed.admits(value) { result.allowed.admits(value) }
  }

  Field {
    name: @name,
    allowed: @allowed.narrowed_by(own.allowed) else @allowed,
    is_required: @is_required or own.is_required,
  }
}

// What a category has once `other`, which it has too, is renamed to this one's name.
pub fn Field.joined_by(self, other: Field) -> Field {
  claim result.is_required == (@is_required or other.is_required)
  claim if @allowed is :choices(_) and other.allowed is :choices(_) {
    every value: Text {
      result.allowed.admits(value) == (@allowed.admits(value) or other.allowed.admits(value))
    }
  } else {
    result.allowed == @allowed
  }

  allowed: Allowed = match (@allowed, other.allowed) {
    (:choices(first), :choices(more)) => :choices(without_duplicates(first + more))
    else => @allowed
  }

  Field { name: @name, allowed, is_required: @is_required or other.is_required }
}

// The fields of a category that inherits some, and has its own attached.
pub fn inherit(inherited: Fields, own: Fields) -> Fields {
  claim every key, outer in inherited {
    if own.get(key) is some(field) {
      outer.narrowed_by(field) returns _
        and identical(result.get(key), some(outer.narrowed_by(field)))
    } else {
      identical(result.get(key), some(outer))
    }
  }

  claim every key: Key {
    inherited.has(key) or identical(result.get(key), own.get(key))
  }

  var fields = inherited
  for key, field in own {
    invariant every other: Key {
      inherited.has(other)
        or if _rest.has(other) {
          not fields.has(other)
        } else {
          identical(fields.get(other), own.get(other))
        }
    }

    invariant every other, outer in inherited {
      if own.get(other) is some(done) and not _rest.has(other) {
        outer.narrowed_by(done) returns _
          and identical(fields.get(other), some(outer.narrowed_by(done)))
      } else {
        identical(fields.get(other), some(outer))
      }
    }

    fields[key] = inherited.get(key)?.narrowed_by(field) else field
  }

  fields
}

// Something that a category's own field asks for, and that its parent doesn't allow.
pub type Widening = optional | other_kind | choices(List<Text>) | range

pub fn Field.widening(self, parent: Field) -> Widening? {
  match (parent.allowed, @allowed) {
    (:any_text, _) => {}
    (:choices(outer), :choices(inner)) => {
      listed = keys_of(outer)
      extra = inner.filter(choice => not listed.has(key_of(choice)))
      if not extra.is_empty() { return :choices(extra) }
    }
    (:numbers(outer), :numbers(inner)) if outer.unit.dimension == inner.unit.dimension => {
      if inner.least is some(least) and not outer.admits(least) { return :range }
      if inner.most is some(most) and not outer.admits(most) { return :range }
    }
    else => return :other_kind
  }

  if parent.is_required and not @is_required { :optional } else { none }
}

pub fn Allowed.text(self) -> Text {
  match self {
    :any_text => "any text"
    :choices(choices) => choices.join(", ")
    :numbers(range) => range.text()
  }
}

pub fn Range.text(self) -> Text {
  kind = if @unit == :plain { "a number" } else { @unit.label }
  match (@least, @most) {
    (some(least), some(most)) => "{kind}, from {least.text()} to {most.text()}"
    (some(least), none) => "{kind}, at least {least.text()}"
    (none, some(most)) => "{kind}, at most {most.text()}"
    (none, none) => kind
  }
}
