// A product's values are kept as they were entered, wherever it goes. Whether each is in use, and
// how it's shown, is worked out from the fields that apply. So nothing has to be put back when a
// move is reversed.
import json { Json }
import unicode
import ./field { Field, Fields, Key, key_of, known_key }
import ./taxonomy { CategoryId }
import ./units { Quantity, Unit }
import ./value { Value }

pub type Sku = Text

pub data Product { name: Text, category: CategoryId, values: Map<Key, Value> = Map() }
pub Product is Json

pub spec fn Product.keeps_value_of(self, was: Product, key: Key) -> Bool {
  if was.values.get(key) is some(earlier) {
    @values.get(key) is some(value) and value.stands_for(earlier)
  } else {
    not @values.has(key)
  }
}

pub spec fn Product.is_still(self, was: Product) -> Bool {
  @name == was.name
    and @category == was.category
    and @values.keys() == was.values.keys()
    and every key, earlier in was.values {
      @values.get(key) is some(value) and value.is_still(earlier)
    }
}

// A value is in use if a field applies to it and allows it. Any other is set aside.
pub fn Product.uses(self, key: Key, fields: Fields) -> Bool {
  fields.get(key) is some(applied)
    and @values.get(key) is some(value)
    and applied.allowed.admits(value.text_for(applied))
}

pub fn Product.has_unused(self) -> Bool { @values.any((_, value) => value.unused is not none) }

pub fn Product.with_uses_noted(take self, fields: Fields) -> Product {
  claim result.is_still(self)
  claim every key, value in @values {
    (result.values[key].unused is none) == (value.unused is none or @uses(key, fields))
  }

  var noted = self
  for key, edit value in noted.values {
    if fields.get(key) is some(applied) { value.note_use(applied) }
  }

  noted
}

// The required fields that have no value in use.
pub fn Product.gaps(self, fields: Fields) -> List<Key> {
  claim every key: Key {
    result.has(key) == (fields.has(key) and fields[key].is_required and not @uses(key, fields))
  }

  claim result.all_distinct(key => key)

  fields.keys().filter(key => fields[key].is_required and not @uses(key, fields))
}

pub fn Product.is_complete(self, fields: Fields) -> Bool {
  claim result == (every key, applied in fields {
    if applied.is_required { @uses(key, fields) }
  })

  @gaps(fields).is_empty()
}

pub fn Product.set_aside(self, fields: Fields) -> List<Key> {
  claim every key: Key {
    result.has(key) == (@values.has(key) and not @uses(key, fields))
  }

  claim result.all_distinct(key => key)

  @values.keys().filter(key => not @uses(key, fields))
}

// A value that's in use, in its field's unit or spelling.
pub fn Product.shown(self, key: Key, fields: Fields) -> Text? {
  claim (result is not none) == @uses(key, fields)

  // Digits may be a code, so a field that has no unit or spelling to give them leaves them alone.
  claim if result is some(told)
      and fields[key].unit() == :plain
      and fields[key].allowed is not :choices(_) {
    entered = @values[key].text_for(fields[key])
    told == entered or not entered.bytes.all(byte => byte.is_digit())
  }

  if not @uses(key, fields) { return none }
  text = @values[key].text_for(fields[key])
  match fields[key].allowed {
    :any_text => text
    :choices(choices) => {
      wanted = key_of(text)
      choices.first_where(choice => key_of(choice) == wanted)
    }
    :numbers(range) => shown_in(text, range.unit)
  }
}

// How a number field shows a value that it allows. Digits alone may be a code, such as 007.
pub fn shown_in(text: Str, unit: Unit) -> Text {
  if unit == :plain and units.is_digits(text) { return text }
  Quantity.read(text)?.converted(unit)?.text() else text
}

// Blank text clears a value that's in use. One that's set aside is shown as blank already, and
// stays.
pub fn Product.enter(edit self, label: Str, typed: Str, fields: Fields) {
  claim @name == old @name and @category == old @category
  claim every other: Key {
    known_key(label) == other or identical(@values.get(other), (old @values).get(other))
  }

  claim if unicode.trim(typed).is_empty() and not (old self).uses(key_of(label), fields) {
    identical(self, old self)
  }

  claim unicode.trim(typed).is_empty() or @values.has(key_of(label))

  (key, text) = (key_of(label), unicode.trim(typed))
  if text.is_empty() {
    if @uses(key, fields) { @values.retain((other, _) => other != key) }
  } else if fields.get(key) is some(applied) {
    // A conversion may be rounded, so entering it again mustn't replace the exact original.
    if @shown(key, fields) is some(shown) and shown == units.with_unit(text, applied.unit()) {
      return
    }

    @values[key] = Value.entered_under(applied, label, text, @values.get(key))
  } else {
    @values[key] = Value.entered_with_no_field(label, text, @values.get(key))
  }
}

// Says why a field that applies doesn't allow the product's value, as in "2 m is more than 90 cm".
pub fn Product.problem(self, key: Key, fields: Fields) -> Text? {
  claim (result is not none) == (@values.has(key) and fields.has(key) and not @uses(key, fields))

  applied = try fields.get(key)
  text = (try @values.get(key)).text_for(applied)
  "{text} {try objection(text, applied)}"
}

fn objection(text: Str, applied: Field) -> Text? {
  if applied.allowed.admits(text) { return none }
  :numbers(range) = applied.allowed else return "isn't one of {applied.allowed.text()}"
  quantity = Quantity.read(text) else return "can't be read as a number"
  if quantity.unit.dimension != range.unit.dimension {
    if range.unit == :plain { return "should have no unit" }
    return if quantity.unit == :plain {
      "has no unit"
    } else {
      "can't be converted to {range.unit.label}"
    }
  }

  if range.least is some(least) and quantity.magnitude() < least.magnitude() {
    return "is less than {least.text()}"
  }

  range.most.map(most => "is more than {most.text()}")
}
