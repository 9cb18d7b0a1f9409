// One of a product's values, and the story of a bare number, which is one with no unit.
//
// A bare 40 may be a width whose unit was left out, or a shoe size that has none. What tells them
// apart is whether a field has ever used it bare:
// 1. A number that's entered with no unit to give it stays bare, and is marked `unused`.
// 2. It loses that mark once its field allows it. `Catalog.note_uses` looks for that after every
//    change. Older saves have no marks, so their numbers count as used.
// 3. It gets its field's unit when it's entered, when that field is attached or gets a new unit,
//    and when a join gives it a field. It never gets one from a move, so that a later move can't
//    turn 120 cm into 120 mm.
// 4. If it was still unused then, it's just as if it had been entered with that unit. Otherwise
//    `bare` keeps how it stood, and any field that allows that gets it. So a shoe size that was
//    given a unit while it was away still returns.
// 5. An old sheet goes on giving it bare. paste/cells.stet says when that leaves its unit alone.
import ./field { Field, key_of }
import ./synonyms { Synonyms }
import ./units { Quantity, Unit }

pub data Value {
  // It names the value while no field does.
  label: Text,
  text: Text,
  // How a number stood before it got its unit, if it had been in use.
  bare: Text? = none,
  // It's a bare number that has never been in use.
  unused: Unused? = none,
}

// A Bool would take up room in every saved value.
pub data Unused {}

// What `text` becomes where no field applies. A number that's entered again has still been in use.
pub fn Value.entered_with_no_field(label: Str, text: Str, earlier: read Value?) -> Value {
  if earlier is some(kept) and kept.text == text {
    Value { label, text, unused: kept.unused }
  } else {
    Value.fresh(label, text)
  }
}

// The same under a field, which gives it a unit and may put it in use.
pub fn Value.entered_under(applied: Field, label: Str, text: Str, earlier: read Value?) -> Value {
  var entered = if earlier is some(kept) and kept.text == text and kept.bare is none {
    kept.measured_in(applied)
  } else {
    Value.fresh(label, units.with_unit(text, applied.unit()))
  }

  entered.note_use(applied)
  entered
}

fn Value.fresh(label: Str, text: Str) -> Value {
  is_bare = Quantity.read(text)?.unit == Unit.plain
  Value { label, text, unused: if is_bare { Unused {} } else { none } }
}

pub fn Value.note_use(edit self, applied: Field) {
  if @unused is not none and applied.allowed.admits(@text_for(applied)) { @unused = none }
}

// Says that a bare number was measured in the field's unit.
pub fn Value.measured_in(self, applied: Field) -> Value {
  claim result.stands_for(self)

  // A number that was never in use can't be had without its unit again.
  claim @unused is none or result.bare == @bare

  if @bare is not none { return self }
  text = units.with_unit(@text, applied.unit())
  if text == @text { return self }
  Value { label: @label, text, bare: if @unused is none { @text } else { none } }
}

// The form of it that a field gets.
pub fn Value.text_for(self, applied: Field) -> Str {
  if @bare is some(bare) and applied.allowed.admits(bare) { bare } else { @text }
}

// Whether it has a unit, and `text` is the same amount with none.
pub fn Value.is_repeated_bare_by(self, text: Str) -> Bool {
  Quantity.read(text) is some(bare)
    and bare.unit == :plain
    and Quantity.read(@text) is some(known)
    and known.unit != :plain
    and known.amount == bare.amount
}

// Its bare form is respelled too, since that's the one that a list would take back.
pub fn Value.respelled(self, spellings: Synonyms) -> Value {
  Value {
    ..self,
    text: synonyms.current(spellings, @text),
    bare: @bare.map(bare => synonyms.current(spellings, bare)),
  }
}

// Whether two values say the same thing, ignoring case or as exact quantities.
pub fn is_same(one: Str, other: Str) -> Bool {
  key_of(one) == key_of(other) or units.are_equal(one, other)
}

// It's the same value, though it may have been in use since.
pub spec fn Value.is_still(self, was: Value) -> Bool {
  self == was or self == Value { ..was, unused: none }
}

// It may also have been given a unit. Only an unused number can have lost its bare form then.
pub spec fn Value.stands_for(self, was: Value) -> Bool {
  @is_still(was)
    or (@label == was.label
      and was.bare is none
      and @unused is none
      and (@bare == was.text
        or (was.unused is not none and is_measured(@bare else @text, was.text))))
}

pub spec fn is_measured(text: Text, bare: Text) -> Bool {
  any unit: Unit {
    units.with_unit(bare, unit) returns _ and units.with_unit(bare, unit) == text
  }
}
