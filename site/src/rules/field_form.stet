// A field as it's being typed, and a first guess at one from the values that products have.
import unicode
import ./field { Allowed, Field, Range, key_of, without_duplicates }
import ./sheet
import ./units { Quantity, Unit }

const max_guessed_choices = 12

pub table Kind | label: Str {
  text         | "Any text"
  choice       | "One of a list"
  number       | "A number"
}

pub data FieldForm {
  name: Text = "",
  kind: Kind = :text,
  choices: List<Text> = [],
  unit: Unit = :plain,
  least: Text = "",
  most: Text = "",
  is_required: Bool = true,
}

pub data Unfinished { message: Text }

pub fn FieldForm.showing(shown: Field) -> FieldForm {
  form = FieldForm { name: shown.name, is_required: shown.is_required }
  match shown.allowed {
    :any_text => form
    :choices(choices) => FieldForm { ..form, kind: :choice, choices }
    :numbers(range) => FieldForm {
      ..form,
      kind: :number,
      unit: range.unit,
      least: range.least?.text() else "",
      most: range.most?.text() else "",
    }
  }
}

// It's a number if most of the values are and none is a code, and a list if they're few and some
// repeat.
pub fn FieldForm.guess(name: Str, values: [Text]) -> FieldForm {
  quantities = values.filter_map(text => Quantity.read(text))
  if quantities.size * 2 > values.size and not values.any(text => units.is_code(text)) {
    used = quantities.map(it => it.unit).filter(unit => unit != :plain)
    commonest =
      used.group_by(unit => unit).values().max_by(group => group.size)?.first() else Unit.plain
    return FieldForm { name, kind: :number, unit: commonest }
  }

  choices = as_choices(values)
  if choices.size > max_guessed_choices { return FieldForm { name } }
  FieldForm { name, kind: if choices.size < values.size { :choice } else { :text }, choices }
}

pub fn FieldForm.field(self) -> Field {
  name = unicode.trim(@name)
  if name_problem(name) is some(message) { fail Unfinished { message } }

  allowed: Allowed = match @kind {
    :text => :any_text
    :choice => {
      choices = as_choices(@choices)
      if choices.is_empty() { fail Unfinished { message: "Allow at least one value." } }
      :choices(choices)
    }
    :number => :numbers(@range())
  }

  Field { name, allowed, is_required: @is_required }
}

// Why no field can have this name, which is already trimmed.
pub fn name_problem(name: Str) -> Text? {
  if name.is_empty() { return "Give the field a name." }
  if sheet.is_reserved(name) {
    return "“{name}” is a column that every catalog has. Choose another name."
  }

  if sheet.split_unit(name) is not none {
    return "Leave the unit out of the name, and choose it under “A number”."
  }

  none
}

fn FieldForm.range(self) -> Range {
  range = Range { unit: @unit, least: @limit(@least), most: @limit(@most) }
  if range.is_empty() {
    fail Unfinished { message: "The least is more than the most." }
  }

  range
}

fn FieldForm.limit(self, typed: Str) -> Quantity? {
  if typed.is_blank() { return none }
  text = units.with_unit(typed.trim(), @unit)
  if Quantity.read(text) is some(limit) and limit.unit.dimension == @unit.dimension { return limit }
  fail Unfinished {
    message: "The limit “{typed}” can't be read as {Range { unit: @unit }.text()}.",
  }
}

// What's typed or pasted may have blanks, duplicates and outer spaces.
fn as_choices(values: [Text]) -> List<Text> {
  filled = without_duplicates(values).filter(text => not key_of(text).is_empty())
  filled.map(text => Text(unicode.trim(text)))
}
