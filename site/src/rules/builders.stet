// Short ways to write a field, for the sample shop and for tests.
import ./field { Field, Range }
import ./units { Amount, Quantity, Unit }

pub fn choice(name: Str, choices: List<Text>, is_required: Bool = true) -> Field {
  Field { name, allowed: :choices(choices), is_required }
}

pub fn number(
  name: Str,
  unit: Unit,
  least: Amount? = none,
  most: Amount? = none,
  is_required: Bool = true,
) -> Field {
  range = Range {
    unit,
    least: least.map(amount => Quantity { amount, unit }),
    most: most.map(amount => Quantity { amount, unit }),
  }

  Field { name, allowed: :numbers(range), is_required }
}
