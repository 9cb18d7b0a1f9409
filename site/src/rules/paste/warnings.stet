// What the paste dialog says of a cell that doesn't take effect.
import ../field { Fields, key_of }
import ../product { Product, shown_in }
import ../sheet { Row }
import ../units
import ../value { Value, is_same }

// A bare number left a value with a unit in place. Its field is missing, has another unit, or is a
// number with none.
pub type Doubt = no_field | other_unit | unwanted_unit

pub fn Doubt.message(self, listed: Product, cell: Value, fields: Fields) -> Text {
  key = key_of(cell.label)
  kept = listed.values[key]
  if self == :no_field {
    stays = "{listed.name}'s {kept.label} stays {kept.text}."
    return "{stays} It has no field here, so {cell.text} is taken to mean that."
  }

  applied = fields[key]
  stays = "{listed.name}'s {applied.name} stays {kept.text_for(applied)}."
  example = shown_in(in_field_unit(cell, fields), applied.unit())
  if self == :other_unit {
    return "{stays} Giving a unit, as in {example}, replaces it."
  }

  is_gap = listed.gaps(fields).has(key)
  place = if is_gap { "on the Gaps tab" } else { "in the product's own dialog" }
  "{stays} Typing {example} {place} replaces it."
}

// There's one for each cell that lost to a different value, in another column for the same field.
pub fn of_outvoted(row: Row, fields: Fields) -> List<Text> {
  row.outvoted.filter_map(loser => {
    winner = try row.values.first_where(it => key_of(it.label) == key_of(loser.label))
    (won, lost) = (in_field_unit(winner, fields), in_field_unit(loser, fields))
    if is_same(won, lost) { return none }
    "Row {row.number} has different values for {winner.label}, and {won} wins over {lost}."
  })
}

fn in_field_unit(cell: Value, fields: Fields) -> Text {
  units.with_unit(cell.text, fields.get(key_of(cell.label))?.unit() else :plain)
}
