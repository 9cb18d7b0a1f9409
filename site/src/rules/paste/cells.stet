// Decides whether each of a row's cells replaces the value that its product has.
import ../field { Fields, Key, key_of }
import ../paste { has_cell_for }
import ../product { Product, shown_in }
import ../sheet { Row }
import ../units { Quantity }
import ../value { Value }
import ./warnings { Doubt }

// If the value that stays isn't just what the cell means, the cell may have been a correction.
type Verdict = replaces | agrees | leaves(Doubt)

// Returns the row's warnings.
pub fn enter(edit listed: Product, row: Row, fields: Fields) -> List<Text> {
  claim listed.name == old listed.name and listed.category == old listed.category
  claim every key: Key {
    has_cell_for(row, key) or identical(listed.values.get(key), (old listed).values.get(key))
  }

  var found = warnings.of_outvoted(row, fields)
  for cell in row.values {
    invariant every key: Key {
      has_cell_for(row, key) or identical(listed.values.get(key), (old listed).values.get(key))
    }

    match verdict(listed, cell, fields) {
      :replaces => listed.enter(cell.label, cell.text, fields)
      :agrees => {}
      :leaves(doubt) => found.push("Row {row.number}: {doubt.message(listed, cell, fields)}")
    }
  }

  found
}

// A bare number that the product already has in some unit changes nothing. An old sheet's 40 meant
// 40 cm, and mustn't become 40 in because the product has moved since.
fn verdict(listed: Product, cell: Value, fields: Fields) -> Verdict {
  key = key_of(cell.label)
  kept = listed.values.get(key) else return :replaces
  match fields.get(key)?.allowed {
    // These have no units, so to them 10W and 10 are just two values.
    some(:any_text | :choices(_)) => :replaces
    _ if not kept.is_repeated_bare_by(cell.text) => :replaces
    none => :leaves(:no_field)
    some(:numbers(range)) if Quantity.read(kept.text)?.unit == range.unit => :agrees
    some(:numbers(range)) if range.unit != :plain => :leaves(:other_unit)

    // A number that's in use here is in use bare, and may be just as it was pasted.
    some(:numbers(_)) if listed.shown(key, fields) == shown_in(cell.text, :plain) => :agrees
    some(:numbers(_)) => :leaves(:unwanted_unit)
  }
}
