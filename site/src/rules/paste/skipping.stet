// Why a pasted row is left out. One that's skipped changes nothing.
import ../product { Sku }
import ../sheet { Row, TallCell }
import ./finding { Found }

pub type Skip =
  | tall_cells(List<TallCell>)
  | stray_cells
  | shared_name
  | same_product(first_row: Int)
  | no_name
  | too_deep(max_level: Int)

// Fails if the row can't be trusted. `first_rows` has the row that each product has had already.
// Whether its path is too deep only shows as that's followed.
pub fn check(row: Row, found: Found, first_rows: Map<Sku, Int>) {
  if not row.tall_cells.is_empty() { fail Skip.tall_cells(row.tall_cells) }
  if row.has_stray_cells { fail Skip.stray_cells }
  match found {
    :one(sku) => if first_rows.get(sku) is some(first) { fail Skip.same_product(first) }
    :several => fail Skip.shared_name
    :nothing => if row.name.is_empty() { fail Skip.no_name }
  }
}

pub fn Skip.message(self, row: Row) -> Text {
  reason: Text = match self {
    :tall_cells(cells) => {
      named = cells.map(it => "its {it.text()}").join(" and ")
      "is skipped, since {named}. {sheet.quote_hint}"
    }
    :stray_cells => "has a cell with no heading above it"
    :shared_name => "needs a SKU, since several products have its name"
    :same_product(first) => "is the same product as row {first}"
    :no_name => "has no name"
    :too_deep(level) => "is too deep, since it would make a category deeper than level {level}"
  }

  "Row {row.number} {reason}."
}
