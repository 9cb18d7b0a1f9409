// Reads the rows that someone copied from a spreadsheet, or a CSV file.
import csv
import unicode
import ./field { Key, key_of }
import ./synonyms
import ./units { Quantity, Unit }
import ./value { Value }
import ./vocabulary { Vocabulary }

// The revised catalog has this column for people to read. It isn't a field.
pub const set_aside_heading = "Set aside"

pub const sku_headings: List<Key> = ["sku", "id", "code"]
pub const name_headings: List<Key> = ["name", "product name", "product", "title"]
pub const category_headings: List<Key> = ["category", "category path"]

pub const quote_hint = "A quote may be unclosed"

// A cell with a line break, which may be several rows that a stray quote has joined.
pub data TallCell { at: Int, column: Text, lines: Int }

pub fn TallCell.text(self) -> Text { "{@column} has {@lines} lines" }

// `number` is the one that a spreadsheet shows beside it. A blank cell gives no value. `tall_cells`
// only covers its SKU, name and category. Where several columns fill one field, `values` has the
// cell that wins, and `outvoted` the others.
pub data Row {
  number: Int,
  sku: Text,
  name: Text,
  path: List<Text>,
  values: List<Value>,
  outvoted: List<Value>,
  has_stray_cells: Bool,
  tall_cells: List<TallCell>,
}

// `warnings` has every tall cell that its rows don't. `notes` says which columns have old names.
pub data Sheet { rows: List<Row> = [], warnings: List<Text> = [], notes: List<Text> = [] }

pub data Unreadable { message: Text }

// `label` is the field's current name, and `old_name` is the heading's, if that's another.
data Column { at: Int, label: Text, key: Key, unit: Unit, old_name: Text? }
data Layout { sku: Int?, name: Int?, category: Int?, columns: List<Column>, headings: List<Text> }

pub fn read(text: Str, labels: Set<Key> = Set()) -> List<Row> { Sheet.read(text, labels).rows }

// A column with one of the catalog's `labels` is a value, even if it's called Title or Code.
pub fn Sheet.read(text: Str, labels: Set<Key>, words: Vocabulary = Vocabulary {}) -> Sheet {
  separator = separator_of(text)
  strict = repaired(text, separator)
  var reader = csv.reader(strict, separator)
  var found = Sheet {}
  layout = read_headings(next_cells(edit reader) else return found, labels, words)
  found.notes =
    layout.columns.filter_map(it => it.old_name.map(name => "{name} is read as {it.label}."))
  found.warn(reader.row_number, layout.tall_cells(reader.row))
  while next_cells(edit reader) is some(cells) {
    tall = layout.tall_cells(reader.row)
    found.warn(reader.row_number, tall.filter(it => not layout.is_fixed(it.at)))
    fixed = tall.filter(it => layout.is_fixed(it.at))
    if cells.any(cell => not cell.is_empty()) or not fixed.is_empty() {
      found.rows.push(layout.row(reader.row_number, cells, fixed, words))
    }
  }

  found
}

fn Sheet.warn(edit self, row_number: Int, cells: [TallCell]) {
  for cell in cells {
    @warnings.push("Row {row_number}'s {cell.text()}. {quote_hint}.")
  }
}

fn next_cells(edit reader: csv.Reader) -> List<Text>? {
  has_row = reader.next() catch e {
    fail Unreadable { message: "Line {e.line} can't be read: {e.kind.message()}." }
  }

  if not has_row { return none }
  reader.row.map(cell => Text(unicode.trim(without_marks(cell))))
}

// The guess may go by a later row, but here the headings come first. A single column has no
// separator, and gets the one that's least likely to be in a name.
fn separator_of(text: Str) -> csv.Separator {
  candidates: List<csv.Separator> = [csv.guess_separator(text), '\t', ',', ';', '|']
  candidates.first_where(it => splits_headings(text, it)) else '\t'
}

fn splits_headings(text: Str, separator: csv.Separator) -> Bool {
  strict = repaired(text, separator)
  var reader = csv.reader(strict, separator)
  (reader.next() catch _ { false }) and reader.row.size > 1
}

fn repaired(text: Str, separator: csv.Separator) -> Text {
  csv.repair(text, separator, csv.Leniency { quotes: :allow_stray, trim_around_quotes: true })
}

// An export puts a ' before a cell that a spreadsheet would run or change, such as =1+1 or 007. One
// that had no need to be there, as in '90s, is part of the text.
fn without_marks(cell: Str) -> Text {
  plain = csv.unescape_formula(cell)
  if cell == plain or cell == marked(plain, :general) or cell == marked(plain, :words) {
    return plain
  }

  cell
}

fn marked(text: Text, format: csv.ColumnFormat) -> Text {
  var out = csv.Writer.for_people(',', columns: [format])
  out.write_row([text])
  csv.rows(out.take_text(), ',')[0][0] catch _ { panic("what's written can be read") }
}

// Whether a field of this name would be taken for something else in a sheet.
pub fn is_reserved(name: Str) -> Bool {
  ["sku", "name", "category", key_of(set_aside_heading)].has(key_of(name))
}

// Splits a heading such as "Width (cm)" into its label and its unit.
pub fn split_unit(heading: Str) -> (Text, Unit)? {
  (label, some(rest)) = heading.cut_last('(') else return none
  if label.is_blank() { return none }
  (label.trim(), try Unit.read(try rest.strip_suffix(")")))
}

fn read_headings(headings: List<Text>, labels: Set<Key>, words: Vocabulary) -> Layout {
  keys = headings.map(heading => key_of(heading))
  sku = find_heading(keys, sku_headings, labels)
  name = find_heading(keys, name_headings, labels)
  category = find_heading(keys, category_headings, labels)
  if sku is none and name is none {
    fail Unreadable { message: "The first row has to name the columns, and include Name or SKU." }
  }

  var columns = List<Column>()
  for at, heading in headings {
    if heading.is_empty()
        or keys[at] == key_of(set_aside_heading)
        or [sku, name, category].has(at) {
      continue
    }

    (label, unit) = split_unit(heading) else (heading, Unit.plain)
    if is_reserved(label)
        or columns.any(other => key_of(other.old_name else other.label) == key_of(label)) {
      fail Unreadable { message: "Two columns are called “{label}”." }
    }

    columns.push(Column(at, label, unit, words))
  }

  // A field's first column wins, so the one with its current name goes before the others.
  columns.sort_by(column => column.old_name is not none)
  Layout { sku, name, category, columns, headings }
}

fn Column.new(at: Int, name: Text, unit: Unit, words: Vocabulary) -> Column {
  label = synonyms.current(words.names, name)
  Column { at, label, key: key_of(label), unit, old_name: if label == name { none } else { name } }
}

// An earlier spelling wins over a later one.
fn find_heading(keys: [Text], spellings: [Text], labels: Set<Key>) -> Int? {
  spellings.filter(it => not labels.has(it)).filter_map(it => keys.find(it)).first()
}

fn Layout.is_fixed(self, at: Int) -> Bool { [@sku, @name, @category].has(at) }

// It needs them untrimmed, since a quote at the end of a line swallows the next row too.
fn Layout.tall_cells(self, cells: [Text]) -> List<TallCell> {
  var tall = List<TallCell>()
  for at, cell in cells {
    lines = line_count(cell)
    if lines > 1 { tall.push(TallCell { at, column: @column_name(at), lines }) }
  }

  tall
}

fn Layout.column_name(self, at: Int) -> Text {
  heading = cell_at(@headings, at)
  if heading.is_empty() or line_count(heading) > 1 { "column {at + 1}" } else { heading }
}

fn line_count(cell: Str) -> Int {
  1 + cell.replace("\r\n", "\n").bytes.count(byte => byte is '\n' | '\r')
}

fn Layout.row(
  self,
  number: Int,
  cells: [Text],
  tall_cells: List<TallCell>,
  words: Vocabulary,
) -> Row {
  var values = List<Value>(), outvoted = List<Value>(), filled = Set<Key>()
  for column in @columns {
    text = column.measured(cell_at(cells, column.at))
    if text.is_empty() { continue }
    value = Value { label: column.label, text: words.current_value(column.key, text) }
    if filled.add(column.key) { values.push(value) } else { outvoted.push(value) }
  }

  Row {
    number,
    sku: cell_at(cells, @sku),
    name: cell_at(cells, @name),
    path: read_path(cell_at(cells, @category)),
    values,
    outvoted,
    has_stray_cells: @has_stray_cells(cells),
    tall_cells,
  }
}

// The heading isn't kept, so even figures that aren't one number, such as 10-12, take its unit.
fn Column.measured(self, cell: Str) -> Text {
  if Quantity.read(cell) is not none { return units.with_unit(cell, @unit) }

  is_figures = cell.chars.any(it => it.is_digit())
    and cell.chars.all(it => it.is_digit() or " .,+-–/x×".contains("{it}"))
  if is_figures and @unit != :plain { "{cell} {@unit.symbol}" } else { cell }
}

// A cell with no heading usually means that a comma has split a name, and shifted all the rest.
fn Layout.has_stray_cells(self, cells: [Text]) -> Bool {
  for at, cell in cells {
    if not cell.is_empty() and cell_at(@headings, at).is_empty() { return true }
  }

  false
}

fn cell_at(cells: [Text], at: Int?) -> Text { cells.get(at else return "") else "" }

fn read_path(text: Str) -> List<Text> {
  text.split('>').list().map(name => Text(unicode.trim(name))).filter(name => not name.is_empty())
}
