// Numbers with units. They're read to six decimal places, and then compared exactly.
import big { Nat }
import json { Json }
import unicode

pub type Amount = Decimal(6)

pub type Dimension = count | length | weight | volume | power | light | time

// `steps` is the unit's size, in steps so small that each unit of its dimension is a whole number
// of them.
pub table Unit | label: Str    | symbol: Str | dimension: Dimension | steps: Int        | spellings: Str {
  plain        | "no unit"     | ""          | :count               | 1                 | ""
  millimeter   | "millimeters" | "mm"        | :length              | 10                | "millimeter,millimetre"
  centimeter   | "centimeters" | "cm"        | :length              | 100               | "centimeter,centimetre"
  meter        | "meters"      | "m"         | :length              | 10_000            | "meter,metre"
  inch         | "inches"      | "in"        | :length              | 254               | "inch,inches,\",\u{2033}"
  foot         | "feet"        | "ft"        | :length              | 3_048             | "foot,feet,',′"
  gram         | "grams"       | "g"         | :weight              | 1_000_000_000     | "gram"
  kilogram     | "kilograms"   | "kg"        | :weight              | 1_000_000_000_000 | "kilogram,kilo"
  ounce        | "ounces"      | "oz"        | :weight              | 28_349_523_125    | "ounce"
  pound        | "pounds"      | "lb"        | :weight              | 453_592_370_000   | "pound,lbs"
  milliliter   | "milliliters" | "ml"        | :volume              | 1                 | "milliliter,millilitre"
  liter        | "liters"      | "L"         | :volume              | 1_000             | "liter,litre"
  watt         | "watts"       | "W"         | :power               | 1                 | "watt"
  kilowatt     | "kilowatts"   | "kW"        | :power               | 1_000             | "kilowatt"
  lumen        | "lumens"      | "lm"        | :light               | 1                 | "lumen"
  month        | "months"      | "mo"        | :time                | 1                 | "month"
  year         | "years"       | "yr"        | :time                | 12                | "year,yrs"
}

pub data Quantity { amount: Amount, unit: Unit }
pub Quantity is Json

// Blank text is the unit of a plain number.
pub fn Unit.read(text: Str) -> Unit? {
  word = unicode.trim(text).lower_ascii()
  if Unit.all.first_where(it => it.symbol.equals_no_case_ascii(word)) is some(unit) { return unit }

  singular = word.strip_suffix("s") else word
  if singular.is_empty() { return none }
  Unit.all.first_where(unit => unit.spellings.split(',').any(it => it == word or it == singular))
}

// Reads text such as "120 cm", "1,5kg" or "4".
pub fn Quantity.read(text: Str) -> Quantity? {
  digits = digits_of(text)
  Quantity { amount: try read_amount(digits), unit: try Unit.read(try text.strip_prefix(digits)) }
}

fn digits_of(text: Str) -> Str {
  text.first_bytes(text.bytes.skip(0, ascii_set("0123456789.,-")))
}

fn read_amount(digits: Str) -> Amount? {
  // "1,250" is a thousand times more in some countries than in others, so it isn't guessed at.
  if digits.cut(',') is (whole, some(fraction)) and fraction.size == 3 and whole != "0" {
    return none
  }

  number = digits.replace(",", ".")
  Amount.read(number) else rounded(number)
}

// Halves go away from zero, so the seventh place decides.
fn rounded(number: Str) -> Amount? {
  (whole, some(fraction)) = number.cut('.') else return none
  if fraction.size <= Amount.places or not fraction.bytes.all(it => it.is_digit()) { return none }
  cut = try Amount.read("{whole}.{fraction.first_bytes(Amount.places)}")
  if fraction[Amount.places] < '5' { return cut }
  cut.checked_add(Amount.units(if whole.starts_with("-") { -1 } else { 1 }))
}

// Whether a bare number is read with no rounding.
fn is_exact(number: Str) -> Bool {
  Amount.read(unicode.trim(number).replace(",", ".")) is not none
}

// Writes a unit after a number that has none, and leaves any other text as it is.
pub fn with_unit(text: Str, unit: Unit) -> Text {
  if unit != :plain and Quantity.read(text) is some(bare) and bare.unit == :plain {
    // Rounding is for a number field to do, so the text keeps all its places.
    if not is_exact(text) { return "{text} {unit.symbol}" }
    return Quantity { amount: bare.amount, unit }.text()
  }

  text
}

pub fn is_digits(text: Str) -> Bool { text.bytes.all(byte => byte.is_digit()) }

// Digits that wouldn't survive as a number, such as 007 or an ISBN.
pub fn is_code(text: Str) -> Bool { is_digits(text) and Quantity.read(text)?.text() != text }

// Whether two texts are one quantity, to the last place that either is written with.
pub fn are_equal(one: Str, other: Str) -> Bool {
  (some(first), some(second)) = (Quantity.read(one), Quantity.read(other)) else return false
  if first.unit.dimension != second.unit.dimension or is_code(one) or is_code(other) {
    return false
  }

  places = max(one.size, other.size)
  exact_magnitude(one, first.unit, places) == exact_magnitude(other, second.unit, places)
}

// Whether it's below zero, and its magnitude with the point moved by `places`.
fn exact_magnitude(text: Str, unit: Unit, places: Size) -> (Bool, Nat) {
  number = digits_of(text).replace(",", ".")
  (whole, fraction) = number.cut('.')
  digits = whole.replace("-", "") + (fraction else "").pad_end(places, fill: '0')
  size = Nat.parse_decimal(digits, max_digits: digits.size) else panic("it was read as a number")
  (whole.starts_with("-") and not size.is_zero(), size.mul(Nat.from_u64(u64(unit.steps))))
}

// Two quantities of one dimension compare as their magnitudes do.
pub fn Quantity.magnitude(self) -> i128 { i128(@amount.units) * i128(@unit.steps) }

pub fn Quantity.text(self) -> Text {
  var number = @amount.text()
  while number.ends_with("0") { number.truncate(number.size - 1) }
  "{number.strip_suffix(".") else number} {@unit.symbol}".trim()
}

// The result is exact if six decimal places allow it. Otherwise it has two, or six if it's below 1.
// It's none for a unit of another dimension, or an amount that's too large to hold.
pub fn Quantity.converted(self, unit: Unit) -> Quantity? {
  if unit.dimension != @unit.dimension { return none }
  amount = try @amount.mul_div(@unit.steps, unit.steps, :half_up)
  precise = Quantity { amount, unit }
  if precise.magnitude() == @magnitude() or -1 < amount < 1 { return precise }
  Quantity { amount: try amount.round(2, :half_up), unit }
}
