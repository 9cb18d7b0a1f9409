fn convert(text: Str, unit: Unit) -> Text? {
  (try (try Quantity.read(text)).converted(unit)).text()
}

test "quantities are read as people write them" {
  expect Quantity.read("120 cm")?.text() == "120 cm"
  expect Quantity.read("1,5KG")?.text() == "1.5 kg"
  expect Quantity.read("0,125 litres")?.text() == "0.125 L"
  expect Quantity.read("18\"")?.text() == "18 in"
  expect Quantity.read("2 Years")?.text() == "2 yr"
  expect Quantity.read("100")?.text() == "100"
  expect Quantity.read("0")?.text() == "0"
}

test "what isn't plainly one quantity isn't guessed at" {
  text = each("", "cm", "wide", "1,250 mm", "10-12 cm", "3 cubits", "5 s", "1.2.3", "5 ft 2 in")
  expect Quantity.read(text) is none
}

test "conversions are exact where they can be" {
  expect convert("1.2 m", :millimeter) == "1200 mm"
  expect convert("18 in", :centimeter) == "45.72 cm"
  expect convert("3 ft", :inch) == "36 in"
  expect convert("2 lb", :ounce) == "32 oz"
  expect convert("1 lb", :gram) == "453.59237 g"
  expect convert("750 ml", :liter) == "0.75 L"
  expect convert("1.5 kW", :watt) == "1500 W"
  expect convert("18 months", :year) == "1.5 yr"
}

test "a conversion that can't be exact is rounded" {
  expect convert("100 cm", :inch) == "39.37 in"
  expect convert("1 kg", :pound) == "2.2 lb"
  expect convert("1 g", :pound) == "0.002205 lb"
}

test "nothing converts across dimensions, or past what a number holds" {
  expect convert("2 kg", :meter) is none
  expect convert("2", :meter) is none
  expect convert("9000000000000 m", :millimeter) is none
}

test "a quantity reads back from its text" (quantity: Quantity) {
  expect Quantity.read(quantity.text()) == quantity
}

test "each conversion agrees with the published factors, to the places that are shown" (
  tenths: u16,
) {
  factors: List<(Text, F64)> = each(
    [("mm", 0.001), ("cm", 0.01), ("m", 1.0), ("in", 0.0254), ("ft", 0.3048)],
    [("g", 0.001), ("kg", 1.0), ("oz", 0.45359237 / 16.0), ("lb", 0.45359237)],
    [("ml", 0.001), ("L", 1.0)],
    [("W", 1.0), ("kW", 1000.0)],
    [("mo", 1.0), ("yr", 12.0)],
  )
  for (from, from_size) in factors {
    for (to, to_size) in factors {
      unit = Unit.read(to) else panic("it's a symbol")
      shown = convert("{tenths / 10}.{tenths % 10} {from}", unit) else panic("it converts")
      due = F64(tenths) / 10.0 * from_size / to_size
      expect shown.strip_suffix(" {to}")?.to_float() is some(amount)
        and (amount - due).abs() < (if due < 0.99 { 0.00000051 } else { 0.0051 })
    }
  }
}

test "rounding hides no mistake in the later places, and can't overflow" {
  text = each("1.2345678-9", "1.2345678.9", "1,234,567", "1.234,56789", "9223372036854.7758075")
  expect Quantity.read(text) is none
}
