import ./builders { choice, number }

fn fields_of(list: List<Field>) -> Fields { Map.of(list, it => (key_of(it.name), it)) }

fn lamp(entries: [(Str, Str)], fields: Fields) -> Product {
  var product = Product { name: "Lamp", category: 0 }
  for (label, text) in entries { product.enter(label, text, fields) }
  product
}

test "a gap is a required field with no allowed value" {
  fields = fields_of([
    number("Width", :centimeter),
    choice("Bulb", ["E27"]),
    Field { name: "Brand" },
    choice("Shade", ["Linen"], is_required: false),
  ])
  product = lamp(
    [("Width", "20"), ("Bulb", "B22"), ("Brand", " "), ("Shade", "Silk"), ("Seats", "2")],
    fields,
  )
  expect product.gaps(fields) == ["bulb", "brand"]
  expect product.set_aside(fields) == ["bulb", "shade", "seats"]
}

test "a bare number keeps the unit that it was entered in" {
  product = lamp([("Width", "120")], fields_of([number("Width", :centimeter)]))
  expect product.shown("width", fields_of([number("Width", :millimeter)])) == "1200 mm"
}

test "a number that never had a unit isn't given one by a move" {
  product = lamp([("Width", "120")], Fields())
  expect product.gaps(fields_of([number("Width", :millimeter)])) == ["width"]
}

test "entering a rounded conversion keeps the original" {
  fields = fields_of([number("Width", :inch)])
  expect lamp([("Width", "1 m"), ("Width", "39.37")], fields).values["width"].text == "1 m"
  expect lamp([("Width", "1 m"), ("Width", "40")], fields).values["width"].text == "40 in"
}

test "an objection says what's wrong" {
  width = number("Width", :centimeter, least: 10, most: 90)
  expect objection("1 ft", width) is none
  expect objection("1 m", width) == "is more than 90 cm"
  expect objection("1 in", width) == "is less than 10 cm"
  expect objection("50", width) == "has no unit"
  expect objection("5 kg", width) == "can't be converted to centimeters"
  expect objection("wide", width) == "can't be read as a number"
  expect objection("2 cm", number("Seats", :plain)) == "should have no unit"
  expect objection("B22", choice("Bulb", ["E27", "E14"])) == "isn't one of E27, E14"
}

test "a number field shows the nearest millionth, and any text keeps every digit" (drawn: u32) {
  (millionths, tail) = (each(Int(drawn), 0, 999_999), each("1", "4{"9".repeat(30)}", "5", "96"))
  (sign, point) = (each("", "-"), each(".", ","))
  typed = "{sign}{millionths / 1_000_000}{point}{(millionths % 1_000_000).zero_pad(6)}{tail}"
  nearest = millionths + (if tail < "5" { 0 } else { 1 })
  due = Quantity {
    amount: units.Amount.units(if sign == "" { nearest } else { -nearest }),
    unit: :inch,
  }

  fields = fields_of([number("Width", :inch, least: due.amount, most: due.amount)])
  product = lamp([("Width", typed)], fields)
  expect product.shown("width", fields) == due.text()
  expect product.shown("width", fields_of([Field { name: "Width" }])) == "{typed} in"
}
