import ./builders { choice, number }
import ./product

test "a field is guessed from its values" {
  expect FieldForm.guess("Weight", ["2", "3", "1 lb", "2 kg", "5kg", "n/a"]).field()
    == number("Weight", :kilogram)
  expect FieldForm.guess("Color", ["Red", "Blue", "red"]).field()
    == choice("Color", ["Red", "Blue"])
  expect FieldForm.guess("Note", ["Soft", "Heavy"]).field() == Field { name: "Note" }
}

test "a field comes back from its form" {
  shown =
    each(number("Width", :inch, least: 1.125, most: 9), choice("Bulb", ["E27"], is_required: false))
  expect FieldForm.showing(shown).field() == shown
}

test "changing the unit leaves the limits where they were" {
  form = FieldForm { ..FieldForm.showing(number("Width", :centimeter, most: 90)), unit: :meter }
  expect form.field().allowed.text() == "meters, at most 90 cm"
}

test "a form that isn't finished gives no field" {
  width = FieldForm { name: "Width", kind: :number, unit: :meter }
  form = each(
    FieldForm { name: " " },
    FieldForm { name: "sku" },
    FieldForm { name: "Width (cm)" },
    FieldForm { name: "Bulb", kind: :choice, choices: [" "] },
    FieldForm { ..width, least: "2", most: "150 cm" },
    FieldForm { ..width, most: "3 kg" },
  )
  expect form.field() fails Unfinished { .. }
}

test "barcodes aren't guessed to be numbers" {
  expect FieldForm.guess("Barcode", ["0012345678905", "4006381333931", "9780306406157"]).field()
    == Field { name: "Barcode" }
}

test "a guessed field shows a run of digits as it was pasted" (first: u32, second: u32) {
  digits = each("{first}", "{first}{second}", Int(first).zero_pad(5), "97803064{first % 100_000}")
  var fields = field.Fields(), listed = product.Product { name: "Lamp", category: 0 }
  listed.enter("Part", digits, fields)
  fields["part"] = FieldForm.guess("Part", ["1", "2", digits]).field()
  expect listed.shown("part", fields) == digits
}
