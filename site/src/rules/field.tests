import ./builders { choice, number }

test "a choice is matched whatever its case" {
  bulb = choice("Bulb", ["E27", "GU10"]).allowed
  expect bulb.admits("e27") and not bulb.admits("E14")
}

test "limits are included, and compared exactly across units" {
  width = number("Width", :centimeter, least: 2.54, most: 150).allowed
  expect ["1 in", "1500 mm", "59.055 in"].all(value => width.admits(value))
  expect not ["0.999 in", "1501 mm", "59.056 in", "20 kg", "20", "wide"].any(
    value => width.admits(value)
  )
}

test "a child gets only the choices that its parent has too" {
  both = choice("Bulb", ["E27", "E14", "GU10"])
    .narrowed_by(choice("bulb", ["gu10", "B22"], is_required: false))
  expect both == choice("Bulb", ["GU10"])
}

test "a child keeps its own unit, and the tighter of each limit" {
  both = number("Width", :centimeter, least: 20, most: 100)
    .narrowed_by(number("Width", :inch, least: 1, most: 30))
  expect both.allowed.text() == "inches, from 20 cm to 30 in"
}

test "where two fields clash, the parent's stands" {
  parent = number("Size", :centimeter, most: 50)
  own = each(choice("Size", ["S", "M"]), number("Size", :liter), number("Size", :meter, least: 1))
  expect parent.narrowed_by(own) == parent
}

test "each way of widening is named" {
  bulb = choice("Bulb", ["E27", "E14"])
  expect choice("Bulb", ["e14"]).widening(bulb) is none
  expect choice("Bulb", ["E27", "B22"]).widening(bulb) == Widening.choices(["B22"])
  expect choice("Bulb", ["E27"], is_required: false).widening(bulb) == Widening.optional
  expect Field { name: "Bulb" }.widening(bulb) == Widening.other_kind

  width = number("Width", :centimeter, least: 20, most: 100)
  expect number("Width", :meter, most: 1).widening(width) is none
  expect number("Width", :meter, most: 1.01).widening(width) == Widening.range
  expect number("Width", :meter, least: 0.1).widening(width) == Widening.range
  expect number("Width", :gram).widening(width) == Widening.other_kind
}

test "the tighter limit wins, whichever side has it" {
  both = number("Width", :centimeter, least: 20, most: 100)
    .narrowed_by(number("Width", :inch, least: 10, most: 50))
  expect both.allowed.text() == "inches, from 10 in to 100 cm"
}

test "limits that only touch leave that one value" {
  both = number("Width", :centimeter, most: 2.54).narrowed_by(number("Width", :inch, least: 1))
  expect both.allowed.admits("25.4 mm") and not both.allowed.admits("25 mm")
}

test "a child can require an optional field, and narrow any text" {
  (loose, strict) = (Field { name: "Bulb", is_required: false }, choice("Bulb", ["E27"]))
  expect loose.narrowed_by(strict) == strict and strict.narrowed_by(loose) == strict
}
