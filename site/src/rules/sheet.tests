test "a name keeps the apostrophe that it begins with" {
  expect read("Name\n'90s lava lamp")[0].name == "'90s lava lamp"
}

test "a cell is read as it's written, whatever sign comes before its words" {
  cell = "{Char(u8(each(32..=255)))}{each("90s lamp", "Tis", "Chef' knife")}"
  quoted = `"` + cell.replace(`"`, `""`) + `"`
  row = read("SKU\tName\tNote\n{quoted}\t{quoted}\t{quoted}")[0]
  expect [row.sku, row.name, row.values[0].text].all(text => text == unicode.trim(cell))
}

test "a mark that only guards a cell from a spreadsheet is dropped" (drawn: Text) {
  cell = each(drawn, "=1+1", "007", "'90s", "9,-")
  var out = csv.Writer.for_people(',', columns: [:general, each(csv.ColumnFormat.general, :words)])
  out.write_row(["SKU", "Name"])
  out.write_row(["arc", cell])
  expect read(out.take_text()).map(row => row.name) == [unicode.trim(cell)]
}

test "semicolons in the cells don't become the separator" {
  note = "Oak;\nOiled;\nFlat pack;\nTwo seats;"
  expect read("Name,Note\nBench,\"{note}\"")[0].values[0].text == note
  expect read("SKU,Name\narc,\";\n;\n;a\"")[0].name == ";\n;\n;a"
  expect read("Name\nChair; oak\nTable; pine").map(row => row.name) == ["Chair; oak", "Table; pine"]
}

test "cells are only split at a sign that splits the headings" {
  signs = [",", ";", "\t", "|"]
  (separator, sign) = (each(signs), each(signs))
  name = "a{sign}b\n".repeat(each(0..5)) + "c{sign}d"
  expect read("SKU{separator}Name\narc{separator}\"{name}\"").map(row => row.name) == [name]
  if sign != "\t" {
    expect read("Name\n{name}").map(row => row.name).join("\n") == name
  }
}

test "a name can begin with words in quotes" {
  expect read("Name\tWidth\n\"Nordic\" chair\t18\"").map(row => row.name) == ["\"Nordic\" chair"]
}

test "a row has the number that a spreadsheet shows beside it" {
  expect read("\nName\nArc\n\n\n\"Two\nlines\"\nBud").map(row => row.number) == [3, 6, 7]
}

test "a figure that can't be read still has its heading's unit" {
  expect read("Name\tWidth (mm)\nBench\t1,250")[0].values[0].text == "1,250 mm"
}

test "figures keep the unit of their cell, or else of their heading" (first: u32, second: u32) {
  figures = "{first}{each(".", ",", "-", "–", " - ", "/", " ", " x ", "×")}{second}"
  [bare, measured] = read("Name\tWidth (mm)\nA\t{figures}\nB\t{figures} in") else panic("two rows")
  expect bare.values[0].text.ends_with(" mm") and measured.values[0].text == "{figures} in"
}

test "a heading's unit isn't added to words, or to figures in another unit" {
  cell = each("n/a", "-", "x", "E27", "5 ft 2", "5'2", "50%")
  expect read("Name\tWidth (mm)\nA\t{cell}")[0].values[0].text == cell
}

test "a heading's unit rounds nothing" {
  expect read("Name,Width (in)\nDesk,39.37007874")[0].values[0].text == "39.37007874 in"
}
