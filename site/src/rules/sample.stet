// The shop that a first visit shows. A few of its products have gaps on purpose.
import ./builders { choice, number }
import ./catalog { Catalog }
import ./field { Field }
import ./paste
import ./sheet
import ./taxonomy { CategoryId, root }

const products: Str = embed "sample.csv"

pub fn shop() -> Catalog {
  build() catch _ { panic("the sample keeps the rules") }
}

pub fn category(name: Str) -> CategoryId {
  tree = shop().tree
  tree.categories.keys().first_where(id => tree.name(id) == name) else panic("the sample has it")
}

fn build() -> Catalog {
  var built = Catalog()
  built.attach(root, Field { name: "Brand" })
  add_furniture(edit built)
  add_outdoor(edit built)
  _ = add(edit built, root, "Rugs", [
    number("Width", :meter),
    number("Length", :meter),
    choice("Fiber", ["Wool", "Cotton", "Jute"]),
  ])
  _ = paste.add_rows(edit built, sheet.read(products), root)
  built
}

fn add_furniture(edit built: Catalog) {
  materials = choice("Material", [
    "Oak", "Walnut", "Pine", "Teak", "Steel", "Glass", "Rattan", "Fabric", "Leather",
  ])
  furniture = add(edit built, root, "Furniture", [
    number("Width", :centimeter),
    number("Depth", :centimeter),
    number("Height", :centimeter, most: 240),
    materials,
  ])
  _ = add(edit built, furniture, "Seating", [
    choice("Seat type", ["Sofa", "Armchair", "Dining chair", "Stool"]),
    number("Seats", :plain, least: 1),
  ])
  _ = add(edit built, furniture, "Storage", [number("Shelves", :plain, least: 0)])

  tables = add(edit built, furniture, "Tables", [
    choice("Material", ["Oak", "Walnut", "Pine", "Steel", "Glass"]),
    choice("Shape", ["Rectangular", "Round", "Oval"]),
  ])
  _ = add(edit built, tables, "Desks", [
    number("Height", :centimeter, least: 65, most: 125),
    choice("Material", ["Oak", "Walnut", "Pine", "Steel"]),
    choice("Shape", ["Rectangular"]),
  ])

  lamps = add(edit built, furniture, "Lamps", [
    choice("Bulb type", ["E27", "E14", "B22", "GU10"]),
    number("Power", :watt, is_required: false),
  ])
  _ = add(edit built, lamps, "Table lamps", [number("Height", :centimeter, most: 80)])
  _ = add(edit built, lamps, "Floor lamps", [choice("Bulb type", ["E27", "GU10"])])
}

fn add_outdoor(edit built: Catalog) {
  outdoor = add(edit built, root, "Outdoor", [
    number("Width", :inch),
    number("Depth", :inch, is_required: false),
    number("Height", :inch),
    choice("Material", ["Teak", "Steel", "Glass", "Rattan"]),
    choice("Weather rating", ["Sheltered", "Rainproof", "All-weather"]),
  ])
  _ = add(edit built, outdoor, "Patio", [])
  _ = add(edit built, outdoor, "Garden lights", [
    choice("Bulb type", ["E27", "GU10", "Built-in LED"]),
    number("Power", :watt),
  ])
}

fn add(edit built: Catalog, parent: CategoryId, name: Str, fields: [Field]) -> CategoryId {
  id = built.add_category(parent, name)
  for own in fields { built.attach(id, own) }
  id
}
