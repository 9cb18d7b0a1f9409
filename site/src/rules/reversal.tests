import json
import ./builders { choice, number }
import ./field { Field }
import ./helpers { pasted, shown }
import ./sample
import ./sheet
import ./small_shop { stock }
import ./splitting
import ./taxonomy { root }

const footwear = 1
const shoes = 2
const boards = 3

// A boot of Size 40, whose field is attached to `owner`.
fn sports_shop(owner: CategoryId, size: Field) -> Catalog {
  var shop = Catalog()
  _ = shop.add_category(root, "Footwear")
  _ = shop.add_category(footwear, "Shoes")
  _ = shop.add_category(root, "Boards")
  shop.attach(owner, size)
  stock(edit shop, "boot", shoes, [("Size", "40")])
  shop
}

fn boot_size(shop: Catalog) -> Text? { shown(shop, "boot", "size") }

test "changing only a field's limit gives no unit to a number that a move brought under it" {
  start =
    changed(sports_shop(shoes, number("Size", :plain)), :attach(boards, number("Size", :inch)))
  var shop = changed(start, :move(shoes, boards))
  shop = changed(shop, :attach(boards, number("Size", :inch, most: 90)))
  expect shop.products == start.products and boot_size(shop) is none
  expect boot_size(changed(shop, :move(shoes, footwear))) == "40"
}

test "a number that's given a unit while it's away returns as it left" {
  size = each(number("Size", :plain), choice("Size", ["39", "40"]), Field { name: "Size" })
  var shop = changed(sports_shop(footwear, size), :move(shoes, boards))
  shop = changed(shop, :attach(boards, number("Size", :inch)))
  expect boot_size(shop) == "40 in"
  shop = changed(shop, :attach(boards, number("Size", :centimeter)))
  expect boot_size(shop) == "101.6 cm"
  expect boot_size(changed(shop, :move(shoes, footwear))) == "40"
}

test "a number returns bare, though its sheet is pasted again while it's under a unit" {
  var shop = sports_shop(footwear, number("Size", :plain))
  shop.attach(boards, number("Size", :inch))
  shop = changed(shop, :move(shoes, boards))
  shop = pasted(shop, "SKU,Size\nboot,40")
  expect boot_size(shop) == "40 in"
  expect boot_size(changed(shop, :move(shoes, footwear))) == "40"
}

test "a number returns bare, though its sheet is pasted again while it has no field" {
  var shop = changed(sports_shop(footwear, number("Size", :plain)), :move(shoes, boards))
  shop = pasted(shop, "SKU,Size\nboot,40")
  shop = changed(shop, :attach(boards, number("Size", :inch)))
  expect boot_size(changed(shop, :move(shoes, footwear))) == "40"
}

test "a number returns bare, though only a move had put it in use" {
  var shop = sports_shop(boards, number("Size", :plain))
  shop = changed(changed(shop, :move(shoes, boards)), :move(shoes, footwear))
  shop = changed(shop, :attach(footwear, number("Size", :inch)))
  expect boot_size(shop) == "40 in" and boot_size(changed(shop, :move(shoes, boards))) == "40"
}

test "a save says that a number was never in use, and one from an older save may have been" {
  saved = json.encode(sports_shop(boards, Field { name: "Size" }))
  (text, size) = each((saved, "40 in"), (saved.replace(`,"unused":{}`, ""), "40"))
  shop = changed(json.decode<Catalog>(text), :attach(footwear, number("Size", :inch)))
  expect boot_size(changed(shop, :move(shoes, boards))) == size
}

test "a field that gains a unit gives it to the numbers that it had" {
  shop = changed(sports_shop(shoes, number("Size", :plain)), :attach(shoes, number("Size", :inch)))
  expect boot_size(shop) == "40 in"
}

test "a value returns after every other kind of work" {
  sale = 4
  work: List<Change> = [
    :move(shoes, boards),
    :attach(boards, number("Size", :inch)),
    :attach(footwear, Field { name: "Brand" }),
    :enter(["boot"], "Brand", "Fenwick"),
    :edit_product("boot", "Snow boot", []),
    :paste(sheet.read("SKU,Size,Color\nboot,,Red"), root),
    :split(shoes, [
      splitting.Part { name: "Sale", narrowed: Field { name: "Color" }, skus: ["boot"] },
    ]),
    :rename_category(sale, "Outlet"),
    :merge(sale, shoes, true),
    :detach(boards, "size"),
    :move(shoes, footwear),
  ]
  expect boot_size(after_work(sports_shop(footwear, number("Size", :plain)), work, "boot", "size"))
    == "40"
}

test "a number that was given a unit still returns after the catalog is saved and read" {
  var shop = changed(sports_shop(footwear, number("Size", :plain)), :move(shoes, boards))
  shop = changed(shop, :attach(boards, number("Size", :inch)))
  shop = json.decode<Catalog>(json.encode(shop))
  expect boot_size(changed(shop, :move(shoes, footwear))) == "40"
}

test "the sample has its uses noted, as every changed catalog does" {
  expect changed(Catalog(), :replace(sample.shop())) == sample.shop()
}
