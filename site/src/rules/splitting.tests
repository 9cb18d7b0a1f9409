import ./builders { number }
import ./change { changed }
import ./impact
import ./sample
import ./small_shop { stock }
import ./taxonomy { root }

fn summary(proposal: Proposal) -> Text {
  "{proposal.score}: {proposal.parts.map(part => "{part.name} {part.skus.size}").join(", ")}"
}

fn shop_of(own: Field, values: [Text]) -> Catalog {
  var shop = Catalog()
  shop.attach(root, own)
  for at, text in values { stock(edit shop, "{at}", root, [(own.name, text)]) }
  shop
}

test "seating divides best by its type" {
  shop = sample.shop()

  // Of 153 pairs, 10 + 10 + 6 + 6 stay together.
  expect summary(proposals(shop, shop.products["SE-101"].category)[0])
    == "79: Sofa 5, Dining chair 5, Armchair 4, Stool 4"
}

test "numbers are cut at a round amount, whatever units they came in" {
  shop = shop_of(number("Width", :centimeter), ["2 m", "41", "20 in", "1230 mm", ""])
  expect proposals(shop, root).map(summary) == ["40: Width up to 100 cm 2, Width from 100 cm 2"]
  expect proposals(shop, root)[0].staying == 1
}

test "counts are cut between whole numbers" {
  shop = shop_of(number("Seats", :plain), ["1", "1", "1", "2", "3"])
  expect proposals(shop, root).map(summary) == ["60: Seats up to 1 3, Seats from 2 2"]
}

test "a field that divides badly isn't proposed" {
  values = each("", "aaaaaa", "abcdef", "aaaaaaabb")
  expect proposals(shop_of(Field { name: "Color" }, values.bytes.map(it => "{Char(it)}")), root)
    .is_empty()
}

test "a proposed split never sets a value aside" (sizes: List<(Amount, Bool)>) {
  values = sizes.map(
    ((amount, is_metric)) => Quantity {
      amount,
      unit: if is_metric { :millimeter } else { :foot },
    }.text()
  )
  shop = shop_of(number("Width", :inch), values)
  for proposal in proposals(shop, root) {
    effect = impact.between(shop, changed(shop, :split(root, proposal.parts)))
    expect effect.outcomes.size == sizes.size and effect.outcomes.all(it => it.fate == :carried)
  }
}

test "every proposal in the sample is accepted, moves each product at most once and harms none" {
  shop = sample.shop()
  for id in shop.tree.branch(root) {
    for proposal in proposals(shop, id) {
      after = changed(shop, :split(id, proposal.parts))
      expect after.skus_in(id).size == proposal.staying
      for part in proposal.parts {
        expect after.tree.child_named(id, part.name).map(it => after.skus_in(it).sorted())
          == part.skus.sorted()
      }

      expect impact.between(shop, after).outcomes.all(it => it.fate == :carried)
    }
  }
}

test "a split goes by the bare number, if that's what its field uses" {
  size = Field { name: "Size" }
  measured = changed(shop_of(size, ["39", "40", "39", "40"]), :attach(root, number("Size", :inch)))
  expect proposals(changed(measured, :attach(root, size)), root).map(summary) == ["66: 39 2, 40 2"]
}
