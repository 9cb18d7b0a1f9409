// Takes runs of changes, with numbers, limits and units, on both a catalog and the plain shop.
import json
import random
import ./badges
import ./builders
import ./catalog { Catalog }
import ./change { Change, Part, changed }
import ./exports
import ./field { Field }
import ./impact { Fate, Impact }
import ./merger
import ./plain_shop { Figure, Item, Label, Mark, Measure, Name, PlainShop, Refused, Shelf, Wish }
import ./product { Value }
import ./relocation { Relocation }
import ./sheet
import ./taxonomy { CategoryId, root }
import ./units { Unit }

type Action =
  | add
  | rename
  | move
  | merge
  | split
  | shelve
  | attach
  | detach
  | fill
  | clear
  | paste
  | remove

// Each action uses the parts that it needs.
data Step {
  action: Action,
  here: Shelf,
  there: Shelf,
  name: Name,
  item: Item,
  label: Label,
  mark: Mark,
  wish: Wish,
  is_ticked: Bool,
}

fn pick<T: Copy>(edit rng: random.Rng, options: [T]) -> T { options[rng.below(options.size)] }

fn draw_mark(edit rng: random.Rng) -> Mark {
  figure = pick(edit rng, Figure.all)
  measured = Mark.number(figure, pick(edit rng, Measure.all))
  pick(edit rng, [Mark.screw, :bayonet, :number(figure, :bare), measured, measured, measured])
}

fn draw_wish(edit rng: random.Rng) -> Wish {
  match rng.below(6) {
    0 => :anything
    1 => :one_of(draw_mark(edit rng), draw_mark(edit rng))
    else => {
      // The field's form refuses a least that's more than the most.
      limits = [pick(edit rng, Figure.all), pick(edit rng, Figure.all)].sorted_by(it => it.amount)
      :between(
        pick(edit rng, Measure.all),
        pick(edit rng, [some(limits[0]), none]),
        pick(edit rng, [some(limits[1]), none]),
      )
    }
  }
}

fn draw_step(edit rng: random.Rng, model: PlainShop) -> Step {
  Step {
    action: pick(edit rng, Action.all[..] + [Action.add, :attach, :attach, :move, :paste]),
    here: pick(edit rng, model.shelves()),
    there: pick(edit rng, model.shelves()),
    name: pick(edit rng, Name.all),
    item: pick(edit rng, Item.all),
    label: pick(edit rng, Label.all),
    mark: draw_mark(edit rng),
    wish: draw_wish(edit rng),
    is_ticked: pick(edit rng, [true, false]),
  }
}

fn Step.taken_on(self, before: PlainShop) -> PlainShop {
  var model = before
  match @action {
    :add => model.add(@here + [@name])
    :rename => {
      last = @here.last() else fail Refused {}
      if last != @name { model.move(@here, @here[..@here.size - 1] + [@name]) }
    }
    :move => model.move(@here, @there + [@here.last() else fail Refused {}])
    :merge => model.merge(@here, @there, @is_ticked)
    :split => {
      model.add(@here + [@name])
      model.attach(@here + [@name], @label, @wish, @is_ticked)
      if edit model.wares.get(@item) is some(ware) { ware.shelf = @here + [@name] }
    }
    :shelve => if edit model.wares.get(@item) is some(ware) { ware.shelf = @there }
    :attach => model.attach(@here, @label, @wish, @is_ticked)
    :detach => model.detach(@here, @label)
    :fill => model.fill(@item, @label, @mark)
    :clear => model.clear(@item, @label)
    :paste => model.paste(@item, if @is_ticked { some(@there) } else { none }, @label, @mark)
    :remove => _ = model.wares.swap_remove(@item)
  }

  model.remember()
  model
}

fn Step.change(self, shop: Catalog) -> Change {
  (here, there, sku) = (id_of(@here, shop), id_of(@there, shop), Text(@item.name))
  match @action {
    :add => :add_category(here, @name.name)
    :rename => :rename_category(here, @name.name)
    :move => :move(here, there)
    :merge => :merge(here, there, @is_ticked)
    :split => :split(here, [Part { name: @name.name, narrowed: @field(), skus: [sku] }])
    :shelve => :move_products([sku], there)
    :attach => :attach(here, @field())
    :detach => :detach(here, @label.name)
    :fill => :enter([sku], @label.name, @mark.text())
    :clear => :edit_product(sku, sku, [Value { label: @label.name, text: " " }])
    :paste => {
      path = if @is_ticked { "All products > {path_of(@there)}" } else { "" }
      :paste(sheet.read("SKU,Name,Category,{@label.name}\n{sku},{sku},{path},{@mark.text()}"), root)
    }
    :remove => :remove_products([sku])
  }
}

fn Step.field(self) -> Field {
  match @wish {
    :anything => Field { name: @label.name, is_required: @is_ticked }
    :one_of(one, other) =>
      builders.choice(@label.name, [one.text(), other.text()], is_required: @is_ticked)
    :between(measure, least, most) => builders.number(
      @label.name,
      Unit.from_name(measure.name) else Unit.plain,
      least: least.map(it => units.Amount(it.amount)),
      most: most.map(it => units.Amount(it.amount)),
      is_required: @is_ticked,
    )
  }
}

fn path_of(shelf: Shelf) -> Text { shelf.map(it => Text(it.name)).join(" > ") }

fn id_of(shelf: Shelf, shop: Catalog) -> CategoryId {
  if shelf.is_empty() { return root }
  shop.tree.categories.keys().first_where(id => shop.tree.path(id) == path_of(shelf))
    else panic("the catalog has each of the model's categories")
}

fn expect_same_shop(shop: Catalog, model: PlainShop) {
  expect shop.tree.branch(root).sorted()
    == model.shelves().map(shelf => id_of(shelf, shop)).sorted()
  expect shop.products.size == model.wares.size
  for item, ware in model.wares {
    listed = shop.products[item.name]
    fields = shop.tree.fields(listed.category)
    expect listed.category == id_of(ware.shelf, shop)
    expect listed.gaps(fields).sorted() == model.gaps(item).map(it => Text(it.name)).sorted()
    expect listed.values.size == ware.values.size
    for label, held in ware.values {
      value = listed.values[label.name]
      expect value.text == held.mark.given(held.unit).text()
      expect listed.set_aside(fields).has(label.name) == (model.in_use(item, label) is none)
      if model.in_use(item, label) is some(mark) {
        expect value.text_for(fields[label.name]) == mark.text()
      }
    }
  }
}

fn plain_fate(item: Item, label: Label, before: PlainShop, after: PlainShop) -> Fate? {
  match (before.in_use(item, label), after.in_use(item, label)) {
    (some(_), none) => :set_aside
    (none, some(_)) => :returned
    (none, none) if after.requires(item, label) and not before.requires(item, label) => :missing
    (none, none) => none
    _ if before.shown_unit(item, label) == after.shown_unit(item, label) => :carried
    else => :converted
  }
}

fn expect_true_preview(effect: Impact, before: PlainShop, after: PlainShop) {
  for item in before.wares.keys().filter(it => after.wares.has(it)) {
    (was_complete, is_complete) = (before.gaps(item).is_empty(), after.gaps(item).is_empty())
    expect effect.newly_incomplete.has(item.name) == (was_complete and not is_complete)
    expect effect.newly_complete.has(item.name) == (is_complete and not was_complete)
    if was_complete and not is_complete {
      expect effect.new_gaps[item.name].sorted()
        == after.gaps(item).map(it => Text(it.name)).sorted()
    }

    for label in Label.all {
      told = effect.outcomes.first_where(it => it.sku == item.name and it.label == label.name)?.fate
      due = plain_fate(item, label, before, after)
      expect told == due or (told is none and due == Fate.carried)
    }
  }
}

fn expect_true_offer(shop: Catalog, id: CategoryId, heir: CategoryId) {
  var offered = change.carried_out(shop, :merge(id, heir, false))
  for kept in merger.kept_fields(shop.tree, id, heir) {
    expect not offered.tree.categories[kept.category].fields.has(kept.own.name)
    offered.attach(kept.category, kept.own)
  }

  offered.note_uses()
  expect offered == changed(shop, :merge(id, heir, true))
}

test "the catalog agrees with the plain shop, and refuses just what that does" (seed: u32) {
  set_time_limit(120s)
  var rng = random.new(seed), shop = Catalog(), model = PlainShop()
  for _ in 0..120 {
    step = draw_step(edit rng, model)
    wanted = step.change(shop)
    if step.action is :move | :merge | :shelve {
      here = id_of(step.here, shop)
      for what in [Relocation.category(here), :merge(here), :products([step.item.name])] {
        expect badges.badge_matches_preview(what, shop, id_of(step.there, shop), step.is_ticked)
      }
    }

    next = step.taken_on(model) catch _ {
      expect change.objection(shop, wanted) is not none
      continue
    }

    :allowed(effect) = impact.forecast(shop, wanted) else panic("the plain shop accepts it")
    expect_true_preview(effect, model, next)
    if wanted is :merge(id, heir, _) { expect_true_offer(shop, id, heir) }
    shop = changed(shop, wanted)
    model = next
    expect_same_shop(shop, model)
  }

  expect json.try_decode<Catalog>(json.encode(shop)) == shop
  expect changed(shop, :paste(sheet.read(exports.catalog_csv(shop), shop.labels()), root)) == shop
}

test "a bare number agrees with the plain shop, whatever puts it in use or gives it a unit" (
  seed: u32,
) {
  set_time_limit(120s)
  var rng = random.new(seed), shop = Catalog(), model = PlainShop()
  for _ in 0..120 {
    // With one field and one number, runs often meet the same value again.
    step = Step { ..draw_step(edit rng, model), label: :size, mark: :number(:middle, :bare) }
    model = step.taken_on(model) catch _ { continue }
    shop = changed(shop, step.change(shop))
    expect_same_shop(shop, model)
  }
}
