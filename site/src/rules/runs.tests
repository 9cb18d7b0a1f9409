// Takes runs of changes, with numbers, limits and units, on both a catalog and the plain shop.
import json
import random
import ./badges
import ./builders
import ./catalog { Catalog }
import ./change { Change, changed }
import ./exports
import ./field { Field }
import ./impact { Fate, Impact }
import ./matching { Match }
import ./merger
import ./plain_shop { Figure, Item, Label, Mark, Measure, Name, PlainShop, Refused, Shelf, Wish }
import ./product { Product }
import ./relocation { Relocation }
import ./renaming { Renaming }
import ./rewording
import ./sheet
import ./splitting { Part }
import ./taxonomy { CategoryId, root }
import ./units { Unit }
import ./value { Value, is_same }

type Action =
  | add
  | rename
  | move
  | merge
  | split
  | shelve
  | attach
  | detach
  | fill
  | clear
  | paste
  | remove
  | relabel
  | match_mark
  | forget
  | allow

// The others have tests of their own.
const plain_actions = Action.all.filter(it => it is not :relabel | :match_mark | :forget | :allow)

// Each action uses the parts that it needs.
data Step {
  action: Action,
  here: Shelf,
  there: Shelf,
  name: Name,
  item: Item,
  label: Label,
  other_label: Label,
  mark: Mark,
  other_mark: Mark,
  wish: Wish,
  is_ticked: Bool,
}

fn pick<T: Copy>(edit rng: random.Rng, options: [T]) -> T { options[rng.below(options.size)] }

fn draw_mark(edit rng: random.Rng) -> Mark {
  figure = pick(edit rng, Figure.all)
  measured = Mark.number(figure, pick(edit rng, Measure.all))
  pick(edit rng, [Mark.screw, :bayonet, :number(figure, :bare), measured, measured, measured])
}

fn draw_wish(edit rng: random.Rng) -> Wish {
  match rng.below(6) {
    0 => :anything
    1 => :one_of(draw_mark(edit rng), draw_mark(edit rng))
    else => {
      // The field's form refuses a least that's more than the most.
      limits = [pick(edit rng, Figure.all), pick(edit rng, Figure.all)].sorted_by(it => it.amount)
      :between(
        pick(edit rng, Measure.all),
        pick(edit rng, [some(limits[0]), none]),
        pick(edit rng, [some(limits[1]), none]),
      )
    }
  }
}

fn draw_step(edit rng: random.Rng, model: PlainShop) -> Step {
  Step {
    action: pick(edit rng, plain_actions + [Action.add, :attach, :attach, :move, :paste]),
    here: pick(edit rng, model.shelves()),
    there: pick(edit rng, model.shelves()),
    name: pick(edit rng, Name.all),
    item: pick(edit rng, Item.all),
    label: pick(edit rng, [Label.size, :bulb]),
    other_label: pick(edit rng, Label.all),
    mark: draw_mark(edit rng),
    other_mark: draw_mark(edit rng),
    wish: draw_wish(edit rng),
    is_ticked: pick(edit rng, [true, false]),
  }
}

// With so few marks, two values are often equal, and matches often meet.
fn draw_rewording_step(edit rng: random.Rng, model: PlainShop) -> Step {
  marks = [
    Mark.screw,
    :bayonet,
    :number(:middle, :bare),
    :number(:middle, :inch),
    :number(:high, :centimeter),
  ]
  step = draw_step(edit rng, model)
  (mark, other_mark) = (pick(edit rng, marks), pick(edit rng, marks))
  Step {
    ..step,
    action: pick(edit rng, [
      step.action,
      step.action,
      :paste,
      :attach,
      :relabel,
      :match_mark,
      :forget,
    ]),
    label: pick(edit rng, Label.all),
    mark,
    other_mark,
    wish: pick(edit rng, [step.wish, :one_of(mark, other_mark)]),
  }
}

// With one field, and many moves, its lists are often nested and often clash.
fn draw_allowing_step(edit rng: random.Rng, model: PlainShop) -> Step {
  step = draw_rewording_step(edit rng, model)
  Step {
    ..step,
    action: pick(edit rng, [step.action, :add, :move, :attach, :attach, :paste, :allow, :allow]),
    label: :size,
    other_label: :size,
  }
}

// With one field and one number, runs often meet the same value again.
fn draw_bare_number_step(edit rng: random.Rng, model: PlainShop) -> Step {
  Step { ..draw_step(edit rng, model), label: :size, mark: :number(:middle, :bare) }
}

// Every value is entered as a number, and matched to a word.
fn draw_number_matching_step(edit rng: random.Rng, model: PlainShop) -> Step {
  step = draw_rewording_step(edit rng, model)
  mark = pick(edit rng, [Mark.number(:middle, :bare), :number(:middle, :inch)])
  Step { ..step, mark, other_mark: :screw }
}

fn Step.taken_on(self, before: PlainShop) -> PlainShop {
  var model = before
  match @action {
    :add => model.add(@here + [@name])
    :rename => {
      last = @here.last() else fail Refused {}
      if last != @name { model.move(@here, @here[..@here.size - 1] + [@name]) }
    }
    :move => model.move(@here, @there + [@here.last() else fail Refused {}])
    :merge => model.merge(@here, @there, @is_ticked)
    :split => {
      model.add(@here + [@name])
      model.attach(@here + [@name], @label, @wish, @is_ticked)
      if edit model.wares.get(@item) is some(ware) { ware.shelf = @here + [@name] }
    }
    :shelve => if edit model.wares.get(@item) is some(ware) { ware.shelf = @there }
    :attach => model.attach(@here, @label, @wish, @is_ticked)
    :detach => model.detach(@here, @label)
    :fill => model.fill(@item, @label, @mark)
    :clear => model.clear(@item, @label)
    :paste => model.paste(@item, if @is_ticked { some(@there) } else { none }, @label, @mark)
    :remove => _ = model.wares.swap_remove(@item)
    :relabel => model.relabel(@label, @other_label, @is_ticked)
    :match_mark => model.match_mark(@label, @mark, @other_mark)
    :forget => model.forget(@label, if @is_ticked { some(@mark) } else { none })
    :allow => model.allow(@item, @label)
  }

  model.remember()
  model
}

fn Step.change(self, shop: Catalog) -> Change {
  (here, there, sku) = (id_of(@here, shop), id_of(@there, shop), Text(@item.name))
  match @action {
    :add => :add_category(here, @name.name)
    :rename => :rename_category(here, @name.name)
    :move => :move(here, there)
    :merge => :merge(here, there, @is_ticked)
    :split => :split(here, [Part { name: @name.name, narrowed: @field(), skus: [sku] }])
    :shelve => :move_products([sku], there)
    :attach => :attach(here, @field())
    :detach => :detach(here, @label.name)
    :fill => :enter([sku], @label.name, @mark.text())
    :clear => :edit_product(sku, sku, [Value { label: @label.name, text: " " }])
    :paste => {
      path = if @is_ticked { "All products > {path_of(@there)}" } else { "" }
      text = "SKU,Name,Category,{@label.name}\n{sku},{sku},{path},{@mark.text()}"
      :paste(sheet.Sheet.read(text, shop.labels(), shop.vocabulary).rows, root)
    }
    :remove => :remove_products([sku])
    :relabel => :rename_field(Renaming {
      from: @label.name,
      to: @other_label.name,
      old_name_wins: @is_ticked,
    })
    :match_mark =>
      :match_value(Match { label: @label.name, from: @mark.text(), to: @other_mark.text() })
    :forget if @is_ticked => :forget_value(@label.name, @mark.text())
    :forget => :forget_name(@label.name)
    :allow => :allow_value(sku, @label.name)
  }
}

fn Step.field(self) -> Field {
  match @wish {
    :anything => Field { name: @label.name, is_required: @is_ticked }
    :one_of(one, other) =>
      builders.choice(@label.name, [one.text(), other.text()], is_required: @is_ticked)
    :between(measure, least, most) => builders.number(
      @label.name,
      Unit.from_name(measure.name) else Unit.plain,
      least: least.map(it => units.Amount(it.amount)),
      most: most.map(it => units.Amount(it.amount)),
      is_required: @is_ticked,
    )
  }
}

fn path_of(shelf: Shelf) -> Text { shelf.map(it => Text(it.name)).join(" > ") }

fn id_of(shelf: Shelf, shop: Catalog) -> CategoryId {
  if shelf.is_empty() { return root }
  shop.tree.categories.keys().first_where(id => shop.tree.path(id) == path_of(shelf))
    else panic("the catalog has each of the model's categories")
}

fn expect_same_shop(shop: Catalog, model: PlainShop) {
  expect shop.tree.branch(root).sorted()
    == model.shelves().map(shelf => id_of(shelf, shop)).sorted()
  expect shop.products.size == model.wares.size
  for item, ware in model.wares {
    listed = shop.products[item.name]
    fields = shop.tree.fields(listed.category)
    expect listed.category == id_of(ware.shelf, shop)
    expect listed.gaps(fields).sorted() == model.gaps(item).map(it => Text(it.name)).sorted()
    expect listed.values.size == ware.values.size
    for label, held in ware.values {
      value = listed.values[label.name]
      expect value.text == held.mark.text()
      expect listed.set_aside(fields).has(label.name) == (model.in_use(item, label) is none)
      if model.in_use(item, label) is some(mark) {
        expect value.text_for(fields[label.name]) == mark.text()
      }
    }
  }
}

data Shops { shop: Catalog, model: PlainShop }

// Takes drawn steps on both shops, which have to refuse the same ones. `check` gets each step, with
// the shops before it and, unless it was refused, after it. Returns the catalog that it ends on.
fn run(
  seed: u32,
  length: Int,
  draw: fn(edit random.Rng, PlainShop) -> Step,
  check: fn(Step, Shops, Shops?),
) -> Catalog {
  var rng = random.new(seed), now = Shops { shop: Catalog(), model: PlainShop() }
  for _ in 0..length {
    step = draw(edit rng, now.model)
    wanted = step.change(now.shop)
    model = step.taken_on(now.model) catch _ {
      expect change.objection(now.shop, wanted) is not none
      check(step, now, none)
      continue
    }

    after = some(Shops { shop: changed(now.shop, wanted), model })
    check(step, now, after)
    now = after else continue
  }

  expect json.try_decode<Catalog>(json.encode(now.shop)) == now.shop
  now.shop
}

fn plain_fate(item: Item, label: Label, before: PlainShop, after: PlainShop) -> Fate? {
  match (before.in_use(item, label), after.in_use(item, label)) {
    (some(_), none) => :set_aside
    (none, some(_)) => :returned
    (none, none) if after.requires(item, label) and not before.requires(item, label) => :missing
    (none, none) => none
    _ if before.shown_unit(item, label) == after.shown_unit(item, label) => :carried
    else => :converted
  }
}

fn expect_true_preview(effect: Impact, before: PlainShop, after: PlainShop) {
  for item in before.wares.keys().filter(it => after.wares.has(it)) {
    (was_complete, is_complete) = (before.gaps(item).is_empty(), after.gaps(item).is_empty())
    expect effect.newly_incomplete.has(item.name) == (was_complete and not is_complete)
    expect effect.newly_complete.has(item.name) == (is_complete and not was_complete)
    if was_complete and not is_complete {
      expect effect.new_gaps[item.name].sorted()
        == after.gaps(item).map(it => Text(it.name)).sorted()
    }

    for label in Label.all {
      told = effect.outcomes.first_where(it => it.sku == item.name and it.label == label.name)?.fate
      due = plain_fate(item, label, before, after)
      expect told == due or (told is none and due == Fate.carried)
    }
  }
}

fn expect_true_offer(shop: Catalog, id: CategoryId, heir: CategoryId) {
  var offered = change.carried_out(shop, :merge(id, heir, false))
  for kept in merger.kept_fields(shop.tree, id, heir) {
    expect not offered.tree.categories[kept.category].fields.has(kept.own.name)
    offered.attach(kept.category, kept.own)
  }

  offered.note_uses()
  expect offered == changed(shop, :merge(id, heir, true))
}

test "the catalog agrees with the plain shop, and refuses just what that does" (seed: u32) {
  set_time_limit(120s)
  final = run(seed, 120, draw_step, (step, before, outcome) => {
    shop = before.shop
    if step.action is :move | :merge | :shelve {
      here = id_of(step.here, shop)
      for what in [Relocation.category(here), :merge(here), :products([step.item.name])] {
        expect badges.badge_matches_preview(what, shop, id_of(step.there, shop), step.is_ticked)
      }
    }

    after = outcome else return
    expect_same_shop(after.shop, after.model)
    wanted = step.change(shop)
    :allowed(effect) = impact.forecast(shop, wanted) else panic("the plain shop accepts it")
    expect_true_preview(effect, before.model, after.model)
    if wanted is :merge(id, heir, _) { expect_true_offer(shop, id, heir) }
  })

  rows = sheet.read(exports.catalog_csv(final), final.labels())
  expect changed(final, :paste(rows, root)) == final
}

test "a bare number agrees with the plain shop, whatever puts it in use or gives it a unit" (
  seed: u32,
) {
  set_time_limit(120s)
  _ = run(seed, 120, draw_bare_number_step, (_, _, outcome) => {
    if outcome is some(after) { expect_same_shop(after.shop, after.model) }
  })
}

// Each value is still with its product, as itself, an equal or its match, in its field's unit.
fn expect_nothing_lost(before: Catalog, after: Catalog, key: Text) {
  for sku, was in before.products {
    applied = after.tree.fields(was.category).get(key) else Field { name: key }
    for _, earlier in was.values {
      matched = after.vocabulary.current_value(key, earlier.text)
      forms = [earlier.text, matched, units.with_unit(matched, applied.unit())]
      expect after.products[sku].values.any((_, now) => forms.any(it => is_same(it, now.text)))
    }
  }
}

// A value that would stay in use through a rewording returns, if it was away for it. Being away
// may only change which of two values a join outvotes.
fn expect_return(shop: Catalog, step: Step, key: Text) {
  (wanted, id) = (step.change(shop), id_of(step.here, shop))
  home = shop.tree.parent(id) else return
  away = changed(shop, :move(id, id_of(step.there, shop))) catch _ { return }

  // The move may put a value under a number's rule, where a join may not match it.
  reworded = changed(away, wanted) catch :would_replace_number(:remembered(_)) { return }
  (stayed, returned) = (changed(shop, wanted), changed(reworded, :move(id, home)))
  for sku, was in shop.products {
    (old_fields, fields) = (shop.tree.fields(was.category), stayed.tree.fields(was.category))
    has_loser = [stayed, returned].any(it => it.products[sku].values.has(step.label.name))
    if not was.uses(step.label.name, old_fields) or (key != step.label.name and has_loser) {
      continue
    }

    // A join applies remembered matches, and a number's rule may then refuse the value.
    value = was.values[step.label.name]
    is_respelled = value.respelled(stayed.vocabulary.old_values_of(key)) != value
    if step.action == :relabel and is_respelled and not fields[key].can_match() { continue }
    if stayed.products[sku].uses(key, fields) { expect returned.products[sku].uses(key, fields) }
    if wanted is :rename_field(it) and not it.is_join_in(shop) {
      expect returned.products[sku].shown(key, fields) == was.shown(step.label.name, old_fields)
    }
  }
}

test "renames, joins and matches agree with the plain shop, and lose nothing" (seed: u32) {
  set_time_limit(120s)
  _ = run(seed, 150, draw_rewording_step, (step, before, outcome) => {
    after = outcome else return
    expect_same_shop(after.shop, after.model)
    if step.action is not :relabel | :match_mark { return }

    shop = before.shop
    :allowed(plan) =
      rewording.forecast(shop, step.change(shop)) else panic("the plain shop accepts it")
    expect_true_preview(plan.effect, before.model, after.model)
    key = if step.action == :relabel { step.other_label.name } else { step.label.name }
    losers = after.model.wares.keys()
      .filter(it => key != step.label.name and after.model.wares[it].values.has(step.label))
    expect plan.clashes.map(it => it.sku).sorted() == losers.map(it => Text(it.name)).sorted()
    expect_nothing_lost(shop, after.shop, key)
    expect_return(shop, step, key)
  })
}

// The keys of a product's values that are numbers.
fn numbers_of(listed: Product) -> List<Text> {
  listed.values.filter((_, it) => units.Quantity.read(it.text) is not none).keys()
}

test "whatever is accepted, a remembered match never replaces a number where the field is one" (
  seed: u32,
) {
  set_time_limit(120s)
  _ = run(seed, 150, draw_number_matching_step, (step, before, outcome) => {
    shop = before.shop
    after = (outcome else return).shop
    for _, fields in after.schema() {
      for key, applied in fields {
        if applied.allowed is :numbers(_) {
          expect after.vocabulary.current_value(key, step.mark.text()) == step.mark.text()
        }
      }
    }

    if step.action is :relabel | :match_mark {
      for sku, was in shop.products {
        (fields, now) = (shop.tree.fields(was.category), numbers_of(after.products[sku]))
        for key in numbers_of(was).filter(it => fields.get(it)?.can_match() == false) {
          // A join may leave it under either name.
          names: List<Text> = [step.label.name, step.other_label.name]
          expect now.has(key) or (names.has(key) and names.any(it => now.has(it)))
        }
      }
    }
  })
}

// Whether some category's list shares no value with its parent's.
fn has_clash(shop: Catalog, key: Text) -> Bool {
  shop.tree.categories.any(
    (id, it) => it.fields.get(key) is some(own)
      and shop.tree.inherited_field(id, key) is some(inherited)
      and not own.choices().is_empty()
      and not own.choices().any(choice => inherited.allowed.admits(choice))
  )
}

test "allowing agrees with the plain shop, and only a clash lets it set a value aside" (seed: u32) {
  set_time_limit(120s)
  _ = run(seed, 120, draw_allowing_step, (step, before, outcome) => {
    after = outcome else return
    expect_same_shop(after.shop, after.model)

    shop = before.shop
    wanted = step.change(shop)
    :allow_value(sku, key) = wanted else return
    :allowed(effect) = impact.forecast(shop, wanted) else panic("the plain shop accepts it")
    expect_true_preview(effect, before.model, after.model)
    expect effect.outcomes.any(it => it.sku == sku and it.fate == :returned)
    expect has_clash(shop, key) or effect.outcomes.all(it => it.fate != :set_aside)
  })
}
