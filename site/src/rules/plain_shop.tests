// A slow, plain model of the README's rules, which shares no code with the real ones. A category is
// just its path, and a rule is the list of the few possible values that it allows.

pub type Name = lamps | garden | shed
pub type Label = size | bulb
pub type Item = arc | bud | cone | dusk
pub type Shelf = List<Name>

pub type Kind = text | list | count | length | weight

pub table Measure | suffix: Str | kind: Kind | size: Int {
  bare            | ""          | :count     | 1
  centimeter      | " cm"       | :length    | 100
  inch            | " in"       | :length    | 254
  kilogram        | " kg"       | :weight    | 1
}

// 50 in is exactly 127 cm, so values land on limits in other units.
pub table Figure | amount: Int {
  low            | 1
  middle         | 50
  high           | 127
}

pub type Mark = screw | bayonet | number(Figure, Measure)

pub fn Mark.text(self) -> Text {
  if self is :number(figure, measure) { "{figure.amount}{measure.suffix}" } else { @name }
}

fn Mark.size_as(self, kind: Kind) -> Int? {
  :number(figure, measure) = self else return none
  if measure.kind == kind { figure.amount * measure.size } else { none }
}

pub fn Mark.given(self, unit: Measure) -> Mark {
  if self is :number(figure, :bare) { :number(figure, unit) } else { self }
}

// A rule as the keeper states it.
pub type Wish = anything | one_of(Mark, Mark) | between(Measure, least: Figure?, most: Figure?)

data Rule { kind: Kind, unit: Measure = :bare, allowed: List<Mark>, is_required: Bool }

fn Wish.rule(self, is_required: Bool) -> Rule {
  marks = [Mark.screw, :bayonet]
    + Figure.all.flat_map(figure => Measure.all.map(measure => Mark.number(figure, measure)))
  match self {
    :anything => Rule { kind: :text, allowed: marks, is_required }
    :one_of(one, other) => Rule { kind: :list, allowed: [one, other], is_required }
    :between(unit, least, most) => {
      allowed = marks.filter(
        mark => mark.size_as(unit.kind) is some(size)
          and not (least is some(floor) and size < floor.amount * unit.size)
          and not (most is some(cap) and size > cap.amount * unit.size)
      )
      Rule { kind: unit.kind, unit, allowed, is_required }
    }
  }
}

// The choices or limits that it names, each of which the parent has to allow.
fn Wish.named(self) -> List<Mark> {
  match self {
    :anything => []
    :one_of(one, other) => [one, other]
    :between(unit, least, most) =>
      [least, most].filter_map(limit => limit.map(it => Mark.number(it, unit)))
  }
}

fn Rule.narrowed_by(self, own: Rule) -> Rule {
  is_required = @is_required or own.is_required
  allowed = @allowed.filter(mark => own.allowed.has(mark))
  if (@kind == :text or @kind == own.kind) and not allowed.is_empty() {
    Rule { ..own, allowed, is_required }
  } else {
    Rule { ..self, is_required }
  }
}

// `unit` is one that a bare number was given later.
pub data Held { mark: Mark, unit: Measure = :bare, was_used_bare: Bool = false }
pub data Ware { shelf: Shelf, values: Map<Label, Held> = Map() }

pub type PlainShop { rules: Map<Shelf, Map<Label, Rule>>, pub wares: Map<Item, Ware> = Map() }

pub data Refused {}

pub fn PlainShop.new() -> PlainShop {
  var shop = PlainShop { rules: Map() }
  shop.rules[Shelf()] = Map()
  shop
}

pub fn PlainShop.shelves(self) -> List<Shelf> { @rules.keys().sorted_by(shelf => shelf.size) }

fn PlainShop.applied(self, shelf: Shelf, label: Label) -> Rule? {
  var applied: Rule? = none
  for depth in 0..=shelf.size {
    own = @rules[shelf[..depth].list()].get(label) else continue
    applied = applied?.narrowed_by(own) else own
  }

  applied
}

pub fn PlainShop.in_use(self, item: Item, label: Label) -> Mark? {
  ware = try @wares.get(item)
  (held, rule) = (try ware.values.get(label), try @applied(ware.shelf, label))
  if held.was_used_bare and rule.allowed.has(held.mark) { return held.mark }
  full = held.mark.given(held.unit)
  if rule.allowed.has(full) { full } else { none }
}

// Follows each step.
pub fn PlainShop.remember(edit self) {
  for item in @wares.keys() {
    for label in Label.all {
      if @in_use(item, label) is some(:number(_, :bare)) {
        @wares[item].values[label].was_used_bare = true
      }
    }
  }
}

// The unit that a number in use is shown in.
pub fn PlainShop.shown_unit(self, item: Item, label: Label) -> Measure? {
  :number(_, measure) = try @in_use(item, label) else return none
  rule = try @applied(@wares[item].shelf, label)
  if rule.kind is :text | :list { measure } else { rule.unit }
}

pub fn PlainShop.requires(self, item: Item, label: Label) -> Bool {
  @applied(@wares[item].shelf, label)?.is_required else false
}

pub fn PlainShop.gaps(self, item: Item) -> List<Label> {
  Label.all.filter(label => @requires(item, label) and @in_use(item, label) is none)
}

pub fn PlainShop.add(edit self, shelf: Shelf) {
  if @rules.has(shelf) { fail Refused {} }
  @rules[shelf] = Map()
}

// Gives a branch a new path, which is what a move or a renaming does.
pub fn PlainShop.move(edit self, from: Shelf, to: Shelf) {
  if is_within(to, from) or @rules.has(to) { fail Refused {} }
  @rules = Map.of(@shelves(), shelf => (rebased(shelf, from, to), @rules[shelf]))
  for _, edit ware in @wares { ware.shelf = rebased(ware.shelf, from, to) }
}

pub fn PlainShop.merge(edit self, from: Shelf, to: Shelf, keeps_fields: Bool) {
  if is_within(to, from) { fail Refused {} }
  before = copy self
  @rules.retain((shelf, _) => not is_within(shelf, from))
  for shelf in before.shelves().filter(it => is_within(it, from)) {
    heir = rebased(shelf, from, to)
    if not @rules.has(heir) {
      @rules[heir] = before.rules[shelf]
    } else if keeps_fields {
      for label in Label.all.filter(it => @applied(heir, it) is none) {
        lost: Rule? = if shelf == from {
          before.applied(shelf, label)
        } else {
          before.rules[shelf].get(label)
        }

        if lost is some(rule) { @rules[heir][label] = Rule { ..rule, is_required: false } }
      }
    }
  }

  for _, edit ware in @wares { ware.shelf = rebased(ware.shelf, from, to) }
}

pub fn PlainShop.attach(edit self, shelf: Shelf, label: Label, wish: Wish, is_required: Bool) {
  rule = wish.rule(is_required)
  if not shelf.is_empty() and @applied(shelf[..shelf.size - 1].list(), label) is some(outer) {
    if outer.kind != :text and outer.kind != rule.kind { fail Refused {} }
    if outer.is_required and not is_required { fail Refused {} }
    if not wish.named().all(mark => outer.allowed.has(mark)) { fail Refused {} }
  }

  is_new_unit = rule.unit != :bare and @rules[shelf].get(label)?.unit != rule.unit
  @rules[shelf][label] = rule
  for item in @wares.keys() {
    if is_new_unit and is_within(@wares[item].shelf, shelf) { @give_unit(item, label, rule.unit) }
  }
}

fn PlainShop.give_unit(edit self, item: Item, label: Label, unit: Measure) {
  if edit @wares[item].values.get(label) is some(held) and held.unit == :bare { held.unit = unit }
}

pub fn PlainShop.detach(edit self, shelf: Shelf, label: Label) { @rules[shelf].swap_remove(label) }

pub fn PlainShop.clear(edit self, item: Item, label: Label) {
  if not @wares.has(item) { fail Refused {} }
  if @in_use(item, label) is not none { @wares[item].values.swap_remove(label) }
}

pub fn PlainShop.fill(edit self, item: Item, label: Label, mark: Mark) {
  if not @wares.has(item) { fail Refused {} }
  @write(item, label, mark)
  if @applied(@wares[item].shelf, label) is not none and @in_use(item, label) is none {
    fail Refused {}
  }
}

pub fn PlainShop.paste(edit self, item: Item, shelf: Shelf?, label: Label, mark: Mark) {
  edit ware = @wares.get_or_insert(item, Ware { shelf: [] })
  if shelf is some(named) { ware.shelf = named }
  if mark is :number(figure, :bare)
      and ware.values.get(label) is some(held)
      and held.mark.given(held.unit) is :number(known, unit)
      and known == figure
      and unit != :bare {
    return
  }

  @write(item, label, mark)
}

fn PlainShop.write(edit self, item: Item, label: Label, mark: Mark) {
  unit = @applied(@wares[item].shelf, label)?.unit else Measure.bare
  full = mark.given(unit)

  // Entering what's shown changes nothing.
  if @in_use(item, label) is some(used) {
    if used == full { return }
    if full is :number(_, measure)
        and measure == unit
        and used.size_as(unit.kind) == full.size_as(unit.kind) {
      return
    }
  }

  if @wares[item].values.get(label) is some(held) and held.mark == mark and held.unit == :bare {
    @give_unit(item, label, unit)
  } else {
    @wares[item].values[label] = Held { mark: full }
  }
}

fn is_within(shelf: Shelf, top: Shelf) -> Bool {
  shelf.size >= top.size and shelf[..top.size] == top
}

fn rebased(shelf: Shelf, from: Shelf, to: Shelf) -> Shelf {
  if is_within(shelf, from) { to + shelf[from.size..] } else { shelf }
}
