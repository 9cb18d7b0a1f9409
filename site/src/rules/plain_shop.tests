// A slow, plain model of the README's rules, which shares no code with the real ones. A category is
// just its path, and a rule is the list of the few possible values that it allows.

pub type Name = lamps | garden | shed
pub type Label = size | bulb | fit
pub type Item = arc | bud | cone | dusk
pub type Shelf = List<Name>

pub type Kind = text | list | count | length | weight

pub table Measure | suffix: Str | kind: Kind | size: Int {
  bare            | ""          | :count     | 1
  centimeter      | " cm"       | :length    | 100
  inch            | " in"       | :length    | 254
  kilogram        | " kg"       | :weight    | 1
}

// 50 in is exactly 127 cm, so values land on limits in other units.
pub table Figure | amount: Int {
  low            | 1
  middle         | 50
  high           | 127
}

pub type Mark = screw | bayonet | number(Figure, Measure)

pub fn Mark.text(self) -> Text {
  if self is :number(figure, measure) { "{figure.amount}{measure.suffix}" } else { @name }
}

fn Mark.size_as(self, kind: Kind) -> Int? {
  :number(figure, measure) = self else return none
  if measure.kind == kind { figure.amount * measure.size } else { none }
}

pub fn Mark.equals(self, other: Mark) -> Bool {
  self == other
    or Kind.all.any(kind => @size_as(kind) is some(size) and other.size_as(kind) == size)
}

pub fn Mark.given(self, unit: Measure) -> Mark {
  if self is :number(figure, :bare) { :number(figure, unit) } else { self }
}

// A rule as the keeper states it.
pub type Wish = anything | one_of(Mark, Mark) | between(Measure, least: Figure?, most: Figure?)

data Rule { kind: Kind, unit: Measure = :bare, allowed: List<Mark>, is_required: Bool }

fn Wish.rule(self, is_required: Bool) -> Rule {
  marks = [Mark.screw, :bayonet]
    + Figure.all.flat_map(figure => Measure.all.map(measure => Mark.number(figure, measure)))
  match self {
    :anything => Rule { kind: :text, allowed: marks, is_required }
    :one_of(one, other) => Rule { kind: :list, allowed: [one, other], is_required }
    :between(unit, least, most) => {
      allowed = marks.filter(
        mark => mark.size_as(unit.kind) is some(size)
          and not (least is some(floor) and size < floor.amount * unit.size)
          and not (most is some(cap) and size > cap.amount * unit.size)
      )
      Rule { kind: unit.kind, unit, allowed, is_required }
    }
  }
}

// The choices or limits that it names, each of which the parent has to allow.
fn Wish.named(self) -> List<Mark> {
  match self {
    :anything => []
    :one_of(one, other) => [one, other]
    :between(unit, least, most) =>
      [least, most].filter_map(limit => limit.map(it => Mark.number(it, unit)))
  }
}

fn Rule.narrowed_by(self, own: Rule) -> Rule {
  is_required = @is_required or own.is_required
  allowed = @allowed.filter(mark => own.allowed.has(mark))
  if (@kind == :text or @kind == own.kind) and not allowed.is_empty() {
    Rule { ..own, allowed, is_required }
  } else {
    Rule { ..self, is_required }
  }
}

// `earlier` is how a number stood, if it was in use before it got its unit. It's fresh if it was
// entered bare, and has never been in use.
pub data Held { mark: Mark, earlier: Mark? = none, is_fresh: Bool = false }

fn Held.under(self, rule: Rule) -> Mark? {
  [@earlier, @mark].filter_map(it => it).first_where(it => rule.allowed.has(it))
}

fn Held.given(self, unit: Measure) -> Held {
  if @earlier is not none or @mark.given(unit) == @mark { return self }
  Held { mark: @mark.given(unit), earlier: if @is_fresh { none } else { @mark } }
}

pub data Ware { shelf: Shelf, values: Map<Label, Held> = Map() }

pub type PlainShop {
  rules: Map<Shelf, Map<Label, Rule>>,
  pub wares: Map<Item, Ware> = Map(),
  old_names: Map<Label, Label> = Map(),
  old_marks: Map<Label, Map<Mark, Mark>> = Map.of(Label.all, label => (label, Map<Mark, Mark>())),
}

pub data Refused {}

pub fn PlainShop.new() -> PlainShop {
  var shop = PlainShop { rules: Map() }
  shop.rules[Shelf()] = Map()
  shop
}

pub fn PlainShop.shelves(self) -> List<Shelf> { @rules.keys().sorted_by(shelf => shelf.size) }

fn PlainShop.applied(self, shelf: Shelf, label: Label) -> Rule? {
  var applied: Rule? = none
  for depth in 0..=shelf.size {
    own = @rules[shelf[..depth].list()].get(label) else continue
    applied = applied?.narrowed_by(own) else own
  }

  applied
}

pub fn PlainShop.in_use(self, item: Item, label: Label) -> Mark? {
  ware = try @wares.get(item)
  (try ware.values.get(label)).under(try @applied(ware.shelf, label))
}

// Follows each step.
pub fn PlainShop.remember(edit self) {
  for item in @wares.keys() {
    for label in Label.all {
      if @in_use(item, label) is not none { @wares[item].values[label].is_fresh = false }
    }
  }
}

// The unit that a number in use is shown in.
pub fn PlainShop.shown_unit(self, item: Item, label: Label) -> Measure? {
  :number(_, measure) = try @in_use(item, label) else return none
  rule = try @applied(@wares[item].shelf, label)
  if rule.kind is :text | :list { measure } else { rule.unit }
}

pub fn PlainShop.requires(self, item: Item, label: Label) -> Bool {
  @applied(@wares[item].shelf, label)?.is_required else false
}

pub fn PlainShop.gaps(self, item: Item) -> List<Label> {
  Label.all.filter(label => @requires(item, label) and @in_use(item, label) is none)
}

pub fn PlainShop.add(edit self, shelf: Shelf) {
  if @rules.has(shelf) { fail Refused {} }
  @rules[shelf] = Map()
}

// Gives a branch a new path, which is what a move or a renaming does.
pub fn PlainShop.move(edit self, from: Shelf, to: Shelf) {
  if is_within(to, from) or @rules.has(to) { fail Refused {} }
  @rules = Map.of(@shelves(), shelf => (rebased(shelf, from, to), @rules[shelf]))
  for _, edit ware in @wares { ware.shelf = rebased(ware.shelf, from, to) }
}

pub fn PlainShop.merge(edit self, from: Shelf, to: Shelf, keeps_fields: Bool) {
  if is_within(to, from) { fail Refused {} }
  before = copy self
  @rules.retain((shelf, _) => not is_within(shelf, from))
  for shelf in before.shelves().filter(it => is_within(it, from)) {
    heir = rebased(shelf, from, to)
    if not @rules.has(heir) {
      @rules[heir] = before.rules[shelf]
    } else if keeps_fields {
      for label in Label.all.filter(it => @applied(heir, it) is none) {
        lost: Rule? = if shelf == from {
          before.applied(shelf, label)
        } else {
          before.rules[shelf].get(label)
        }

        if lost is some(rule) { @rules[heir][label] = Rule { ..rule, is_required: false } }
      }
    }
  }

  for _, edit ware in @wares { ware.shelf = rebased(ware.shelf, from, to) }
}

pub fn PlainShop.attach(edit self, shelf: Shelf, label: Label, wish: Wish, is_required: Bool) {
  rule = wish.rule(is_required)
  if @old_names.has(label) { fail Refused {} }
  if rule.kind == :list and rule.allowed.any(it => @old_marks[label].has(it)) { fail Refused {} }
  if not shelf.is_empty() and @applied(shelf[..shelf.size - 1].list(), label) is some(outer) {
    if outer.kind != :text and outer.kind != rule.kind { fail Refused {} }
    if outer.is_required and not is_required { fail Refused {} }
    if not wish.named().all(mark => outer.allowed.has(mark)) { fail Refused {} }
  }

  is_new_unit = rule.unit != :bare and @rules[shelf].get(label)?.unit != rule.unit
  @rules[shelf][label] = rule
  if @matches_a_number(label) and @is_a_number(label) { fail Refused {} }
  for item in @wares.keys() {
    if is_new_unit and is_within(@wares[item].shelf, shelf) { @give_unit(item, label, rule.unit) }
  }
}

fn PlainShop.give_unit(edit self, item: Item, label: Label, unit: Measure) {
  if edit @wares[item].values.get(label) is some(held) { held = held.given(unit) }
}

pub fn PlainShop.detach(edit self, shelf: Shelf, label: Label) { @rules[shelf].swap_remove(label) }

pub fn PlainShop.clear(edit self, item: Item, label: Label) {
  if not @wares.has(item) { fail Refused {} }
  if @in_use(item, label) is not none { @wares[item].values.swap_remove(label) }
}

pub fn PlainShop.fill(edit self, item: Item, label: Label, mark: Mark) {
  if not @wares.has(item) { fail Refused {} }
  @write(item, label, followed(@old_marks[label], mark))
  if @applied(@wares[item].shelf, label) is not none and @in_use(item, label) is none {
    fail Refused {}
  }
}

pub fn PlainShop.paste(edit self, item: Item, shelf: Shelf?, heading: Label, cell: Mark) {
  label = followed(@old_names, heading)
  mark = followed(@old_marks[label], cell)
  _ = @wares.get_or_insert(item, Ware { shelf: [] })
  if shelf is some(named) { @wares[item].shelf = named }
  ware = @wares[item]
  if @applied(ware.shelf, label)?.kind is not some(:text | :list)
      and mark is :number(figure, :bare)
      and ware.values.get(label) is some(held)
      and held.mark is :number(known, unit)
      and known == figure
      and unit != :bare {
    return
  }

  @write(item, label, mark)
}

fn PlainShop.write(edit self, item: Item, label: Label, mark: Mark) {
  unit = @applied(@wares[item].shelf, label)?.unit else Measure.bare
  full = mark.given(unit)

  // Entering what's shown changes nothing.
  if @in_use(item, label) is some(used) {
    if used == full and unit == :bare { return }
    if full is :number(_, measure)
        and measure == unit
        and used.size_as(unit.kind) == full.size_as(unit.kind) {
      return
    }
  }

  if @wares[item].values.get(label) is some(held) and held.mark == mark and held.earlier is none {
    @give_unit(item, label, unit)
  } else {
    @wares[item].values[label] = Held { mark: full, is_fresh: full is :number(_, :bare) }
  }
}

// An old word leads to the one that replaced it, which may have been replaced in its turn.
fn followed<T: Key + Copy>(links: Map<T, T>, word: T) -> T {
  followed(links, links.get(word) else return word)
}

fn forget<T: Key + Copy>(edit links: Map<T, T>, word: T) {
  links = Map.of(links.keys().filter(it => it != word), it => (it, followed(links, it)))
}

fn link<T: Key + Copy + Owned>(edit links: Map<T, T>, from: T, to: T) {
  if from == to { return }
  if links.has(to) and followed(links, to) != from { fail Refused {} }
  links.retain((word, _) => word != to)
  if not links.has(from) { links[from] = to }
}

pub fn PlainShop.forget(edit self, label: Label, mark: Mark?) {
  if mark is some(it) { forget(edit @old_marks[label], it) } else { forget(edit @old_names, label) }
}

fn PlainShop.rules_for(self, label: Label) -> List<Rule> {
  @rules.filter_map((_, own) => own.get(label))
}

fn PlainShop.is_a_number(self, label: Label) -> Bool {
  @rules_for(label).any(rule => rule.kind is not :text | :list)
}

fn PlainShop.matches_a_number(self, label: Label) -> Bool {
  @old_marks[label].keys().any(mark => mark is :number(_, _))
}

// The product's value, if both it and its field are numbers.
fn PlainShop.number_of(self, item: Item, label: Label) -> Mark? {
  (rule, held) = (try @applied(@wares[item].shelf, label), try @wares[item].values.get(label))
  mark = held.under(rule) else held.mark
  if rule.kind is not :text | :list and mark is :number(_, _) { mark } else { none }
}

pub fn PlainShop.match_mark(edit self, label: Label, from: Mark, to: Mark) {
  if not @rules_for(label).any(rule => rule.kind is :text | :list) { fail Refused {} }
  if from is :number(_, _) and @is_a_number(label) { fail Refused {} }
  if @old_marks[label].has(from) { fail Refused {} }
  link(edit @old_marks[label], from, to)
  @respell(label, Map.of([from].filter(it => it != to), it => (it, to)))
}

// Every list that limits the product gets its value. One that shares nothing with those above it
// limits nothing.
pub fn PlainShop.allow(edit self, item: Item, label: Label) {
  ware = copy (@wares.get(item) else fail Refused {})
  mark = (ware.values.get(label) else fail Refused {}).mark
  if @applied(ware.shelf, label)?.kind != Kind.list { fail Refused {} }
  if @in_use(item, label) is not none or @old_marks[label].has(mark) { fail Refused {} }
  before = copy self
  for shelf, edit own in @rules {
    if is_within(ware.shelf, shelf)
        and edit own.get(label) is some(rule)
        and rule.kind == :list
        and before.applied(shelf, label) is some(applied)
        and applied.allowed.all(it => rule.allowed.has(it)) {
      rule.allowed.push(mark)
    }
  }
}

fn PlainShop.respell(edit self, label: Label, links: Map<Mark, Mark>) {
  for _, edit own in @rules {
    if edit own.get(label) is some(rule) and rule.kind == :list {
      rule.allowed = rule.allowed.map(it => followed(links, it))
    }
  }

  for _, edit ware in @wares {
    if edit ware.values.get(label) is some(held) {
      held.mark = followed(links, held.mark)
      held.earlier = held.earlier.map(it => followed(links, it))
    }
  }
}

fn PlainShop.has(self, label: Label) -> Bool {
  not @rules_for(label).is_empty() or @wares.any((_, ware) => ware.values.has(label))
}

pub fn PlainShop.relabel(edit self, from: Label, to: Label, old_name_wins: Bool) {
  if not @has(from) { fail Refused {} }
  if from == to { return }
  before = copy self
  is_join = @has(to)
    or not @old_marks[to].is_empty()
    or @old_names.keys().any(it => followed(@old_names, it) == to)
  link(edit @old_names, from, to)
  for mark in before.old_marks[from].keys() {
    meaning = followed(before.old_marks[from], mark)
    if not @old_marks[to].has(mark) and followed(@old_marks[to], meaning) != mark {
      @old_marks[to][mark] = meaning
    }
  }

  @old_marks[from] = Map()
  if is_join {
    for label in [from, to] { @respell(label, copy @old_marks[to]) }
  }

  for _, edit own in @rules {
    arriving = own.swap_remove(from) else continue
    edit rule = own.get_or_insert(to, arriving)
    if rule.kind == :list and arriving.kind == :list { rule.allowed.extend(arriving.allowed) }
    rule.is_required = rule.is_required or arriving.is_required
  }

  if @matches_a_number(to) and @is_a_number(to) { fail Refused {} }
  for item in @wares.keys() {
    numbers = [from, to].filter_map(label => before.number_of(item, label))
    if numbers.any(mark => @old_marks[to].has(mark)) { fail Refused {} }
    @join_values(item, from, to, old_name_wins, before)
  }
}

fn PlainShop.join_values(
  edit self,
  item: Item,
  from: Label,
  to: Label,
  old_name_wins: Bool,
  before: PlainShop,
) {
  (ware, rules) = (copy @wares[item], @rules_for(to))
  labels = [to, from].filter(it => ware.values.has(it))
  if labels.is_empty() { return }
  unit = @applied(ware.shelf, to)?.unit else Measure.bare
  units = labels.map(it => if before.applied(ware.shelf, it) is none { unit } else { Measure.bare })
  entered = labels.map(it => ware.values[it])
  measured = List.filled_by(labels.size, at => entered[at].given(units[at]))

  edit values = @wares[item].values
  values.swap_remove(from)
  if as_one(entered, rules) is some(one) {
    values[to] = one.given(if units.has(unit) { unit } else { :bare })
  } else if as_one(measured, rules) is some(one) {
    values[to] = one
  } else {
    values[to] = measured[if old_name_wins { 1 } else { 0 }]
    values[from] = before.wares[item].values[if old_name_wins { to } else { from }]
  }
}

// If they're all equal, it's the first that every rule allows if it allows any.
fn as_one(all: [Held], rules: [Rule]) -> Held? {
  if not all.all(it => it.mark.equals(all[0].mark)) { return none }
  wanting = rules.filter(rule => all.any(it => it.under(rule) is not none))
  kept = try all.first_where(it => wanting.all(rule => it.under(rule) is not none))
  Held { ..kept, is_fresh: all.all(it => it.is_fresh) }
}

fn is_within(shelf: Shelf, top: Shelf) -> Bool {
  shelf.size >= top.size and shelf[..top.size] == top
}

fn rebased(shelf: Shelf, from: Shelf, to: Shelf) -> Shelf {
  if is_within(shelf, from) { to + shelf[from.size..] } else { shelf }
}
