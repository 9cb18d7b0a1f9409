// The tree of categories, and the fields that each one passes down.
import json { Json }
import unicode
import ./field { Field, Fields, Key, key_of, known_key }
import ./refusal { Refusal }
import ./units { Unit }

pub type CategoryId = Int

pub const root: CategoryId = 0

// `fields` has only those that are attached here, and not those that are inherited.
pub data Category { name: Text, parent: CategoryId?, depth: Size, fields: Fields = Map() }

pub type Taxonomy { pub readonly categories: Map<CategoryId, Category> }
  claim @categories.get(root) is some(top) and top.parent is none and top.depth == 0
  // Each other category is one level below its parent, so there are no orphans and no loops.
  claim every id, category in @categories {
    id == root
      or (category.parent is some(parent)
        and @categories.get(parent) is some(above)
        and category.depth == above.depth + 1)
  }

pub Taxonomy is Json

pub fn Taxonomy.new() -> Taxonomy {
  var categories = Map<CategoryId, Category>()
  categories[root] = Category { name: "All products", parent: none, depth: 0 }
  Taxonomy { categories }
}

pub fn Taxonomy.has(self, id: CategoryId) -> Bool { @categories.has(id) }

pub fn Taxonomy.name(self, id: CategoryId) -> Str { @categories[id].name }

pub fn Taxonomy.parent(self, id: CategoryId) -> CategoryId? { (try @categories.get(id)).parent }

// In order of their names.
pub fn Taxonomy.children(self, id: CategoryId) -> List<CategoryId> {
  claim every other: CategoryId { result.has(other) == (@parent(other) == id) }
  claim result.all_distinct(child => child)

  @categories.keys().filter(other => @parent(other) == id).sorted_by(child => key_of(@name(child)))
}

pub fn Taxonomy.child_named(self, parent: CategoryId, name: Str) -> CategoryId? {
  @categories.keys().first_where(id => @parent(id) == parent and key_of(@name(id)) == key_of(name))
}

// A category and all that's below it, with each parent before its children.
pub fn Taxonomy.branch(self, id: CategoryId) -> List<CategoryId> {
  [id] + @children(id).flat_map(child => @branch(child))
}

// From the root down to the category itself.
pub fn Taxonomy.lineage(self, id: CategoryId) -> List<CategoryId> {
  parent = @parent(id) else return [id]
  @lineage(parent) + [id]
}

// As in "Furniture > Seating". The root's name only appears in its own path.
pub fn Taxonomy.path(self, id: CategoryId) -> Text {
  if id == root { return @name(id) }
  @lineage(id)[1..].map(step => Text(@name(step))).join(" > ")
}

// Whether `id` is `top`, or is anywhere below it.
pub fn Taxonomy.is_within(self, id: CategoryId, top: CategoryId) -> Bool {
  require @has(id)
  decreases @categories[id].depth
  claim terminates

  id == top or (@parent(id) is some(parent) and @is_within(parent, top))
}

// All the fields that apply to a category's products, with those from higher up first.
pub fn Taxonomy.fields(self, id: CategoryId) -> Fields {
  require @has(id)
  decreases @categories[id].depth
  claim terminates

  category = @categories[id]
  parent = category.parent else return category.fields
  field.inherit(@fields(parent), category.fields)
}

// In any tree, however it came about, a child has each of its parent's fields. It's required if the
// parent's is, and allows no value that the parent's doesn't.
pub proof fn a_child_never_widens(
  tree: Taxonomy,
  child: CategoryId,
  parent: CategoryId,
  key: Key,
  value: Text,
) {
  require tree.has(child) and tree.parent(child) == parent

  claim if tree.fields(child) returns below
      and tree.fields(parent) returns above
      and above.get(key) is some(outer) {
    below.get(key) is some(inner)
      and (inner.is_required or not outer.is_required)
      and (outer.allowed.admits(value) or not inner.allowed.admits(value))
  }
}

// A category's own rule takes effect too, and nothing else decides what applies to it.
pub proof fn own_fields_take_effect(
  tree: Taxonomy,
  child: CategoryId,
  parent: CategoryId,
  key: Key,
) {
  require tree.has(child) and tree.parent(child) == parent

  claim if tree.fields(child) returns below and tree.fields(parent) returns above {
    match (above.get(key), tree.categories[child].fields.get(key)) {
      (some(outer), some(own)) => identical(below.get(key), some(outer.narrowed_by(own)))
      (outer, none) => identical(below.get(key), outer)
      (none, own) => identical(below.get(key), own)
    }
  }
}

pub fn Taxonomy.inherited_field(self, id: CategoryId, key: Key) -> Field? {
  @fields(try @parent(id)).get(key)
}

// Where an edit of a field starts from, so that it's within what the parent allows.
pub fn Taxonomy.editable_field(self, id: CategoryId, key: Key) -> Field {
  applied = @fields(id)[key]
  inherited = @inherited_field(id, key) else return applied
  if @categories[id].fields.get(key) is some(own) and own.widening(inherited) is none { return own }
  Field { ..applied, allowed: applied.allowed.without_limits_of(inherited.allowed) }
}

// Each category's own rule for a field.
pub fn Taxonomy.rules_for(self, key: Key) -> List<Field> {
  @categories.filter_map((_, category) => category.fields.get(key))
}

// Whether a rule in this unit would give the category's own field a unit, or a different one.
pub fn Taxonomy.would_set_unit(self, id: CategoryId, key: Key, unit: Unit) -> Bool {
  unit != :plain and @categories.get(id)?.fields.get(key)?.unit() != unit
}

// The fields that apply in `id`, and not in `other`.
pub fn Taxonomy.fields_lacking(self, id: CategoryId, other: CategoryId) -> List<Field> {
  present = @fields(other)
  @fields(id).filter((key, _) => not present.has(key)).values()
}

// Returns the name as it's to be stored. `id` is the category that will have it, if that exists.
fn Taxonomy.checked_name(self, name: Str, parent: CategoryId?, id: CategoryId?) -> Text {
  trimmed = unicode.trim(name)
  if trimmed.is_empty() { fail Refusal.blank_name }
  if trimmed.has('>') { fail Refusal.separator_in_name }

  // The root's name is its path, so no other category may have it.
  if key_of(name) == key_of(@name(root)) { fail Refusal.root_name }
  if parent is some(above) and @child_named(above, name) is some(twin) and twin != id {
    fail Refusal.name_taken(@name(twin))
  }

  trimmed
}

pub fn Taxonomy.add(edit self, parent: CategoryId, name: Str) -> CategoryId {
  claim @extends(old self)
  claim every other, _ in @categories { (old self).has(other) or (succeeds and other == result) }
  claim if succeeds {
    not (old self).has(result) and @parent(result) == parent and @name(result) == unicode.trim(name)
  }

  depth = (@categories.get(parent) else fail Refusal.gone).depth + 1
  category = Category { name: @checked_name(name, parent, none), parent, depth }
  var id = @categories.size
  while @has(id) { id += 1 }

  @categories[id] = category
  id
}

pub fn Taxonomy.rename(edit self, id: CategoryId, name: Str) {
  if not @has(id) { fail Refusal.gone }
  if id == root { fail Refusal.root }
  @categories[id].name = @checked_name(name, @parent(id), id)
}

// Attaches a field, or replaces the one of that name. It's refused if it asks for more than the
// parent allows.
pub fn Taxonomy.attach(edit self, id: CategoryId, own: Field) {
  claim @has_shape_of(old self)
  claim every other, was in old @categories {
    other == id or identical(@categories.get(other), some(was))
  }

  claim if succeeds { @has(id) and @categories[id].has_own(own) }

  if not @has(id) { fail Refusal.gone }
  key = key_of(own.name)
  if key.is_empty() { fail Refusal.blank_name }
  if @inherited_field(id, key) is some(inherited) and own.widening(inherited) is some(widening) {
    fail Refusal.widens(widening, inherited)
  }

  @categories[id].fields[key] = own
}

pub fn Taxonomy.detach(edit self, id: CategoryId, key: Key) {
  if not @has(id) { fail Refusal.gone }
  @categories[id].fields.retain((other, _) => other != key)
}

// Replaces a category's own fields. If one is wider than its parent's, it's held back, as after a
// move.
pub fn Taxonomy.set_fields(edit self, id: CategoryId, take own: Fields) {
  require @has(id)
  claim @has_shape_of(old self)

  @categories[id].fields = own
}

// Moves a category, with all that's below it. Its own fields aren't rewritten to suit the new
// parent, so moving it back brings them all into force again.
pub fn Taxonomy.move(edit self, id: CategoryId, parent: CategoryId) {
  claim succeeds == (old self).allows_move(id, parent)
  claim if fails { identical(self, old self) } else { @is_move_of(old self, id, parent) }

  @check_destination(id, parent)
  if @parent(id) == parent { fail Refusal.already_there }
  _ = @checked_name(@name(id), parent, id)
  @graft(id, parent)
}

// The same as a value, which a claim can name.
pub fn Taxonomy.moved(self, id: CategoryId, parent: CategoryId) -> Taxonomy {
  var tree = copy self
  tree.move(id, parent)
  tree
}

// Removes a category, and gives its children to `heir`.
pub fn Taxonomy.dissolve(edit self, id: CategoryId, heir: CategoryId) {
  claim every other: CategoryId {
    @has(other) == ((old self).has(other) and (fails or other != id))
  }

  claim if succeeds { @has(heir) }
  claim succeeds == (old self).is_destination_for(id, heir)
  claim if succeeds {
    every other, now in @categories {
      (old @categories).get(other) is some(was)
        and now.name == was.name
        and identical(now.fields, was.fields)
        and now.parent == (if was.parent == id { some(heir) } else { was.parent })
    }
  }

  @check_destination(id, heir)
  while @categories.keys().first_where(other => @parent(other) == id) is some(child) {
    invariant every other: CategoryId { @has(other) == (old self).has(other) }
    invariant every other, was in old @categories {
      @categories[other].name == was.name
        and identical(@categories[other].fields, was.fields)
        and (@parent(other) == was.parent or (was.parent == id and @parent(other) == heir))
    }

    proof outsiders_stay_outside(self, old self, id, heir, child)
    @graft(child, heir)
  }

  @categories.swap_remove(id)
}

fn Taxonomy.check_destination(self, id: CategoryId, destination: CategoryId) {
  if not @has(id) or not @has(destination) { fail Refusal.gone }
  if id == root { fail Refusal.root }
  if @is_within(destination, id) { fail Refusal.inside_itself }
}

fn Taxonomy.graft(edit self, id: CategoryId, parent: CategoryId) {
  claim if fails { identical(self, old self) } else { @is_move_of(old self, id, parent) }

  @check_destination(id, parent)
  shift = @categories[parent].depth + 1 - @categories[id].depth
  var grafted = @categories
  for other, category in @categories {
    invariant every any_id: CategoryId { grafted.has(any_id) == @has(any_id) }
    invariant every done, was in @categories {
      identical(grafted[done], Category { ..was, depth: grafted[done].depth })
        and grafted[done].depth
          == was.depth + (if not _rest.has(done) and @is_within(done, id) { shift } else { 0 })
    }

    if @is_within(other, id) { grafted[other].depth = category.depth + shift }
  }

  grafted[id].parent = parent
  @categories = grafted
}

// A move is only refused if it would break the tree, go nowhere, or leave a path unclear. Only a
// backup that was edited by hand can have a name that isn't fit for a path.
pub spec fn Taxonomy.allows_move(self, id: CategoryId, parent: CategoryId) -> Bool {
  @is_destination_for(id, parent)
    and @parent(id) != parent
    and @has_fit_name(id)
    and not @has_namesake_under(id, parent)
}

pub spec fn Taxonomy.is_destination_for(self, id: CategoryId, destination: CategoryId) -> Bool {
  @has(id) and @has(destination) and id != root and not @is_within(destination, id)
}

pub spec fn Taxonomy.has_fit_name(self, id: CategoryId) -> Bool {
  @categories.get(id) is some(category)
    and not unicode.trim(category.name).is_empty()
    and not unicode.trim(category.name).has('>')
    and key_of(category.name) != key_of(@name(root))
}

pub spec fn Taxonomy.has_namesake_under(self, id: CategoryId, parent: CategoryId) -> Bool {
  @has(id) and any other, category in @categories {
    other != id and category.parent == parent and key_of(category.name) == key_of(@name(id))
  }
}

// The same categories, with the same names and own fields, of which only `id` has a new parent.
pub spec fn Taxonomy.is_move_of(
  self,
  before: Taxonomy,
  id: CategoryId,
  parent: CategoryId,
) -> Bool {
  (every other: CategoryId { @has(other) == before.has(other) })
    and every other, was in before.categories {
      @categories[other].name == was.name
        and identical(@categories[other].fields, was.fields)
        and @categories[other].parent == (if other == id { some(parent) } else { was.parent })
    }
}

// The fields that apply in `id` are the same as they were.
pub spec fn Taxonomy.keeps_fields_of(self, before: Taxonomy, id: CategoryId) -> Bool {
  @has(id)
    and before.has(id)
    and if before.fields(id) returns was and @fields(id) returns now { identical(now, was) }
}

// Each category outside the branch at `top` is still there, under the same parent.
pub spec fn Taxonomy.keeps_outside_of(self, before: Taxonomy, top: CategoryId) -> Bool {
  every other, was in before.categories {
    before.is_within(other, top) or (@has(other) and @parent(other) == was.parent)
  }
}

pub proof fn outsiders_stay_outside(
  after: Taxonomy,
  before: Taxonomy,
  top: CategoryId,
  outsider: CategoryId,
  insider: CategoryId,
) {
  require after.keeps_outside_of(before, top)
  require before.has(outsider) and not before.is_within(outsider, top)
  require before.has(insider) and before.is_within(insider, top)
  decreases before.categories[outsider].depth
  claim not after.is_within(outsider, insider)

  if before.parent(outsider) is some(parent) {
    outsiders_stay_outside(after, before, top, parent, insider)
  }
}

// The same categories, with the same names and parents.
pub spec fn Taxonomy.has_shape_of(self, before: Taxonomy) -> Bool {
  (every other: CategoryId { @has(other) == before.has(other) })
    and every other, was in before.categories {
      @categories[other].name == was.name and @categories[other].parent == was.parent
    }
}

// It may have new categories, and all the others are as they were.
pub spec fn Taxonomy.extends(self, before: Taxonomy) -> Bool {
  every other, was in before.categories { identical(@categories.get(other), some(was)) }
}

pub spec fn Category.has_own(self, own: Field) -> Bool {
  known_key(own.name) is some(key) and identical(@fields.get(key), some(own))
}
