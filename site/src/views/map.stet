// The catalog as boxes within boxes. A product needs the fields of every box that's around it.
import icons { Icon }
import ../dialogs
import ../rules/audit { Finding }
import ../rules/field { Field }
import ../rules/splitting
import ../rules/taxonomy { CategoryId }
import ../workspace

const max_squares = 120

// A browser runs out of stack on a few hundred boxes within boxes.
const max_levels = 12

pub view CategoryMap(id: CategoryId) {
  <div class="stack">
    <div class="legend">
      <span><i class="square"></i>"Complete product"</span>
      <span><i class="square incomplete"></i>"Has gaps"</span>
      <span class="tag">"Required"</span>
      <span class="tag optional">"Optional"</span>
      <span class="tag narrowed"><Icon name={icons.funnel}/>"Narrowed"</span>
    </div>
    if workspace.tree.parent(id) is some(parent) and not workspace.schema[parent].is_empty() {
      <div class="tags inherited">
        <span class="muted"><Icon name={icons.corner_left_down}/>" Inherits"</span>
        for key, inherited in workspace.schema[parent] key key { <FieldTag shown={inherited}/> }
      </div>
    }
    <div class="boxes"><CategoryBox id={id}/></div>
  </div>
}

view CategoryBox(id: CategoryId, level: Int = 0) {
  live own_products = workspace.findings_here.filter(finding => finding.category == id)
  live children = workspace.tree.children(id)

  // A box asks for room in proportion to what it holds.
  live span = workspace.tree.branch(id).sum(it => if workspace.is_crowded(it) { 2 } else { 1 })

  category = workspace.tree.categories.get(id) else return

  <section
    class="box"
    class.leaf={@children.is_empty()}
    style.flex-grow="{@span}"
    style.flex-basis="{3 + @span * 9}rem"
    aria-label="{category.name} box"
  >
    <header>
      <button class="plain title" aria-label="Open {category.name}" on.click={workspace.go_to(id)}>
        {category.name}
      </button>
      <div class="tags">
        for key, _ in category.fields key key {
          <FieldTag
            shown={workspace.schema[id][key]}
            is_narrowed={workspace.tree.inherited_field(id, key) is not none}
          />
        }
      </div>
    </header>
    if not @own_products.is_empty() {
      <div class="squares">
        for finding in @own_products.first_items(max_squares) { <Square finding={finding}/> }
        if @own_products.size > max_squares {
          <small>"and {@own_products.size - max_squares} more"</small>
        }
      </div>
    } else if @children.is_empty() {
      <small>"No products yet"</small>
    }
    if workspace.is_crowded(id) { <Crowding id={id}/> }
    if not @children.is_empty() and level == max_levels {
      hidden = workspace.tallies[id].products - workspace.tallies[id].direct
      <small>"{hidden.with_noun("more product", "more products")} inside"</small>
    } else if not @children.is_empty() {
      <div class="boxes">
        for child in @children { <CategoryBox id={child} level={level + 1}/> }
      </div>
    }
  </section>
}

view Crowding(id: CategoryId) {
  live proposals = splitting.proposals(workspace.shop, id)

  <button class="plain crowding" on.click={dialogs.open(:split(id))}>
    <Icon name={icons.split}/>
    if @proposals.first() is some(best) {
      "Crowded. Split by {best.label}?"
    } else {
      "Crowded, but no field divides it well"
    }
  </button>
}

view Square(finding: Finding) {
  live needs = finding.gaps.map(key => workspace.schema[finding.category][key].name).join(", ")
  live words = if finding.gaps.is_empty() { finding.name } else { "{finding.name} needs {@needs}" }

  <button
    class="plain square"
    class.incomplete={not finding.gaps.is_empty()}
    aria-label={@words}
    data-tip={@words}
    on.click={dialogs.open(:product(finding.sku))}
  ></button>
}

view FieldTag(shown: Field, is_narrowed: Bool = false) {
  <span
    class="tag"
    class.optional={not shown.is_required}
    class.narrowed={is_narrowed}
    data-tip={shown.allowed.text()}
  >
    if is_narrowed { <Icon name={icons.funnel}/> }
    {shown.name}
    if shown.allowed is :numbers(range) and range.unit != :plain {
      <small>" {range.unit.symbol}"</small>
    }
  </span>
}
