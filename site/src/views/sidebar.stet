import icons { Icon }
import extra/tree_view
import extra/tree_view/movable
import widgets/toasts
import ../dialogs
import ../rules/taxonomy { root }
import ../workspace
import ./outline

pub view Sidebar() {
  live content = outline.of(workspace.tree, workspace.tree.branch(root))
  live branches = tree_view.tree(
    @content,
    selected: "{workspace.current}",
    selects_branches: true,
    on.select: workspace.go_to(outline.category(value)),
  )

  <aside class="sidebar">
    <Progress/>
    <movable.Movable
      tree={@branches}
      label="Categories"
      class="categories"
      into_leaves={true}
      text={CategoryRow}
      on.move={preview_drop(value)}
    />
    <small class="hint wide-only">"Drag a category onto another to preview the move."</small>
    <label class="crowd-limit">
      "Crowded above"
      <input
        aria-label="Crowded above"
        inputmode="numeric"
        value={workspace.crowd_limit}
        on.change={workspace.set_crowd_limit(value)}
      />
      "products"
    </label>
  </aside>
}

fn preview_drop(drop: movable.Move) {
  id = outline.category(drop.id)
  parent = drop.parent.map(it => outline.category(it)) else root
  if workspace.tree.parent(id) == parent {
    toasts.show("Categories stay in order of their names. Drop one onto another to nest it.")
  } else {
    dialogs.open(:relocate(:category(id), parent))
  }
}

view Progress() {
  live tally = workspace.tallies[root]
  live complete = @tally.products - @tally.incomplete

  <div class="completeness">
    <p>
      <strong>"{@complete.with_commas()}"</strong>
      " of {@tally.products.with_noun("product", "products")} complete"
    </p>
    <div class="bar" aria-hidden="true">
      <span class="complete" style.flex-grow="{@complete}"></span>
      <span class="incomplete" style.flex-grow="{@tally.incomplete}"></span>
    </div>
  </div>
}

view CategoryRow(row: tree_view.Row) {
  id = outline.category(row.id)
  tally = workspace.tallies.get(id) else return

  <span class="category-row">
    <span class="name">{row.label}</span>
    if workspace.is_crowded(id) {
      <span class="crowded" role="img" aria-label="Crowded" data-tip="Crowded">
        <Icon name={icons.split}/>
      </span>
    }
    if tally.incomplete > 0 {
      <span class="badge warning" data-tip="{tally.incomplete} incomplete">
        "{tally.incomplete}"<span class="sr-only">" incomplete, of"</span>
      </span>
    }
    <span class="count">"{tally.products.with_commas()}"</span>
  </span>
}
