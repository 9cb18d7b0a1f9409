// The dialog for moving a category, merging one, or moving products.
import icons { Icon }
import extra/tree_view
import ../dialogs
import ../rules/impact { Baseline }
import ../rules/merger
import ../rules/relocation { Relocation }
import ../rules/taxonomy { CategoryId }
import ../workspace
import ./modal { Modal }
import ./outline
import ./preview { Preview }

const records_between_pauses = 1000

pub view RelocateDialog(what: Relocation, start: CategoryId?) {
  var picked = start
  var keeps_fields = false

  live destination = if @picked is some(id)
      and workspace.tree.has(id)
      and not what.is_already_at(id, workspace.shop) {
    some(id)
  } else {
    none
  }

  live forecast =
    @destination.map(id => impact.forecast(workspace.shop, what.to(id, @keeps_fields)))
  live verb = if what is :merge(_) { "Merge" } else { "Move" }
  live subject = what.subject(workspace.shop)
  live phrase = if @destination is some(id) {
    "{@subject} into {workspace.tree.name(id)}"
  } else {
    @subject
  }

  fn confirm() {
    id = @destination else return
    if what is :merge(_) { workspace.go_to(id) }
    dialogs.finish(what.to(id, @keeps_fields), "{@verb}d {@phrase}.")
  }

  <Modal
    title="{@verb} {@phrase}"
    accept={@verb}
    is_ready={@forecast is some(:allowed(_))}
    is_wide={true}
    on.accept={confirm()}
  >
    <div class="two-panes">
      <div class="stack">
        <h3>"Into which category?"</h3>
        <Destinations what={what} keeps_fields={@keeps_fields} picked={edit @picked}/>
        <small>"A badge counts the products that would become incomplete."</small>
      </div>
      <div class="stack">
        if what is :merge(id) and @destination is some(heir) {
          kept = kept_names(id, heir)
          if not kept.is_empty() {
            <label>
              <input type="checkbox" checked={edit @keeps_fields}/>
              "Give {workspace.tree.name(heir)} these as optional fields: {kept}"
            </label>
          }
        }
        if @forecast is some(forecast) {
          <Preview forecast={forecast}/>
        } else {
          <div class="empty">
            <Icon name={icons.scan_eye}/>
            <p>
              if @picked is none {
                "Pick a category to see what would happen to each value."
              } else {
                "That's where it is now. Pick another category."
              }
            </p>
          </div>
        }
      </div>
    </div>
  </Modal>
}

fn kept_names(id: CategoryId, heir: CategoryId) -> Text {
  names = merger.kept_fields(workspace.tree, id, heir).map(kept => {
    place = if kept.category == heir { "" } else { " (in {workspace.tree.name(kept.category)})" }
    kept.own.name + place
  })

  names.join(", ")
}

view Destinations(what: Relocation, keeps_fields: Bool, edit picked: CategoryId?) {
  var costs = Map<CategoryId, Int>()

  live affected = what.affected_part(workspace.shop, keeps_fields)
  live content = outline.of(workspace.tree, what.destinations(workspace.shop))
  live row_id: Text? = @picked.map(id => "{id}")
  live branches = tree_view.tree(
    @content,
    selected: @row_id,
    selects_branches: true,
    on.select: @picked = outline.category(value),
  )

  // In a large catalog this takes a while, so it pauses to let the page answer.
  task count_costs {
    restart on @affected, keeps_fields

    @costs.clear()
    baseline = Baseline(@affected)
    var since_pause = 0
    for id in what.destinations(@affected) {
      if baseline.count_newly_incomplete(what.to(id, keeps_fields)) is some(cost) {
        @costs[id] = cost
      }

      since_pause += @affected.products.size + @affected.tree.categories.size
      if since_pause > records_between_pauses {
        since_pause = 0
        await sleep(1ms)
      }
    }
  }

  <tree_view.Rows tree={@branches} label="Destinations" class="destinations">
    view row(row) {
      <tree_view.TreeRow tree={@branches} row={row}>
        <span class="category-row">
          <span class="name">{row.label}</span>
          id = outline.category(row.id)
          if what.is_already_at(id, workspace.shop) {
            <small>"here now"</small>
          } else if @costs.get(id) is some(count) {
            <Cost count={count}/>
          }
        </span>
      </tree_view.TreeRow>
    }
  </tree_view.Rows>
}

view Cost(count: Int) {
  <span class="badge" class.warning={count > 0} class.success={count == 0}>"{count}"</span>
  <span class="sr-only">" would become incomplete"</span>
}
