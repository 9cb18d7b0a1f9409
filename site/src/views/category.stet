import icons { Icon }
import widgets/tabs
import ../dialogs
import ../rules/taxonomy { CategoryId, root }
import ../workspace
import ./field_list { FieldList }
import ./gap_table { GapTable }
import ./map { CategoryMap }
import ./product_table { ProductTable }
import ./set_aside_table { SetAsideTable }
import ./welcome { Welcome }

table Section | label: Str {
  map         | "Map"
  fields      | "Fields"
  products    | "Products"
  gaps        | "Gaps"
  set_aside   | "Set aside"
}

pub view CategoryPage() {
  var section = Section.map

  live id = workspace.current

  <main key={@id}>
    if workspace.is_unreadable {
      <p class="alert danger" role="alert">
        "The catalog that was saved in this browser can't be read. If you have a backup, open it."
      </p>
    }
    if workspace.is_sample { <Welcome/> }
    <Heading id={@id}/>
    <tabs.Tabs
      id="sections"
      aria-label="Sections"
      items={Section.all}
      selected={@section}
      on.select={@section = value}
    >
      view label(it) { <SectionLabel section={it} id={@id}/> }
    </tabs.Tabs>
    <tabs.Panel id="sections">
      match @section {
        :map => <CategoryMap id={@id}/>
        :fields => <FieldList id={@id}/>
        :products => <ProductTable id={@id}/>
        :gaps => <GapTable/>
        :set_aside => <SetAsideTable/>
      }
    </tabs.Panel>
  </main>
}

view SectionLabel(section: Section, id: CategoryId) {
  live count: Int? = match section {
    :map => none
    :fields => workspace.schema[id].size
    :products => workspace.tallies[id].products
    :gaps => workspace.tallies[id].gaps
    :set_aside => workspace.tallies[id].set_aside
  }

  <span>{section.label}</span>
  if @count is some(count) { <span class="badge">"{count.with_commas()}"</span> }
}

view Heading(id: CategoryId) {
  <header class="heading">
    <div>
      <nav class="crumbs" aria-label="Parent categories">
        if workspace.tree.parent(id) is some(parent) {
          for above in workspace.tree.lineage(parent) {
            <button class="link" on.click={workspace.go_to(above)}>
              {workspace.tree.name(above)}
            </button>
            <span aria-hidden="true">"›"</span>
          }
        } else {
          "Fields pass down to everything inside. Every move is previewed first."
        }
      </nav>
      <h1>{workspace.tree.name(id)}</h1>
    </div>
    <Actions id={id}/>
  </header>
}

view Actions(id: CategoryId) {
  // Only an empty category can be deleted. Any other is merged, so that its products have a home.
  live is_empty = workspace.tallies[id].products == 0 and workspace.tree.children(id).is_empty()

  fn delete() {
    parent = workspace.tree.parent(id) else return
    workspace.apply(:merge(id, parent, false), "Deleted {workspace.tree.name(id)}.")
    workspace.go_to(parent)
  }

  <div class="row">
    <button on.click={dialogs.open(:add_category(id))}>
      <Icon name={icons.folder_plus}/>"New category…"
    </button>
    if workspace.tallies[id].direct > 1 {
      <button on.click={dialogs.open(:split(id))}><Icon name={icons.split}/>"Split…"</button>
    }
    if id != root {
      <button on.click={dialogs.open(:relocate(:category(id), none))}>
        <Icon name={icons.folder_input}/>"Move…"
      </button>
      <button on.click={dialogs.open(:relocate(:merge(id), none))}>
        <Icon name={icons.merge}/>"Merge…"
      </button>
      <button
        class="ghost icon"
        aria-label="Rename category"
        data-tip="Rename"
        on.click={dialogs.open(:rename(id))}
      >
        <Icon name={icons.pencil}/>
      </button>
      if @is_empty {
        <button
          class="ghost icon"
          aria-label="Delete category"
          data-tip="Delete"
          on.click={delete()}
        >
          <Icon name={icons.trash}/>
        </button>
      }
    }
  </div>
}
