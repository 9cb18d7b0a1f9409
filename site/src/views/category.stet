import icons { Icon }
import ../dialogs
import ../rules/taxonomy { CategoryId, root }
import ../workspace
import ./map { CategoryMap }

pub view CategoryPage() {
  live id = workspace.current

  <main key={@id}>
    <Heading id={@id}/>
    <CategoryMap id={@id}/>
  </main>
}

view Heading(id: CategoryId) {
  <header class="heading">
    <div>
      <nav class="crumbs" aria-label="Parent categories">
        if workspace.tree.parent(id) is some(parent) {
          for above in workspace.tree.lineage(parent) {
            <button class="link" on.click={workspace.go_to(above)}>
              {workspace.tree.name(above)}
            </button>
            <span aria-hidden="true">"›"</span>
          }
        } else {
          "Fields pass down to everything inside. Every move is previewed first."
        }
      </nav>
      <h1>{workspace.tree.name(id)}</h1>
    </div>
    <div class="row">
      if id != root {
        <button on.click={dialogs.open(:relocate(:category(id), none))}>
          <Icon name={icons.folder_input}/>"Move…"
        </button>
        <button on.click={dialogs.open(:relocate(:merge(id), none))}>
          <Icon name={icons.merge}/>"Merge…"
        </button>
      }
    </div>
  </header>
}
