// The dialogs for adding a category and for renaming one.
import ../dialogs
import ../rules/change { Change }
import ../rules/taxonomy { CategoryId }
import ../workspace
import ./modal { Modal }
import ./preview { Objection }

pub view AddCategoryDialog(parent: CategoryId) {
  var name = ""

  live inherited = workspace.schema[parent].map((_, it) => it.name).join(", ")

  <NameDialog
    title="New category in {workspace.tree.name(parent)}"
    accept="Add"
    name={edit @name}
    wanted={:add_category(parent, @name)}
    news="Added {@name.trim()}."
  >
    if not @inherited.is_empty() { <small>"It will inherit {@inherited}."</small> }
  </NameDialog>
}

pub view RenameDialog(id: CategoryId) {
  var name: Text = workspace.tree.name(id)

  <NameDialog
    title="Rename {workspace.tree.name(id)}"
    accept="Rename"
    name={edit @name}
    wanted={:rename_category(id, @name)}
    news="Renamed to {@name.trim()}."
  />
}

view NameDialog(
  title: Str,
  accept: Str,
  edit name: Text,
  wanted: Change,
  news: Str,
  children: view(),
) {
  live objection = change.objection(workspace.shop, wanted)

  <Modal
    title={title}
    accept={accept}
    is_ready={@objection is none}
    on.accept={dialogs.finish(wanted, news)}
  >
    <label>"Category name" <input autofocus value={edit @name}/></label>
    children()
    if not @name.is_blank() and @objection is some(reason) {
      <Objection reason={reason}/>
    }
  </Modal>
}
