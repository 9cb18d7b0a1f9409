import site
import widgets/dialog
import widgets/shortcuts { Command }
import widgets/toasts
import widgets/tooltips
import ./dialogs
import ./rules/field_form { FieldForm }
import ./views/allower { AllowDialog }
import ./views/category { CategoryPage }
import ./views/field_editor { FieldDialog, RemoveFieldDialog }
import ./views/naming { AddCategoryDialog, RenameDialog }
import ./views/paster { PasteDialog }
import ./views/product_editor { ProductDialog }
import ./views/relocate { RelocateDialog }
import ./views/reworder { MatchDialog, RenameFieldDialog }
import ./views/sidebar { Sidebar }
import ./views/splitter { SplitDialog }
import ./views/top_bar { TopBar }
import ./workspace

const config = site.Config { base: "./" }

type Shortcut = undo | redo

const commands = [
  Command { id: Shortcut.undo, label: "Undo", keys: "mod+z" },
  Command { id: Shortcut.redo, label: "Redo", keys: "mod+shift+z" },
]

view Page() {
  var listener = shortcuts.Listener()

  fn press(event: KeyEvent) {
    match @listener.press(event, commands) else return {
      :undo => workspace.step(:back)
      :redo => workspace.step(:forward)
    }
  }

  <div class="app" on.keydown={press(event)}>
    <TopBar/>
    <Sidebar/>
    <CategoryPage/>
    if dialogs.showing is some(request) { <OpenDialog request={request}/> }
    <dialog.ConfirmDialog/>
    <toasts.ToastList/>
    <tooltips.Tooltips/>
  </div>
}

view OpenDialog(request: dialogs.Request) {
  match request {
    :relocate(what, to) => <RelocateDialog what={what} start={to}/>
    :add_category(parent) => <AddCategoryDialog parent={parent}/>
    :rename(id) => <RenameDialog id={id}/>
    :split(id) => <SplitDialog id={id}/>
    :paste(home) => <PasteDialog home={home}/>
    :add_field(id, form) => <FieldDialog id={id} start={form} is_new={true}/>
    :edit_field(id, key) => <FieldDialog
      id={id}
      start={FieldForm.showing(workspace.tree.editable_field(id, key))}
      is_new={false}
    />
    :remove_field(id, key) => <RemoveFieldDialog id={id} field_key={key}/>
    :rename_field(label) => <RenameFieldDialog label={label}/>
    :match_value(label, start) => <MatchDialog label={label} start={start}/>
    :allow_value(sku, key) => <AllowDialog sku={sku} field_key={key}/>
    :product(sku) => <ProductDialog sku={sku}/>
  }
}
