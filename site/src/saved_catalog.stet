// The catalog that's saved in this browser, and the guard that stops Undo and Redo from erasing
// what another tab has saved there.
import storage
import ./rules/catalog { Catalog }
import ./rules/change { Change, changed }
import ./rules/sample

const catalog_key = "catalog"

// The slot is private, so every save goes past the guard. `on.outside_change` runs when this tab
// takes on another's catalog.
pub helper guarded_slot(on.outside_change) {
  live slot = storage.slot(catalog_key, sample.shop(), on.outside_change: follow_other_tab())

  // What was stored when this tab last saved or loaded the catalog.
  var own_save = stored_text()

  pub live shop = @slot.value
  pub live is_unreadable = @slot.is_unreadable

  // Makes a change to the newest saved catalog, and returns that as it was before.
  pub fn make(change: Change) -> Catalog {
    before = @slot.change(it => replace(edit it, changed(it, change)))
    note_save()
    before
  }

  // This replaces whatever is stored, so ask `is_overtaken` first.
  pub fn restore(step: Catalog) {
    @slot.set(step)
    note_save()
  }

  // The slot doesn't tell of another tab's save if this one has unsaved work or was frozen, so this
  // looks for itself.
  pub fn is_overtaken() -> Bool { stored_text() != @own_save }

  fn note_save() {
    if not @slot.has_failed { @own_save = stored_text() }
  }

  fn follow_other_tab() {
    @own_save = stored_text()
    on.outside_change()
  }
}

fn stored_text() -> Text? { Storage.get(:local, catalog_key) }
