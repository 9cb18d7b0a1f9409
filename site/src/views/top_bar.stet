import icons { Icon }
import uploads
import widgets/menus
import ../dialogs
import ../transfer
import ../workspace

pub view TopBar() {
  <header class="top-bar">
    <span class="brand">
      <Icon name={icons.folder_tree}/><span class="wide-only">"Shelfwise"</span>
    </span>
    <button
      class="ghost icon"
      aria-label="Undo last change"
      data-tip="Undo"
      disabled={not workspace.can_undo}
      on.click={workspace.step(:back)}
    >
      <Icon name={icons.undo_2}/>
    </button>
    <button
      class="ghost icon"
      aria-label="Redo"
      data-tip="Redo"
      disabled={not workspace.can_redo}
      on.click={workspace.step(:forward)}
    >
      <Icon name={icons.redo_2}/>
    </button>
    <StartOver/>
    <Export/>
    <button
      class="primary"
      aria-label="Paste products"
      on.click={dialogs.open(:paste(workspace.current))}
    >
      <Icon name={icons.clipboard_paste}/>
      <span>"Paste"<span class="wide-only">" products"</span></span>
    </button>
  </header>
}

view Export() {
  <menus.Menu class="ghost" aria-label="Export">
    view label() {
      <Icon name={icons.download}/><span class="wide-only">"Export"</span>
    }
    <menus.MenuItem on.click={transfer.download_catalog()}>"Revised catalog (CSV)"</menus.MenuItem>
    <menus.MenuItem on.click={transfer.download_gaps()}>"Gaps to fill (CSV)"</menus.MenuItem>
    <menus.MenuItem on.click={transfer.download_backup()}>
      "Backup, with fields (JSON)"
    </menus.MenuItem>
  </menus.Menu>
}

view StartOver() {
  fn restore(files: List<File>) {
    menus.close_popover()
    if files.first() is some(file) { transfer.restore_backup(file) }
  }

  <menus.Popover
    class="ghost"
    aria-label="Open"
    popup_label="Open another catalog"
    popup_class="catalog-choices"
  >
    view label() {
      <Icon name={icons.folder_open}/><span class="wide-only">"Open"</span>
    }
    <div class="stack">
      <button
        class="ghost"
        on.click={
          menus.close_popover()
          transfer.start_empty()
        }
      >
        "An empty catalog"
      </button>
      <button
        class="ghost"
        on.click={
          menus.close_popover()
          transfer.open_sample()
        }
      >
        "The sample shop"
      </button>
      <uploads.FileButton class="ghost" accept=".json" multiple={false} on.files={restore(value)}>
        "A backup file…"
      </uploads.FileButton>
    </div>
  </menus.Popover>
}
