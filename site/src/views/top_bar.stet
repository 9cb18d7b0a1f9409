import icons { Icon }
import ../dialogs
import ../workspace

pub view TopBar() {
  <header class="top-bar">
    <span class="brand">
      <Icon name={icons.folder_tree}/><span class="wide-only">"Shelfwise"</span>
    </span>
    <button
      class="ghost icon"
      aria-label="Undo last change"
      data-tip="Undo"
      disabled={not workspace.can_undo}
      on.click={workspace.step_back()}
    >
      <Icon name={icons.undo_2}/>
    </button>
    <button
      class="ghost icon"
      aria-label="Redo"
      data-tip="Redo"
      disabled={not workspace.can_redo}
      on.click={workspace.step_forward()}
    >
      <Icon name={icons.redo_2}/>
    </button>
    <button
      class="primary"
      aria-label="Paste products"
      on.click={dialogs.open(:paste(workspace.current))}
    >
      <Icon name={icons.clipboard_paste}/>
      <span>"Paste"<span class="wide-only">" products"</span></span>
    </button>
  </header>
}
