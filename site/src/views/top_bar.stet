import icons { Icon }
import ../workspace

pub view TopBar() {
  <header class="top-bar">
    <span class="brand">
      <Icon name={icons.folder_tree}/><span class="wide-only">"Shelfwise"</span>
    </span>
    <button
      class="ghost icon"
      aria-label="Undo last change"
      data-tip="Undo"
      disabled={not workspace.can_undo}
      on.click={workspace.step_back()}
    >
      <Icon name={icons.undo_2}/>
    </button>
    <button
      class="ghost icon"
      aria-label="Redo"
      data-tip="Redo"
      disabled={not workspace.can_redo}
      on.click={workspace.step_forward()}
    >
      <Icon name={icons.redo_2}/>
    </button>
  </header>
}
