import widgets/dialog
import ../dialogs

// A form in a dialog. Its body scrolls, and its buttons stay in view. A stray click outside doesn't
// close it, since that would lose what was typed.
pub view Modal(
  title: Str,
  accept: Str,
  is_ready: Bool,
  is_wide: Bool = false,
  on.accept,
  children: view(),
) {
  <dialog.AlertDialog
    class={if is_wide { "modal roomy" } else { "modal" }}
    aria-label={title}
    on.close={dialogs.close()}
  >
    <form on.submit={if is_ready { on.accept() }}>
      <h2>{title}</h2>
      <div class="modal-body">children()</div>
      <footer>
        <button type="button" on.click={dialogs.close()}>"Cancel"</button>
        <button class="primary" disabled={not is_ready}>{accept}</button>
      </footer>
    </form>
  </dialog.AlertDialog>
}
