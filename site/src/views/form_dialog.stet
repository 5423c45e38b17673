// A form in a dialog, which a stray click outside can't close.
import widgets/dialog

// `problem` says why the form was turned down, and is cleared at the next keystroke.
pub view FormDialog(
  title: Str,
  detail: Str = "",
  button: Str,
  edit problem: Text,
  children: view(),
  other_buttons: view(),
  on.submit,
  on.close,
) {
  <dialog.AlertDialog class="form-dialog" aria-label={title} on.close={on.close()}>
    <form on.submit={on.submit()} on.input={@problem = ""}>
      <hgroup>
        <h2>{title}</h2> if not detail.is_empty() { <p>{detail}</p> }
      </hgroup>
      children()
      if not @problem.is_empty() { <p class="alert danger" role="alert">{@problem}</p> }
      <footer>
        other_buttons()
        <button type="button" on.click={on.close()}>"Cancel"</button>
        <button class="primary">{button}</button>
      </footer>
    </form>
  </dialog.AlertDialog>
}
