// The frame of a form that adds or edits one record.
import widgets/dialog

// A click outside doesn't close it, since that would lose what's been entered.
pub view FormDialog(
  noun: Str,
  is_new: Bool,
  can_save: Bool,
  is_wide: Bool = false,
  on.save,
  on.remove,
  on.close,
  children: view(),
) {
  title = if is_new { "Add a {noun}" } else { "Edit this {noun}" }

  <dialog.AlertDialog class.roomy={is_wide} aria-label={title} on.close={on.close()}>
    <form on.submit={if can_save { on.save() }}>
      <h2>{title}</h2>
      children()
      <footer>
        if not is_new {
          <button type="button" class="ghost remove" on.click={on.remove()}>"Remove {noun}"</button>
        }
        <button type="button" on.click={on.close()}>"Cancel"</button>
        <button class="primary" disabled={not can_save}>"Save"</button>
      </footer>
    </form>
  </dialog.AlertDialog>
}
