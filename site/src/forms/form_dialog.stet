// The frame of a form that adds or edits one record.
import router
import widgets/dialog

pub const leaving_question = "Leave without saving what you entered?"

// A click outside doesn't close it, since that would lose what's been entered. For the same reason,
// Back and a reload ask first. `has_entries` tells it of any that were made with buttons.
pub view FormDialog(
  noun: Str,
  is_new: Bool,
  can_save: Bool,
  is_wide: Bool = false,
  has_entries: Bool = false,
  on.save,
  on.remove,
  on.close,
  children: view(),
) {
  var is_touched = false

  task keep_entries {
    run while @is_touched or has_entries

    await router.ask_before_leaving(leaving_question)
  }

  title = if is_new { "Add a {noun}" } else { "Edit this {noun}" }

  <dialog.AlertDialog class.roomy={is_wide} aria-label={title} on.close={on.close()}>
    <form on.input={@is_touched = true} on.submit={if can_save { on.save() }}>
      <h2>{title}</h2>
      children()
      <footer>
        if not is_new {
          <button type="button" class="ghost remove" on.click={on.remove()}>"Remove {noun}"</button>
        }
        <button type="button" on.click={on.close()}>"Cancel"</button>
        <button class="primary" disabled={not can_save}>"Save"</button>
      </footer>
    </form>
  </dialog.AlertDialog>
}
