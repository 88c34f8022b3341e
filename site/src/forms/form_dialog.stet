// The frame that every form's dialog has.
import router
import widgets/dialog

// A click outside doesn't close it, since that would lose what's been entered. For the same reason,
// Back and a reload ask first while `asks_before_leaving` is true.
pub view FormDialog(
  label: Str,
  can_save: Bool,
  asks_before_leaving: Bool,
  is_long: Bool = false,
  save_label: Str = "Save",
  remove_label: Text? = none,
  on.save,
  on.remove,
  on.close,
  children: view(),
  ...dialog,
) {
  task keep_entries {
    run while asks_before_leaving

    await router.ask_before_leaving("Leave without saving what you entered?")
  }

  <dialog.AlertDialog class.long={is_long} aria-label={label} on.close={on.close()} ...>
    <form on.submit={if can_save { on.save() }}>
      children()
      <footer>
        if remove_label is some(text) {
          <button type="button" class="ghost remove" on.click={on.remove()}>{text}</button>
        }
        <button type="button" on.click={on.close()}>"Cancel"</button>
        <button class="primary" disabled={not can_save}>{save_label}</button>
      </footer>
    </form>
  </dialog.AlertDialog>
}
