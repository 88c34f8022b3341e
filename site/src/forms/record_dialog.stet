// A form that adds or edits one member, party, bill or vote.
import ./form_dialog { FormDialog }

// It asks before it's left once any field has been touched. `has_entries` tells it of entries that
// were made with buttons.
pub view RecordDialog(
  noun: Str,
  is_new: Bool,
  can_save: Bool,
  is_long: Bool = false,
  has_entries: Bool = false,
  on.save,
  on.remove,
  on.close,
  children: view(),
  ...dialog,
) {
  var is_touched = false

  title = if is_new { "Add a {noun}" } else { "Edit this {noun}" }

  <FormDialog
    label={title}
    can_save={can_save}
    asks_before_leaving={@is_touched or has_entries}
    is_long={is_long}
    remove_label={if is_new { none } else { "Remove {noun}" }}
    on.input={@is_touched = true}
    on.save={on.save()}
    on.remove={on.remove()}
    on.close={on.close()}
    ...
  >
    <h2>{title}</h2>
    children()
  </FormDialog>
}
