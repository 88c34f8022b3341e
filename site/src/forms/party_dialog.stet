import ../rules/register { Color, Party, unused_id }
import ../state
import ./form_about { form_about }
import ./record_dialog { RecordDialog }

// With no `party`, it adds one.
pub view PartyDialog(party: Party?, on.close) {
  var name = party?.name else ""
  var color = party?.color else state.register.unused_color()
  live form = form_about(:party(party?.id))

  fn save() {
    id = party?.id else unused_id(state.register.parties)
    entered = Party { id, name: @name.trim(), color: @color }
    if @form.save(:put_party(entered), "Saved {entered.name}.") { on.close() }
  }

  fn remove() {
    removed = party else return
    if @form.save(:remove_party(removed.id), "Removed {removed.name}.") { on.close() }
  }

  <RecordDialog
    noun="party"
    is_new={party is none}
    can_save={not @name.is_blank()}
    on.save={save()}
    on.remove={remove()}
    on.close={on.close()}
  >
    <label>"Name" <input required value={edit @name}/></label>
    <fieldset class="swatches">
      <legend>"Color"</legend>
      for option in Color.all {
        <input
          type="radio"
          name="color"
          class="party-{option.name}"
          aria-label={option.name}
          checked={@color == option}
          on.change={@color = option}
        />
      }
    </fieldset>
  </RecordDialog>
}
