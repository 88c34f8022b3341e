import ../rules/heading { heading_of }
import ../rules/register { Color, Party, unused_id }
import ../state
import ./record_dialog { RecordDialog }

// With no `party`, it adds one.
pub view PartyDialog(party: Party?, on.close) {
  var name = party?.name else ""
  var color = party?.color else state.register.unused_color()
  var seen = if party is some(it) { heading_of(state.register, :party(it.id)) } else { none }

  fn save() {
    id = party?.id else unused_id(state.register.parties)
    entered = Party { id, name: @name.trim(), color: @color }
    if state.save(:put_party(entered), "Saved {entered.name}.", seen: @seen) { on.close() }
  }

  fn remove() {
    removed = party else return
    if state.save(:remove_party(removed.id), "Removed {removed.name}.", seen: @seen) { on.close() }
  }

  <RecordDialog
    noun="party"
    is_new={party is none}
    can_save={not @name.is_blank()}
    on.save={save()}
    on.remove={remove()}
    on.close={on.close()}
  >
    <label>"Name" <input required value={edit @name}/></label>
    <fieldset class="swatches">
      <legend>"Color"</legend>
      for option in Color.all {
        <input
          type="radio"
          name="color"
          class="party-{option.name}"
          aria-label={option.name}
          checked={@color == option}
          on.change={@color = option}
        />
      }
    </fieldset>
  </RecordDialog>
}
