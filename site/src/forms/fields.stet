// Pieces that several forms have.
import ../state

pub view PartyField(edit party: Int?) {
  <label>
    "Party"
    <select value={edit @party}>
      for id, option in state.register.parties key id {
        <option value="{id}">{option.name}</option>
      }
      <option value="">"Independent"</option>
    </select>
  </label>
}
