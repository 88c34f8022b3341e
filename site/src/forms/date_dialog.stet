// Adds, corrects or removes one of a member's dates.
import widgets/dialog
import ../state
import ./date_draft { DateDraft }
import ./fields { PartyField }

pub view DateDialog(initial: DateDraft, on.close) {
  var draft = initial
  live proposal = @draft.propose(state.register)
  live name = state.register.members.get(initial.member)?.name else "A member who has been removed"
  live verb = if @draft.is_removed {
    "Remove"
  } else if initial.original is none {
    "Add"
  } else {
    "Correct"
  }

  fn save() {
    :ready(change, _) = @proposal else return
    if state.save(change, "Saved.") { on.close() }
  }

  <dialog.AlertDialog
    class="dates"
    aria-label="{@verb} a {initial.kind.name}"
    on.close={on.close()}
  >
    <form on.submit={save()}>
      <hgroup><p>{@name}</p><h2>"{@verb} a {initial.kind.name}"</h2></hgroup>
      <DateFields draft={edit @draft}/>
      if @proposal is :refused(message) { <p class="alert danger" role="alert">{message}</p> }
      <footer>
        if initial.original is not none {
          <button
            type="button"
            class="ghost remove"
            on.click={@draft.is_removed = not @draft.is_removed}
          >
            if @draft.is_removed { "Keep it" } else { "Remove…" }
          </button>
        }
        <button type="button" on.click={on.close()}>"Cancel"</button>
        <button class="primary" disabled={@proposal is not :ready(_, _)}>
          if @draft.is_removed { "Remove" } else { "Save" }
        </button>
      </footer>
    </form>
  </dialog.AlertDialog>
}

view DateFields(edit draft: DateDraft) {
  <fieldset class="fields" disabled={@draft.is_removed}>
    <label>"First day" <input type="date" required value={edit @draft.first}/></label>
    if @draft.kind == :membership {
      <PartyField party={edit @draft.party}/>
    } else {
      <label>"Last day, if known" <input type="date" value={edit @draft.last}/></label>
    }
    if @draft.kind == :leave {
      <label>"Reason" <input value={edit @draft.reason}/></label>
    }
  </fieldset>
}
