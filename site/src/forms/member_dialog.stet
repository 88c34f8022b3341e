import router
import time { Date }
import ../rules/member { Member, newcomer }
import ../rules/register { unused_id }
import ../state
import ./fields { PartyField }
import ./form_about { form_about }
import ./record_dialog { RecordDialog }

// With no `member`, it adds one. An existing member's dates have a dialog of their own.
pub view MemberDialog(member: Member?, on.close) {
  var name = member?.name else ""
  var constituency = member?.constituency else ""
  var party: Int? = state.register.parties.keys().first()

  // There's no default, since a wrong guess would blame them for votes before their time.
  var seated: Date? = none
  live form =
    form_about(if member is some(it) { :member(it.id) } else { :new_member(none, [@party]) })

  fn add() {
    id = unused_id(state.register.members)
    added = Member {
      ..newcomer(id, @name.trim(), @seated else return, @party),
      constituency: @constituency.trim(),
    }

    if @form.save(:put_member(added), "Added {added.name}.") { router.push("/members/{id}") }
  }

  fn rename(id: Int) {
    if @form.save(:rename_member(id, @name.trim(), @constituency.trim()), "Saved.") { on.close() }
  }

  fn remove() {
    removed = member else return
    done = "Removed {removed.name} and their ballots."
    if @form.save(:remove_member(removed.id), done) { router.replace("/members") }
  }

  <RecordDialog
    noun="member"
    is_new={member is none}
    can_save={not @name.is_blank() and (member is not none or @seated is not none)}
    on.save={if member is some(it) { rename(it.id) } else { add() }}
    on.remove={remove()}
    on.close={on.close()}
  >
    <label>"Name" <input required value={edit @name}/></label>
    <label>"Constituency" <input value={edit @constituency}/></label>
    if member is none {
      <label>"First day in office" <input type="date" required value={edit @seated}/></label>
      <PartyField party={edit @party}/>
    } else {
      <p class="muted">
        "Removing a member deletes their ballots too. If they've left office, give their term a last day instead."
      </p>
    }
  </RecordDialog>
}
