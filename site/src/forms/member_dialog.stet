import router
import time { Date }
import ../rules/heading { heading_of }
import ../rules/meant { Subject }
import ../rules/member { Member, newcomer }
import ../rules/register { unused_id }
import ../state
import ./fields { PartyField }
import ./meaning { meaning }
import ./record_dialog { RecordDialog }

// With no `member`, it adds one. An existing member's dates have a dialog of their own.
pub view MemberDialog(member: Member?, on.close) {
  var name = member?.name else ""
  var constituency = member?.constituency else ""
  var party: Int? = state.register.parties.keys().first()
  var seen = if member is some(it) { heading_of(state.register, :member(it.id)) } else { none }

  // There's no default, since a wrong guess would blame them for votes before their time.
  var seated: Date? = none
  live subject: Subject? = if member is some(it) {
    Subject.member(it.id)
  } else {
    @party.map(id => Subject.party(id))
  }

  live watch = meaning([@subject].filter_map(it => it))

  fn add() {
    id = unused_id(state.register.members)
    added = Member {
      ..newcomer(id, @name.trim(), @seated else return, @party),
      constituency: @constituency.trim(),
    }

    if state.save(:put_member(added), "Added {added.name}.", meant: @watch.meant) {
      router.push("/members/{id}")
    }
  }

  fn rename(id: Int) {
    if state.save(
      :rename_member(id, @name.trim(), @constituency.trim()),
      "Saved.",
      seen: @seen,
      meant: @watch.meant,
    ) {
      on.close()
    }
  }

  fn remove() {
    removed = member else return
    done = "Removed {removed.name} and their ballots."
    if state.save(:remove_member(removed.id), done, seen: @seen, meant: @watch.meant) {
      router.replace("/members")
    }
  }

  <RecordDialog
    noun="member"
    is_new={member is none}
    can_save={not @name.is_blank() and (member is not none or @seated is not none)}
    on.save={if member is some(it) { rename(it.id) } else { add() }}
    on.remove={remove()}
    on.close={on.close()}
  >
    <label>"Name" <input required value={edit @name}/></label>
    <label>"Constituency" <input value={edit @constituency}/></label>
    if member is none {
      <label>"First day in office" <input type="date" required value={edit @seated}/></label>
      <PartyField party={edit @party}/>
    } else {
      <p class="muted">
        "Removing a member deletes their ballots too. If they've left office, give their term a last day instead."
      </p>
    }
  </RecordDialog>
}
