// Merges a duplicate into a member, and shows what that would give before it's saved.
import icons { Icon }
import text_search
import widgets/combobox
import ../rules/member { Member }
import ../rules/merger { Clashes, Merger, merger_of }
import ../rules/register { Register }
import ../rules/seen/seen { Seen }
import ../state
import ../words { member_name, party_name, period_text }
import ./form_about { form_about }
import ./form_dialog { FormDialog }
import ./merge_report { ClashReport, MergeReport }

pub view MergeButton(member: Member) {
  var is_open = false

  <button on.click={@is_open = true}><Icon name={icons.merge}/>"Merge a duplicate"</button>
  if @is_open {
    <MergeDialog member={member} on.close={@is_open = false}/>
  }
}

data Chosen { id: Int, name: Text }

// It's `overtaken` if another tab has renamed or removed either member, whose id may by now be
// someone else's.
type Proposal = overtaken | refused(Clashes) | ready(Merger)

fn propose(register: Register, kept: Int, duplicate: Int, seen: Seen) -> Proposal {
  if seen.first_doubt(register) is not none { return :overtaken }
  Proposal.ready(merger_of(register, kept, duplicate)) catch clashes { :refused(clashes) }
}

view MergeDialog(member: Member, on.close) {
  var chosen: Chosen? = none
  live form = form_about(:merge(member.id, @chosen?.id))
  live proposal: Proposal? =
    @chosen.map(it => propose(state.register, member.id, it.id, @form.seen))

  fn choose(duplicate: Member) {
    @chosen = Chosen { id: duplicate.id, name: member_name(duplicate) }
  }

  fn save() {
    (some(duplicate), some(:ready(merger))) = (@chosen, @proposal) else return
    done = "Merged {duplicate.name} into {member_name(member)}."
    if @form.save(:merge(merger), done) { on.close() }
  }

  <FormDialog
    class="merge"
    label="Choose a duplicate to merge"
    can_save={@proposal is some(:ready(_))}
    asks_before_leaving={@chosen is not none}
    is_long={true}
    on.save={save()}
    on.close={on.close()}
  >
    <h2>"Merge a duplicate"</h2>
    <p class="muted">
      "{member_name(member)} stays, and takes over the duplicate's terms, leaves, party "
      "memberships and ballots. The duplicate is removed. Nothing is saved until you say so."
    </p>
    if @form.seen.doubt(:member(member.id), state.register) is some(doubt) {
      <p class="alert danger" role="alert">{doubt.refusal()}</p>
    } else if @chosen is some(duplicate) {
      <div class="row">
        <span class="chosen">"Duplicate: "<b>{duplicate.name}</b></span>
        <button type="button" class="small" autofocus on.click={@chosen = none}>
          "Choose another"
        </button>
      </div>
      match @proposal {
        some(:ready(merger)) => <MergeReport merger={merger}/>
        some(:refused(clashes)) => <ClashReport
          clashes={clashes}
          kept={member.id}
          duplicate={duplicate.id}
        />
        else => <p class="alert danger" role="alert">
          "That member has been changed or removed in another tab. Choose again."
        </p>
      }
    } else {
      <MemberPicker except={member.id} on.pick={choose(value)}/>
    }
  </FormDialog>
}

// Tells apart two records that have the same name and constituency.
fn summary_of(member: Member) -> Text {
  ([party_name(state.register, member.parties.latest())] + member.terms.map(period_text)).join(
    " · "
  )
}

view MemberPicker(except: Int, on.pick: Member) {
  var query = ""
  live others = state.register.members_by_name().filter(it => it.id != except)
  live matches = @others.filter(it => text_search.contains(member_name(it), @query.trim()))

  <combobox.Combobox
    aria-label="Duplicate"
    placeholder="Find the duplicate by name or constituency"
    autofocus
    mode={:always_open}
    popup_label="Other members"
    text={@query}
    options={@matches}
    on.input={@query = value}
    on.pick={on.pick(value)}
  >
    view row(other) {
      <div><span>{member_name(other)}</span>" "<small>{summary_of(other)}</small></div>
    }
  </combobox.Combobox>
}
