// The dates that decide what a member is measured on.
import icons { Icon }
import locale
import ../forms/date_dialog { DateDialog }
import ../forms/date_draft { DateDraft, Kind, draft_of }
import ../parts/labels { PartyLabel }
import ../rules/member { Member }
import ../rules/revision { Entry }
import ../state
import ../words { party_name, period_text }

fn entries_of(member: Member) -> List<Entry> {
  member.terms.map(it => Entry.term(it))
    + member.parties.memberships.map(it => Entry.membership(it))
    + member.leaves.map(it => Entry.leave(it))
}

fn title_of(entry: Entry) -> Text {
  match entry {
    :term(_) => "Term of office"
    :leave(leave) => if leave.reason.is_blank() { "Leave" } else { leave.reason }
    :membership(membership) => party_name(state.register, membership.party)
  }
}

fn days_of(entry: Entry) -> Text {
  match entry {
    :term(term) => period_text(term)
    :leave(leave) => period_text(leave.period)
    :membership(membership) => "From {locale.date(membership.since)}"
  }
}

pub view Dates(member: Member) {
  var editing: DateDraft? = none

  <section class="dates">
    <h2>"Dates on record"</h2>
    <ul class="list">
      for at, entry in entries_of(member) key at {
        <li>
          <div>
            if entry is :membership(it) {
              <PartyLabel party={it.party}/>
            } else {
              "{title_of(entry)}"
            }
            " "
            <small>{days_of(entry)}</small>
          </div>
          <button
            class="small"
            aria-label="Correct {title_of(entry)}: {days_of(entry)}"
            on.click={@editing = draft_of(member.id, entry)}
          >
            "Correct"
          </button>
        </li>
      }
    </ul>
    <div class="row">
      for kind in Kind.all {
        <button
          class="ghost small"
          on.click={@editing = DateDraft {
            member: member.id,
            kind,
            party: member.parties.latest(),
          }}
        >
          <Icon name={icons.plus}/>"Add a {kind.name}"
        </button>
      }
    </div>
    if @editing is some(draft) { <DateDialog initial={draft} on.close={@editing = none}/> }
  </section>
}
