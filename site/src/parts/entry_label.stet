// How a member's terms, memberships and leaves are listed.
import locale
import ../rules/member { Member }
import ../rules/revision { Entry }
import ../state
import ../words { party_name, period_text }
import ./labels { PartyLabel }

pub fn entries_of(member: Member) -> List<Entry> {
  member.terms.map(it => Entry.term(it))
    + member.parties.memberships.map(it => Entry.membership(it))
    + member.leaves.map(it => Entry.leave(it))
}

pub fn title_of(entry: Entry) -> Text {
  match entry {
    :term(_) => "Term of office"
    :leave(leave) => if leave.reason.is_blank() { "Leave" } else { leave.reason }
    :membership(membership) => party_name(state.register, membership.party)
  }
}

pub fn days_of(entry: Entry) -> Text {
  match entry {
    :term(term) => period_text(term)
    :leave(leave) => period_text(leave.period)
    :membership(membership) => "From {locale.date(membership.since)}"
  }
}

pub view EntryLabel(entry: Entry) {
  <div>
    if entry is :membership(it) { <PartyLabel party={it.party}/> } else { "{title_of(entry)}" }
    " "
    <small>{days_of(entry)}</small>
  </div>
}
