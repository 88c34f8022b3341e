// Small pieces that many screens draw.
import ../rules/share { Share }
import ../state
import ../words { party_name }

// The class that gives an element its party's color.
pub fn party_class(party: Int?) -> HtmlName {
  if party is some(id) and state.register.parties.get(id) is some(found) {
    "party-{found.color.name}"
  } else {
    "party-none"
  }
}

pub view PartyLabel(party: Int?) {
  <span class="party {party_class(party)}">{party_name(state.register, party)}</span>
}

pub view MemberLink(id: Int) {
  member = state.register.members.get(id) else return

  <a class="name" href="/members/{id}">{member.name}</a>
}

// A bar that's filled as far as the share goes.
pub view Meter(share: Share) {
  <span class="meter" aria-hidden="true">
    <span style.width="{F64(share.permille() else 0) / 10.0}%"></span>
  </span>
}
