// Small pieces that many screens draw.
import locale
import ../rules/share { Share }
import ../rules/vote { Vote }
import ../state
import ../words { fraction, party_name, percent, vote_title }

// The class that gives an element its party's color.
pub fn party_class(party: Int?) -> HtmlName {
  if party is some(id) and state.register.parties.get(id) is some(found) {
    "party-{found.color.name}"
  } else {
    "party-none"
  }
}

pub view PartyLabel(party: Int?) {
  <span class="party {party_class(party)}">{party_name(state.register, party)}</span>
}

pub view MemberLink(id: Int) {
  member = state.register.members.get(id) else return

  <a class="name" href="/members/{id}">{member.name}</a>
}

pub view VoteLink(vote: Vote) {
  <div class="vote">
    <a class="name" href="/votes/{vote.id}">{vote_title(state.register, vote)}</a>
    " "
    <time>{locale.date(vote.day)}</time>
  </div>
}

// A bar that's filled as far as the share goes.
pub view Meter(share: Share) {
  <span class="meter" aria-hidden="true">
    <span style.width="{F64(share.permille() else 0) / 10.0}%"></span>
  </span>
}

pub view Gauge(share: Share) {
  <span class="gauge">
    <small>"{fraction(share)} "</small>
    <strong>{percent(share)}</strong>
    <Meter share={share}/>
  </span>
}
