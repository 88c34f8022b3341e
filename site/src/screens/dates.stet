// The dates that decide what a member is measured on.
import locale
import ../parts/labels { PartyLabel }
import ../rules/member { Member }
import ../words { period_text }

pub view Dates(member: Member) {
  <section class="dates">
    <h2>"Dates on record"</h2>
    <ul class="list">
      for at, term in member.terms key at {
        <li><div>"Term of office "<small>{period_text(term)}</small></div></li>
      }
      for at, membership in member.parties.memberships key at {
        <li>
          <div>
            <PartyLabel party={membership.party}/>" "
            <small>"From {locale.date(membership.since)}"</small>
          </div>
        </li>
      }
      for at, leave in member.leaves key at {
        <li>
          <div>
            "{if leave.reason.is_blank() { "Leave" } else { leave.reason }} "
            <small>{period_text(leave.period)}</small>
          </div>
        </li>
      }
    </ul>
  </section>
}
