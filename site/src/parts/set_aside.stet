// Points out ballots that are on record for days on which their members couldn't attend.
import ../rules/analysis { Analysis }
import ../rules/standing { Standing }
import ../state
import ../words { vote_title }
import ./labels { MemberLink }

pub view SetAsideBallots(members: [Standing]) {
  conflicts = members
    .map(it => (it.member.id, state.analysis.set_aside(it)))
    .filter(((_, votes)) => not votes.is_empty())

  if conflicts.is_empty() { return }

  count = conflicts.sum(((_, votes)) => votes.size)

  <details class="alert warning set-aside">
    <summary>
      "{count.with_noun("ballot is", "ballots are")} set aside, since the dates on record say that the member couldn't attend."
    </summary>
    <ul>
      for (id, votes) in conflicts key id {
        for vote in votes {
          <li>
            <MemberLink id={id}/>
            " in "
            <a href="/votes/{vote.id}">{vote_title(state.register, vote)}</a>
          </li>
        }
      }
    </ul>
  </details>
}

// In a preview, says how many of a member's ballots would be set aside.
pub view SetAsideWarning(analysis: Analysis, id: Int) {
  count = analysis.set_aside(analysis.standing(id) else return).size

  if count > 0 {
    <p class="alert warning">
      "With these dates, {count.with_noun("ballot", "ballots")} of this member's would be set "
      "aside, as cast on a day when they couldn't attend."
    </p>
  }
}
