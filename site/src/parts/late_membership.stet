// Points out the votes in which a member has no party, because their first membership begins later.
import locale
import ../rules/analysis { Analysis }

pub view LateMembershipNotice(analysis: Analysis, id: Int, is_preview: Bool = false) {
  member = (analysis.standing(id) else return).member
  late = analysis.late_membership(member) else return

  <p class="alert warning late-membership">
    if is_preview { "With these dates, {member.name} would have " } else { "{member.name} has " }
    "no party for {late.votes.with_noun("vote", "votes")}, before their first membership begins on "
    "{locale.date(late.since)}. Until then, they count as an independent."
  </p>
}
