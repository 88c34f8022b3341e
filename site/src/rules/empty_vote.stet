// Adding, editing or removing a vote with no ballots changes no member's or party's figures.
import ./analysis { Analysis, lists_each_member, lists_each_vote }
import ./change { Change }
import ./register { Register }

spec fn has_no_ballots(register: Register, id: Int) -> Bool {
  if register.votes.get(id) is some(vote) { vote.ballots.size == 0 }
}

spec fn is_about_empty_vote(change: Change, register: Register) -> Bool {
  match change {
    :enter_vote(draft) => draft.vote(register) is some(vote)
      and vote.ballots.size == 0
      and has_no_ballots(register, vote.id)
    :remove_vote(id) => has_no_ballots(register, id)
    else => false
  }
}

// Every figure is worked out from an analysis, and this is the same one before and after.
pub proof fn changes_no_figure(
  change: Change,
  was: Register,
  now: Register,
  before: Analysis,
  after: Analysis,
) {
  require is_about_empty_vote(change, was) and change.turns(was, now)
  require before.is_of(was) and after.is_of(now)
  claim identical(before, after)

  // Both have the same votes and the same members, in the same order.
  lists_each_vote(before, was)
  lists_each_vote(after, now)
  same_members_sorted(before.votes, after.votes, (a, b) => (a.day, a.id) < (b.day, b.id))
  lists_each_member(before, was)
  lists_each_member(after, now)
  same_members_sorted(before.members(), after.members(), (a, b) => a.name_order() < b.name_order())

  // Those decide the figures and the marks, and the figures decide the ranks.
  prove every at, it in before.standings {
    other = after.standings[at]
    identical(it.member, other.member)
      and it.attendance == other.attendance
      and it.loyalty == other.loyalty
  }

  prove every at, it in before.standings {
    every i, mark in it.marks { mark == after.standings[at].marks[i] }
  }

  prove identical(
    before.standings.map(it => it.attendance),
    after.standings.map(it => it.attendance),
  )
  prove identical(before.standings.map(it => it.loyalty), after.standings.map(it => it.loyalty))
}
