// Adding, editing or removing a vote with no ballots changes no member's or party's figures.
import ./analysis { Analysis }
import ./change { Change }
import ./register { Register }

spec fn has_no_ballots(register: Register, id: Int) -> Bool {
  if register.votes.get(id) is some(vote) { vote.ballots.size == 0 }
}

spec fn is_about_empty_vote(change: Change, register: Register) -> Bool {
  match change {
    :put_vote(vote) => vote.ballots.size == 0 and has_no_ballots(register, vote.id)
    :remove_vote(id) => has_no_ballots(register, id)
    else => false
  }
}

// Every figure is worked out from an analysis, and this is the same one before and after.
pub proof fn changes_no_figure(
  change: Change,
  was: Register,
  now: Register,
  before: Analysis,
  after: Analysis,
) {
  require is_about_empty_vote(change, was) and change.turns(was, now)
  require before.is_of(was) and after.is_of(now)
  claim identical(before, after)
}
