// What an import does to each vote. It's read from the two registers, so it's what would be saved.
import ../rules/import_result { ImportResult }
import ../rules/member { Member }
import ../rules/tally { Choice, Tally }
import ../rules/vote { Vote }

pub data BallotChange { member: Int, before: Choice?, after: Choice? }

// For a new vote, `before` is none and `ballots` is empty. Members are in order of name.
pub data VoteChange {
  id: Int,
  before: Tally?,
  after: Tally,
  absent: Int,
  ballots: List<BallotChange>,
  set_aside: List<Int>,
}

fn ballot_changes(members: [Member], was: Vote, now: Vote) -> List<BallotChange> {
  members.filter(it => was.ballots.get(it.id) != now.ballots.get(it.id)).map(it => BallotChange {
    member: it.id,
    before: was.ballots.get(it.id),
    after: now.ballots.get(it.id),
  })
}

// Returns the votes that are added or changed.
pub fn vote_changes(outcome: ImportResult) -> List<VoteChange> {
  members = outcome.after.members_by_name()
  var changes = List<VoteChange>()
  for id, vote in outcome.after.votes {
    recorded: read Vote? = outcome.before.votes.get(id)
    if recorded == vote { continue }
    changes.push(VoteChange {
      id,
      before: recorded?.tally(),
      after: vote.tally(),
      absent: members.count(it => vote.is_missed_by(it)),
      ballots: if recorded is some(was) { ballot_changes(members, was, vote) } else { [] },
      set_aside: members
        .filter(it => vote.ballots.has(it.id) and it.duty_on(vote.day) != :expected)
        .map(it => it.id),
    })
  }

  changes
}
