// What an import does to each vote. It's read from the two registers, so it's what would be saved.
import ../rules/import_result { ImportResult }
import ../rules/member { Member }
import ../rules/tally { Choice, Tally }
import ../rules/vote { Vote, is_chamber_count }

pub data BallotChange { member: Int, before: Choice?, after: Choice? }

// For a new vote, `before` is none and `ballots` is empty. Members are in order of name.
pub data VoteChange {
  id: Int,
  before: Tally?,
  after: Tally,
  absent: Int,
  ballots: List<BallotChange>,
  set_aside: List<Int>,
}

fn ballot_changes(members: [Member], was: Vote, now: Vote) -> List<BallotChange> {
  members.filter(it => was.ballots.get(it.id) != now.ballots.get(it.id)).map(it => BallotChange {
    member: it.id,
    before: was.ballots.get(it.id),
    after: now.ballots.get(it.id),
  })
}

// Returns the votes that are added or changed.
pub fn vote_changes(outcome: ImportResult) -> List<VoteChange> {
  claim every id, vote in outcome.after.votes {
    outcome.before.votes.get(id) == vote or any it in result { it.id == id }
  }

  claim every it in result {
    outcome.after.votes.get(it.id) is some(vote)
      and outcome.before.votes.get(it.id) != vote
      and is_chamber_count(it.after, vote)
      and it.before == outcome.before.votes.get(it.id)?.tally()
  }

  members = outcome.after.members_by_name()
  var changes = List<VoteChange>()
  for id, vote in outcome.after.votes {
    recorded: read Vote? = outcome.before.votes.get(id)
    if recorded == vote { continue }
    changes.push(VoteChange {
      id,
      before: recorded?.tally(),
      after: vote.tally(),
      absent: members.count(it => vote.is_missed_by(it)),
      ballots: if recorded is some(was) { ballot_changes(members, was, vote) } else { [] },
      set_aside: members
        .filter(it => vote.ballots.has(it.id) and it.duty_on(vote.day) != :expected)
        .map(it => it.id),
    })
  }

  changes
}
