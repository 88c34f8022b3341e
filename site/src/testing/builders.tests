// Builds days, members, votes and registers in a few words.
import time { Date }
import ../rules/member { Member, newcomer }
import ../rules/period { Period }
import ../rules/register { Bill, Minimum, Party, Register }
import ../rules/vote { Vote }

// A day in January 2025, which keeps the tests' dates short.
pub fn jan(day: Int) -> Date { Date.of(2025, 1, day) else panic("January has 31 days") }

pub fn in_2024(month: Int, day: Int) -> Date {
  Date.of(2024, month, day) else panic("there's no such day")
}

pub fn days(first: Int, last: Int) -> Period { Period { first: jan(first), last: jan(last) } }

// A member who serves all of January, in one party or none.
pub fn member_of(id: Int, party: Int?) -> Member {
  Member { ..newcomer(id, "Member {id}", jan(1), party), terms: [days(1, 31)] }
}

// `ballots` has a letter for each member from id 0 on: Y for aye, N for no, A for an abstention,
// and anything else for no ballot.
pub fn vote_on(day: Int, ballots: Str) -> Vote {
  var vote = Vote { id: 100 + day, bill: 50, question: "Vote {day}", day: jan(day) }
  for id, letter in ballots.bytes {
    match letter {
      'Y' => vote.ballots[id] = :aye
      'N' => vote.ballots[id] = :no
      'A' => vote.ballots[id] = :abstain
      else => {}
    }
  }

  vote
}

// A register with the parties Red (1) and Blue (2) and one bill.
pub fn register_of(members: [Member], votes: [Vote], minimum: Minimum = 1) -> Register {
  var register = Register("Test Assembly")
  register.minimum = minimum
  register.put_party(Party { id: 1, name: "Red", color: :red })
  register.put_party(Party { id: 2, name: "Blue", color: :blue })
  register.put_bill(Bill { id: 50, title: "Roads Bill" })
  for member in members {
    register.put_member(member) catch e { panic("{e.message}") }
  }

  for vote in votes {
    register.put_vote(vote) catch e { panic("{e.message}") }
  }

  register
}
