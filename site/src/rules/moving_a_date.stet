// What moving a membership's date can change, proved from the dialog's draft through to the
// figures.
import time { Date }
import ../rules/analysis { Analysis, lists_each_member }
import ../rules/change { Change }
import ../rules/impact { corrections_line_up }
import ../rules/party_history { Membership }
import ../rules/register { Register }
import ../rules/vote { agree_on, only_the_day_matters }
import ./date_draft { DateDraft, draft_of }

// Someone opens a member's membership, and gives it a new first day.
pub data Move { member: Int, membership: Membership, since: Date }

spec fn Move.draft(self) -> DateDraft {
  DateDraft { ..draft_of(@member, :membership(@membership)), first: @since }
}

// Whether the day is between the old date and the new.
spec fn Move.passes(self, day: Date) -> Bool { (day < @membership.since) != (day < @since) }

// It changes that member's party between the old date and the new. It changes nobody's party on any
// other day, and no vote, term or leave.
pub proof fn changes_only_days_between(
  move: Move,
  register: Register,
  change: Change,
  next: Register,
) {
  require identical(move.draft().propose(register), :ready(change, next))
  claim identical(next.votes, register.votes)
  claim every id, member in register.members {
    next.members.get(id) is some(now)
      and now.terms == member.terms
      and now.leaves == member.leaves
      and every day: Date {
        now.parties.party_on(day) == member.parties.party_on(day)
          or (id == move.member and move.passes(day))
      }
  }
}

// So it changes nobody's attendance, and no verdict on a vote that isn't between those dates.
pub proof fn spares_other_votes(
  move: Move,
  register: Register,
  change: Change,
  next: Register,
  before: Analysis,
  after: Analysis,
) {
  require identical(move.draft().propose(register), :ready(change, next))
  require before.is_of(register) and after.is_of(next)
  claim after.standings.size == before.standings.size
  claim every at, was in before.standings { was.attendance == after.standings[at].attendance }
  claim every at, was in before.standings {
    every i, vote in before.votes {
      move.passes(vote.day) or was.marks[i] == after.standings[at].marks[i]
    }
  }

  changes_only_days_between(move, register, change, next)
  if change is :revise(id, revision) {
    corrections_line_up(register, next, id, revision, before, after)
  }

  lists_each_member(before, register)
  lists_each_member(after, next)
  spec (a, b) = (before.members(), after.members())
  prove a.size == b.size
  prove every at, member in a {
    member.id == b[at].id and member.terms == b[at].terms and member.leaves == b[at].leaves
  }

  prove every at, member in a {
    every day: Date { move.passes(day) or agree_on(member, b[at], day) }
  }

  prove every at, was in before.standings {
    every i, vote in before.votes {
      if not move.passes(vote.day) { was.marks[i] == after.standings[at].marks[i] }
    }
  } by {
    only_the_day_matters(a, b, vote, at, was.marks[i], after.standings[at].marks[i])
  }
}
