// A term, a leave or a membership while it's being filled in.
import time { Date }
import ../rules/change { Change, Refused, changed }
import ../rules/member { Leave }
import ../rules/party_history { Membership }
import ../rules/period { Period }
import ../rules/register { Register }
import ../rules/revision { Entry, Revision }

pub type Kind = membership | leave | term

// `original` is the entry that's being corrected, if it isn't a new one.
pub data DateDraft {
  member: Int,
  kind: Kind,
  original: Entry? = none,
  first: Date? = none,
  last: Date? = none,
  party: Int? = none,
  reason: Text = "",
  is_removed: Bool = false,
}

pub fn draft_of(member: Int, entry: Entry) -> DateDraft {
  base = DateDraft { member, kind: :term, original: entry }
  match entry {
    :term(term) => DateDraft { ..base, first: term.first, last: term.last }
    :leave(Leave { period, reason }) => DateDraft {
      ..base,
      kind: :leave,
      first: period.first,
      last: period.last,
      reason,
    }
    :membership(it) => DateDraft { ..base, kind: :membership, first: it.since, party: it.party }
  }
}

fn DateDraft.entry(self, first: Date) -> Entry {
  if @kind == :membership {
    return :membership(Membership { since: first, party: @party })
  }

  period = Period.between(first, @last)
    else fail Refused { message: "The last day can't come before the first." }
  if @kind == :term { :term(period) } else { :leave(Leave { period, reason: @reason.trim() }) }
}

// What saving the draft would do. It's `unfinished` until it has a first day, and differs from the
// original.
pub type Proposal = unfinished | refused(Text) | ready(change: Change, register: Register)

pub fn DateDraft.propose(self, register: Register) -> Proposal {
  {
    after = if @is_removed { none } else { some(@entry(@first else return :unfinished)) }
    if after == @original { return :unfinished }
    change = Change.revise(@member, Revision { before: @original, after })
    Proposal.ready(change, changed(register, change))
  } catch refused {
    :refused(refused.message)
  }
}
