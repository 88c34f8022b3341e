// A term, a leave or a membership while it's being filled in.
import time { Date }
import ../rules/change { Change, Refused, changed }
import ../rules/member { Leave }
import ../rules/party_history { Membership }
import ../rules/period { Period }
import ../rules/register { Register, others_stay }
import ../rules/revision { Entry, Revision }
import ./member { Member }
import ./seen/seen { Seen }
import ./seen/topic { Topic }

pub type Kind = membership | leave | term

// `original` is the entry that's being corrected, if it isn't a new one.
pub data DateDraft {
  member: Int,
  kind: Kind,
  original: Entry? = none,
  first: Date? = none,
  last: Date? = none,
  party: Int? = none,
  reason: Text = "",
  is_removed: Bool = false,
}

// Whether the draft's fields hold this entry. Spaces around a leave's reason don't matter.
spec fn DateDraft.holds(self, entry: Entry) -> Bool {
  match entry {
    :term(term) => @kind == :term and @first == term.first and @last == term.last
    :leave(leave) => @kind == :leave
      and @first == leave.period.first
      and @last == leave.period.last
      and (leave.reason == @reason or leave.reason == @reason.trim())
    :membership(it) => @kind == :membership and @first == it.since and @party == it.party
  }
}

// Whether this is the revision that's been filled in.
spec fn DateDraft.asks_for(self, revision: Revision) -> Bool {
  revision.before == @original
    and if @is_removed { revision.after is none } else { revision.after is some(it) and @holds(it) }
}

pub fn draft_of(member: Int, entry: Entry) -> DateDraft {
  claim result.member == member and result.original == entry
  claim result.holds(entry) and not result.is_removed

  base = DateDraft { member, kind: :term, original: entry }
  match entry {
    :term(term) => DateDraft { ..base, first: term.first, last: term.last }
    :leave(Leave { period, reason }) => DateDraft {
      ..base,
      kind: :leave,
      first: period.first,
      last: period.last,
      reason,
    }
    :membership(it) => DateDraft { ..base, kind: :membership, first: it.since, party: it.party }
  }
}

pub fn DateDraft.topic(self) -> Topic {
  :dates(@member, @original, if @kind == :membership { @party } else { none })
}

fn DateDraft.entry(self, first: Date) -> Entry {
  if @kind == :membership {
    return :membership(Membership { since: first, party: @party })
  }

  period = Period.between(first, @last)
    else fail Refused { message: "The last day can't come before the first." }
  if @kind == :term { :term(period) } else { :leave(Leave { period, reason: @reason.trim() }) }
}

// What saving the draft would do. It's `unfinished` until it has a first day, and differs from the
// original. It's `overtaken` if another tab has changed whom, or which party, it's about.
pub type Proposal =
  | unfinished
  | overtaken(Text)
  | refused(Text)
  | ready(change: Change, register: Register)

pub fn DateDraft.propose(self, register: Register) -> Proposal {
  // The change is what was filled in, and the preview is the register with just that change made.
  claim if result is :ready(change, previewed) {
    change is :revise(id, revision)
      and id == @member
      and @asks_for(revision)
      and change.turns(register, previewed)
  }

  // Saving makes the same change, and so gives the register that was previewed.
  claim if result is :ready(change, previewed) {
    changed(register, change) returns saved and identical(saved, previewed)
  }

  // Any correction that fits can be saved.
  claim every revision: Revision {
    if @asks_for(revision)
        and @reason == @reason.trim()
        and revision.after != revision.before
        and Change.revise(@member, revision).fits(register) {
      result is :ready(_, _)
    }
  }

  {
    after = if @is_removed { none } else { some(@entry(@first else return :unfinished)) }
    if after == @original { return :unfinished }
    change = Change.revise(@member, Revision { before: @original, after })
    Proposal.ready(change, changed(register, change))
  } catch refused {
    :refused(refused.message)
  }
}

// Proposes the draft of a form that has seen this much. If nobody has the member's number any more,
// `propose` says so in its own words.
pub fn DateDraft.propose_as_seen(self, register: Register, seen: Seen) -> Proposal {
  claim result is :overtaken(_) or identical(result, @propose(register))

  if register.members.has(@member) and seen.first_doubt(register) is some(doubt) {
    return :overtaken(doubt.refusal())
  }

  @propose(register)
}

// Whether the registers are the same, but for the reasons of this member's leaves.
spec fn differ_only_in_reasons(a: Register, b: Register, id: Int) -> Bool {
  (one, other) = (a.members[id], b.members[id])
  a.minimum == b.minimum
    and identical(a.parties, b.parties)
    and identical(a.bills, b.bills)
    and identical(a.votes, b.votes)
    and others_stay(a.members, b.members, id)
    and identical(other, Member { ..one, leaves: other.leaves })
    and one.leaves.map(it => it.period) == other.leaves.map(it => it.period)
}

// Returns the register whose figures are previewed, or none if they can't differ from today's. A
// reason changes no figure, so it's left out, and the answer stays the same while one is typed.
pub fn Proposal.previewed(self) -> Register? {
  claim if self is :ready(:revise(id, revision), register) {
    match (revision.after, result) {
      (some(:leave(_)), some(shown)) => differ_only_in_reasons(register, shown, id)
      (some(:leave(now)), none) => revision.before is some(:leave(was)) and was.period == now.period
      else => identical(result, some(register))
    }
  }

  :ready(:revise(id, revision), register) = self else return none
  some(:leave(leave)) = revision.after else return register
  if revision.before is some(:leave(was)) and was.period == leave.period { return none }
  without_reasons(register, id)
}

fn without_reasons(take register: Register, id: Int) -> Register {
  member = register.members[id]
  leaves = member.leaves.map(it => Leave { period: it.period })
  register.put_member(Member { ..member, leaves }) catch _ { panic("their parties are the same") }
  register
}
