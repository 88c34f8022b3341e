// Every way of changing the register. A change is a value, so it can be tried on a copy first.
import ./import_result { ImportResult }
import ./member { Member }
import ./merger { Merger }
import ./name { Name }
import ./register { Bill, Minimum, Party, Refusal, Register, drops_ballots, others_stay, sets }
import ./revision { DateError, Revision, revised }
import ./seen/doubt { overtaken }
import ./vote_draft { VoteDraft }

pub type Change =
  | revise(member: Int, revision: Revision)
  | put_member(Member)
  | rename_member(member: Int, name: Name, constituency: Text)
  | remove_member(Int)
  | put_party(Party)
  | remove_party(Int)
  | put_bill(Bill)
  | remove_bill(Int)
  | enter_vote(VoteDraft)
  | remove_vote(Int)
  | configure(name: Name, minimum: Minimum)
  | replace(Register)
  | apply_import(ImportResult)
  | merge(Merger)

pub data Refused { message: Text }

// Whether the change holds a whole new register, which was worked out from some other one.
fn Change.is_stale(self, register: Register) -> Bool {
  match self {
    :apply_import(outcome) => outcome.before != register
    :merge(merger) => merger.before != register
    else => false
  }
}

spec fn Change.sets_members(self, was: Map<Int, Member>, now: Map<Int, Member>) -> Bool {
  match self {
    :revise(id, revision) => was.get(id) is some(member)
      and now.get(id) is some(corrected)
      and revision.turns(member, corrected)
      and others_stay(was, now, id)
    :put_member(member) => sets(was, now, member.id, member)
    :rename_member(id, name, constituency) =>
      was.get(id) is some(member) and sets(was, now, id, Member { ..member, name, constituency })
    :remove_member(id) => sets(was, now, id, none)
    else => identical(now, was)
  }
}

// Whether `now` is `was` with this change made, and with nothing else changed.
pub spec fn Change.turns(self, was: Register, now: Register) -> Bool {
  if self is :replace(other) { return identical(now, other) }
  if self is :apply_import(outcome) {
    return outcome.before == was and identical(now, outcome.after)
  }

  if self is :merge(merger) { return merger.before == was and identical(now, merger.after) }

  @sets_members(was.members, now.members)
    and match self {
      :enter_vote(draft) =>
        draft.vote(was) is some(vote) and sets(was.votes, now.votes, vote.id, vote)
      :remove_vote(id) => sets(was.votes, now.votes, id, none)
      :remove_member(id) => drops_ballots(was.votes, now.votes, id)
      else => identical(now.votes, was.votes)
    }
    and match self {
      :put_party(party) => sets(was.parties, now.parties, party.id, party)
      :remove_party(id) => sets(was.parties, now.parties, id, none)
      else => identical(now.parties, was.parties)
    }
    and match self {
      :put_bill(bill) => sets(was.bills, now.bills, bill.id, bill)
      :remove_bill(id) => sets(was.bills, now.bills, id, none)
      else => identical(now.bills, was.bills)
    }
    and match self {
      :configure(name, minimum) => now.name == name and now.minimum == minimum
      else => now.name == was.name and now.minimum == was.minimum
    }
}

// Whether all that the change refers to is in the register, and all that it removes is unused.
pub spec fn Change.fits(self, register: Register) -> Bool {
  match self {
    :revise(id, revision) => register.members.get(id) is some(member)
      and revision.fits(member)
      and (if revision.after is some(:membership(it)) and it.party is some(party) {
        register.parties.has(party)
      })
    :put_member(member) => every it in member.parties.memberships {
      if it.party is some(party) { register.parties.has(party) }
    }
    :rename_member(id, _, _) => register.members.has(id)
    :remove_party(id) => every _, member in register.members {
      every it in member.parties.memberships { it.party != id }
    }
    :remove_bill(id) => every _, vote in register.votes { vote.bill != id }
    :enter_vote(draft) => register.bills.has(draft.bill) and draft.day is not none
    else => true
  }
}

// Returns the register with the change made, or fails with a sentence that says why it can't be.
// A form's save goes through seen/saving.stet first.
pub fn changed(register: Register, change: Change) -> Register {
  claim succeeds == (change.fits(register) and not change.is_stale(register))
  claim if succeeds { change.turns(register, result) }

  // A correction changes one member's dates. Every other member, and every vote, is left alone.
  claim if succeeds and change is :revise(id, revision) {
    identical(result.votes, register.votes)
      and others_stay(register.members, result.members, id)
      and identical(result.members[id], revised(register.members[id], revision))
  }

  // A new vote is the last in the register, whatever its number or its date.
  claim if succeeds and change is :enter_vote(draft) and draft.vote(register) is some(vote) {
    draft.id is not none or result.votes.keys().last() == vote.id
  }

  if change.is_stale(register) { fail Refused { message: overtaken } }

  var next = register
  make(edit next, change) catch e {
    match e {
      Refusal(refusal) => fail Refused { message: refusal.message }
      DateError(error) => fail Refused { message: error.message }
    }
  }

  next
}

fn make(edit register: Register, change: Change) {
  match change {
    :revise(id, revision) => {
      member = register.members.get(id) else fail Refusal.unknown_member
      register.put_member(revised(member, revision))
    }
    :put_member(member) => register.put_member(member)
    :rename_member(id, name, constituency) => {
      member = register.members.get(id) else fail Refusal.unknown_member
      register.put_member(Member { ..member, name, constituency })
    }
    :remove_member(id) => register.remove_member(id)
    :put_party(party) => register.put_party(party)
    :remove_party(id) => register.remove_party(id)
    :put_bill(bill) => register.put_bill(bill)
    :remove_bill(id) => register.remove_bill(id)
    :enter_vote(draft) => register.put_vote(draft.vote(register) else fail Refusal.undated_vote)
    :remove_vote(id) => register.remove_vote(id)
    :configure(name, minimum) => (register.name, register.minimum) = (name, minimum)
    :replace(other) => register = other
    :apply_import(outcome) => register = outcome.after
    :merge(merger) => register = merger.after
  }
}
