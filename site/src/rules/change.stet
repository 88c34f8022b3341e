// Every way of changing the register. A change is a value, so it can be tried on a copy first.
import ./heading { Heading, Record, heading_of }
import ./import_result { ImportResult }
import ./member { Member }
import ./merger { Merger }
import ./name { Name }
import ./register {
  Bill, Minimum, Party, Refusal, Register, drops_ballots, others_stay, sets, unused_id,
}
import ./revision { DateError, Revision, revised }
import ./vote_draft { VoteDraft }

pub type Change =
  | revise(member: Int, revision: Revision)
  | put_member(Member)
  | rename_member(member: Int, name: Name, constituency: Text)
  | remove_member(Int)
  | put_party(Party)
  | remove_party(Int)
  | put_bill(Bill)
  | remove_bill(Int)
  | enter_vote(VoteDraft)
  | remove_vote(Int)
  | configure(name: Name, minimum: Minimum)
  | replace(Register)
  | apply_import(ImportResult)
  | merge(Merger)

pub data Refused { message: Text }

// The record that the change adds, saves over or removes. A revision checks its own old entry.
fn Change.record(self, register: Register) -> Record? {
  match self {
    :put_member(member) => :member(member.id)
    :rename_member(id, _, _) | :remove_member(id) => :member(id)
    :merge(merger) => :member(merger.duplicate)
    :put_party(party) => :party(party.id)
    :remove_party(id) => :party(id)
    :put_bill(bill) => :bill(bill.id)
    :remove_bill(id) => :bill(id)
    :enter_vote(draft) => :vote(draft.id else unused_id(register.votes))
    :remove_vote(id) => :vote(id)
    :configure(_, _) => :settings
    :revise(_, _) | :replace(_) | :apply_import(_) => none
  }
}

fn Change.is_overtaken(self, register: Register, seen: Heading?) -> Bool {
  // An import has no one heading. Its preview saw the whole register.
  if self is :apply_import(outcome) { return seen is not none or outcome.before != register }
  if self is :merge(merger) and merger.before != register { return true }
  @record(register) is some(record) and heading_of(register, record) != seen
}

spec fn Change.sets_members(self, was: Map<Int, Member>, now: Map<Int, Member>) -> Bool {
  match self {
    :revise(id, revision) => was.get(id) is some(member)
      and now.get(id) is some(corrected)
      and revision.turns(member, corrected)
      and others_stay(was, now, id)
    :put_member(member) => sets(was, now, member.id, member)
    :rename_member(id, name, constituency) =>
      was.get(id) is some(member) and sets(was, now, id, Member { ..member, name, constituency })
    :remove_member(id) => sets(was, now, id, none)
    else => identical(now, was)
  }
}

// Whether `now` is `was` with this change made, and with nothing else changed.
pub spec fn Change.turns(self, was: Register, now: Register) -> Bool {
  if self is :replace(other) { return identical(now, other) }
  if self is :apply_import(outcome) {
    return outcome.before == was and identical(now, outcome.after)
  }

  if self is :merge(merger) { return merger.before == was and identical(now, merger.after) }

  @sets_members(was.members, now.members)
    and match self {
      :enter_vote(draft) =>
        draft.vote(was) is some(vote) and sets(was.votes, now.votes, vote.id, vote)
      :remove_vote(id) => sets(was.votes, now.votes, id, none)
      :remove_member(id) => drops_ballots(was.votes, now.votes, id)
      else => identical(now.votes, was.votes)
    }
    and match self {
      :put_party(party) => sets(was.parties, now.parties, party.id, party)
      :remove_party(id) => sets(was.parties, now.parties, id, none)
      else => identical(now.parties, was.parties)
    }
    and match self {
      :put_bill(bill) => sets(was.bills, now.bills, bill.id, bill)
      :remove_bill(id) => sets(was.bills, now.bills, id, none)
      else => identical(now.bills, was.bills)
    }
    and match self {
      :configure(name, minimum) => now.name == name and now.minimum == minimum
      else => now.name == was.name and now.minimum == was.minimum
    }
}

// Whether all that the change refers to is in the register, and all that it removes is unused.
pub spec fn Change.fits(self, register: Register) -> Bool {
  match self {
    :revise(id, revision) => register.members.get(id) is some(member)
      and revision.fits(member)
      and (if revision.after is some(:membership(it)) and it.party is some(party) {
        register.parties.has(party)
      })
    :put_member(member) => every it in member.parties.memberships {
      if it.party is some(party) { register.parties.has(party) }
    }
    :rename_member(id, _, _) => register.members.has(id)
    :remove_party(id) => every _, member in register.members {
      every it in member.parties.memberships { it.party != id }
    }
    :remove_bill(id) => every _, vote in register.votes { vote.bill != id }
    :enter_vote(draft) => register.bills.has(draft.bill) and draft.day is not none
    else => true
  }
}

proof fn keeps_headings(register: Register, outcome: ImportResult) {
  require outcome.before == register
  claim every record: Record {
    heading_of(register, record) is none
      or heading_of(outcome.after, record) == heading_of(register, record)
  }

  prove every id, it in register.members { outcome.before.members.get(id) == it }
  prove every id, it in register.parties { outcome.before.parties.get(id) == it }
  prove every id, it in register.bills { outcome.before.bills.get(id) == it }
  prove every id, it in register.votes { outcome.before.votes.get(id) == it }
}

proof fn keeps_other_headings(register: Register, merger: Merger) {
  require merger.before == register
  claim every record: Record {
    record == :member(merger.duplicate)
      or heading_of(merger.after, record) == heading_of(register, record)
  }

  prove every id: Int { merger.before.members.get(id) == register.members.get(id) }
  prove every id: Int { merger.before.parties.get(id) == register.parties.get(id) }
  prove every id: Int { merger.before.bills.get(id) == register.bills.get(id) }
  prove every id: Int { merger.before.votes.get(id) == register.votes.get(id) }
}

// Returns the register with the change made, or fails with a sentence that says why it can't be.
// `seen` is the record's heading when its form was opened, or none for a new record.
pub fn changed(register: Register, change: Change, seen: Heading? = none) -> Register {
  claim succeeds == (change.fits(register) and not change.is_overtaken(register, seen))
  claim if succeeds { change.turns(register, result) }

  // Nobody saves over, or removes, a heading that they haven't seen.
  claim if succeeds and change is not :replace(_) {
    every record: Record {
      was = heading_of(register, record)
      was == seen or heading_of(result, record) == was
    }
  }

  // A correction changes one member's dates. Every other member, and every vote, is left alone.
  claim if succeeds and change is :revise(id, revision) {
    identical(result.votes, register.votes)
      and others_stay(register.members, result.members, id)
      and identical(result.members[id], revised(register.members[id], revision))
  }

  if change.is_overtaken(register, seen) {
    fail Refused { message: "This has been changed in another tab. Close it and open it again." }
  }

  if change is :apply_import(outcome) {
    proof keeps_headings(register, outcome)
  }

  if change is :merge(merger) {
    proof keeps_other_headings(register, merger)
  }

  var next = register
  make(edit next, change) catch e {
    match e {
      Refusal(refusal) => fail Refused { message: refusal.message }
      DateError(error) => fail Refused { message: error.message }
    }
  }

  next
}

fn make(edit register: Register, change: Change) {
  match change {
    :revise(id, revision) => {
      member = register.members.get(id) else fail Refusal.unknown_member
      register.put_member(revised(member, revision))
    }
    :put_member(member) => register.put_member(member)
    :rename_member(id, name, constituency) => {
      member = register.members.get(id) else fail Refusal.unknown_member
      register.put_member(Member { ..member, name, constituency })
    }
    :remove_member(id) => register.remove_member(id)
    :put_party(party) => register.put_party(party)
    :remove_party(id) => register.remove_party(id)
    :put_bill(bill) => register.put_bill(bill)
    :remove_bill(id) => register.remove_bill(id)
    :enter_vote(draft) => register.put_vote(draft.vote(register) else fail Refusal.undated_vote)
    :remove_vote(id) => register.remove_vote(id)
    :configure(name, minimum) => (register.name, register.minimum) = (name, minimum)
    :replace(other) => register = other
    :apply_import(outcome) => register = outcome.after
    :merge(merger) => register = merger.after
  }
}
