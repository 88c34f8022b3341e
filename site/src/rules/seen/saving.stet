// Makes a form's change, unless another tab has changed what the form saw.
import ../change { Change, Refused, changed }
import ../import_result { ImportResult }
import ../member { could_attend }
import ../merger { Merger }
import ../register { Register }
import ./doubt { overtaken }
import ./seen { Seen }
import ./snapshot { RecordId, have_same_details, snapshot_of }
import ./stray_ballots { ballot_doubt, spares_ballot }
import ./topic { records_of }

// Whether the record's details are the same in both registers, or it's in neither.
spec fn keeps_details(was: Register, now: Register, record: RecordId) -> Bool {
  have_same_details(snapshot_of(now, record), snapshot_of(was, record))
}

proof fn import_keeps_details(register: Register, outcome: ImportResult) {
  require outcome.before == register
  claim every record: RecordId {
    snapshot_of(register, record) is none or keeps_details(register, outcome.after, record)
  }

  prove every id, it in register.members { outcome.before.members.get(id) == it }
  prove every id, it in register.parties { outcome.before.parties.get(id) == it }
  prove every id, it in register.bills { outcome.before.bills.get(id) == it }
  prove every id, it in register.votes { outcome.before.votes.get(id) == it }
}

proof fn merge_keeps_other_details(register: Register, merger: Merger) {
  require merger.before == register
  claim every record: RecordId {
    record == :member(merger.duplicate) or keeps_details(register, merger.after, record)
  }

  prove every id: Int { merger.before.members.get(id) == register.members.get(id) }
  prove every id: Int { merger.before.parties.get(id) == register.parties.get(id) }
  prove every id: Int { merger.before.bills.get(id) == register.bills.get(id) }
  prove every id: Int { merger.before.votes.get(id) == register.votes.get(id) }
}

// No change but a replacement alters the details of a record that it doesn't say it edits.
proof fn edits_one_record(register: Register, change: Change, next: Register) {
  require change.turns(register, next)
  claim if change is not :replace(_) {
    every record: RecordId {
      keeps_details(register, next, record)
        or if change is :apply_import(_) {
          snapshot_of(register, record) is none
        } else {
          records_of(change, register).edited == record
        }
    }
  }

  if change is :apply_import(outcome) { import_keeps_details(register, outcome) }
  if change is :merge(merger) { merge_keeps_other_details(register, merger) }
  if change is :enter_vote(draft) and draft.vote(register) is some(vote) {
    prove records_of(change, register).edited == :vote(vote.id)
  }
}

// Nor does it alter anything about a member whom it doesn't name, unless it puts in that member.
proof fn spares_unnamed_members(register: Register, change: Change, next: Register) {
  require change.turns(register, next)
  claim if change is not :replace(_) {
    every id, member in register.members {
      next.members.get(id) == member
        or records_of(change, register).named.has(:member(id))
        or (change is :put_member(it) and it.id == id)
    }
  }
}

// Returns the register with the change made, or fails with a sentence that says why it can't be.
pub fn changed_as_seen(register: Register, change: Change, seen: Seen) -> Register {
  spec needed = records_of(change, register)
  spec is_overtaken = needed.edited is some(it) and seen.is_overtaken(it, register)
  claim if succeeds {
    not is_overtaken and changed(register, change) returns it and identical(it, result)
  }

  claim if not is_overtaken and every it in needed.named { seen.is_undisturbed(it, register) } {
    succeeds == (changed(register, change) returns _)
  }

  // Nobody saves over, or removes, details that they haven't seen. An import only adds records.
  claim if succeeds and change is not :replace(_) {
    every record: RecordId {
      shown = if change is :apply_import(_) { none } else { seen.snapshot(record) }
      have_same_details(snapshot_of(register, record), shown)
        or keeps_details(register, result, record)
    }
  }

  // Nobody's record changes, but for a member whom the form saw.
  claim if succeeds and change is not :replace(_) {
    every id, member in register.members {
      result.members.get(id) == member
        or seen.is_true_of(:member(id), register)
        or (change is :put_member(it) and it.id == id)
    }
  }

  // No membership is given in a party that the form didn't see.
  claim if succeeds and change is :revise(_, revision) {
    if revision.after is some(:membership(it)) and it.party is some(party) {
      seen.is_true_of(:party(party), result)
    }
  }

  claim if succeeds and change is :put_member(member) {
    every it in member.parties.memberships {
      if it.party is some(party) { seen.is_true_of(:party(party), result) }
    }
  }

  // A vote goes under the bill that was seen. Each ballot goes to the member who was seen, and is
  // left out only if they couldn't attend by the dates that the form saw.
  claim if succeeds and change is :enter_vote(draft) and draft.vote(register) is some(vote) {
    seen.is_true_of(:bill(draft.bill), result) and every id, ballot in draft.entered {
      seen.is_true_of(:member(id), result)
        and (result.ballot(vote.id, id) == ballot
          or (seen.snapshot(:member(id)) is some(:member(was)) and not could_attend(was, vote.day)))
    }
  }

  records = records_of(change, register)
  for record in records.named {
    doubt = seen.doubt(record, register) else continue
    is_ballot = change is :enter_vote(_) and record is :member(_)
    fail Refused { message: if is_ballot { doubt.ballot_refusal() } else { doubt.refusal() } }
  }

  prove every it in records.named { seen.is_true_of(it, register) }
  if change is :enter_vote(draft) {
    for id, _ in draft.entered {
      doubt = ballot_doubt(seen, draft, id, register) else continue
      fail Refused { message: doubt.ballot_refusal() }
    }

    prove every id, _ in draft.entered { spares_ballot(seen, draft, id, register) }
  }

  if records.edited is some(record) and seen.is_overtaken(record, register) {
    fail Refused { message: overtaken }
  }

  next = changed(register, change)
  proof edits_one_record(register, change, next)
  proof spares_unnamed_members(register, change, next)
  next
}
