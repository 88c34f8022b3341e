// Which records a form depends on. What it watches and what its save checks both come from here.
import ../change { Change }
import ../register { Register, unused_id }
import ../revision { Entry, party_of }
import ../vote_draft { VoteDraft }
import ./snapshot { RecordId }

// What a form is about, as far as it has been filled in. A number is none until there is one.
pub type Topic =
  | member(Int)
  | new_member(id: Int?, parties: List<Int?>)
  | dates(member: Int, original: Entry?, party: Int?)
  | merge(kept: Int, duplicate: Int?)
  | party(Int?)
  | bill(Int?)
  | vote(Int)
  | vote_draft(VoteDraft)
  | settings
  | whole_register

// `edited` is the record that's added, saved over or removed. `named` has the members, bills and
// parties that are referred to by number.
pub data Records { edited: RecordId? = none, named: List<RecordId> = [] }

pub fn Records.all(self) -> List<RecordId> {
  if @edited is some(it) and not @named.has(it) { @named + [it] } else { @named }
}

fn parties(ids: [Int?]) -> List<RecordId> { ids.filter_map(id => RecordId.party(try id)) }

fn bill_of(vote: Int?, register: Register) -> List<RecordId> {
  if vote is some(id) and register.votes.get(id) is some(it) { [:bill(it.bill)] } else { [] }
}

pub fn Topic.records(self, register: Register) -> Records {
  match self {
    :member(id) => Records { edited: :member(id), named: [:member(id)] }
    :new_member(id, joined) => Records {
      edited: id.map(it => RecordId.member(it)),
      named: parties(joined),
    }
    // No record is saved over, since a revision checks its own old entry.
    :dates(member, original, party) => Records {
      named: [RecordId.member(member)] + parties([party_of(original), party]),
    }
    :merge(kept, none) => Records { named: [:member(kept)] }
    :merge(kept, some(duplicate)) => Records {
      edited: :member(duplicate),
      named: [:member(kept), :member(duplicate)],
    }
    :party(id) => Records { edited: id.map(it => RecordId.party(it)) }
    :bill(id) => Records { edited: id.map(it => RecordId.bill(it)) }
    :vote(id) => Records { edited: :vote(id), named: bill_of(id, register) }
    :vote_draft(draft) => Records {
      edited: :vote(draft.id else unused_id(register.votes)),
      named: bill_of(draft.id, register)
        + [RecordId.bill(draft.bill)]
        + draft.entered.keys().map(id => RecordId.member(id)),
    }
    :settings => Records { edited: :settings }
    // An import checks the whole register that it previewed, and a replacement checks nothing.
    :whole_register => Records {}
  }
}

fn topic_of(change: Change) -> Topic {
  match change {
    :rename_member(id, _, _) | :remove_member(id) => :member(id)
    :put_member(member) => :new_member(member.id, member.parties.memberships.map(it => it.party))
    :revise(id, revision) => :dates(id, revision.before, party_of(revision.after))
    :merge(merger) => :merge(merger.kept, merger.duplicate)
    :put_party(party) => :party(party.id)
    :remove_party(id) => :party(id)
    :put_bill(bill) => :bill(bill.id)
    :remove_bill(id) => :bill(id)
    :remove_vote(id) => :vote(id)
    :enter_vote(draft) => :vote_draft(draft)
    :configure(_, _) => :settings
    :replace(_) | :apply_import(_) => :whole_register
  }
}

// The records that a form has to have seen to make this change, whatever topic it gave.
pub fn records_of(change: Change, register: Register) -> Records {
  spec named = result.named
  claim match change {
    :revise(id, revision) => named.has(:member(id))
      and (if party_of(revision.after) is some(party) { named.has(:party(party)) })
    :put_member(member) => every it in member.parties.memberships {
      if it.party is some(id) { named.has(:party(id)) }
    }
    :rename_member(id, _, _) | :remove_member(id) => named.has(:member(id))
    :merge(merger) => named.has(:member(merger.kept)) and named.has(:member(merger.duplicate))
    :enter_vote(draft) => named.has(:bill(draft.bill))
      and every id, _ in draft.entered { named.has(:member(id)) }
    else => true
  }

  topic_of(change).records(register)
}
