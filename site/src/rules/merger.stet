// Merges a duplicate into the member who stays.
import time { Date }
import ./joined_parties { joined_parties }
import ./joined_periods { joined_leaves, joined_terms }
import ./member { Member }
import ./register { Register }
import ./vote { Vote }

// The register before a merge, and as it would be afterward.
pub type Merger {
  pub readonly kept: Int,
  pub readonly duplicate: Int,
  pub readonly before: Register,
  pub readonly after: Register,
}

// What the two records disagree about: the first day on which their parties differ, and the votes
// in which their ballots do, in order of date.
pub data Clashes { party_day: Date?, votes: List<Int> }

fn has_both(vote: Vote, kept: Int, duplicate: Int) -> Bool {
  vote.ballots.has(kept) and vote.ballots.has(duplicate)
}

fn clashing_votes(register: Register, kept: Int, duplicate: Int) -> List<Int> {
  register.votes_by_date()
    .filter(it => has_both(it, kept, duplicate) and it.ballots[kept] != it.ballots[duplicate])
    .map(it => it.id)
}

fn merged_member(kept: Member, duplicate: Member) -> Member {
  Member {
    ..kept,
    terms: joined_terms(kept.terms + duplicate.terms),
    leaves: joined_leaves(kept.leaves + duplicate.leaves),
    parties: joined_parties(kept, duplicate),
  }
}

fn with_ballots_copied(register: Register, from: Int, to: Int) -> Register {
  var copied = register
  for id, vote in register.votes {
    if vote.ballots.get(from) is some(choice) { copied.set_ballot(id, to, choice) }
  }

  copied
}

pub fn merger_of(register: Register, kept: Int, duplicate: Int) -> Merger {
  require kept != duplicate and register.members.has(kept) and register.members.has(duplicate)

  votes = clashing_votes(register, kept, duplicate)
  member = merged_member(register.members[kept], register.members[duplicate]) catch clash {
    fail Clashes { party_day: clash.day, votes }
  }

  if not votes.is_empty() { fail Clashes { party_day: none, votes } }

  var after = with_ballots_copied(register, duplicate, kept)
  after.put_member(member) catch _ { panic("both records' parties are in the register") }
  after.remove_member(duplicate)
  Merger { kept, duplicate, before: register, after }
}

// Returns the votes in which both records have a ballot, which is kept only once.
pub fn Merger.doubled_votes(self) -> List<Int> {
  @before.votes_by_date().filter(it => has_both(it, @kept, @duplicate)).map(it => it.id)
}
