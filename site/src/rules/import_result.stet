// The register before an import, and as it would be afterward.
import ./register { Register }
import ./vote { Vote }

// Whatever the file says, an import only adds records and changes ballots. So it never changes the
// dates of anyone who's already in the register.
pub type ImportResult { pub readonly before: Register, pub readonly after: Register }
  claim keeps_records(@before, @after)

pub fn ImportResult.new(take before: Register, take after: Register) -> ImportResult {
  proved require keeps_records(before, after)

  ImportResult { before, after }
}

pub fn ImportResult.changes_nothing(self) -> Bool { @after == @before }

pub spec fn all_stay<T>(was: Map<Int, T>, now: Map<Int, T>) -> Bool {
  every id, record in was { identical(now.get(id), some(record)) }
}

// Whether all that's in `was` is the same in `now`, apart from ballots.
pub spec fn keeps_records(was: Register, now: Register) -> Bool {
  now.name == was.name
    and now.minimum == was.minimum
    and all_stay(was.members, now.members)
    and all_stay(was.parties, now.parties)
    and all_stay(was.bills, now.bills)
    and every id, vote in was.votes {
      now.votes.get(id) is some(kept) and identical(kept, Vote { ..vote, ballots: kept.ballots })
    }
}
