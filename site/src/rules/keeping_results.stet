// Correcting a term, a leave or a membership never changes any vote's result.
import ./change { Change }
import ./division { division_of }
import ./register { Register }
import ./revision { Revision }

pub proof fn corrections_keep_results(was: Register, now: Register, id: Int, revision: Revision) {
  require Change.revise(id, revision).turns(was, now)
  claim every vote_id, vote in was.votes {
    now.votes.get(vote_id) is some(kept)
      and if division_of(vote, was) returns before and division_of(kept, now) returns after {
        before.tally == after.tally
      }
  }
}
