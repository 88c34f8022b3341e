// Finds the ballots that have been entered in a vote's form, and that another tab's change has left
// with nobody to go to.
import ../member { could_attend }
import ../register { Register }
import ../vote_draft { VoteDraft }
import ./doubt { Doubt }
import ./seen { Seen }

// Whether a member who can't attend, and has a ballot entered, couldn't by the dates that were
// seen.
pub spec fn spares_ballot(seen: Seen, draft: VoteDraft, id: Int, register: Register) -> Bool {
  if draft.entered.get(id) is some(some(_)) and draft.day is some(day) {
    could_attend(register.members[id], day)
      or (seen.snapshot(:member(id)) is some(:member(was)) and not could_attend(was, day))
  }
}

// Says why the ballot that's been entered for this member can't be saved, or returns none.
pub fn ballot_doubt(seen: Seen, draft: VoteDraft, id: Int, register: Register) -> Doubt? {
  claim if result is none { spares_ballot(seen, draft, id, register) }

  if seen.doubt(:member(id), register) is some(doubt) { return doubt }
  member = register.members[id]
  if draft.entered.get(id) is some(some(_))
      and member.duty_on(try draft.day) != :expected
      and seen.is_corrected(:member(id), register) {
    return :cannot_attend(member.name)
  }

  none
}

pub data Stray { key member: Int, name: Text, doubt: Doubt }

pub fn stray_ballots(seen: Seen, draft: VoteDraft, register: Register) -> List<Stray> {
  draft.entered.keys().filter_map(id => {
    name = (try seen.snapshot(:member(id))).name()
    Stray { member: id, name, doubt: try ballot_doubt(seen, draft, id, register) }
  })
}
