// What a preview points out about a member. None of it stops the import.
import time { Date }
import ../rules/member { Member }
import ../rules/register { Register }
import ./word { Word, key_of }

pub type Finding =
  | namesake
  | absent(votes: Int)
  | other_terms
  | other_parties
  | other_party(day: Date, party: Word?)

pub data Note { member: Int, finding: Finding }

// Returns the party that a cell names, or none for an independent.
pub fn party_in(cell: Word?) -> Word? {
  if cell?.key == "independent" { none } else { cell }
}

// Whether that was the member's party on that day.
pub fn was_in(register: Register, member: Member, party: Word?, day: Date) -> Bool {
  id = member.parties.party_on(day) else return party is none
  party?.key == key_of(register.parties[id].name)
}
