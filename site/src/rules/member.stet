// A member of parliament, and the dates that decide which votes they're measured on.
import json { Json }
import text_search
import time { Date }
import ./name { Name }
import ./party_history { Membership, PartyHistory }
import ./period { Period }

pub data Leave { period: Period, reason: Text = "" }
pub Leave is Json

// A file may give a member terms or leaves that overlap, though no correction can. A day that's
// covered twice counts once.
pub data Member {
  key id: Int,
  name: Name,
  constituency: Text = "",
  terms: List<Period> = [],
  leaves: List<Leave> = [],
  parties: PartyHistory = PartyHistory(),
}

pub Member is Json

// A member whose term and first membership begin on the same day.
pub fn newcomer(id: Int, name: Name, seated: Date, party: Int?) -> Member {
  claim result.id == id and result.name == name and result.leaves.is_empty()
  claim result.terms == [Period { first: seated }]
  claim result.parties.memberships == [Membership { since: seated, party }]

  var parties = PartyHistory()
  parties.add(Membership { since: seated, party }) catch _ { panic("the history is empty") }
  Member { id, name, terms: [Period { first: seated }], parties }
}

// Members go by name, ignoring capitals and accents. Names that are then equal go by their exact
// spelling, and namesakes by their ids.
pub spec fn Member.name_order(self) -> (Text, Text, Int) { (text_search.fold(@name), @name, @id) }

pub type Duty = out_of_office | on_leave | expected

pub spec fn held_office(member: Member, day: Date) -> Bool {
  any term in member.terms { term.covers(day) }
}

// Whether a member could have attended on a day, as the claims about figures put it.
pub spec fn could_attend(member: Member, day: Date) -> Bool {
  held_office(member, day) and (every leave in member.leaves { not leave.period.covers(day) })
}

pub fn Member.is_in_office(self, day: Date) -> Bool {
  claim result == held_office(self, day)

  @terms.any(term => term.covers(day))
}

pub fn Member.duty_on(self, day: Date) -> Duty {
  claim (result == :expected) == could_attend(self, day)
  claim (result == :out_of_office) == (every term in @terms { not term.covers(day) })

  if not @is_in_office(day) { return :out_of_office }
  if @leaves.any(leave => leave.period.covers(day)) { :on_leave } else { :expected }
}
