// Joins the memberships of one person's two records. Simply putting them in order wouldn't do,
// since a membership lasts until the next begins, even through the other record's term.
import time { Date }
import ./member { Member }
import ./party_history { Membership, PartyHistory }
import ./period { Period }

// The first day on which the two records have the member in different parties.
pub data PartyClash { day: Date }

fn is_in_office(member: Member, day: Date) -> Bool { member.duty_on(day) != :out_of_office }

fn has_joined(member: Member, day: Date) -> Bool {
  member.parties.memberships.any(it => it.since <= day)
}

fn joins_on(member: Member, day: Date) -> Bool {
  member.parties.memberships.any(it => it.since == day)
}

// Whether a record has a say in the day's party. Being an independent only for want of a membership
// gives way to the other record, if that's in office and has one.
fn has_say(member: Member, other: Member, day: Date) -> Bool {
  gives_way = not has_joined(member, day) and is_in_office(other, day) and has_joined(other, day)
  joins_on(member, day) or (is_in_office(member, day) and not gives_way)
}

// The only days on which a record can gain a say, lose it to the other, or change its party.
fn turning_days(member: Member) -> List<Date> {
  member.parties.memberships.map(it => it.since)
    + member.terms.map(it => it.first)
    + member.terms.filter_map(Period.day_after)
}

// Successive memberships of the same party become one.
pub fn joined_parties(a: Member, b: Member) -> PartyHistory {
  var joined = PartyHistory()
  for day in (turning_days(a) + turning_days(b)).sorted() {
    (a_says, b_says) = (has_say(a, b, day), has_say(b, a, day))
    if not a_says and not b_says { continue }
    party = if a_says { a.parties.party_on(day) } else { b.parties.party_on(day) }
    if b_says and b.parties.party_on(day) != party { fail PartyClash { day } }

    is_first = joined.memberships.is_empty() and (joins_on(a, day) or joins_on(b, day))
    if is_first or party != joined.latest() {
      joined.add(Membership { since: day, party }) catch _ { panic("a day has one party") }
    }
  }

  joined
}
