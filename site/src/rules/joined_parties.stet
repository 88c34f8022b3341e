// Joins the memberships of one person's two records. Simply putting them in order wouldn't do,
// since a membership lasts until the next begins, even through the other record's term.
import time { Date }
import ./member { Member, held_office }
import ./party_history { Membership, PartyHistory, party_lasts }
import ./period { Period }

// The first day on which the two records have the member in different parties.
pub data PartyClash { day: Date }

fn has_joined(member: Member, day: Date) -> Bool {
  member.parties.memberships.any(it => it.since <= day)
}

fn joins_on(member: Member, day: Date) -> Bool {
  member.parties.memberships.any(it => it.since == day)
}

// Whether a record has a say in the day's party. Being an independent only for want of a membership
// gives way to the other record, if that's in office and has one.
fn has_say(member: Member, other: Member, day: Date) -> Bool {
  claim if result {
    held_office(member, day) or any it in member.parties.memberships { it.since == day }
  }

  gives_way = not has_joined(member, day) and other.is_in_office(day) and has_joined(other, day)
  joins_on(member, day) or (member.is_in_office(day) and not gives_way)
}

spec fn has_turning_days(days: [Date], member: Member) -> Bool {
  (every it in member.parties.memberships { days.has(it.since) }) and every term in member.terms {
    days.has(term.first) and (if term.day_after() is some(next) { days.has(next) })
  }
}

// The only days on which a record can gain a say, lose it to the other, or change its party.
fn turning_days(member: Member) -> List<Date> {
  claim has_turning_days(result, member)

  member.parties.memberships.map(it => it.since)
    + member.terms.map(it => it.first)
    + member.terms.filter_map(Period.day_after)
}

pub spec fn parties_clash(a: Member, b: Member, day: Date) -> Bool {
  has_say(a, b, day) and has_say(b, a, day) and a.parties.party_on(day) != b.parties.party_on(day)
}

// Whether the joined history has the party of each record that has a say that day.
spec fn follows(joined: PartyHistory, a: Member, b: Member, day: Date) -> Bool {
  (if has_say(a, b, day) { joined.party_on(day) == a.parties.party_on(day) })
    and (if has_say(b, a, day) { joined.party_on(day) == b.parties.party_on(day) })
}

proof fn record_lasts(member: Member, days: [Date], last: Date, day: Date) {
  require has_turning_days(days, member)
  require last <= day and every it in days { it <= last or day < it }
  claim member.parties.party_on(day) == member.parties.party_on(last)
  claim member.is_in_office(day) == member.is_in_office(last)
  claim has_joined(member, day) == has_joined(member, last)
  claim day == last or not joins_on(member, day)
}

// A day is just like the last turning day before it.
proof fn turning_days_suffice(joined: PartyHistory, a: Member, b: Member, days: [Date], day: Date) {
  require has_turning_days(days, a) and has_turning_days(days, b)
  require every it in joined.memberships { days.has(it.since) }
  require every it in days {
    if it <= day { follows(joined, a, b, it) }
  }

  claim follows(joined, a, b, day)

  if days.filter(it => it <= day).max() is some(last) {
    party_lasts(joined, last, day)
    record_lasts(a, days, last, day)
    record_lasts(b, days, last, day)
    prove follows(joined, a, b, last)
  }
}

// Successive memberships of the same party become one.
pub fn joined_parties(a: Member, b: Member) -> PartyHistory {
  claim fails == any day: Date { parties_clash(a, b, day) }
  claim if succeeds {
    every day: Date { follows(result, a, b, day) }
  }

  claim if succeeds {
    every at in 1..result.memberships.size {
      result.memberships[at - 1].party != result.memberships[at].party
    }
  }

  days = (turning_days(a) + turning_days(b)).sorted()
  prove has_turning_days(days, a) and has_turning_days(days, b)
  var joined = PartyHistory()
  for at, day in days {
    invariant every it in joined.memberships { days[..at].has(it.since) }
    invariant every done in days[..at] { follows(joined, a, b, done) }

    (a_says, b_says) = (has_say(a, b, day), has_say(b, a, day))
    if not a_says and not b_says { continue }
    party = if a_says { a.parties.party_on(day) } else { b.parties.party_on(day) }
    if b_says and b.parties.party_on(day) != party { fail PartyClash { day } }

    prove every it in joined.memberships { it.since <= day }
    prove joined.party_on(day) == joined.latest()
    is_first = joined.memberships.is_empty() and (joins_on(a, day) or joins_on(b, day))
    if is_first or party != joined.latest() {
      joined.add(Membership { since: day, party }) catch _ { panic("a day has one party") }
    }
  }

  prove every day: Date { follows(joined, a, b, day) } by {
    turning_days_suffice(joined, a, b, days, day)
  }

  joined
}
