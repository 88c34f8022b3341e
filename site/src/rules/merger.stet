// Merges a duplicate into the member who stays.
import time { Date }
import ./joined_parties { joined_parties, parties_clash }
import ./joined_periods { is_away, joined_leaves, joined_terms }
import ./member { Member, could_attend, held_office }
import ./overrun { Overrun, has_overrun, overruns }
import ./register { Register }
import ./tally { Choice }
import ./vote { Vote }

// The register before a merge, and as it would be afterward.
pub type Merger {
  pub readonly kept: Int,
  pub readonly duplicate: Int,
  pub readonly before: Register,
  pub readonly after: Register,
}
  claim @kept != @duplicate
  claim leaves_others_alone(@before, @after, @kept, @duplicate)
  // The member who stays keeps their name and constituency, and the duplicate is gone.
  claim @before.members.get(@kept) is some(was)
    and @after.members.get(@kept) is some(now)
    and now.name == was.name
    and now.constituency == was.constituency
  claim @before.members.has(@duplicate) and not @after.members.has(@duplicate)
  claim has_dates_of_both(
    @after.members[@kept],
    @before.members[@kept],
    @before.members[@duplicate],
  )
  claim is_joined_up(@after.members[@kept])
  claim keeps_duties(@after.members[@kept], @before.members[@kept], @before.members[@duplicate])
  claim keeps_duties(@after.members[@kept], @before.members[@duplicate], @before.members[@kept])
  // No ballot of either record is lost or altered, and none is made up.
  claim every vote: Int {
    every choice: Choice {
      (@after.ballot(vote, @kept) == choice)
        == (@before.ballot(vote, @kept) == choice or @before.ballot(vote, @duplicate) == choice)
    }
  }

// Whether every membership of the record is still true on its first day, and on each of its days in
// office.
spec fn keeps_parties(merged: Member, record: Member) -> Bool {
  every it in record.parties.memberships {
    every day: Date {
      if it.since == day or (it.since < day and held_office(record, day)) {
        merged.parties.party_on(day) == record.parties.party_on(day)
      }
    }
  }
}

spec fn sat_with(member: Member, party: Int?, day: Date) -> Bool {
  held_office(member, day) and member.parties.party_on(day) == party
}

// Whether no day in office or on leave is gained or lost, and the member is never judged against a
// party that neither record sat with that day.
spec fn has_dates_of_both(merged: Member, a: Member, b: Member) -> Bool {
  keeps_parties(merged, a) and keeps_parties(merged, b) and every day: Date {
    party = merged.parties.party_on(day)
    held_office(merged, day) == (held_office(a, day) or held_office(b, day))
      and is_away(merged.leaves, day) == (is_away(a.leaves, day) or is_away(b.leaves, day))
      and (if held_office(merged, day) { sat_with(a, party, day) or sat_with(b, party, day) })
  }
}

// Whether each day on which the record could attend still counts, unless the other record was in
// office then too, or has a leave that's known to have lasted until then.
spec fn keeps_duties(merged: Member, record: Member, other: Member) -> Bool {
  every day: Date {
    if could_attend(record, day) and not could_attend(merged, day) {
      held_office(other, day)
        or any it in other.leaves { it.period.last is not none and it.period.covers(day) }
    }
  }
}

// Whether there's a day between any two terms, no leaves overlap, and no membership repeats the one
// before.
spec fn is_joined_up(member: Member) -> Bool {
  memberships = member.parties.memberships
  member.terms.sorted((a, b) => a.day_after() is some(gap) and gap < b.first)
    and member.leaves.sorted((a, b) => a.period.last is some(end) and end < b.period.first)
    and every at in 1..memberships.size { memberships[at - 1].party != memberships[at].party }
}

// Whether all is as it was, but for these two members and their ballots.
spec fn leaves_others_alone(was: Register, now: Register, kept: Int, duplicate: Int) -> Bool {
  now.name == was.name
    and now.minimum == was.minimum
    and identical(now.parties, was.parties)
    and identical(now.bills, was.bills)
    and (every id, _ in now.votes { was.votes.has(id) })
    and (every id, vote in was.votes {
      now.votes.get(id) is some(it) and identical(it, Vote { ..vote, ballots: it.ballots })
    })
    and every other: Int {
      other == kept
        or other == duplicate
        or (identical(now.members.get(other), was.members.get(other))
          and every vote: Int { now.ballot(vote, other) == was.ballot(vote, other) })
    }
}

// What the two records disagree about: the first day on which their parties differ, the votes in
// which their ballots do, in order of date, and the leaves that would run into the other's term.
pub data Clashes { party_day: Date?, votes: List<Int>, overruns: List<Overrun> }

spec fn ballots_differ(register: Register, vote: Int, kept: Int, duplicate: Int) -> Bool {
  register.ballot(vote, kept) is some(one)
    and register.ballot(vote, duplicate) is some(other)
    and one != other
}

// Returns the votes in which both members have a ballot, in order of date.
fn votes_of_both(register: Register, kept: Int, duplicate: Int) -> List<Int> {
  claim every id: Int {
    result.has(id)
      == (register.ballot(id, kept) is not none and register.ballot(id, duplicate) is not none)
  }

  votes = register.votes_by_date()
  prove every vote in votes { identical(register.votes.get(vote.id), some(vote)) }
  votes.filter(it => it.ballots.has(kept) and it.ballots.has(duplicate)).map(it => it.id)
}

fn clashing_votes(register: Register, kept: Int, duplicate: Int) -> List<Int> {
  claim every id: Int {
    result.has(id) == ballots_differ(register, id, kept, duplicate)
  }

  votes_of_both(register, kept, duplicate)
    .filter(id => register.votes[id].ballots[kept] != register.votes[id].ballots[duplicate])
}

fn merged_member(kept: Member, duplicate: Member) -> Member {
  claim fails == any day: Date { parties_clash(kept, duplicate, day) }
  claim if succeeds {
    has_dates_of_both(result, kept, duplicate) and is_joined_up(result)
  }

  claim if succeeds {
    result.id == kept.id and result.name == kept.name and result.constituency == kept.constituency
  }

  Member {
    ..kept,
    terms: joined_terms(kept.terms + duplicate.terms),
    leaves: joined_leaves(kept.leaves + duplicate.leaves),
    parties: joined_parties(kept, duplicate),
  }
}

fn with_ballots_copied(register: Register, from: Int, to: Int) -> Register {
  require register.members.has(to)
  claim result.differs_only_in_ballots(register)
  claim every vote: Int {
    every voter: Int {
      result.ballot(vote, voter)
        == if voter == to and register.ballot(vote, from) is not none {
          register.ballot(vote, from)
        } else {
          register.ballot(vote, voter)
        }
    }
  }

  var copied = register
  for id, vote in register.votes {
    invariant copied.differs_only_in_ballots(register)
    invariant every done: Int {
      every voter: Int {
        copied.ballot(done, voter)
          == if voter == to and not _rest.has(done) and register.ballot(done, from) is not none {
            register.ballot(done, from)
          } else {
            register.ballot(done, voter)
          }
      }
    }

    if vote.ballots.get(from) is some(choice) { copied.set_ballot(id, to, choice) }
  }

  copied
}

// Puts in the merged member, gives them the duplicate's ballots, and removes the duplicate.
fn with_one_member(register: Register, merged: Member, duplicate: Int) -> Register {
  require merged.id != duplicate and register.members.has(merged.id)
  claim leaves_others_alone(register, result, merged.id, duplicate)
  claim identical(result.members.get(merged.id), some(merged)) and not result.members.has(duplicate)
  claim every vote: Int {
    result.ballot(vote, merged.id)
      == if register.ballot(vote, duplicate) is none {
        register.ballot(vote, merged.id)
      } else {
        register.ballot(vote, duplicate)
      }
  }

  var after = with_ballots_copied(register, duplicate, merged.id)
  after.put_member(merged) catch _ { panic("both records' parties are in the register") }
  after.remove_member(duplicate)
  after
}

pub fn merger_of(register: Register, kept: Int, duplicate: Int) -> Merger {
  require kept != duplicate and register.members.has(kept) and register.members.has(duplicate)
  spec a = register.members[kept]
  spec b = register.members[duplicate]
  claim fails
    == ((any vote: Int { ballots_differ(register, vote, kept, duplicate) })
      or (any day: Date { parties_clash(a, b, day) })
      or has_overrun(a, b)
      or has_overrun(b, a))

  claim if succeeds {
    identical(result.before, register) and result.kept == kept and result.duplicate == duplicate
  }

  votes = clashing_votes(register, kept, duplicate)
  (one, other) = (register.members[kept], register.members[duplicate])
  leaves = overruns(one, other) + overruns(other, one)
  member = merged_member(one, other) catch clash {
    fail Clashes { party_day: clash.day, votes, overruns: leaves }
  }

  if not votes.is_empty() or not leaves.is_empty() {
    fail Clashes { party_day: none, votes, overruns: leaves }
  }

  Merger { kept, duplicate, before: register, after: with_one_member(register, member, duplicate) }
}

// Returns the votes in which both records have a ballot, which is kept only once.
pub fn Merger.doubled_votes(self) -> List<Int> { votes_of_both(@before, @kept, @duplicate) }
