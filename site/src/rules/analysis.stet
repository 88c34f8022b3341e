// All the figures that follow from a register.
import time { Date }
import ./companions { Companion, can_be_companion, closest_count, companions }
import ./member { Member, could_attend }
import ./register { Minimum, Register }
import ./standing { Standing, standings }
import ./tally { Tally }
import ./vote { Mark, Vote, is_party_count }

// It has the votes that count, in order of date, and the members in order of name.
pub type Analysis {
  pub readonly votes: List<Vote>,
  pub readonly standings: List<Standing>,
  pub readonly minimum: Minimum,
}
  // Whichever screen shows an analysis, its verdicts and figures are true of its members and votes.
  claim every it in @standings { it.has_true_marks(@members(), @votes) }
  claim every it in @standings { it.has_true_attendance(@votes) }
  claim every it in @standings { it.has_true_loyalty(@members(), @votes) }
  claim every it in @standings { it.has_true_ranks(@standings, @minimum) }
  claim @standings.all_distinct(it => it.member.id) and @votes.all_distinct(vote => vote.id)
  // A vote with no ballots is in no figure, and makes nobody absent.
  claim every vote in @votes { vote.counts() }

pub spec fn Analysis.members(self) -> List<Member> { @standings.map(it => it.member) }

pub spec fn Analysis.includes(self, own: Standing) -> Bool {
  any it in @standings { identical(it, own) }
}

// Whether a member of the party is called a rebel in the vote at this place in `votes`.
pub spec fn Analysis.has_rebels(self, at: Int, party: Int) -> Bool {
  0 <= at < @votes.size and any it in @standings {
    it.marks[at].seat.party == party and it.marks[at].verdict == :rebel
  }
}

// Whether it's of the register's members, its votes that count and its minimum.
pub spec fn Analysis.is_of(self, register: Register) -> Bool {
  is_permutation(@votes, register.votes.values().filter(Vote.counts))
    and is_permutation(@members(), register.members.values())
    and @votes.sorted((a, b) => (a.day, a.id) < (b.day, b.id))
    and @members().sorted((a, b) => a.name_order() < b.name_order())
    and @minimum == register.minimum
}

pub proof fn lists_each_member(analysis: Analysis, register: Register) {
  require analysis.is_of(register)
  claim analysis.members().all_distinct(it => it.id)
  claim every it in analysis.members() { identical(register.members.get(it.id), some(it)) }
  claim every id, _ in register.members {
    any it in analysis.members() { it.id == id }
  }
}

pub proof fn lists_each_vote(analysis: Analysis, register: Register) {
  require analysis.is_of(register)
  claim every vote in analysis.votes { identical(register.votes.get(vote.id), some(vote)) }
  claim every _, vote in register.votes {
    if vote.counts() {
      any it in analysis.votes { identical(it, vote) }
    }
  }
}

pub fn analyze(register: Register) -> Analysis {
  claim result.is_of(register)
  claim result.standings.size == register.members.size

  members = register.members_by_name()
  votes = register.votes_by_date().filter(Vote.counts)
  found = standings(members, votes, register.minimum)
  Analysis { votes, standings: found, minimum: register.minimum }
}

pub fn Analysis.standing(self, member: Int) -> read Standing? {
  claim (result is none) == every it in @standings { it.member.id != member }
  claim if result is some(found) { found.member.id == member and @includes(found) }

  @standings.first_where(it => it.member.id == member)
}

// Whether two analyses have the same members and the same votes, in the same places.
pub fn Analysis.lines_up_with(self, other: Analysis) -> Bool {
  claim result
    == (@standings.size == other.standings.size
      and @votes.size == other.votes.size
      and (every at, it in @standings { it.member.id == other.standings[at].member.id })
      and (every at, vote in @votes { vote.id == other.votes[at].id }))

  @standings.map(it => it.member.id) == other.standings.map(it => it.member.id)
    and @votes.map(vote => vote.id) == other.votes.map(vote => vote.id)
}

pub fn Analysis.closest_to(self, own: Standing) -> List<Companion> {
  claim result.size == min(5, @standings.count(other => can_be_companion(own, other, @minimum)))
  claim every it in result {
    any other in @standings {
      it.is_of(own, other) and can_be_companion(own, other, @minimum)
    }
  }

  claim result.sorted((a, b) => a.outranks(b)) and result.all_distinct(it => it.id)

  // Nobody who's left out is closer than someone who's listed.
  claim every other in @standings {
    every rival: Companion {
      if rival.is_of(own, other) and can_be_companion(own, other, @minimum) {
        result.has(rival) or every it in result { not rival.outranks(it) }
      }
    }
  }

  companions(own, @standings, @minimum).first_items(closest_count).list()
}

// Returns each of a member's marks with its vote.
pub fn Analysis.history(self, own: Standing) -> List<(Vote, Mark)> {
  List.filled_by(@votes.size, at => (@votes[at], own.marks[at]))
}

// Returns the votes that have a ballot from this member, though they couldn't attend.
pub fn Analysis.set_aside(self, own: Standing) -> List<Vote> {
  claim identical(
    result,
    @votes.filter(
      vote => vote.ballots.has(own.member.id) and not could_attend(own.member, vote.day)
    ),
  )

  @votes.filter(
    vote => vote.ballots.has(own.member.id) and own.member.duty_on(vote.day) != :expected
  )
}

// A first membership that begins on `since`, after so many votes that its member could attend.
pub data LateMembership { since: Date, votes: Size }

// Returns none unless the member's first membership is in a party, and they could attend some vote
// before it begins. They count as an independent in those votes, which is probably a slip.
pub fn Analysis.late_membership(self, member: Member) -> LateMembership? {
  claim (result is not none)
    == (member.parties.memberships.first() is some(first)
      and first.party is not none
      and any vote in @votes { could_attend(member, vote.day) and vote.day < first.since })

  // It gives the day on which they first have a party, and the votes that they have none for.
  claim if result is some(late) {
    member.parties.party_on(late.since) is not none
      and (every day: Date { day >= late.since or member.parties.party_on(day) is none })
      and late.votes
        == @votes.count(vote => could_attend(member, vote.day) and vote.day < late.since)
  }

  joined = try member.parties.memberships.first()
  if joined.party is none { return none }
  votes = @votes.count(vote => vote.day < joined.since and member.duty_on(vote.day) == :expected)
  if votes == 0 { none } else { LateMembership { since: joined.since, votes } }
}

// Counts a party's ballots in the vote at this place in `votes`.
pub fn Analysis.party_tally(self, at: Size, party: Int) -> Tally {
  require at < @votes.size
  claim is_party_count(result, @members(), @votes[at], party)

  // The count agrees with the verdict on each of the party's members.
  claim every it in @standings {
    if it.marks[at].seat.party == party { it.marks[at].follows_from(result) }
  }

  var tally = Tally {}
  for standing in @standings {
    seat = standing.marks[at].seat
    if seat.party == party and seat.ballot is some(choice) { tally.add(choice) }
  }

  tally
}
